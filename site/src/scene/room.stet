// A front room, seen through its window: the television, and whoever does the shouting.
import ../street { Voice }

pub const room_x = 12
pub const room_y = 626
pub const room_width = 110
pub const room_height = 100

pub view Room(voice: Voice, is_clear: Bool) {
  <g class="room" class.shut={is_clear} transform="translate({room_x} {room_y})">
    <svg width={room_width} height={room_height}>
      <rect class="wallpaper" width={room_width} height={room_height}/>
      <Television/>
      <g transform="translate(26 66)"><Resident voice={voice}/></g>
      <g class="sash">
        <rect class="glass" width={room_width} height={room_height}/>
        <path class="shine" d="M 8 34 L 34 8 M 8 48 L 48 8"/>
        <path
          class="rail"
          d="M 0 {room_height - 3} H {room_width} M 0 26 H {room_width} M 37 0 V 26 M 73 0 V 26"
        />
      </g>
    </svg>
    <rect class="frame" width={room_width} height={room_height} rx="2"/>
    <rect class="sill" x="-6" y={room_height} width={room_width + 12} height="7" rx="2"/>
  </g>
}

view Television() {
  <g transform="translate(50 37)">
    <path class="stand" d="M 12 46 l -5 17 M 43 46 l 5 17"/>
    <rect class="cabinet" width="55" height="48" rx="6"/>
    <svg x="4" y="4" width="47" height="37">
      <rect class="snow" fill="url(#snow)" x="-40" y="-40" width="130" height="120"/>
      <g class="match">
        <rect class="pitch" width="47" height="37"/>
        <path class="markings" d="M 23.5 0 V 37 M 0 9 h 7 v 19 h -7 M 47 9 h -7 v 19 h 7"/>
        <circle class="markings" cx="23.5" cy="18.5" r="6"/>
        <path class="home team" d="M 13 10 v 3 M 17 26 v 3"/>
        <path class="visiting team" d="M 31 12 v 3 M 35 24 v 3"/>
        <circle class="ball" cx="14" cy="15" r="2"/>
      </g>
    </svg>
  </g>
}

// Each voice has its own owner, drawn from the middle of the face.
view Resident(voice: Voice) {
  <g class="resident {voice.name}">
    <path class="clothes" d="M -21 36 q 0 -22 21 -22 t 21 22 Z"/>
    <circle class="skin" r="15"/>
    match voice {
      :whisper => {
        <circle class="hair" cy="-20" r="7"/>
        <path class="hair" d="M -16 0 a 16 16 0 1 1 32 0 q -4 -9 -16 -10 q -12 1 -16 10"/>
        <path class="spectacles" d="M -1 0 a 5 5 0 1 0 0 0.1 M 11 0 a 5 5 0 1 0 0 0.1"/>
      }
      :ordinary => <path class="hair" d="M -16 0 a 16 16 0 1 1 32 0 q -2 -8 -8 -10 q -12 6 -24 10"/>
      :megaphone => <path class="hair" d="M -18 -6 l -2 -12 q 20 -9 40 0 l -2 12 Z"/>
    }
    <path class="eyes" d="M -6 0 v 0.1 M 6 0 v 0.1"/>
    <path class="smile" d="M -5 7 q 5 5 10 0"/>
    <ellipse class="mouth" cy="9" rx="3.5" ry={if voice == :whisper { 1.5 } else { 4.0 }}/>
    if voice == :megaphone {
      <g class="horn"><circle cx="-5" cy="17" r="14"/><circle cx="-4" cy="15" r="5"/></g>
    }
  </g>
}

pub view Snow() {
  <pattern id="snow" width="19" height="14" patternUnits="userSpaceOnUse">
    <rect width="19" height="14" fill="#747b92"/>
    <path class="light flecks" d="M 0 1 h 19 m 0 4 h -19 m -2 4 h 23 m -1 4 h -22"/>
    <path class="dim flecks" d="M -1 3 h 21 m 0 4 h -22 m -3 4 h 25"/>
  </pattern>
}
