// The rules, each beside the piece of the picture that it's about.
import widgets/shortcuts
import ./keys
import ./popup { Popup }
import ./progress { leeway }
import ./scene/helper { Helper }
import ./scene/room { Room, room_x, room_y }
import ./street { Voice }

pub view Help(on.close) {
  <Popup title="How to play" subtitle="Get every screen clear at once." on.close={on.close()}>
    <ul>
      <Rule title="Pick an open window, and shout">
        <Window voice={:ordinary} is_clear={false}/>
        <p>
          "You're heard on your own roof and next door's. Gran only reaches her own, and the "
          "megaphone carries two doors."
        </p>
      </Rule>
      <Rule title="Everyone who hears turns one notch">
        <svg viewBox="-84 -120 168 150" aria-hidden="true">
          <g transform="translate(-43 0)"><Helper facing={:away} number={1}/></g>
          <g transform="translate(43 0)"><Helper facing={:toward} number={2}/></g>
        </svg>
        <p>
          "Left is anticlockwise for a helper with his back to you, and clockwise for one who faces "
          "you. The L and R on his dial show where he'll go."
        </p>
      </Rule>
      <Rule title="Green notches give a picture">
        <svg viewBox="0 0 100 90" aria-hidden="true">
          <circle class="good" cx="28" cy="45" r="14"/>
          <path class="bad" d="M 62 35 l 20 20 m 0 -20 l -20 20"/>
        </svg>
        <p>"They point at a transmitter. A red cross does too, but something is in the way."</p>
      </Rule>
      <Rule title="A clear house relays">
        <Window voice={:whisper} is_clear={true}/>
        <p>
          "Its window shuts, and its helper passes what he hears to the next roof. He also obeys it, "
          "so he can lose the picture again."
        </p>
      </Rule>
    </ul>
    <p class="note">
      "“Keep going left!” or “Keep going right!”, or Shift with ← or →, repeats a shout until the "
      "picked house has a picture. Each notch counts as a shout, and one Undo takes them all back."
    </p>
    <p class="note">
      "Par is the fewest shouts that will do, and earns three stars. Up to {leeway} more earns two."
    </p>
    <section class="keys wide-only" aria-label="Keys">
      <p class="note">"On a keyboard, a door's number picks its window."</p>
      <shortcuts.Sheet class="sheet" commands={keys.fixed_commands}/>
    </section>
  </Popup>
}

view Rule(title: Str, children: view()) {
  <li class="rule"><h3>{title}</h3>children()</li>
}

view Window(voice: Voice, is_clear: Bool) {
  <svg viewBox="{room_x - 8} {room_y - 4} 126 114" aria-hidden="true">
    <Room voice={voice} is_clear={is_clear}/>
  </svg>
}
