// The things that get in a signal's way. Each is drawn from the top left of its area, and fills it.
import ../street { Obstacle }

pub view Landmark(obstacle: Obstacle) {
  <g
    class="landmark"
    role="img"
    aria-label={obstacle.landmark.title}
    transform="translate({obstacle.area.left} {obstacle.area.top})"
  >
    match obstacle.landmark {
      :gasholder => <Gasholder/>
      :flats => <Flats/>
      :church => <Church/>
      :blimp => <Blimp/>
    }
  </g>
}

view Gasholder() {
  <path class="drum" d="M 4 92 V 16 Q 60 -4 116 16 V 92 Z"/>
  <path class="girders" d="M 2 2 H 118 M 2 32 H 118 M 2 62 H 118 M 2 0 V 92"/>
  for bay in 0..4 {
    <path class="girders" d="M {31 + bay * 29} 0 V 92 m 0 -60 l -29 -30 m 29 0 l -29 30"/>
  }
}

view Flats() {
  <rect class="concrete" width="84" height="140" rx="2"/>
  <rect class="shade" x="70" width="14" height="140"/>
  for storey in 0..7 {
    for flat in 0..4 {
      <rect
        class="pane"
        class.lit={(storey * 5 + flat * 3) % 7 < 3}
        x={7 + flat * 15}
        y={9 + storey * 18}
        width="10"
        height="10"
      />
    }
  }
}

view Church() {
  <path class="stone" d="M 0 140 V 0 h 11 v 9 h 9 v -9 h 12 v 9 h 9 v -9 h 11 V 140 Z"/>
  <path class="shade" d="M 43 0 h 9 V 140 h -9 Z"/>
  <circle class="pane lit" cx="24" cy="36" r="13"/>
  <path class="hands" d="M 21 27 L 24 36 L 19 41"/>
  <path class="pane" d="M 16 92 V 72 q 8 -16 16 0 V 92 Z M 14 140 V 120 q 10 -18 20 0 V 140 Z"/>
}

view Blimp() {
  <path class="fins" d="M 112 14 L 138 0 H 150 L 142 25 L 150 52 H 138 L 112 36 Z"/>
  <rect class="fins" x="44" y="44" width="38" height="12" rx="5"/>
  <path class="envelope" d="M 0 25 C 0 -10 100 -6 142 25 C 100 56 0 60 0 25 Z"/>
  <text x="62" y="31">"UP THE CUP"</text>
}
