// The sky, the hills and the transmitters. These run far past the street on both sides, to fill a
// window of any shape.
import random
import ../street { Street, Transmitter }

const mast_height = 130

data Star { x: Int, y: Int, radius: F64 }

const stars = scatter_stars()

fn scatter_stars() -> List<Star> {
  var rng = random.new(1966)
  List.filled_by(320, _ => Star {
    x: rng.between(-800, 1900),
    y: rng.between(-700, 190),
    radius: 0.8 + 1.4 * rng.float(),
  })
}

pub view Backdrop(street: Street) {
  <g aria-hidden="true">
    <linearGradient id="dusk" x2="0" y2="1">
      <stop offset="0" stop-color="#0d1233"/>
      <stop offset="0.5" stop-color="#2a2c70"/>
      <stop offset="0.85" stop-color="#6b4488"/>
      <stop offset="1" stop-color="#b5627f"/>
    </linearGradient>
    <rect fill="url(#dusk)" x="-3000" y="30" width="7000" height="270"/>
    for i, star in stars key i {
      <circle class="star" cx={star.x} cy={star.y} r={star.radius}/>
    }
    <path
      class="moon"
      transform="translate({street.width() + 130} 80)"
      d="M 0 0 a 34 34 0 1 0 30 50 a 30 30 0 0 1 -30 -50"
    />
    <path
      class="far-hills"
      d="M -3000 280 H -1100 q 250 -70 500 -10 t 500 0 t 500 -10 t 500 10 t 500 -10 t 500 20 H 4000 V 780 H -3000 Z"
    />
    for transmitter in street.transmitters key transmitter.name {
      (x, top) = (transmitter.lamp.x, transmitter.lamp.y + mast_height - 4)
      <path
        class="hill"
        d="M {x - 400} 320 C {x - 200} 310 {x - 130} {top} {x} {top} S {x + 200} 310 {x + 400} 320 Z"
      />
    }
    <rect class="hillside" x="-3000" y="314" width="7000" height="466"/>
    <Stadium/>
    <Town/>
    <Lamppost x={-24}/>
    <Lamppost x={street.width() + 24}/>
    <Cat x={street.width() + 66}/>
  </g>
}

// The ground where the match is, just off the end of the street.
view Stadium() {
  <g transform="translate(-130 316)">
    <radialGradient id="floodlight">
      <stop offset="0" stop-color="#f3ffe0" stop-opacity="0.5"/>
      <stop offset="1" stop-color="#f3ffe0" stop-opacity="0"/>
    </radialGradient>
    <ellipse fill="url(#floodlight)" cy="-40" rx="190" ry="130"/>
    for x in [-92, -40, 40, 92] {
      <path class="pylon" d="M {x} 0 V -78"/>
      <rect class="lamps" x={x - 11} y="-92" width="22" height="14" rx="2"/>
    }
    <ellipse class="crowd" cy="-36" rx="106" ry="19"/>
    <ellipse class="pitch" cy="-28" rx="74" ry="12"/>
    <path class="stand" d="M -106 -36 a 106 17 0 0 0 212 0 V -6 a 106 17 0 0 1 -212 0 Z"/>
    <path class="arches" d="M -96 -14 q 96 24 192 0"/>
  </g>
}

// The rest of the town, whose roofs and lit windows repeat for as far as anyone can see.
view Town() {
  <pattern id="town" y="560" width="330" height="220" patternUnits="userSpaceOnUse">
    <path
      class="town"
      d="M 0 70 l 40 -34 h 18 v -20 h 14 v 20 h 40 l 30 34 v 20 l 34 -28 h 70 v -18 h 13 v 18 h 37 l 34 28 V 220 H 0 Z"
    />
    <path
      class="town-lights"
      d="M 30 90 h 16 v 20 h -16 Z M 92 134 h 16 v 20 h -16 Z M 200 108 h 16 v 20 h -16 Z M 270 108 h 16 v 20 h -16 Z"
    />
  </pattern>
  <rect
    class="distant"
    fill="url(#town)"
    transform="translate(90 186) scale(0.55)"
    x="-5000"
    y="560"
    width="12000"
    height="220"
  />
  <rect class="town distant" x="-3000" y="615" width="7000" height="168"/>
  <rect fill="url(#town)" x="-3000" y="560" width="7000" height="220"/>
  <rect class="pavement" x="-3000" y="750" width="7000" height="30"/>
}

view Lamppost(x: Int) {
  <g transform="translate({x} 752)">
    <circle fill="url(#floodlight)" cy="-142" r="64"/>
    <path class="post" d="M 0 0 V -128 M -11 -116 H 11 M -6 -2 H 6"/>
    <path class="lantern" d="M -7 -128 l -5 -24 l 12 -9 l 12 9 l -5 24 Z"/>
  </g>
}

// The only one in the street who doesn't care about the match.
view Cat(x: Int) {
  <g class="cat" transform="translate({x} 758)">
    <path d="M -11 0 q -3 -15 4 -23 q -4 -4 -3 -16 l 6 5 h 7 l 6 -5 q 1 12 -3 16 q 8 8 5 23 Z"/>
    <path class="tail" d="M 9 -2 q 18 0 13 -19"/>
    <path class="eyes" d="M -4 -29 v 0.5 M 3 -29 v 0.5"/>
  </g>
}

pub view Mast(transmitter: Transmitter) {
  <g class="transmitter" transform="translate({transmitter.lamp.x} {transmitter.lamp.y})">
    for ring in 0..3 {
      <circle class="wave" r="48" style.animation-delay="{-ring}s"/>
    }
    <path
      class="lattice"
      d="M -20 {mast_height} L 0 0 L 20 {mast_height} L -15 100 H 15 L -11 72 H 11 L -7 46 H 7 L -4 24 H 4 M -20 {mast_height} L 15 100"
    />
    <circle class="lamp" r="7"/>
  </g>
}
