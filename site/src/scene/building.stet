// A house, from its chimney to its doorstep. It's drawn with its left wall at x = 0.
import ./aerial { pole_length }
import ./helper { Helper, helper_to_pole }
import ./room { Room }
import ../street { House, house_width }

const pavement_y = 750

// The pole is in the middle of the roof.
const helper_x = house_width / 2 - helper_to_pole

pub fn ridge_y(house: House) -> Int { house.aerial_y + pole_length }

pub view Building(house: House, number: Int, is_clear: Bool) {
  live ridge = ridge_y(house)
  live eaves = @ridge + 42

  <rect class="wall" x="132" y={@ridge - 26} width="26" height="30"/>
  <path class="pots" d="M 139 {@ridge - 26} v -10 M 151 {@ridge - 26} v -10"/>
  <rect class="wall" y={@eaves} width={house_width} height={pavement_y - @eaves}/>
  <rect fill="url(#bricks)" y={@eaves} width={house_width} height={pavement_y - @eaves}/>
  <path class="slates" d="M 5 {@ridge} H {house_width - 5} l 8 42 H -3 Z"/>
  <path class="courses" d="M 3 {@ridge + 14} H 167 M 0 {@ridge + 28} H 170"/>
  <path
    class="gutter"
    d="M -3 {@eaves} H {house_width + 3} M {house_width} {@eaves} V {pavement_y}"
  />
  <path class="door" d="M 133 {pavement_y} V 674 q 15 -18 30 0 V {pavement_y} Z"/>
  <text class="door-number" x="148" y="698">{number}</text>
  <circle class="knob" cx="157" cy="714" r="2"/>
  <Room voice={house.voice} is_clear={is_clear}/>
  <g transform="translate({helper_x} {@ridge - 3})">
    <Helper facing={house.facing} number={number}/>
  </g>
}

pub view Bricks() {
  <pattern id="bricks" width="28" height="20" patternUnits="userSpaceOnUse">
    <path class="mortar" d="M 0 0.5 H 28 M 0 10.5 H 28 M 7 0 V 10 M 21 10 V 20"/>
  </pattern>
}
