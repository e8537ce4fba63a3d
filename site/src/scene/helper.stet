// The helper on a roof. He's drawn from the point between his feet, with the pole to our right.
import ../street { Facing }

// He stands an arm's length from the pole, with a glove on it.
pub const helper_to_pole = 29

pub view Helper(facing: Facing, number: Int) {
  <g class="helper {facing.name}">
    <path class="legs" d="M -9 0 L -6 -24 H 6 L 9 0"/>
    <path class="sleeve" d="M 10 -43 L 27 -38 M -10 -43 L -27 -38"/>
    <rect class="shirt" x="-14" y="-50" width="28" height="30" rx="8"/>
    <circle class="skin" cx="-15" cy="-62" r="4"/>
    <circle class="skin" cx="15" cy="-62" r="4"/>
    match facing {
      :away => <Back number={number}/>
      :toward => <Front/>
    }
  </g>
}

view Back(number: Int) {
  <text class="number" y="-27">{number}</text>
  <rect class="skin" x="-5" y="-54" width="10" height="6" rx="2"/>
  <path class="hair" d="M -15 -68 q -1 17 15 17 t 15 -17 Z"/>
  <path class="strands" d="M -7 -65 q 0 5 2 9 M 0 -65 v 10 M 7 -65 q 0 5 -2 9"/>
  <path class="hat" d="M -15.5 -67 a 15.5 15.5 0 0 1 31 0 Z"/>
  <circle class="bobble" cy="-84" r="4.5"/>
  <Gloves left_x={-helper_to_pole}/>
}

view Front() {
  <circle class="skin" cy="-64" r="15"/>
  <path class="hat" d="M -14.5 -71 a 15.5 15.5 0 0 1 29 0 Z"/>
  <circle class="bobble" cy="-84" r="4.5"/>
  <path class="eyes" d="M -5.5 -65 v 0.5 M 5.5 -65 v 0.5"/>
  <path class="smile" d="M -5 -57.5 q 5 4.5 10 0"/>
  <path class="scarf" d="M -10 -47 H 10 M 6 -46 V -30"/>
  <Gloves left_x={helper_to_pole}/>
}

// The gloves are the colors of the two shouts, to show which way is his left.
view Gloves(left_x: Int) {
  <g class="left glove" transform="translate({left_x} -38)">
    <circle r="9"/><text y="4.5">"L"</text>
  </g>
  <g class="right glove" transform="translate({-left_x} -38)">
    <circle r="9"/><text y="4.5">"R"</text>
  </g>
}
