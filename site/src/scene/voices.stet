// Shouts in the picture: where the next one would go, and the last one on its way down the street.
import ./building { ridge_y }
import ./dial { translation }
import ./helper { helper_to_pole }
import ./markers { Marker }
import ./room { room_width, room_x, room_y }
import ../echo { Echo, relay_of }
import ../game { Game }
import ../street { Street, house_left }
import ../wording { cry }

fn window_x(house: Int) -> Int { house_left(house) + room_x + room_width / 2 }

// The point between a helper's feet.
fn feet(street: Street, roof: Int) -> (Int, Int) {
  (street.aerial(roof).x - helper_to_pole, ridge_y(street.houses[roof]))
}

// How a shout from the window would reach this roof, and where each word would turn its aerial.
pub view Forecast(game: Game, window: Int, roof: Int, markers: [Marker]) {
  live street = game.street
  live centre = @street.aerial(roof)

  <g class="forecast" aria-hidden="true">
    if relay_of(@street, window, roof) is some(relay) {
      <Hop street={@street} from={relay} to={roof}/>
    } else {
      (x, y) = feet(@street, roof)
      <path class="direct" d="M {window_x(window)} {room_y - 10} Q {x} {room_y - 14} {x} {y + 6}"/>
    }
    <g transform="translate({@centre.x} {@centre.y})">
      for marker in markers if marker.roof == roof key marker.word {
        word = marker.word
        <g class="marker {word.name}" transform={translation(marker.offset)}>
          <circle r="12"/>
          <text y="5.5">
            if word == :left { "L" } else { "R" }
          </text>
        </g>
      }
    </g>
  </g>
}

// An arrow from a helper who relays to the one who hears him.
view Hop(street: Street, from: Int, to: Int) {
  (from_x, from_y) = feet(street, from)
  (to_x, to_y) = feet(street, to)
  way = to - from
  (end_x, end_y) = (to_x - way * 26, to_y - 66)

  <path
    class="relayed"
    d="M {from_x + way * 24} {from_y - 66} Q {(from_x + to_x) / 2} {min(from_y, to_y) - 84} {end_x} {end_y}"
  />
  <path class="arrowhead" d="M {end_x + way * 5} {end_y + 1} l {-way * 12} -10 l {-way * 3} 14 Z"/>
}

// The speech bubbles of a shout that has just been made.
pub view Bubbles(street: Street, echo: Echo) {
  live audience = echo.audience()

  <g aria-hidden="true">
    for roof in @audience.first..=@audience.last {
      if relay_of(street, echo.shout.window, roof) is some(relay) {
        (x, y) = feet(street, relay)
        <g class="repeat" transform="translate({x} {y - 86}) scale(0.72)">
          <Bubble echo={echo} delay={echo.repeat_delay(street, roof)}/>
        </g>
      }
    }
    <g class="first-hand" transform="translate({window_x(echo.shout.window) - 14} {room_y + 40})">
      <Bubble echo={echo} delay={0.0}/>
    </g>
  </g>
}

view Bubble(echo: Echo, delay: F64) {
  // Longer words widen it to the right, since the first house has no room on its left.
  live extra = if echo.extent == :keep_going { 32 } else { 0 }

  <g class="bubble {echo.shout.word.name} {echo.extent.name}" style.animation-delay="{delay}s">
    <path d="M -8 0 L -6 -18 H -58 q -14 0 -14 -14 v -14 q 0 -14 14 -14 H {86 + @extra} q 14 0 14 14 v 14 q 0 14 -14 14 H 14 Z"/>
    <text x={14 + @extra / 2} y="-31">{cry(echo.shout.word, echo.extent)}</text>
  </g>
}
