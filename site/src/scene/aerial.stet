// An aerial, the dial that it turns on, and the signal that it's receiving.
import ./dial { Dial, dial_radius }
import ../game { Game }
import ../sight { Area, Point, notch_count }

// From the hub down to the ridge of the roof.
pub const pole_length = 152

pub view Aerial(game: Game, house: Int) {
  live dial = Dial(game.street, house)
  live centre = game.street.aerial(house)
  live angle = @dial.angle(game.street.houses[house].start + game.turns[house])

  <g class="aerial" transform="translate({@centre.x} {@centre.y})">
    <circle class="dial" r={dial_radius}/>
    for notch in 0..notch_count {
      <g data-notch={notch} transform={@dial.place(notch, dial_radius)}>
        match game.street.reception(house, notch) {
          :clear(_) => <circle class="good notch" r="8"/>
          :blocked(_, _) => <path
            class="bad notch"
            d="M -5.5 -5.5 L 5.5 5.5 M -5.5 5.5 L 5.5 -5.5"
          />
          :nothing => <circle class="notch" r="3.5"/>
        }
      </g>
    }
    <path class="pole" d="M 0 0 V {pole_length}"/>
    <g class="rods" style.rotate="{@angle}deg">
      <path d="M 0 32 V -36 M -21 30 H 21 M -17 15 H 17 M -13 -12 H 13 M -10 -24 H 10"/>
      <path class="tip" d="M 0 -47 L 7 -34 H -7 Z"/>
    </g>
    <circle class="hub" r="5"/>
  </g>
}

// The line from an aerial to the transmitter that it points at, if there is one.
pub view Beam(game: Game, house: Int) {
  live from = game.street.aerial(house)

  <g class="beam" key={game.aim(house)}>
    match game.street.reception(house, game.aim(house)) {
      :clear(transmitter) => <path class="good" d={line(transmitter.lamp, @from)}/>
      :blocked(transmitter, obstacle) => {
        <path class="bad" d={line(transmitter.lamp, @from)}/>
        if crossing(obstacle.area, transmitter.lamp, @from) is some((x, y)) {
          <g class="stop" transform="translate({x} {y})">
            <circle r="12"/>
            <path d="M -5 -5 L 5 5 M -5 5 L 5 -5"/>
          </g>
        }
      }
      :nothing => {}
    }
  </g>
}

fn line(from: Point, to: Point) -> Text { "M {from.x} {from.y} L {to.x} {to.y}" }

// The middle of the part of a line that's inside an area.
fn crossing(area: Area, from: Point, to: Point) -> (Int, Int)? {
  var inside = List.filled_by(100, percent => {
    (from.x + (to.x - from.x) * percent / 100, from.y + (to.y - from.y) * percent / 100)
  })

  inside.retain(((x, y)) => area.left <= x <= area.right and area.top <= y <= area.bottom)
  inside.get(inside.size / 2)
}
