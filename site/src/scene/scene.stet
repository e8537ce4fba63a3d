// The whole picture, from the back to the front.
import ./aerial { Aerial, Beam }
import ./backdrop { Backdrop, Mast }
import ./building { Bricks, Building }
import ./captions { Captions }
import ./fireworks { Fireworks }
import ./landmarks { Landmark }
import ./markers { markers_for }
import ./room { Snow, room_height, room_width, room_x, room_y }
import ./voices { Bubbles, Forecast }
import ../echo { Echo, seconds_to_turn }
import ../game { Game }
import ../street { Street, house_left, house_width }
import ../wording

const picture_height = 740

pub view Scene(game: Game, shouter: Int?, echo: Echo?, on.pick: Int) {
  <div class="stage" class.won={game.is_won()}>
    <Picture game={game} echo={echo} has_fireworks={game.is_won()}>
      view front(house) {
        <WindowButton game={game} house={house} shouter={shouter} on.pick={on.pick(house)}/>
      }
      <g class="next-shout" key={game.shouts.size}>
        if shouter is some(window) {
          audience = game.audience(window)
          markers = markers_for(game, window)
          for roof in audience.first..=audience.last {
            <g class="house-{roof + 1}">
              <Forecast game={game} window={window} roof={roof} markers={markers}/>
            </g>
          }
        }
      </g>
      if echo is some(last) {
        <Bubbles key={game.shouts.size} street={game.street} echo={last}/>
      }
    </Picture>
  </div>
}

// A street at its start, as it's being built. The children are drawn over it.
pub view Preview(street: Street, children: view()) {
  <div class="stage preview">
    <Picture game={Game(street)} echo={none} has_fireworks={false}>
      view front(_) {}
      children()
    </Picture>
  </div>
}

// Returns how many of the picture's units there are to a pixel, in a stage of this size.
pub fn units_per_pixel(street: Street, width: F64, height: F64) -> F64 {
  max(F64(street.width()) / width, F64(picture_height) / height)
}

// `front` is drawn on each house, from its left wall.
view Picture(game: Game, echo: Echo?, has_fireworks: Bool, front: view(Int), children: view()) {
  live street = game.street
  live pictures = game.pictures()

  <svg viewBox="0 30 {@street.width()} {picture_height}" preserveAspectRatio="xMidYMax meet">
    <defs><Bricks/><Snow/></defs>
    <Backdrop street={@street}/>
    if has_fireworks { <Fireworks street_width={@street.width()}/> }
    for transmitter in @street.transmitters key transmitter.name {
      <Mast transmitter={transmitter}/>
    }
    // The narrower landmark goes in front, so that it can't be hidden.
    for index, obstacle in @street.obstacles.sorted_by(it => -it.landmark.width) key index {
      <Landmark obstacle={obstacle}/>
    }
    for index, house in @street.houses key index {
      <g
        class="house house-{index + 1}"
        class.keeps-going={echo?.extent == :keep_going}
        style.--delay="{echo?.delay(@street, index) else 0.0}s"
        style.--duration="{echo?.duration(@street, index) else seconds_to_turn}s"
      >
        <Beam game={game} house={index}/>
        <Aerial game={game} house={index}/>
        <g transform="translate({house_left(index)} 0)">
          <Building house={house} number={index + 1} is_clear={@pictures[index]}/>
          front(index)
        </g>
      </g>
    }
    <Captions street={@street}/>
    children()
  </svg>
}

// The whole height of a house picks its window, which makes a large target for a finger.
view WindowButton(game: Game, house: Int, shouter: Int?, on.pick) {
  <g
    class="window"
    class.inviting={game.is_open(house) and shouter is none}
    role="button"
    tabindex="0"
    aria-label="No. {house + 1}"
    aria-description={wording.describe_house(game, house)}
    aria-pressed={shouter == house}
    aria-disabled={not game.is_open(house)}
    on.click={on.pick()}
    on.keydown.enter={on.pick()}
    on.keydown.space.prevent={on.pick()}
  >
    <rect class="target" y="330" width={house_width} height="430"/>
    <rect
      class="ring"
      x={room_x - 7}
      y={room_y - 8}
      width={room_width + 14}
      height={room_height + 21}
      rx="9"
    />
  </g>
}
