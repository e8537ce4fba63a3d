// The whole picture, from the back to the front.
import ./aerial { Aerial, Beam }
import ./backdrop { Backdrop, Mast }
import ./building { Bricks, Building }
import ./landmarks { Landmark }
import ./room { Snow }
import ../game { Game }
import ../street { house_width, verge }

pub view Scene(game: Game) {
  live street = game.street
  live pictures = game.pictures()

  <div class="stage">
    <svg viewBox="0 30 {@street.width()} 740" preserveAspectRatio="xMidYMax meet">
      <defs><Bricks/><Snow/></defs>
      <Backdrop street={@street}/>
      for transmitter in @street.transmitters key transmitter.name {
        <Mast transmitter={transmitter}/>
      }
      for obstacle in @street.obstacles key obstacle.landmark { <Landmark obstacle={obstacle}/> }
      for index, house in @street.houses key index {
        <g class="house house-{index + 1}">
          <Beam game={game} house={index}/>
          <Aerial game={game} house={index}/>
          <g transform="translate({verge + index * house_width} 0)">
            <Building house={house} number={index + 1} is_clear={@pictures[index]}/>
          </g>
        </g>
      }
    </svg>
  </div>
}
