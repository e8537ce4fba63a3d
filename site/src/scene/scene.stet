// The whole picture, from the back to the front.
import ./backdrop { Backdrop, Mast }
import ./landmarks { Landmark }
import ../street { Street }

pub view Scene(street: Street) {
  <div class="stage">
    <svg viewBox="0 30 {street.width()} 740" preserveAspectRatio="xMidYMax meet">
      <Backdrop street={street}/>
      for transmitter in street.transmitters key transmitter.name {
        <Mast transmitter={transmitter}/>
      }
      for obstacle in street.obstacles key obstacle.landmark { <Landmark obstacle={obstacle}/> }
    </svg>
  </div>
}
