// A shout as it's seen and heard to travel. The rules settle a shout at once, and this only says
// when each part of it is shown.
import ./shouting { Audience, Shout }
import ./street { Street }

const seconds_to_react = 0.1
const seconds_to_relay = 0.35

pub data Echo { shout: Shout, audience: Audience }

// The seconds from the shout until this roof's aerial moves.
pub fn Echo.delay(self, street: Street, roof: Int) -> F64 {
  if not @audience.has(roof) { return 0.0 }
  seconds_to_react + seconds_to_relay * F64(relays_between(street, @shout.window, roof))
}

// The seconds from the shout until this roof's helper repeats it.
pub fn Echo.repeat_delay(self, street: Street, roof: Int) -> F64 {
  @delay(street, roof) + seconds_to_relay / 2.0
}

// The helper who would pass a shout from the window on to this roof, or none if it's in earshot.
pub fn relay_of(street: Street, window: Int, roof: Int) -> Int? {
  if relays_between(street, window, roof) == 0 { return none }
  if roof > window { roof - 1 } else { roof + 1 }
}

fn relays_between(street: Street, window: Int, roof: Int) -> Int {
  max((roof - window).abs() - street.houses[window].voice.reach, 0)
}
