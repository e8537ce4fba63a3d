// A shout as it's seen and heard to travel. The rules settle a shout at once, and this only says
// when each part of it is shown.
import ./shouting { Audience, Extent, Shout }
import ./street { Street }

const seconds_to_react = 0.1
pub const seconds_to_turn = 0.4

// Helpers who keep going are quicker, so that even the furthest stops before the result comes up.
const most_seconds_turning = 0.85

table seconds_to_relay(extent: Extent) -> F64 {
  :a_bit      => 0.35
  :keep_going => 0.06
}

// `audiences` has those who heard the shout, each time that it was made.
pub data Echo { shout: Shout, extent: Extent, audiences: List<Audience> }
  where not audiences.is_empty()

// Those who heard it at all. Every audience has the window's own roof, so they're still a run.
pub fn Echo.audience(self) -> Audience {
  var all = copy @audiences[0]
  for it in @audiences {
    all = Audience { first: min(all.first, it.first), last: max(all.last, it.last) }
  }

  all
}

pub fn Echo.seconds_per_notch(self) -> F64 {
  min(seconds_to_turn, most_seconds_turning / F64(@audiences.size))
}

// The seconds from the shout until each notch of this roof's turn begins.
pub fn Echo.notch_delays(self, street: Street, roof: Int) -> List<F64> {
  relaying = seconds_to_relay(@extent) * F64(relays_between(street, @shout.window, roof))
  var delays = List<F64>()
  for notch, audience in @audiences {
    if audience.has(roof) {
      delays.push(seconds_to_react + relaying + @seconds_per_notch() * F64(notch))
    }
  }

  delays
}

// The seconds from the shout until this roof's aerial moves.
pub fn Echo.delay(self, street: Street, roof: Int) -> F64 {
  @notch_delays(street, roof).first() else 0.0
}

// The seconds for which it then moves.
pub fn Echo.duration(self, street: Street, roof: Int) -> F64 {
  last = @notch_delays(street, roof).last() else return seconds_to_turn
  last - @delay(street, roof) + @seconds_per_notch()
}

// The seconds from the shout until it's first repeated to this roof.
pub fn Echo.repeat_delay(self, street: Street, roof: Int) -> F64 {
  @delay(street, roof) - seconds_to_relay(@extent) / 2.0
}

// The helper who would pass a shout from the window on to this roof, or none if it's in earshot.
pub fn relay_of(street: Street, window: Int, roof: Int) -> Int? {
  if relays_between(street, window, roof) == 0 { return none }
  if roof > window { roof - 1 } else { roof + 1 }
}

fn relays_between(street: Street, window: Int, roof: Int) -> Int {
  max((roof - window).abs() - street.houses[window].voice.reach, 0)
}
