// Finds the fewest shouts that win, for hints and for a street's par.
import ./game { Game }
import ./shouting { Shout, Word, audience_of, turn_for }
import ./sight { Notch, notch_count }
import ./street { Street }

// A position is every aerial's notch in one number, three bits to a house, so that the search can
// keep its notes in a plain list. Six houses have 262,144 positions.
const notch_bits = 3

fn aim_in(position: Int, house: Int) -> Notch {
  (position >> (house * notch_bits)) & (notch_count - 1)
}

fn with_aim(position: Int, house: Int, aim: Notch) -> Int {
  position + ((aim - aim_in(position, house)) << (house * notch_bits))
}

// How the search first reached a position.
data Arrival { from: Int, shout: Shout }

pub type Hint = next(shout: Shout, shouts_left: Int) | dead_end

// Returns none once the game is won.
pub fn hint_for(game: Game) -> Hint? {
  plan = solve(game) else return :dead_end
  :next(try plan.first(), plan.size)
}

// Returns one of the shortest ways to win from here, or none if there's no way.
pub fn solve(game: Game) -> List<Shout>? {
  street = game.street
  size = street.houses.size
  clear_notches = List.filled_by(size, house => {
    List.filled_by(notch_count, notch => street.is_clear(house, notch))
  })

  var start = 0
  for house in 0..size { start = with_aim(start, house, game.aim(house)) }

  // The search is breadth first, so the first win that it meets is one of the nearest.
  var arrivals = List<Arrival?>.filled(1 << (size * notch_bits), none)
  var waiting = Deque<Int>()
  var pictures = List.filled(size, false)
  waiting.push_back(start)
  while waiting.pop_front() is some(position) {
    for house in 0..size {
      pictures[house] = clear_notches[house][aim_in(position, house)]
    }

    if not pictures.has(false) { return route(arrivals, start, position) }

    for window in 0..size {
      if pictures[window] { continue }
      for word in Word.all {
        shout = Shout { window, word }
        next = after(street, position, pictures, shout)
        if arrivals[next] is not none { continue }
        arrivals[next] = Arrival { from: position, shout }
        waiting.push_back(next)
      }
    }
  }

  none
}

fn after(street: Street, position: Int, pictures: [Bool], shout: Shout) -> Int {
  audience = audience_of(pictures, shout.window, street.houses[shout.window].voice.reach)
  var next = position
  for roof in audience.first..=audience.last {
    turned = aim_in(position, roof) + turn_for(street.houses[roof].facing, shout.word)
    next = with_aim(next, roof, turned.floor_mod(notch_count))
  }

  next
}

fn route(arrivals: [Arrival?], start: Int, end: Int) -> List<Shout> {
  var shouts = List<Shout>(), position = end
  while position != start {
    arrival = arrivals[position] else panic("the search never reached this position")
    shouts.push(arrival.shout)
    position = arrival.from
  }

  shouts.reversed()
}
