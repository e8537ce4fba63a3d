// The game over again, slowly and from README.md alone. It calls none of the program's rules, so
// that a slip in one of them can't be in here too.
import math { pi }
import ./shouting { Shout, Word }
import ./sight { Area, Point }
import ./street { Street }

// The part of a line, from 0 to 1, that lies between two edges on one axis.
fn part_between(from: Int, to: Int, low: Int, high: Int) -> (F64, F64) {
  if from == to {
    return if low <= from <= high { (0.0, 1.0) } else { (1.0, 0.0) }
  }

  (a, b) = (F64(low - from) / F64(to - from), F64(high - from) / F64(to - from))
  (max(min(a, b), 0.0), min(max(a, b), 1.0))
}

pub fn touches(area: Area, from: Point, to: Point) -> Bool {
  across = part_between(from.x, to.x, area.left, area.right)
  down = part_between(from.y, to.y, area.top, area.bottom)
  max(across.0, down.0) <= min(across.1, down.1)
}

// The notches at which each house has a picture.
pub fn good_notches(street: Street) -> List<List<Int>> {
  List.filled_by(street.houses.size, house => {
    aerial = Point { x: 115 + 170 * house, y: street.houses[house].aerial_y }
    street.transmitters
      .filter(mast => not street.obstacles.any(it => touches(it.area, aerial, mast.lamp)))
      .map(mast => {
        bearing = F64(mast.lamp.x - aerial.x).atan2(F64(aerial.y - mast.lamp.y))
        (bearing / (pi / 4.0)).round().to_int_clamped(-4, 4).floor_mod(8)
      })
  })
}

// The word goes from roof to roof, and each helper remembers whether he has already acted on it.
pub fn act_out(street: Street, good: [List<Int>], notches: [Int], shout: Shout) -> List<Int>? {
  if good[shout.window].has(notches[shout.window]) { return none }
  reach = match street.houses[shout.window].voice {
    :whisper => 0
    :ordinary => 1
    :megaphone => 2
  }

  var calls = List.filled_by(2 * reach + 1, i => shout.window - reach + i)
  var turned: List<Int> = copy notches
  while calls.pop() is some(roof) {
    if not (0 <= roof < notches.size) or turned[roof] != notches[roof] { continue }
    is_clockwise = (shout.word == :right) == (street.houses[roof].facing == :away)
    turned[roof] = (notches[roof] + if is_clockwise { 1 } else { 7 }) % 8
    if good[roof].has(notches[roof]) { calls.extend([roof - 1, roof + 1]) }
  }

  turned
}

// The word is called again and again until the picture comes. Returns the notches after each call.
pub fn keep_going(street: Street, good: [List<Int>], from: [Int], shout: Shout) -> List<List<Int>> {
  var positions = List<List<Int>>(), notches: List<Int> = copy from
  while act_out(street, good, notches, shout) is some(turned) {
    positions.push(turned)
    notches = turned
  }

  positions
}

// Tries every shout from the start, a round at a time. It's none if the street can't be cleared.
pub fn fewest_shouts(street: Street) -> Size? {
  good = good_notches(street)
  start: List<Int> = street.houses.map(house => Int(house.start))
  var seen = Set.of([start]), round: List<List<Int>> = [start], shouts = 0
  while not round.is_empty() {
    var next_round = List<List<Int>>()
    for notches in round {
      var is_won = true
      for window in 0..notches.size {
        for word in Word.all {
          next = act_out(street, good, notches, Shout { window, word }) else continue
          is_won = false
          if seen.has(next) { continue }
          seen.add(next)
          next_round.push(next)
        }
      }

      if is_won { return shouts }
    }

    round = next_round
    shouts += 1
  }

  none
}
