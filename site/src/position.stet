// A position is every aerial's notch in one number, three bits to a house, so that the solver can
// keep its notes in a plain list. Six houses have 262,144 positions.
import ./game { Game }
import ./plans { after_shout, can_shout, pictures_at }
import ./shouting { Shout, audience_of, turn_for }
import ./sight { Notch, notch_count }
import ./street { Street, max_houses }

const notch_bits = 3

pub type Position = Int where 0 <= it < 1 << (max_houses * notch_bits)

pub fn position_count(houses: Int) -> Int {
  require 1 <= houses <= max_houses

  1 << (houses * notch_bits)
}

pub fn aim_in(position: Position, house: Int) -> Notch {
  require 0 <= house < max_houses

  (position >> (house * notch_bits)) & (notch_count - 1)
}

pub spec fn aims_in(street: Street, position: Position) -> [Int] {
  claim result.size == street.houses.size
  claim every house in 0..result.size { result[house] == aim_in(position, house) }

  range_list(0, street.houses.size).map(house => {
    if 0 <= house < max_houses { Int(aim_in(position, house)) } else { 0 }
  })
}

fn with_aim(position: Position, house: Int, aim: Notch) -> Position {
  require 0 <= house < max_houses
  claim every other in 0..6 {
    aim_in(result, other) == if other == house { aim } else { aim_in(position, other) }
  } by bits

  claim every houses in 1..=6 {
    if house < houses and position < 1 << (3 * houses) { result < 1 << (3 * houses) }
  } by bits

  claim never panics

  position + ((aim - aim_in(position, house)) << (house * notch_bits))
}

pub fn position_of(game: Game) -> Position {
  claim aims_in(game.street, result) == game.aims()
  claim result < position_count(game.street.houses.size)

  var position: Position = 0
  for house in 0..game.turns.size {
    invariant every earlier in 0..house { aim_in(position, earlier) == game.aims()[earlier] }

    position = with_aim(position, house, game.aim(house))
  }

  position
}

// The position that a shout leads to, by the same rules as `Game.shout`.
pub fn after(street: Street, position: Position, pictures: [Bool], shout: Shout) -> Position {
  spec aims = aims_in(street, position)
  proved require pictures == pictures_at(street, aims) and can_shout(street, aims, shout)
  claim aims_in(street, result) == after_shout(street, aims, shout)
  spec limit = position_count(street.houses.size)
  claim if position < limit { result < limit }

  audience = audience_of(pictures, shout.window, street.houses[shout.window].voice.reach)
  var next = position
  for roof in audience.first..audience.last + 1 {
    invariant every house in 0..aims.size {
      is_done = audience.first <= house < roof
      aim_in(next, house)
        == if is_done { after_shout(street, aims, shout)[house] } else { aims[house] }
    }

    turned = aim_in(position, roof) + turn_for(street.houses[roof].facing, shout.word)
    next = with_aim(next, roof, turned.floor_mod(notch_count))
  }

  next
}
