// What a list of shouts does to a street. It's only for claims: the game and the solver each work
// this out in their own way, and both are proved to agree with it.
import ./shouting { Shout, hears, turn_for }
import ./sight { notch_count }
import ./street { Street }

// Here a position is the notch of each aerial, from the first house to the last.
pub spec fn starting_aims(street: Street) -> [Int] { street.houses.map(house => Int(house.start)) }

pub spec fn pictures_at(street: Street, aims: [Int]) -> [Bool] {
  range_list(0, street.houses.size).map(house => street.receives(house, aims.get(house) else 0))
}

pub spec fn is_all_clear(street: Street, aims: [Int]) -> Bool {
  every picture in pictures_at(street, aims) { picture }
}

pub spec fn can_shout(street: Street, aims: [Int], shout: Shout) -> Bool {
  0 <= shout.window < street.houses.size and not pictures_at(street, aims)[shout.window]
}

// The notches that a shout turns the aerial on this roof.
pub spec fn turn_on(street: Street, aims: [Int], shout: Shout, roof: Int) -> Int {
  if not can_shout(street, aims, shout) or not (0 <= roof < street.houses.size) { return 0 }
  reach = street.houses[shout.window].voice.reach
  is_heard = hears(pictures_at(street, aims), shout.window, reach, roof)
  if is_heard { turn_for(street.houses[roof].facing, shout.word) } else { 0 }
}

pub spec fn after_shout(street: Street, aims: [Int], shout: Shout) -> [Int] {
  claim result.size == aims.size

  range_list(0, aims.size).map(roof => {
    ((aims.get(roof) else 0) + turn_on(street, aims, shout, roof)).floor_mod(notch_count)
  })
}

pub spec fn after_plan(street: Street, aims: [Int], plan: [Shout]) -> [Int] {
  claim result.size == aims.size

  last = plan.last() else return aims
  after_shout(street, after_plan(street, aims, plan[..plan.size - 1]), last)
}

// Whether each shout comes from a window that's open by then.
pub spec fn can_play(street: Street, aims: [Int], plan: [Shout]) -> Bool {
  last = plan.last() else return true
  earlier = plan[..plan.size - 1]
  can_play(street, aims, earlier) and can_shout(street, after_plan(street, aims, earlier), last)
}

pub spec fn wins(street: Street, aims: [Int], plan: [Shout]) -> Bool {
  can_play(street, aims, plan) and is_all_clear(street, after_plan(street, aims, plan))
}

// Whether the street can be won in this many shouts, and in no fewer.
pub spec fn is_fewest(street: Street, aims: [Int], count: Int) -> Bool {
  (any plan: List<Shout> { wins(street, aims, plan) and plan.size == count })
    and every plan: List<Shout> {
      if wins(street, aims, plan) { plan.size >= count }
    }
}
