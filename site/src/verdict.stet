// What the builder says of a draft.
import ./game { Game }
import ./plans { is_all_clear, is_fewest, starting_aims, wins }
import ./shouting { Shout }
import ./solver { solve }
import ./street { Street }

pub type Verdict = no_picture(house: Int) | already_clear | unclearable | par(Size)

// The verdict is the first of the four that's true.
pub spec fn is_verdict_on(verdict: Verdict, street: Street) -> Bool {
  start = starting_aims(street)
  all_can_receive = every house in 0..street.houses.size { street.can_receive(house) }
  match verdict {
    :no_picture(house) => 0 <= house < street.houses.size
      and not street.can_receive(house)
      and every lower in 0..house { street.can_receive(lower) }
    :already_clear => all_can_receive and is_all_clear(street, start)
    :unclearable => all_can_receive and every plan: List<Shout> { not wins(street, start, plan) }
    :par(shouts) => all_can_receive and shouts >= 1 and is_fewest(street, start, shouts)
  }
}

// Returns none if it takes a search to tell.
pub fn at_a_glance(street: Street) -> Verdict? {
  claim if result is some(verdict) { is_verdict_on(verdict, street) }
  claim if result is none {
    not is_all_clear(street, starting_aims(street))
      and every house in 0..street.houses.size { street.can_receive(house) }
  }

  for house in 0..street.houses.size {
    if not street.clear_notches(house).has(true) { return :no_picture(house) }
  }

  if Game(street).is_won() { :already_clear } else { none }
}

pub fn verdict_on(street: Street) -> Verdict {
  claim is_verdict_on(result, street)

  if at_a_glance(street) is some(verdict) { return verdict }
  plan = solve(Game(street)) else return :unclearable
  :par(plan.size)
}

// A verdict, with the street that it's about, so that it can't be taken for another's.
pub type Finding { street: Street, verdict: Verdict }
  claim is_verdict_on(@verdict, @street)

pub fn Finding.new(take street: Street) -> Finding {
  claim result.street == street

  Finding { verdict: verdict_on(street), street }
}

// What can be said of a street without a search, given the last one that was made.
pub fn known_verdict(street: Street, latest: Finding?) -> Verdict? {
  claim if result is some(verdict) { is_verdict_on(verdict, street) }
  claim if latest is some(finding) and finding.street == street { result is not none }

  if latest is some(finding) and finding.street == street { return finding.verdict }
  at_a_glance(street)
}
