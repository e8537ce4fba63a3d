import ./draft { Draft, Edit }
import ./levels { levels }
import ./model
import ./samples { Tweak, copy_of, tweaked }

test "the verdict follows the first draft from one par to another, to unclearable and to clear" {
  var draft = Draft.first()
  expect verdict_on(draft.street) == :par(2)
  draft.apply(:set_facing(1, :toward))
  expect verdict_on(draft.street) == :par(10)
  draft.apply(:set_voice(0, :megaphone))
  expect verdict_on(draft.street) == :unclearable
  for house, start in [1, 1, 0] { draft.apply(:set_start(house, start)) }
  expect verdict_on(draft.street) == :already_clear
}

test "a house that's added or removed changes the par" {
  set_time_limit(120s)
  (number, change, par) = each((2, Edit.add_house, 4), (12, Edit.remove_house, 8))
  var changed = copy_of(number)
  changed.apply(change)
  expect verdict_on(changed.street) == :par(par)
}

test "a finding isn't taken for another street's" {
  finding = Finding(levels[0].street)
  expect known_verdict(levels[0].street, finding) == some(:par(2))
  expect known_verdict(levels[2].street, finding) is none
}

// The model is slow on a long street that can't be cleared, so these have up to four houses.
test "the verdict on any draft is the model's" (tweaks: List<Tweak>) {
  set_time_limit(120s)
  var changed = tweaked(tweaks)
  while changed.street.houses.size > 4 { changed.apply(:remove_house) }
  street = changed.street
  dark = model.good_notches(street).find_where(notches => notches.is_empty())
  expect verdict_on(street) == match (dark, model.fewest_shouts(street)) {
    (some(house), _) => Verdict.no_picture(house)
    (none, some(0)) => Verdict.already_clear
    (none, some(shouts)) => Verdict.par(shouts)
    (none, none) => Verdict.unclearable
  }
}
