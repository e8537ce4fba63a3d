import time { Date }
import ./nightly
import ./samples { copy_of }

test "the limits allow every street, and every night" {
  set_time_limit(120s)
  for level in levels { expect Draft.of(level.name, level.street) is not none }

  // These nights have each of the three skylines both ways round.
  var skylines = Set<List<Transmitter>>()
  for day in 1..=31 {
    level = nightly.level_for(Date.parse("2027-01-{day.zero_pad(2)}") else panic("it's no date"))
    expect Draft.of(level.name, level.street) is not none
    skylines.add(level.street.transmitters)
  }

  expect skylines.size == 6
}

test "houses are added and removed at the right, from one to six" {
  var draft = Draft.first()
  for _ in 0..4 { draft.apply(:add_house) }
  added = House { facing: :away, voice: :ordinary, start: 0, aerial_y: 404 }
  expect draft.street.houses == levels[0].street.houses + [added, added, added]
  for _ in 0..6 { draft.apply(:remove_house) }
  expect draft.street.houses == levels[0].street.houses[..1]
}

test "removing a house moves in what would be outside the street, and nothing else" {
  var draft = copy_of(12)
  draft.apply(:remove_house)
  expect draft.pieces().map(piece => draft.place_of(piece)?.x else 0) == [140, 710, 318, 470, 826]
  draft.apply(:remove_house)
  expect draft.pieces().map(piece => draft.place_of(piece)?.x else 0) == [140, 680, 318, 470, 656]
}

test "a move stops at the limits, and a building stays on the hillside" {
  var draft = copy_of(12)
  (to, places) = each(
    (-9000, [(60, 70), (60, 70), (0, 224), (0, 60), (0, 176)]),
    (9000, [(1020, 180), (1020, 180), (960, 224), (930, 240), (996, 176)]),
    (133, [(133, 133), (133, 133), (133, 224), (133, 133), (133, 176)]),
  )

  for index, piece in draft.pieces() {
    draft.apply(:move(piece, to, to))
    expect draft.place_of(piece) == Point { x: places[index].0, y: places[index].1 }
  }
}

test "the last transmitter stays, and a second one takes the other name" {
  var draft = copy_of(5)
  (index, kept) = each((0, "Beacon Hill"), (1, "Crow Moor"))
  draft.apply(:remove(:transmitter(index)))
  draft.apply(:remove(:transmitter(0)))
  expect draft.street.transmitters.map(it => it.name) == [kept]
  for _ in 0..2 { draft.apply(:add_transmitter) }
  expect draft.street.transmitters.map(it => it.name) == ["Crow Moor", "Beacon Hill"]
}

test "up to three landmarks can be added, even of one kind, and each gets a place of its own" {
  var draft = Draft.first()
  for _ in 0..4 { draft.apply(:add_landmark(:gasholder)) }
  expect draft.street.obstacles.map(it => it.area.left) == [0, 210, 320]
}

test "a name has up to 30 characters, and a blank one is My street" {
  var draft = copy_of(2)
  (typed, title) = each(
    ("<b>Zoë & Co? #1", "<b>Zoë & Co? #1"),
    ("🏠".repeat(31), "🏠".repeat(30)),
    (" Gran's\tRow ", "Gran's Row"),
    ("", "My street"),
    (" \u{a0}\u{200b}\n", "My street"),
  )

  draft.apply(:rename(typed))
  expect draft.title() == title
}
