import ../levels { levels }

test "a transmitter's notch is drawn on its true bearing" {
  // From Kick-off Close's first aerial, the lamp is 375 to the right and 334 up.
  dial = Dial(levels[0].street, 0)
  expect dial.angle(1).to_fixed(1) == "48.3"
  expect dial.angle(9).to_fixed(1) == "408.3" and dial.angle(-7).to_fixed(1) == "-311.7"
  expect dial.place(1, 100.0) == "translate(74.7 -66.5)"
}

// Two neighbouring notches that both hold a transmitter can be almost two steps apart.
test "on every roof, each notch is a visible step clockwise from the one before" {
  street = levels[each(0..levels.size)].street
  for house in 0..street.houses.size {
    dial = Dial(street, house)
    for notch in -9..9 {
      expect 25.0 < dial.angle(notch + 1) - dial.angle(notch) < 90.0
    }
  }
}
