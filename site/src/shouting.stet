// Who hears a shout, and which way it makes them turn.
import json { Json }
import ./sight { Point, notch_count, notch_toward }
import ./street { Facing }

pub type Word = left | right

// How far a helper is told to turn. To keep going is to make the same shout once for each notch.
pub type Extent = a_bit | keep_going

pub data Shout { window: Int, word: Word }

pub Shout is Json

// The notches that a helper turns, clockwise as the player sees it. A helper with his back to the
// player has the same left, and tips the top of his aerial that way.
pub table turn_for(facing: Facing, word: Word) -> Int {
  :away   | :left  => -1
  :away   | :right => 1
  :toward | :left  => 1
  :toward | :right => -1
}

claim every facing: Facing {
  every word: Word { turn_for(facing, word).abs() == 1 }
}

// The other word, or the other way of facing, turns an aerial the other way.
claim every facing: Facing { turn_for(facing, :left) == -turn_for(facing, :right) }
claim every word: Word { turn_for(:away, word) == -turn_for(:toward, word) }

// Left is anticlockwise from behind: it tips an upright aerial toward the left of the picture.
pub proof fn left_tips_left(aerial: Point, up_left: Point) {
  require aerial.x - up_left.x == aerial.y - up_left.y > 0
  claim turn_for(:away, :left).floor_mod(notch_count) == notch_toward(aerial, up_left)
}

// Whether the helper on a roof hears a shout. He does if he's in earshot, or if someone in earshot
// starts an unbroken chain of relays to him. `pictures` says which screens are clear.
pub spec fn hears(pictures: [Bool], window: Int, reach: Int, roof: Int) -> Bool {
  any start in 0..pictures.size {
    (start - window).abs() <= reach and every between in 0..pictures.size {
      if start <= between < roof or roof < between <= start { pictures[between] }
    }
  }
}

// Those who hear a shout are always a run of neighbours, so nobody can be in it twice.
pub data Audience { first: Int, last: Int }

pub fn Audience.has(self, roof: Int) -> Bool { @first <= roof <= @last }

pub fn audience_of(pictures: [Bool], window: Int, reach: Int) -> Audience {
  require 0 <= window < pictures.size and reach >= 0
  claim 0 <= result.first <= window <= result.last < pictures.size
  claim every roof in 0..pictures.size { result.has(roof) == hears(pictures, window, reach, roof) }

  // A relay never stops short: whoever hears with a clear picture passes it to both next roofs.
  claim every roof in 1..pictures.size {
    (if result.has(roof) and pictures[roof] { result.has(roof - 1) })
      and (if result.has(roof - 1) and pictures[roof - 1] { result.has(roof) })
  }

  var first = max(window - reach, 0)
  var last = min(window + reach, pictures.size - 1)
  while first > 0 and pictures[first] { first -= 1 }
  while last < pictures.size - 1 and pictures[last] { last += 1 }
  Audience { first, last }
}
