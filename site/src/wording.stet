// What the page says about a game, in words.
import ./game { Game }
import ./shouting { Extent, Word }
import ./sight { Notch, notch_count }
import ./hint { Hint }
import ./street { Voice }
import ./verdict { Verdict }

pub table cry(word: Word, extent: Extent) -> Str {
  :left  | :a_bit      => "Left a bit!"
  :right | :a_bit      => "Right a bit!"
  :left  | :keep_going => "Keep going left!"
  :right | :keep_going => "Keep going right!"
}

pub table direction(notch: Notch) -> Str {
  0    => "up"
  1    => "up and right"
  2    => "right"
  3    => "down and right"
  4    => "down"
  5    => "down and left"
  6    => "left"
  else => "up and left"
}

table carry(voice: Voice) -> Str {
  :whisper   => "A whisper from here reaches only its own roof."
  :ordinary  => "A shout from here reaches next door."
  :megaphone => "The megaphone here carries two doors."
}

// What to do next, or what a shout from the picked window would do.
pub fn advice(game: Game, picked: Int?) -> Text {
  if game.is_won() { return "Every screen is clear!" }
  window = picked else return "Pick a window to shout from."
  if not game.is_open(window) {
    return "No. {window + 1} has a picture and has shut its window. Pick another."
  }

  audience = game.audience(window)
  (first, last) = (audience.first + 1, audience.last + 1)
  roofs = match last - first {
    0 => "its own roof only"
    1 => "roofs {first} and {last}"
    else => "roofs {first} to {last}"
  }

  "No. {window + 1} will be heard on {roofs}."
}

pub fn hint_text(hint: Hint) -> Text {
  match hint {
    :next(shout, shouts_left) => "Try “{cry(shout.word, :a_bit)}” from No. {shout.window + 1}. "
      + "You can finish in {shouts_left.with_noun("shout", "shouts")}."
    :dead_end => "There's no way to clear the street from here. Undo, or restart."
  }
}

pub fn verdict_text(verdict: Verdict) -> Text {
  match verdict {
    :no_picture(house) => "No. {house + 1} can't get a picture"
    :already_clear => "Every screen is clear already"
    :unclearable => "This street can't be cleared"
    :par(shouts) => "Par {shouts}"
  }
}

// All that the drawing shows of one house, for someone who can't see it.
pub fn describe_house(game: Game, house: Int) -> Text {
  street = game.street
  picture = match street.reception(house, game.aim(house)) {
    :clear(transmitter) => "Shut, with a clear picture from {transmitter.name}."
    :blocked(transmitter, obstacle) =>
      "Snow, with {transmitter.name} behind {obstacle.landmark.title}."
    :nothing => "Snow."
  }

  good = List.filled_by(notch_count, notch => notch).filter(notch => street.is_clear(house, notch))
  targets = good.map(notch => direction(notch)).join(", or ")
  facing = if street.houses[house].facing == :away { "has his back to you" } else { "faces you" }
  "{picture} The aerial points {direction(game.aim(house))}, and works pointing {targets}. "
    + "The helper {facing}. {carry(street.houses[house].voice)}"
}
