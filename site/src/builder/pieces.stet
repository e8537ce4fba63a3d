// What the builder's list and its picture both need to know of a transmitter or a landmark.
import ../draft { Draft, Piece }
import ../drafting
import ../street { Landmark }

// How far one press moves a piece, in the picture's units.
pub const stride = 10

pub table Heading | dx: Int | dy: Int | keyboard_key: Str {
  left            | -1      | 0       | "ArrowLeft"
  right           | 1       | 0       | "ArrowRight"
  up              | 0       | -1      | "ArrowUp"
  down            | 0       | 1       | "ArrowDown"
}

pub table landmark_label(landmark: Landmark) -> Str {
  :gasholder => "Gasholder"
  :flats     => "Flats"
  :church    => "Church tower"
  :blimp     => "Blimp"
}

// A second landmark of one kind gets a number.
pub fn label_of(draft: Draft, piece: Piece) -> Text? {
  match piece {
    :transmitter(index) => draft.street.transmitters.get(index)?.name
    :landmark(index) => {
      kind = try draft.street.obstacles.get(index)?.landmark
      earlier = draft.street.obstacles[..index].count(it => it.landmark == kind)
      if earlier == 0 { landmark_label(kind) } else { "{landmark_label(kind)} {earlier + 1}" }
    }
  }
}

// A move that goes on from the last one, as when a key is held, is part of the same step.
pub fn nudge(piece: Piece, heading: Heading, distance: Int, goes_on: Bool = false) {
  from = drafting.draft.place_of(piece) else return
  (x, y) = (from.x + heading.dx * distance, from.y + heading.dy * distance)
  if not goes_on { drafting.finish_step() }
  drafting.add_to_step(:move(piece, x, y))
}

// With Shift, an arrow key moves a piece by the least that it can.
pub fn steer(piece: Piece, event: KeyEvent) {
  if event.alt or event.ctrl or event.meta { return }
  heading = Heading.all.first_where(it => it.keyboard_key == event.key) else return
  event.prevent_default()
  nudge(piece, heading, if event.shift { 1 } else { stride }, goes_on: event.repeat)
}
