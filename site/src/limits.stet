// What a built street may have. The limits keep its picture legible, and allow every other street.
import ./sight { Area, Point }
import ./street {
  House, Landmark, Obstacle, Street, Transmitter, max_houses, street_width, terrace_y,
}

pub const max_name_length = 30
pub const max_landmarks = 3

// A street has either of these transmitters, or both in this order.
pub const first_mast = "Crow Moor"
pub const second_mast = "Beacon Hill"

// How near a lamp may come to each end of the street. The claims below have their own numbers.
pub const lamp_margin = 60

// Even the shortest street has room for any piece, and no place in the longest is off the picture.
const least_width = street_width(1)
const most_width = street_width(max_houses)

pub fn is_name(text: Str) -> Bool {
  text.char_count() <= max_name_length and not text.has_controls()
}

pub fn is_within_limits(street: Street) -> Bool {
  width = street.width()
  street.houses.all(house => house.aerial_y is 392 | 404 | 416)
    and are_the_masts(street.transmitters)
    and street.transmitters.all(it => is_lamp_inside(it.lamp, width))
    and street.obstacles.size <= max_landmarks
    and street.obstacles.all(it => is_landmark_inside(it, width))
}

fn are_the_masts(transmitters: [Transmitter]) -> Bool {
  match transmitters {
    [only] => only.name == first_mast or only.name == second_mast
    [first, second] => first.name == first_mast and second.name == second_mast
    else => false
  }
}

// A mast stands on a hill, and there's room above it for its name.
pub fn is_lamp_inside(lamp: Point, width: Int) -> Bool {
  60 <= lamp.x <= width - 60 and 70 <= lamp.y <= 180
}

// A building stands on the hillside, and the blimp keeps clear of the dials.
pub fn is_landmark_inside(obstacle: Obstacle, width: Int) -> Bool {
  (landmark, area) = (obstacle.landmark, obstacle.area)
  area.right - area.left == landmark.width
    and area.bottom - area.top == landmark.height
    and area.right <= width
    and if landmark == :blimp { 60 <= area.top <= 240 } else { area.bottom == terrace_y }
}

// The nearest place to (x, y) that a lamp can have, in a street of this width.
pub fn lamp_near(x: Int, y: Int, width: Int) -> Point {
  require least_width <= width <= most_width
  claim is_lamp_inside(result, width)
  claim if 60 <= x <= width - 60 and 70 <= y <= 180 { result.x == x and result.y == y }

  Point { x: x.clamp(lamp_margin, width - lamp_margin), y: y.clamp(70, 180) }
}

// The same for the top left corner of a landmark.
pub fn landmark_near(landmark: Landmark, x: Int, y: Int, width: Int) -> Obstacle {
  require least_width <= width <= most_width
  claim result.landmark == landmark and is_landmark_inside(result, width)
  claim every wanted: Obstacle {
    if wanted.landmark == landmark
        and wanted.area.left == x
        and wanted.area.top == y
        and is_landmark_inside(wanted, width) {
      result == wanted
    }
  }

  left = x.clamp(0, width - landmark.width)
  top = if landmark == :blimp { y.clamp(60, 240) } else { terrace_y - landmark.height }
  area = Area { left, top, right: left + landmark.width, bottom: top + landmark.height }
  Obstacle { landmark, area }
}
