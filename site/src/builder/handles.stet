// The boxes in the picture by which a transmitter or a landmark is dragged.
import page
import ./pieces { label_of, steer }
import ../draft { Piece }
import ../drafting
import ../scene/scene { units_per_pixel }
import ../sight { Point }
import ../street { Street }

// A box is at least this large both ways, so that a finger can find it.
const least_size = 96

data Handle { piece: Piece, x: Int, y: Int, width: Int, height: Int }

// Where a drag began, in the window and in the picture.
data Grip { pointer: Int, client_x: F64, client_y: F64, from: Point }

// Landmarks go in front of transmitters, and a narrower one in front of a wider, as they're drawn.
fn handles_of(street: Street) -> List<Handle> {
  var masts = List<Handle>(), landmarks = List<Handle>()
  for index, it in street.transmitters {
    (x, y) = (it.lamp.x - least_size / 2, it.lamp.y - 38)
    masts.push(Handle { piece: :transmitter(index), x, y, width: least_size, height: 172 })
  }

  for index, it in street.obstacles {
    (width, height) =
      (max(it.landmark.width + 8, least_size), max(it.landmark.height + 8, least_size))
    (x, y) =
      ((it.area.left + it.area.right - width) / 2, (it.area.top + it.area.bottom - height) / 2)
    landmarks.push(Handle { piece: :landmark(index), x, y, width, height })
  }

  masts + landmarks.sorted_by(it => -it.width)
}

pub view Handles(street: Street) {
  for handle in handles_of(street) key handle.piece { <Draggable handle={handle}/> }
}

view Draggable(handle: Handle) {
  var grip: Grip? = none

  fn take_hold(event: PointerEvent) {
    if event.button != 0 { return }
    from = drafting.draft.place_of(handle.piece) else return
    drafting.finish_step()
    @grip = Grip { pointer: event.id, client_x: event.client_x, client_y: event.client_y, from }
  }

  fn follow(event: PointerEvent) {
    held = @grip else return
    if held.pointer != event.id { return }
    stage = page.rect(".stage") else return
    scale = units_per_pixel(drafting.draft.street, stage.width, stage.height)
    across = ((event.client_x - held.client_x) * scale).round().to_int() else return
    down = ((event.client_y - held.client_y) * scale).round().to_int() else return
    drafting.add_to_step(:move(handle.piece, held.from.x + across, held.from.y + down))
  }

  fn let_go(event: PointerEvent) {
    if @grip?.pointer != event.id { return }
    @grip = none
    drafting.finish_step()
  }

  <rect
    class="handle"
    class.held={@grip is not none}
    role="button"
    tabindex="0"
    aria-label="Move {label_of(drafting.draft, handle.piece) else ""}"
    aria-description="The arrow keys move it."
    x={handle.x}
    y={handle.y}
    width={handle.width}
    height={handle.height}
    rx="12"
    on.pointerdown={take_hold(event)}
    on.pointermove={follow(event)}
    on.pointerup={let_go(event)}
    on.pointercancel={let_go(event)}
    on.keydown={steer(handle.piece, event)}
  />
}
