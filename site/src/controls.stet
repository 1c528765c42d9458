// Turns the board's events into presses, drags and releases on the field.
import ./game
import ./rules/field
import ./rules/geometry { Point }

// Only the pointer that began a drag can go on with it, so a second finger does no harm.
var pointer_id: Int? = none

pub fn pointer_down(event: PointerEvent) {
  if event.button != 0 or (game.is_dragging and event.id != @pointer_id) { return }
  @pointer_id = event.id
  reach = to_millimeters(if event.touch { 20.0 } else { 11.0 }, event)
  game.press(place_of(event), reach.clamp(400, 1500))
}

pub fn pointer_move(event: PointerEvent) {
  if event.id == @pointer_id { game.drag_to(place_of(event)) }
}

pub fn pointer_up(event: PointerEvent) {
  if event.id == @pointer_id { game.release() }
}

pub fn pointer_cancel(event: PointerEvent) {
  if event.id == @pointer_id { game.let_go() }
}

fn place_of(event: PointerEvent) -> Point {
  Point(to_millimeters(event.x, event), to_millimeters(event.y, event))
}

// A drag can go on beyond the board's edges.
fn to_millimeters(pixels: F64, event: PointerEvent) -> Int {
  (pixels * F64(field.width) / event.width).to_int_clamped(-field.width, 2 * field.width)
}
