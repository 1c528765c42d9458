// Turns the board's events into presses, drags and releases on the field.
import ./mode
import ./rules/field
import ./rules/geometry { Point }
import ./rules/snapping { grid }
import ./stillness

const least_reach = 400
const most_reach = 1500

// Only the pointer that began a drag can go on with it, so a second finger does no harm.
var pointer_id: Int? = none

// The keyboard has a pointer of its own, which shows from the first key until the focus leaves.
var cursor = Point(field.width / 2, field.lane_middle)
var is_using_keys = false
pub live shown_cursor = if @is_using_keys { some(@cursor) } else { none }

pub live is_dragging = mode.status.is_dragging

fn press(point: Point, reach: Int) {
  stillness.measure()
  mode.send(:press(point, reach))
}

pub fn key_down(event: KeyEvent) {
  if event.ctrl or event.meta or event.alt { return }
  if @is_dragging and not @is_using_keys { return }
  step = if event.shift { 4 * grid } else { grid }
  match event.key {
    "ArrowLeft" => move_cursor(-step, 0)
    "ArrowRight" => move_cursor(step, 0)
    "ArrowUp" => move_cursor(0, -step)
    "ArrowDown" => move_cursor(0, step)
    "Enter" | " " => if not event.repeat { press_or_release() }
    else => return
  }

  event.prevent_default()
  @is_using_keys = true
  @pointer_id = none
}

fn move_cursor(east: Int, south: Int) {
  @cursor =
    Point((@cursor.x + east).clamp(0, field.width), (@cursor.y + south).clamp(0, field.height))
  mode.send(:drag_to(@cursor))
}

fn press_or_release() {
  if @is_dragging { mode.send(:release) } else { press(@cursor, least_reach) }
}

pub fn lose_focus() {
  if @is_dragging { mode.send(:let_go) }
  @is_using_keys = false
}

pub fn pointer_down(event: PointerEvent) {
  is_second_pointer = @is_dragging and not @is_using_keys and event.id != @pointer_id
  if event.button != 0 or is_second_pointer { return }
  @pointer_id = event.id
  @is_using_keys = false
  reach = to_millimeters(if event.touch { 20.0 } else { 11.0 }, event)
  press(place_of(event), reach.clamp(least_reach, most_reach))
}

pub fn pointer_move(event: PointerEvent) {
  if event.id == @pointer_id { mode.send(:drag_to(place_of(event))) }
}

pub fn pointer_up(event: PointerEvent) {
  if event.id == @pointer_id { mode.send(:release) }
}

pub fn pointer_cancel(event: PointerEvent) {
  if event.id == @pointer_id { mode.send(:let_go) }
}

fn place_of(event: PointerEvent) -> Point {
  Point(to_millimeters(event.x, event), to_millimeters(event.y, event))
}

// A drag can go on beyond the board's edges.
fn to_millimeters(pixels: F64, event: PointerEvent) -> Int {
  (pixels * F64(field.width) / event.width).to_int_clamped(-field.width, 2 * field.width)
}
