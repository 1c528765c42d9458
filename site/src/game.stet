// The lane that is being played, and the plan that is being built on it.
import storage
import extra/undo { History }
import ./rules/progress { Progress, Record }
import ./rules/geometry { Point }
import ./rules/gesture { Gesture, Piece, without }
import ./rules/lanes
import ./rules/plan { Layout, Plan, Refusal }
import ./rules/replay { Replay }

live slot = storage.slot("progress", Progress {}, on.outside_change: load_plan())
pub live saved = @slot.value

pub var lane_index: Int = lanes.all.find_where(it => it.name == @saved.last_lane) else 0
pub live lane = lanes.all[@lane_index]

var built = @saved.plan(@lane)
var history = History<Plan>.new()
var in_progress: Gesture? = none
var last_refusal: Refusal? = none
pub var picked: Piece? = none

// Everything on the page shows the plan as it would be if the pointer were let go now.
pub live shown = @in_progress?.draft else @built
pub live refusal = if @in_progress is some(held) { held.refusal } else { @last_refusal }
pub live fence_in_hand = @in_progress?.fence_in_hand()
pub live is_dragging = @in_progress is not none
pub live can_undo = @history.can_undo()
pub live can_redo = @history.can_redo()

// Checking the best plan walks both trips, so it doesn't follow the layout, which each edit saves.
live score = Record { ..@saved.record(@lane), layout: Layout {} }
pub live best = @score.best_plan(@lane.level)
pub live is_best_shown = @best is some(kept) and kept.layout.looks_like(@shown.layout)

pub fn open_lane(index: Int) {
  if index == @lane_index { return }
  @lane_index = index
  @slot.change(it => it.last_lane = lanes.all[index].name)
  load_plan()
}

// This also follows another tab's changes, and forgets the history so that Undo can't erase them.
fn load_plan() {
  loaded = @saved.plan(@lane)
  if loaded == @built { return }
  let_go()
  @built = loaded
  @history.clear()
}

fn save_plan() {
  (played, layout) = (@lane, @built.layout)
  @slot.change(it => it.keep_layout(played, layout))
}

pub fn save_score(replay: Replay) {
  played = @lane
  @slot.change(it => it.keep_score(played, replay))
}

pub fn press(point: Point, reach: Int) {
  let_go()
  @in_progress = Gesture(@built, point, reach)
}

pub fn drag_to(point: Point) {
  if edit @in_progress is some(held) { held.move_to(point) }
}

pub fn release() {
  finished = @in_progress.take() else return
  build(finished.draft)
  @picked = finished.clicked()
  @last_refusal = finished.refusal
}

// Calls off any drag, and unpicks any piece. Both refer to the plan, so this comes before it
// changes.
pub fn let_go() {
  @in_progress = none
  @picked = none
  @last_refusal = none
}

pub fn remove_picked() {
  piece = @picked else return
  rest = Plan.of(@built.level, without(@built.layout, piece)) catch _ {
    panic("removing a piece broke a rule")
  }

  build(rest)
}

pub fn clear() { build(Plan.empty(@built.level)) }

pub fn bring_back_best() { build(@best else return) }

pub fn undo_step() {
  let_go()
  if @history.undo(edit @built) { save_plan() }
}

pub fn redo_step() {
  let_go()
  if @history.redo(edit @built) { save_plan() }
}

fn build(next: Plan) {
  let_go()
  if next == @built { return }
  @history.record(@built)
  @built = next
  save_plan()
}
