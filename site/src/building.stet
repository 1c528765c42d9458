// The plan that is being built on the open lane, with the drag that's changing it, and its Undo.
import extra/undo { History }
import ./game
import ./playback
import ./rules/geometry { Point }
import ./rules/gesture { Gesture, Piece, without }
import ./rules/plan { Plan, Refusal }
import ./saves

pub var built = game.lane.record.plan(game.level)
var built_on = game.lane.key
var history = History<Plan>.new()
var in_progress: Gesture? = none
var last_refusal: Refusal? = none
pub var picked: Piece? = none

// Everything on the page shows the plan as it would be if the pointer were let go now.
pub live shown = @in_progress?.draft else @built
pub live refusal = if @in_progress is some(held) { held.refusal } else { @last_refusal }
pub live fence_in_hand = @in_progress?.fence_in_hand()
pub live is_dragging = @in_progress is not none
pub live can_undo = @history.can_undo()
pub live can_redo = @history.can_redo()
pub live is_best_shown = game.best_plan is some(best) and best.layout.looks_like(@shown.layout)

// This comes after another lane opens, or a save changes in any way but by building here. It
// forgets the history, so that Undo can't erase another tab's work.
pub fn load_plan() {
  loaded = game.lane.record.plan(game.level)
  if loaded == @built and @built_on == game.lane.key { return }
  let_go()
  @built = loaded
  @built_on = game.lane.key
  @history.clear()
}

pub fn press(point: Point, reach: Int) {
  let_go()
  @in_progress = Gesture(@built, point, reach)
}

pub fn drag_to(point: Point) {
  if edit @in_progress is some(held) { held.move_to(point) }
}

pub fn release() {
  finished = @in_progress.take() else return

  // A post that's dragged away and back may have swapped its fence's ends, which is no change.
  if not finished.draft.layout.looks_like(@built.layout) { build(finished.draft) }
  @picked = finished.clicked()
  @last_refusal = finished.refusal
}

// Calls off any drag, and unpicks any piece. Both refer to the plan, so this comes before it
// changes.
pub fn let_go() {
  @in_progress = none
  @picked = none
  @last_refusal = none
}

pub fn remove_picked() {
  piece = @picked else return
  rest = Plan.of(@built.level, without(@built.layout, piece)) catch _ {
    panic("removing a piece broke a rule")
  }

  build(rest)
}

pub fn clear() {
  playback.dismiss()
  build(Plan.empty(@built.level))
}

pub fn bring_back_best() { build(game.best_plan else return) }

pub fn undo_step() {
  let_go()
  var earlier = copy @built
  if @history.undo(edit earlier) { change_to(earlier) }
}

pub fn redo_step() {
  let_go()
  var later = copy @built
  if @history.redo(edit later) { change_to(later) }
}

fn build(next: Plan) {
  let_go()
  if next == @built { return }
  @history.record(@built)
  change_to(next)
}

// Every change that the player makes to the plan in this tab comes through here.
fn change_to(next: Plan) {
  playback.follow_change(next)
  @built = next
  saves.keep(game.lane.source, :layout(next))
}
