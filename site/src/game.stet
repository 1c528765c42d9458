// The lane that is being played, and the plan that is being built on it.
import page
import storage
import extra/undo { History }
import ./playback
import ./rules/design { Design }
import ./rules/progress { Progress, Record, Update }
import ./rules/geometry { Point }
import ./rules/gesture { Gesture, Piece, without }
import ./rules/link { Challenge }
import ./rules/listing { own_key }
import ./rules/plan { Layout, Plan, Refusal }
import ./rules/revision { Revision }
import ./rules/shelf { Shelf }

live slot = storage.slot("progress", Progress {}, on.outside_change: load_plan())

live own_slot = storage.slot(
  "lanes",
  Shelf {},
  from_text: shelf.read,
  to_text: shelf.write,
  on.outside_change: load_plan(),
)

pub live entries = listing.entries(@slot.value, @own_slot.value)

// If the chosen lane is deleted, here or in another tab, the first one opens.
var chosen = @slot.value.last_lane
pub live lane_index: Int = @entries.find_where(it => it.key == @chosen) else 0
pub live lane = @entries[@lane_index]
pub live level = @lane.level

pub var built = @lane.record.plan(@level)
var built_on = @lane.key
var history = History<Plan>.new()
var in_progress: Gesture? = none
var last_refusal: Refusal? = none
pub var picked: Piece? = none

// Everything on the page shows the plan as it would be if the pointer were let go now.
pub live shown = @in_progress?.draft else @built
pub live refusal = if @in_progress is some(held) { held.refusal } else { @last_refusal }
pub live fence_in_hand = @in_progress?.fence_in_hand()
pub live is_dragging = @in_progress is not none
pub live can_undo = @history.can_undo()
pub live can_redo = @history.can_redo()

// Checking the best plan walks both trips, so it doesn't follow the layout, which each edit saves.
live score = Record { ..@lane.record, layout: Layout {} }
pub live best = @score.best_plan(@level)
pub live is_best_shown = @best is some(kept) and kept.layout.looks_like(@shown.layout)

// The same goes for checking a warden's plan that came with a link.
live listed_warden_plan = @lane.warden_plan
pub live warden_plan = @listed_warden_plan.checked_on(@level)

pub fn open_lane(key: Text) {
  if key == @lane.key { return }
  @chosen = key
  @slot.change(it => it.last_lane = key)
  load_plan()
}

pub fn add_lane(design: Design) {
  id = page.uuid()
  @own_slot.change(it => it.add(id, design))
  open_lane(own_key(id))
}

pub fn receive(challenge: Challenge) {
  new_id = page.uuid()
  open_lane(own_key(@own_slot.change(it => it.receive(new_id, challenge))))
}

pub fn redesign(revision: Revision) {
  :own(id, _) = @lane.source else panic("only the player's own lanes can be edited")
  edited = copy id
  @own_slot.change(it => it.redesign(edited, revision))
  load_plan()
}

// A tab that was frozen may not have heard of another's changes.
pub fn catch_up() {
  @own_slot.read_again()
  load_plan()
}

pub fn delete_lane(id: Text) {
  @own_slot.change(it => it.delete(id))
  load_plan()
}

// This also follows another tab's changes, and forgets the history so that Undo can't erase them.
fn load_plan() {
  loaded = @lane.record.plan(@level)
  if loaded == @built and @built_on == @lane.key { return }
  let_go()
  @built = loaded
  @built_on = @lane.key
  @history.clear()
}

pub fn save(update: Update) {
  source = @lane.source
  match source {
    :given(given) => @slot.change(it => it.keep(given, update))
    :own(id, _) => @own_slot.change(it => it.keep(id, update))
  }
}

pub fn press(point: Point, reach: Int) {
  let_go()
  @in_progress = Gesture(@built, point, reach)
}

pub fn drag_to(point: Point) {
  if edit @in_progress is some(held) { held.move_to(point) }
}

pub fn release() {
  finished = @in_progress.take() else return

  // A post that's dragged away and back may have swapped its fence's ends, which is no change.
  if not finished.draft.layout.looks_like(@built.layout) { build(finished.draft) }
  @picked = finished.clicked()
  @last_refusal = finished.refusal
}

// Calls off any drag, and unpicks any piece. Both refer to the plan, so this comes before it
// changes.
pub fn let_go() {
  @in_progress = none
  @picked = none
  @last_refusal = none
}

pub fn remove_picked() {
  piece = @picked else return
  rest = Plan.of(@built.level, without(@built.layout, piece)) catch _ {
    panic("removing a piece broke a rule")
  }

  build(rest)
}

pub fn clear() {
  playback.dismiss()
  build(Plan.empty(@built.level))
}

pub fn bring_back_best() { build(@best else return) }

pub fn undo_step() {
  let_go()
  var earlier = copy @built
  if @history.undo(edit earlier) { change_to(earlier) }
}

pub fn redo_step() {
  let_go()
  var later = copy @built
  if @history.redo(edit later) { change_to(later) }
}

fn build(next: Plan) {
  let_go()
  if next == @built { return }
  @history.record(@built)
  change_to(next)
}

// Every change that the player makes to the plan in this tab comes through here.
fn change_to(next: Plan) {
  playback.follow_change(next)
  @built = next
  save(:layout(next))
}
