// The edit that is being made to one of the player's own lanes. Nothing is saved until it's done.
import extra/undo { History }
import ./building
import ./game
import ./playback
import ./rules/design { Design, Flaw }
import ./rules/geometry { Point }
import ./rules/landscaping { Drag, Feature, with_new_family }
import ./rules/losses { Stakes, Warning }
import ./rules/revision { Revision }
import ./rules/settings { Setting }
import ./saves

var opened: Design? = none
var draft: Design? = none
var history = History<Design>.new()

// What's being typed or dragged is tried out beside the draft, and becomes one step when it's
// finished. So a refused 25 doesn't leave the 2 that it began with.
pub var in_progress: Drag? = none
pub var typing: (Setting, Text)? = none
var trial: Design? = none
pub var flaw: Flaw? = none
pub var picked: Feature? = none

pub live shown = if @trial is none { @draft } else { @trial }

live revision = if (@opened, @shown) is (some(before), some(now)) {
  some(Revision { opened: before, draft: now })
} else {
  none
}

pub live is_open = @draft is not none
pub live is_dragging = @in_progress is not none
pub live can_undo = @history.can_undo() or @shown != @draft
pub live can_redo = @history.can_redo()

// What would be left of the plan, on the ground that's shown.
pub live plan_left = building.shown.carried_to(@shown?.level else game.level)

live stakes = Stakes {
  record: game.lane.record,
  built: building.shown.layout,
  left: @plan_left.layout,
  has_best_plan: game.best_plan is not none,
  has_warden_plan: game.warden_plan is not none,
  has_replay: playback.replay is not none,
  has_history: building.can_undo or building.can_redo,
}

pub live warnings = if (@revision, game.lane.source) is (some(revision), :own(_, saved)) {
  losses.warnings(revision, saved, @stakes)
} else {
  List<Warning>()
}

var edited_lane = ""

task drop_for_another_lane {
  restart on game.lane.key

  if game.lane.key != @edited_lane { close() }
}

pub fn open(design: Design) {
  building.let_go()
  playback.pause()
  @edited_lane = game.lane.key
  @opened = design
  @draft = design
}

pub fn close() {
  let_go()
  @draft = none
  @history.clear()
}

// If there turns out to be more to lose than the editor has said, it stays open, and this is false.
pub fn done() -> Bool {
  said = @warnings
  saves.catch_up()
  if @warnings.any(warning => not said.has(warning)) { return false }
  is_same_lane = game.lane.key == @edited_lane
  if is_same_lane and (@revision, game.lane.source) is (some(revision), :own(id, _)) {
    saves.redesign(id, revision)
  }

  close()
  true
}

pub fn type_in(setting: Setting, text: Str) {
  design = @draft else return
  let_go()
  @typing = (setting, text)
  try_out(() => setting.typed_into(design, text))
}

pub fn finish_typing() {
  if @typing.take() is not none { keep_trial() }
}

pub fn press(point: Point, reach: Int) {
  begin_step()
  @in_progress = Drag(@draft else return, point, reach)
}

pub fn drag_to(point: Point) {
  if edit @in_progress is some(held) { held.move_to(point) }
  moved = @in_progress else return
  try_out(() => moved.outcome())
}

pub fn release() {
  finished = @in_progress.take() else return
  keep_trial()
  @picked = finished.clicked()
}

pub fn remove_picked() {
  (some(design), some(feature)) = (@shown, @picked) else return
  begin_step()
  try_out(() => feature.removed_from(design))
  keep_trial()
}

pub fn add_family() {
  begin_step()
  design = @draft else return
  try_out(() => with_new_family(design))
  keep_trial()
}

fn begin_step() {
  finish_typing()
  let_go()
}

fn try_out(change: fn() -> Design fails Flaw) {
  @flaw = none
  @trial = change() catch found {
    @flaw = found
    none
  }
}

fn keep_trial() {
  (some(before), some(next)) = (@draft, @trial.take()) else return
  if next == before { return }
  @history.record(before)
  @draft = next
}

// A drag and a picked feature both refer to the draft, so this comes before it changes.
pub fn let_go() {
  @in_progress = none
  @picked = none
  @typing = none
  @trial = none
  @flaw = none
}

pub fn undo_step() {
  begin_step()
  if edit @draft is some(design) { @history.undo(edit design) }
}

pub fn redo_step() {
  begin_step()
  if edit @draft is some(design) { @history.redo(edit design) }
}
