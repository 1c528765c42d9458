// The edit that is being made to one of the player's own lanes. Nothing is saved until it's done.
import extra/undo { History }
import ./game
import ./playback
import ./rules/design { Design, Flaw }
import ./rules/settings { Setting }

var draft: Design? = none
var history = History<Design>.new()

// What's being typed is tried out beside the draft, and becomes one step when it's finished. So a
// refused 25 doesn't leave the 2 that it began with.
pub var typing: (Setting, Text)? = none
var trial: Design? = none
pub var flaw: Flaw? = none

pub live shown = if @trial is none { @draft } else { @trial }
pub live is_open = @draft is not none
pub live can_undo = @history.can_undo() or @shown != @draft
pub live can_redo = @history.can_redo()

// The level that's on the map, and what would be left of the plan on it.
pub live level = @shown?.level else game.level
pub live plan_left = game.shown.carried_to(@level)

var edited_lane = ""

task drop_for_another_lane {
  restart on game.lane.key

  if game.lane.key != @edited_lane { close() }
}

pub fn open(design: Design) {
  game.let_go()
  playback.pause()
  @edited_lane = game.lane.key
  @draft = design
}

pub fn close() {
  let_go()
  @draft = none
  @history.clear()
}

pub fn done() {
  if @shown is some(design) and game.lane.key == @edited_lane { game.redesign(design) }
  close()
}

pub fn type_in(setting: Setting, text: Str) {
  design = @draft else return
  let_go()
  @typing = (setting, text)
  @trial = setting.typed_into(design, text) catch found {
    @flaw = found
    none
  }
}

pub fn finish_typing() {
  if @typing.take() is not none { keep_trial() }
}

fn keep_trial() {
  (some(before), some(next)) = (@draft, @trial.take()) else return
  if next == before { return }
  @history.record(before)
  @draft = next
}

pub fn let_go() {
  @typing = none
  @trial = none
  @flaw = none
}

pub fn undo_step() {
  finish_typing()
  let_go()
  if edit @draft is some(design) { @history.undo(edit design) }
}

pub fn redo_step() {
  finish_typing()
  let_go()
  if edit @draft is some(design) { @history.redo(edit design) }
}
