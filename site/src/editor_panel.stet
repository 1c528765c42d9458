// What takes the place of the toolbar, the coach and the results while a lane is being edited.
import icons { Icon }
import ./editor
import ./game
import ./playback
import ./rules/design { Design }
import ./rules/settings { Setting }
import ./toolbar { Tool }
import ./words

pub view EditorToolbar() {
  <div class="toolbar">
    <div class="tools">
      <Tool name="Undo" icon={icons.undo_2} disabled={not editor.can_undo} on.click={editor.undo_step()}/>
      <Tool name="Redo" icon={icons.redo_2} disabled={not editor.can_redo} on.click={editor.redo_step()}/>
    </div>
  </div>
}

pub view EditorCoach() {
  <p id="coach" role="status" class.refused={editor.flaw is not none}>
    if editor.flaw is some(flaw) { {flaw.reason} }
  </p>
}

pub view EditorPanel(design: Design) {
  <section class="results editor" aria-label="Edit the lane">
    <SettingField label="Name" setting={:name} design={design}/>
    <SettingField label="Roll, in meters" setting={:roll} design={design} inputmode="numeric"/>
    for family in 0..design.ground.families.size {
      <SettingField label="Toads in family {family + 1}" setting={:toads(family)} design={design} inputmode="numeric"/>
    }
    <p id="losses" role="status" class.warned={not @losses.is_empty()}>
      if @losses.is_empty() {
        "Nothing will be lost."
      } else {
        "If you press Done, {words.listed(@losses)} will go."
      }
    </p>
    <div class="transport">
      <button id="done" class="primary" on.click={editor.done(); Window.focus("edit")}>
        <Icon name={icons.check}/>"Done"
      </button>
      <button on.click={editor.close(); Window.focus("edit")}>"Cancel"</button>
    </div>
  </section>
}

view SettingField(label: Str, setting: Setting, design: Design, ...input) {
  live typed = if editor.typing is some((which, text)) and which == setting { some(text) } else { none }

  <label>
    {label}
    <input
      autocomplete="off"
      aria-describedby="coach"
      aria-invalid={@typed is not none and editor.flaw is not none}
      value={@typed else setting.text_in(design)}
      on.input={editor.type_in(setting, value)}
      on.keydown.enter={editor.finish_typing()}
      on.blur={editor.finish_typing()}
      ...
    />
  </label>
}

// Only what the lane has is named, so one with no warden's plan says nothing of the warden.
live losses = {
  (before, after, record) = (game.shown.layout, editor.plan_left.layout, game.lane.record)
  tunnels = before.tunnels.size - after.tunnels.size
  fences = before.fences.size - after.fences.size
  all: List<(Bool, Text)> = [
    (tunnels > 0, tunnels.with_noun("tunnel")),
    (fences > 0, fences.with_noun("fence")),
    (record.stars > 0, "the stars"),
    (record.shortest is not none, "the record"),
    (game.best is not none, "your best plan"),
    (game.warden is not none, "the warden's plan"),
    (playback.latest is not none, "the replay"),
    (game.can_undo or game.can_redo, "the plan's Undo history"),
  ]

  all.filter(((is_there, _)) => is_there and editor.level != game.level).map(((_, name)) => name)
}
