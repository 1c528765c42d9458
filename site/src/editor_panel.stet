// What takes the place of the toolbar, the coach and the results while a lane is being edited.
import icons { Icon }
import ./controls
import ./editor
import ./rules/design { Design, max_mains, max_walls }
import ./rules/settings { Setting }
import ./toolbar { StepTools }
import ./words

pub view EditorToolbar(design: Design) {
  <div class="toolbar">
    <p class="supply">
      <Icon name={icons.brick_wall}/>
      <span>"{(max_walls - design.ground.walls.size).with_noun("wall")} left"</span>
    </p>
    <p class="supply">
      <Icon name={icons.droplets}/>
      <span>"{(max_mains - design.ground.mains.size).with_noun("main")} left"</span>
    </p>
    <div class="tools"><StepTools/></div>
  </div>
}

pub view EditorCoach(design: Design) {
  <p id="coach" role="status" class.refused={editor.flaw is not none}>
    if editor.flaw is some(flaw) {
      {flaw.reason}
    } else if editor.picked is some(feature) {
      "{words.feature_at(feature, feature.bar(design.ground))} Press Remove to take "
      if feature is :wood(_) | :pond(_) { "the family away." } else { "it away." }
    } else if editor.in_progress is some(held) and held.bar is some(bar) {
      {words.feature_at(held.feature, bar)}
    } else if controls.shown_cursor is some(cursor) {
      {words.at_cursor(cursor, editor.is_dragging)}
    } else {
      "Drag on the grass for a wall, or on the road for a main. Drag a piece or its end to change it."
    }
  </p>
}

pub view EditorPanel(design: Design) {
  <section class="results editor" aria-label="Edit the lane">
    <SettingField label="Name" setting={:name} design={design}/>
    <SettingField label="Roll, in meters" setting={:roll} design={design} inputmode="numeric"/>
    for family in 0..design.ground.families.size {
      <SettingField
        label="Toads in family {family + 1}"
        setting={:toads(family)}
        design={design}
        inputmode="numeric"
      />
    }
    <button class="small" on.click={editor.add_family()}>
      <Icon name={icons.trees}/>"Add a family"
    </button>
    <p id="losses" role="status" class.warned={not editor.warnings.is_empty()}>
      if editor.warnings.is_empty() {
        "Nothing will be lost."
      } else {
        {editor.warnings.map(words.warning).join(" ")}
      }
    </p>
    <div class="transport">
      <button id="done" class="primary" on.click={if editor.done() { Window.focus("edit") }}>
        <Icon name={icons.check}/>"Done"
      </button>
      <button
        on.click={
          editor.close()
          Window.focus("edit")
        }
      >
        "Cancel"
      </button>
    </div>
  </section>
}

view SettingField(label: Str, setting: Setting, design: Design, ...input) {
  live typed = if editor.typing is some((which, text)) and which == setting {
    some(text)
  } else {
    none
  }

  <label>
    {label}
    <input
      autocomplete="off"
      aria-describedby="coach"
      aria-invalid={@typed is not none and editor.flaw is not none}
      value={@typed else setting.text_in(design)}
      on.input={editor.type_in(setting, value)}
      on.keydown.enter={editor.finish_typing()}
      on.blur={editor.finish_typing()}
      ...
    />
  </label>
}
