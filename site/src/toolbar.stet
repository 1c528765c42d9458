// What's left to build with, and the buttons that take things back.
import icons { Icon }
import ./building
import ./controls
import ./game
import ./mode
import ./playback
import ./rules/plan { Layout, max_tunnels }
import ./words

pub view Toolbar() {
  live fencing = building.shown.fencing_left()
  live tunnels = max_tunnels - building.shown.layout.tunnels.size

  <div class="toolbar">
    <p class="supply">
      <Icon name={icons.fence}/>
      <progress aria-label="Fencing left" max={game.level.roll} value={@fencing}></progress>
      <span id="fencing">"{words.meters(@fencing)} left"</span>
    </p>
    <p class="supply">
      <Icon name={icons.shovel}/>
      <span id="tunnels">"{@tunnels.with_noun("tunnel")} left"</span>
    </p>
    <div class="tools">
      <StepTools/>
      <Tool
        name="Clear"
        icon={icons.trash_2}
        disabled={building.shown.layout == Layout {}}
        on.click={building.clear()}
      />
    </div>
  </div>
}

// The editor's toolbar has these too.
pub view StepTools() {
  <Tool
    name="Undo"
    icon={icons.undo_2}
    disabled={not mode.status.can_undo}
    on.click={mode.send(:undo)}
  />
  <Tool
    name="Redo"
    icon={icons.redo_2}
    disabled={not mode.status.can_redo}
    on.click={mode.send(:redo)}
  />
  <Tool
    name="Remove"
    icon={icons.eraser}
    disabled={not mode.status.can_remove}
    on.click={mode.send(:remove)}
  />
}

view Tool(name: Str, icon: icons.Drawing, ...button) {
  <button class="ghost small" ...><Icon name={icon}/>{name}</button>
}

pub view Coach() {
  <p id="coach" role="status" class.refused={building.refusal is not none}>
    if building.refusal is some(refusal) {
      {refusal.reason}
    } else if building.picked is not none {
      "Press Remove to take this piece back."
    } else if controls.shown_cursor is some(cursor) {
      {words.at_cursor(cursor, building.is_dragging)}
    } else if playback.state is :under_way | :being_mended {
      "You can change the fences as you watch."
    } else if playback.state == :at_end {
      "Change anything on the map to go back to building."
    } else {
      {words.next_step(building.shown.layout)}
    }
  </p>
}
