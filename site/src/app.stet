// A puzzle about guiding toads under a lane, with fences that have to work in both directions.
import icons { Icon }
import widgets/dialog { ConfirmDialog }
import widgets/toasts { ToastList }
import widgets/tooltips { Tooltips }

// This starts from the saved plan, so it's imported before the files that it's in a cycle with.
import ./building
import ./board { Board }
import ./commands
import ./controls
import ./editor_panel { EditorCoach, EditorPanel, EditorToolbar }
import ./game
import ./help { Help }
import ./mode { ByMode }
import ./own_lanes { LaneActions }
import ./results { Results }
import ./saves
import ./score { StarRow }
import ./stillness
import ./toolbar { Coach, Toolbar }
import ./words

view Page() {
  <div
    class="game dark"
    class.dragging={controls.is_dragging}
    style.--game-height={stillness.heights?.game}
    style.--header-height={stillness.heights?.header}
    style.--brief-height={stillness.heights?.brief}
    style.--toolbar-height={stillness.heights?.toolbar}
    on.keydown={commands.key_down(event)}
  >
    <header>
      <h1>"Fences for the Toads"</h1>
      <button
        class="ghost icon"
        aria-label="How to play"
        data-tip="How to play"
        on.click={commands.run(:help)}
      >
        <Icon name={icons.circle_question_mark}/>
      </button>
      <LanePicker/>
    </header>
    <main>
      <section class="brief">
        <h2 id="lane-name" tabindex="-1">{game.lane.name}</h2>
        <ByMode playing={Brief}/>
      </section>
      <section class="table-top" aria-label="The field">
        <ByMode playing={Toolbar} editing={EditorToolbar}/>
        <Board/>
        <ByMode playing={Coach} editing={EditorCoach}/>
      </section>
      <ByMode playing={Results} editing={EditorPanel}/>
    </main>
    if commands.is_help_open { <Help/> }
    <ConfirmDialog/>
    <ToastList/>
    <Tooltips/>
  </div>
}

view Brief() {
  <p>{game.lane.brief}</p>
  if game.lane.record.shortest is some(shortest) {
    <p class="record">
      "Your best is {words.meters(shortest)} of fence."
      if game.warden_plan is some(layout) { " The warden's is {words.meters(layout.fencing())}." }
    </p>
  }
  if game.best_plan is not none {
    <button
      id="best"
      class="small"
      disabled={building.is_best_shown}
      on.click={building.bring_back_best()}
    >
      <Icon name={icons.trophy}/>"Bring back my best"
    </button>
  }
  <LaneActions/>
}

view LanePicker() {
  <nav class="lanes" aria-label="Lanes">
    for index, lane in saves.entries {
      <button
        aria-label={lane.name}
        data-tip="{lane.name}, {lane.record.stars} of 3 stars"
        aria-pressed={index == game.lane_index}
        on.click={game.open_lane(lane.key)}
      >
        "{index + 1}"
        <StarRow stars={lane.record.stars}/>
      </button>
    }
  </nav>
}
