// A puzzle about guiding toads under a lane, with fences that have to work in both directions.
import ./board { Board }
import ./game
import ./results { Results }
import ./rules/lanes
import ./toolbar { Coach, Toolbar }

view Page() {
  <div class="game dark">
    <header>
      <h1>"Fences for the Toads"</h1>
      <LanePicker/>
    </header>
    <main>
      <section class="brief">
        <h2>{game.lane.name}</h2>
        <p>{game.lane.brief}</p>
      </section>
      <section class="table-top" aria-label="The field">
        <Toolbar/>
        <Board/>
        <Coach/>
      </section>
      <Results/>
    </main>
  </div>
}

view LanePicker() {
  <nav class="lanes" aria-label="Lanes">
    for index, lane in lanes.all key index {
      <button
        aria-label={lane.name}
        aria-pressed={index == game.lane_index}
        on.click={game.open_lane(index)}
      >
        "{index + 1}"
      </button>
    }
  </nav>
}
