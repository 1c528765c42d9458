// The count of toads, and what it comes to.
import fields
import extra/data_table
import ./game
import ./playback
import ./rules/migration { Leg, Stars }
import ./rules/replay { Replay }
import ./saves
import ./words

data Row { trip: Text, tunneled: Int?, carried: Int?, turned_back: Int? }
Row is fields.Fields

fn row_for(replay: Replay, leg: Leg) -> Row {
  // The way home isn't given away before it has been watched.
  is_known = leg == :outward or leg == playback.now.leg or playback.is_judged
  tally = if is_known { some(replay.tally(leg, playback.now)) } else { none }
  Row {
    trip: leg.title,
    tunneled: tally?.tunneled,
    carried: tally?.carried,
    turned_back: tally?.turned_back,
  }
}

pub view Counts(replay: Replay) {
  live columns = [
    data_table.column("trip", "{replay.trip(:outward).walks.size} toads", sortable: false),
    data_table.column(
      "tunneled",
      "Tunneled",
      sortable: false,
      numeric: true,
      cell_class: "tunneled",
    ),
    data_table.column("carried", "Carried", sortable: false, numeric: true, cell_class: "carried"),
    data_table.column(
      "turned_back",
      "Turned back",
      sortable: false,
      numeric: true,
      cell_class: "turned-back",
    ),
  ]
  live rows = Leg.all.map(leg => row_for(replay, leg))
  live table = data_table.table(@rows, row => row.trip, @columns)

  <data_table.Table table={@table} label="Toads counted" cards={false} class="counts"/>
}

pub view Verdict(replay: Replay) {
  <div class="verdict">
    <StarRow stars={replay.migration.stars()}/>
    <p>{words.verdict(replay.migration)}</p>
    if replay.migration.stars() > 0 and saves.entries.get(game.lane_index + 1) is some(next) {
      <button
        class.primary={replay.migration.stars() == 3}
        on.click={
          game.open_lane(next.key)
          Window.focus("lane-name")
        }
      >
        "Next lane"
      </button>
    }
  </div>
}

pub view StarRow(stars: Stars) {
  <span class="stars" role="img" aria-label="{stars} of 3 stars">
    for star in 1..=3 { <span class.earned={star <= stars}>"★"</span> }
  </span>
}
