// Every lane that can be played, as the page shows it: the eight, and then the player's own. The
// two kinds are told apart here, so that the page can play them alike.
import json
import ./design { Design }
import ./lanes { Lane }
import ./level { Level }
import ./plan { Layout }
import ./progress { Progress, Record, saved_win }
import ./shelf { OwnLane, Shelf }

// Only saving and editing a lane need to know this.
pub type Source = given(Lane) | own(id: Text, design: Design)

// Checking a saved plan walks both trips, so that waits until its lane is opened.
pub type WardenPlan = known(Layout) | unchecked(json.RawJson?)

pub fn WardenPlan.checked_on(self, level: Level) -> Layout? {
  match self {
    :known(layout) => layout
    :unchecked(saved) => saved_win(saved, level)?.layout
  }
}

pub data Entry {
  // No two lanes share this, though they may share a name and a level.
  key key: Text,
  name: Text,
  brief: Text,
  hint: Text?,
  level: Level,
  record: Record,
  warden_plan: WardenPlan,
  source: Source,
}

pub fn own_key(id: Str) -> Text { "own/{id}" }

pub fn entries(progress: Progress, shelf: Shelf) -> List<Entry> {
  lanes.all.map(lane => given_entry(lane, progress.record(lane))) + shelf.lanes.map(own_entry)
}

fn given_entry(lane: Lane, record: Record) -> Entry {
  Entry {
    key: lane.name,
    name: lane.name,
    brief: lane.brief,
    hint: lane.hint,
    level: lane.level,
    record,
    warden_plan: :known(lane.warden_plan),
    source: :given(lane),
  }
}

fn own_entry(id: Text, lane: OwnLane) -> Entry {
  design = lane.design() else panic("a damaged lane is on the shelf")
  Entry {
    key: own_key(id),
    name: lane.name,
    brief: "A lane of your own. Get every toad there and back, with as little fence as you can.",
    hint: none,
    level: design.level,
    record: lane.record,
    warden_plan: :unchecked(lane.warden_plan),
    source: :own(id, design),
  }
}
