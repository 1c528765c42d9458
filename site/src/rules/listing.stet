// Every lane that can be played, as the page shows it: the eight, and then the player's own.
import ./design { Design }
import ./lanes { Lane }
import ./level { Level }
import ./progress { Progress, Record }
import ./shelf { OwnLane, Shelf }

pub type Source = given(Lane) | own(id: Text, design: Design)

pub data Entry {
  // No two lanes share this, though they may share a name and a level.
  key key: Text,
  name: Text,
  brief: Text,
  level: Level,
  record: Record,
  source: Source,
}

pub fn own_key(id: Str) -> Text { "own/{id}" }

pub fn entries(progress: Progress, shelf: Shelf) -> List<Entry> {
  lanes.all.map(lane => given_entry(lane, progress.record(lane))) + shelf.lanes.map(own_entry)
}

fn given_entry(lane: Lane, record: Record) -> Entry {
  Entry {
    key: lane.name,
    name: lane.name,
    brief: lane.brief,
    level: lane.level,
    record,
    source: :given(lane),
  }
}

fn own_entry(id: Text, lane: OwnLane) -> Entry {
  design = lane.design() else panic("a damaged lane is on the shelf")
  Entry {
    key: own_key(id),
    name: lane.name,
    brief: "A lane of your own. Get every toad there and back, with as little fence as you can.",
    level: design.level,
    record: lane.record,
    source: :own(id, design),
  }
}
