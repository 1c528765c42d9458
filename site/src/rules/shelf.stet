// The player's own lanes. Each is saved with its record, so that the two can't come apart.
import json { Json }
import ./design { Design, Ground, is_lawful }
import ./link { Challenge }
import ./plan { Plan }
import ./progress { Record, Update, saved_win }
import ./revision { Revision }

const max_lanes = 12

pub data OwnLane {
  name: Text,
  ground: Ground,
  record: Record = Record {},
  // The Layout that came with a link. Like a best plan, it's read apart from the rest.
  warden_plan: json.RawJson? = none,
}

pub OwnLane is Json { warden_plan as "warden" }

// A saved lane may have been edited by hand, and is damaged if it has no design.
pub fn OwnLane.design(self) -> Design? {
  claim (result is not none) == is_lawful(@name, @ground)
  claim if result is some(found) { found.name == @name and found.ground == @ground }

  Design.of(@name, @ground) catch _ { none }
}

// The lanes are in the order that they were added. A name needn't be unique, so each has a random
// id, which is never used again.
pub data Shelf { lanes: Map<Text, OwnLane> = Map() }
pub Shelf is Json

pub data Full {}

pub fn Shelf.add(edit self, id: Text, design: Design) fails Full {
  require not @lanes.has(id)
  claim succeeds == (old @lanes.size < 12)
  claim if fails {
    identical(self, old self)
  } else {
    @lanes.get(id) == OwnLane { name: design.name, ground: design.ground }
      and @lanes.keys() == old @lanes.keys() + [id]
  }

  claim keeps_other_lanes(old self, self, id)

  if @lanes.size >= max_lanes { fail Full {} }
  @lanes[id] = OwnLane { name: design.name, ground: design.ground }
}

// Takes in a link's lane, and gives the id of the lane to open.
pub fn Shelf.receive(edit self, new_id: Text, challenge: Challenge) -> Text fails Full {
  require not @lanes.has(new_id)
  spec made = challenge.design
  spec sent = challenge.plan
  spec first = (old @lanes).keys().first_where(id => (old self).has_copy(id, made))
  claim succeeds == (first is not none or old @lanes.size < 12)
  claim if fails {
    identical(self, old self)
  } else {
    result == (first else new_id) and keeps_other_lanes(old self, self, result)
  }

  // Only the warden's plan changes, of a lane that was there or of one with nothing built or won.
  spec before = (old @lanes).get(first else new_id)
    else OwnLane { name: made.name, ground: made.ground }
  claim if succeeds {
    @lanes.get(result) is some(lane)
      and lane == OwnLane { ..before, warden_plan: lane.warden_plan }
      and lane.name == made.name
      and if lane.design() returns found { found?.level == sent.level }
  }

  // The link's plan becomes the warden's, unless the warden has one that's at least as short.
  spec is_matched = saved_win(before.warden_plan, sent.level) is some(kept)
    and kept.layout.fencing() <= sent.layout.fencing()
  claim if succeeds and @lanes.get(result) is some(lane) {
    if is_matched {
      lane.warden_plan == before.warden_plan
    } else {
      if saved_win(lane.warden_plan, sent.level) returns found { found == sent }
    }
  }

  (design, layout) = (challenge.design, challenge.plan.layout)
  found = @lanes.keys().first_where(id => @has_copy(id, design))
  if found is none { @add(new_id, design) }
  id = found else new_id
  edit lane = @lanes.get(id) else panic("the lane was just found or added")
  least = saved_win(lane.warden_plan, design.level)?.layout.fencing()
  if not (least is some(length) and length <= layout.fencing()) {
    lane.warden_plan = json.encode_raw(layout)
  }

  id
}

fn Shelf.has_copy(self, id: Text, design: Design) -> Bool {
  @lanes.get(id) is some(lane) and lane.name == design.name and lane.design()?.level == design.level
}

pub fn Shelf.delete(edit self, id: Text) {
  claim not @lanes.has(id)
  claim keeps_other_lanes(old self, self, id)

  @lanes.retain((other, _) => other != id)
}

pub fn Shelf.redesign(edit self, id: Text, revision: Revision) {
  claim if (old @lanes).get(id) is some(lane) and lane.design() is some(before) {
    design = revision.applied_to(before)
    @lanes.get(id)
      == if before.level == design.level {
        OwnLane { ..lane, name: design.name, ground: design.ground }
      } else {
        // Nothing that was won on other ground is kept.
        left = Plan.of_saved(before.level, lane.record.layout).carried_to(design.level)
        OwnLane { name: design.name, ground: design.ground, record: Record { layout: left.layout } }
      }
  } else {
    identical(self, old self)
  }

  claim keeps_other_lanes(old self, self, id)

  edit lane = @lanes.get(id) else return
  before = lane.design() else return
  design = revision.applied_to(before)
  if before.level != design.level {
    left = lane.record.plan(before.level).carried_to(design.level)
    lane.record = Record { layout: left.layout }
    lane.warden_plan = none
  }

  lane.name = design.name
  lane.ground = design.ground
}

// Another tab may have deleted the lane, or changed its ground, since the plan was made. A plan or
// a score counts only on the ground that it was made on.
pub fn Shelf.keep(edit self, id: Text, update: Update) {
  claim if (old @lanes).get(id) is some(lane) and lane.design()?.level == update.level() {
    @lanes.get(id) == OwnLane { ..lane, record: lane.record.after(update) }
  } else {
    identical(self, old self)
  }

  claim keeps_other_lanes(old self, self, id)

  edit lane = @lanes.get(id) else return
  if lane.design()?.level == update.level() { lane.record = lane.record.after(update) }
}

spec fn keeps_other_lanes(before: Shelf, after: Shelf, id: Text) -> Bool {
  every other: Text {
    other == id or after.lanes.get(other) == before.lanes.get(other)
  }
}

// This is the shelf's JSON, with each lane on a line of its own.
pub fn write(shelf: Shelf) -> Text {
  lines = shelf.lanes.map((id, lane) => "{json.quote(id)}:{json.encode(lane)}")
  "\{\"lanes\":\{\n{lines.join(",\n")}\n}}"
}

data Unread is Json { lanes: Map<Text, json.RawJson> }

// Each lane is read apart from the rest. If the damage is so bad that the text is no longer JSON,
// the other lanes are still whole on their lines.
pub fn read(text: Str) -> Shelf? {
  claim if result is some(found) {
    every _, lane in found.lanes { is_lawful(lane.name, lane.ground) }
  }

  parts = match json.try_decode<Unread>(text) {
    some(whole) => [whole.lanes]
    none => text.lines().filter_map(read_line)
  }

  var shelf = Shelf {}
  for part in parts {
    for id, raw in part {
      lane = json.try_decode<OwnLane>(raw.text()) else continue
      if lane.design() is not none { shelf.lanes[id] = lane }
    }
  }

  if parts.is_empty() { none } else { shelf }
}

fn read_line(line: Str) -> Map<Text, json.RawJson>? {
  json.try_decode<Map<Text, json.RawJson>>("\{{line.strip_suffix(",") else line}}")
}
