// What is kept between visits.
import json { Json }
import ./lanes { Lane }
import ./level { Level }
import ./migration { Stars, migrate, winning_plan }
import ./plan { Layout, Plan }
import ./replay { Replay }

pub data Record {
  layout: Layout = Layout {},
  stars: Stars = 0,
  // The least fencing that has earned three stars.
  shortest: Int? = none,
  // The Layout that did so. It's read apart from the rest, so that damage to it loses nothing else.
  best: json.RawJson? = none,
}

pub Record is Json

pub fn Record.plan(self, level: Level) -> Plan { Plan.of_saved(level, @layout) }

// A plan that was saved as a win counts only if it still is one.
pub fn saved_win(saved: json.RawJson?, level: Level) -> Plan? {
  claim if result is some(found) { found.level == level and migrate(found).stars() == 3 }

  winning_plan(level, try json.try_decode<Layout>((try saved).text()))
}

// An old record has no plan, and a damaged plan is one that can't be what set the record.
pub fn Record.best_plan(self, level: Level) -> Plan? {
  claim if result is some(found) {
    found.level == level and @shortest == found.layout.fencing() and migrate(found).stars() == 3
  }

  found = try saved_win(@best, level)
  if @shortest == found.layout.fencing() { found } else { none }
}

fn Record.with_score(self, replay: Replay) -> Record {
  // Trying something worse never loses a star.
  claim result.stars == max(replay.migration.stars(), @stars)

  // Only a win with less fence takes the record.
  spec is_win = replay.migration.stars() == 3
  spec length = replay.plan.layout.fencing()
  spec is_beaten = is_win and not (@shortest is some(least) and least <= length)
  claim result.shortest == if is_beaten { some(length) } else { @shortest }

  // That win's plan is the one that comes back. A record with no plan takes that of an equal win.
  spec played = replay.plan.level
  spec is_first = is_win and @shortest == length and @best_plan(played) is none
  claim if is_beaten or is_first {
    if result.best_plan(played) returns found { found == replay.plan }
  } else {
    result.best == @best
  }

  // Nothing but a shorter win ever costs the player a plan that they could bring back.
  claim if @best_plan(played) is some(kept) {
    result.best_plan(played) == kept or (is_win and length < kept.layout.fencing())
  }

  claim result.layout == @layout

  (stars, layout) = (replay.migration.stars(), replay.plan.layout)
  var record = Record { ..copy self, stars: max(@stars, stars) }
  if stars == 3 and @gives_way_to(layout.fencing(), replay.plan.level) {
    record.shortest = layout.fencing()
    record.best = json.encode_raw(layout)
  }

  record
}

fn Record.gives_way_to(self, fencing: Int, level: Level) -> Bool {
  least = @shortest else return true
  fencing < least or (fencing == least and @best_plan(level) is none)
}

// What the player has just done on a lane: changed its plan, or watched a replay to the end.
pub type Update = layout(Plan) | score(Replay)

pub fn Update.level(self) -> Level {
  claim if self is :layout(plan) { result == plan.level }
  claim if self is :score(replay) { result == replay.plan.level }

  match self {
    :layout(plan) => plan.level
    :score(replay) => replay.plan.level
  }
}

pub fn Record.after(self, update: Update) -> Record {
  // Building changes nothing that has been won.
  claim if update is :layout(plan) {
    result.layout == plan.layout
      and (result.stars, result.shortest, result.best) == (@stars, @shortest, @best)
  }

  claim if update is :score(replay) { result == @with_score(replay) }

  match update {
    :layout(plan) => Record { ..self, layout: plan.layout }
    :score(replay) => @with_score(replay)
  }
}

// The records of the eight lanes, by their names.
pub data Progress { last_lane: Text = "", records: Map<Text, Record> = Map() }
pub Progress is Json

pub fn Progress.record(self, lane: Lane) -> Record { @records.get(lane.name) else Record {} }

pub fn Progress.keep(edit self, lane: Lane, update: Update) {
  require update.level() == lane.level
  claim @record(lane) == (old self).record(lane).after(update)
  claim keeps_other_lanes(old self, self, lane)

  @records[lane.name] = @record(lane).after(update)
}

spec fn keeps_other_lanes(before: Progress, after: Progress, lane: Lane) -> Bool {
  every name: Text {
    name == lane.name or after.records.get(name) == before.records.get(name)
  }
}
