// What is kept between visits.
import json { Json }
import ./lanes { Lane }
import ./migration { Stars }
import ./plan { Layout, Plan }

// `shortest` is the least fencing that has earned three stars.
pub data Record { layout: Layout = Layout {}, stars: Stars = 0, shortest: Int? = none }
pub Record is Json

pub data Progress { last_lane: Text = "", records: Map<Text, Record> = Map() }
pub Progress is Json

pub fn Progress.record(self, lane: Lane) -> Record { @records.get(lane.name) else Record {} }

pub fn Progress.plan(self, lane: Lane) -> Plan { Plan.of_saved(lane.level, @record(lane).layout) }

pub fn Progress.keep_layout(edit self, lane: Lane, layout: Layout) {
  claim @record(lane).stars == (old self).record(lane).stars
  claim @record(lane).shortest == (old self).record(lane).shortest
  claim @record(lane).layout == layout
  claim keeps_other_lanes(old self, self, lane)

  @records[lane.name] = Record { ..@record(lane), layout }
}

pub fn Progress.keep_score(edit self, lane: Lane, stars: Stars, fencing: Int) {
  // Trying something worse never loses a star.
  claim @record(lane).stars == max(stars, (old self).record(lane).stars)

  // Only a win with less fence takes the record.
  spec record = (old self).record(lane).shortest
  spec is_beaten = stars == 3 and not (record is some(least) and least <= fencing)
  claim @record(lane).shortest == if is_beaten { some(fencing) } else { record }
  claim @record(lane).layout == (old self).record(lane).layout
  claim keeps_other_lanes(old self, self, lane)

  var best = @record(lane)
  best.stars = max(best.stars, stars)
  if stars == 3 { best.shortest = min(fencing, best.shortest else fencing) }
  @records[lane.name] = best
}

spec fn keeps_other_lanes(before: Progress, after: Progress, lane: Lane) -> Bool {
  every name: Text {
    name == lane.name or after.records.get(name) == before.records.get(name)
  }
}
