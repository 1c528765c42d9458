// What is kept between visits.
import json { Json }
import ./lanes { Lane }
import ./migration { Stars }
import ./plan { Layout, Plan }

// `shortest` is the least fencing that has earned three stars.
pub data Record { layout: Layout = Layout {}, stars: Stars = 0, shortest: Int? = none }
pub Record is Json

pub data Progress { last_lane: Text = "", records: Map<Text, Record> = Map() }
pub Progress is Json

pub fn Progress.record(self, lane: Lane) -> Record { @records.get(lane.name) else Record {} }

// A saved layout may have been edited by hand, so it's checked like any other.
pub fn Progress.plan(self, lane: Lane) -> Plan {
  Plan.of(lane.level, @record(lane).layout) catch _ { Plan.empty(lane.level) }
}

pub fn Progress.keep_layout(edit self, lane: Lane, layout: Layout) {
  claim @record(lane).stars == (old self).record(lane).stars

  @records[lane.name] = Record { ..@record(lane), layout }
}

pub fn Progress.keep_score(edit self, lane: Lane, stars: Stars, fencing: Int) {
  // Trying something worse never loses a star.
  claim @record(lane).stars == max(stars, (old self).record(lane).stars)

  var best = @record(lane)
  best.stars = max(best.stars, stars)
  if stars == 3 { best.shortest = min(fencing, best.shortest else fencing) }
  @records[lane.name] = best
}
