// A help for drawing: the first turn that each toad will make on its way to the lane.
import ./field
import ./geometry { Point, Segment }
import ./toad { Toad }

pub data Turn { at: Point, way: Point, is_shallow: Bool }

// This covers both trips, since the same barriers serve them.
pub fn first_turns(routes: [Segment], barriers: [Segment]) -> List<Turn> {
  routes
    .flat_map(route => [route, route.reversed()])
    .filter_map(route => first_turn(route, barriers))
}

fn first_turn(route: Segment, barriers: [Segment]) -> Turn? {
  var toad = Toad(route.from)
  while toad.at != route.to and not field.is_in_lane(toad.at) {
    toad.advance(route.to, barriers)
    if toad.course is :along(guide) {
      return Turn { at: toad.at, way: guide.barrier.direction(), is_shallow: guide.is_shallow }
    }
  }

  none
}
