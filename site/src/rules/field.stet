// The ground that every level shares: a field, with a lane running across it from west to east.
import ./geometry { Point, Segment }

pub const meter = 1000
pub const width = 48 * meter
pub const height = 32 * meter

// The lane includes a strip of verge on each side of its tarmac. A toad stays closer than that to a
// barrier that it follows, so none can lead it onto the road.
pub const lane_north = 13_500
pub const lane_south = 18_500
pub const lane_middle = (lane_north + lane_south) / 2
pub const verge = 700

// How far a tunnel's mouth reaches to each side of its middle.
pub const half_mouth = 1 * meter

pub type Bank = north | south

pub fn Bank.other(self) -> Bank {
  if self == :north { :south } else { :north }
}

// The y of the bank's edge, or of a line that is `inset` from there into the lane.
pub fn Bank.edge(self, inset: Int = 0) -> Int {
  if self == :north { lane_north + inset } else { lane_south - inset }
}

// The stretch of the bank's edge that opens into the tunnel whose middle is at this x.
pub fn Bank.mouth(self, tunnel: Int) -> Segment {
  Segment(Point(tunnel - half_mouth, @edge()), Point(tunnel + half_mouth, @edge()))
}

pub fn nearest_bank(point: Point) -> Bank {
  if point.y < lane_middle { :north } else { :south }
}

pub fn is_in_lane(point: Point) -> Bool { lane_north < point.y < lane_south }

pub fn is_on_tarmac(point: Point) -> Bool { lane_north + verge < point.y < lane_south - verge }

pub fn is_in_field(point: Point) -> Bool { 0 <= point.x <= width and 0 <= point.y <= height }

pub fn is_on_one_bank(barrier: Segment) -> Bool {
  not is_in_lane(barrier.from)
    and not is_in_lane(barrier.to)
    and nearest_bank(barrier.from) == nearest_bank(barrier.to)
}

// A toad's route starts on one side of the lane, and ends on the other.
pub spec fn spans_lane(route: Segment) -> Bool {
  min(route.from.y, route.to.y) <= lane_north and max(route.from.y, route.to.y) >= lane_south
}

// A toad whose goal was any nearer could head for it along the lane, and into its tunnel's side.
pub const setback = 500

pub spec fn is_set_back(goal: Point) -> Bool {
  goal.y <= lane_north - setback or goal.y >= lane_south + setback
}

// A barrier is anything that can stop a toad: a fence, a stone wall or a joint. Each keeps to one
// side of the lane, and is at least half a meter long.
pub spec fn is_sound_barrier(barrier: Segment) -> Bool {
  (first, second) = (barrier.from.y, barrier.to.y)
  (max(first, second) <= lane_north or min(first, second) >= lane_south)
    and barrier.squared_length() >= 500 * 500
}

// These two take meters, which are easier to read in levels and tests.
pub fn place(x: F64, y: F64) -> Point { Point(millimeters(x), millimeters(y)) }

pub fn line(x1: F64, y1: F64, x2: F64, y2: F64) -> Segment { Segment(place(x1, y1), place(x2, y2)) }

fn millimeters(meters: F64) -> Int {
  (meters * F64(meter)).round().to_int() else panic("that isn't a distance")
}
