// How exact a player's hand has to be, whether it's building a plan or editing a lane.
import ./geometry { Point }

// A pointer that's being held down. `reach` is how far off it may be, which is more for a finger on
// a small screen.
pub type Press {
  pub readonly start: Point,
  pub readonly reach: Int,
  pub readonly is_drag: Bool = false,
}

pub fn Press.new(start: Point, reach: Int) -> Press { Press { start, reach } }

// A hand that shakes a little is still making a click. A drag stays one, even back at its start.
pub fn Press.move_to(edit self, point: Point) {
  if 2 * point.distance_to(@start) >= @reach { @is_drag = true }
}

// The index of the nearest thing that's within reach. Of two that are as near, it's the first.
pub fn nearest(distances: [Int], reach: Int) -> Int? {
  least = try distances.min()
  if least <= reach { try distances.find(least) } else { none }
}
