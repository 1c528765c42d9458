// What a press, a drag and a release do to a plan. There are no modes: it depends on what's
// pressed.
import ./field { Bank }
import ./geometry { Point, Segment }
import ./hand { Press, nearest }
import ./plan { Layout, Plan, Refusal, shortest_fence }
import ./snapping { mouth_corners, post_at, tunnel_at }

pub type Piece = fence(index: Int) | tunnel(index: Int)

pub fn piece_at(layout: Layout, point: Point, reach: Int) -> Piece? {
  if field.is_in_lane(point) {
    distances = layout.tunnels.map(x => (x - point.x).abs())
    if nearest(distances, max(reach, field.half_mouth)) is some(index) { return :tunnel(index) }
  }

  if field.is_on_tarmac(point) { return none }
  :fence(try nearest(layout.fences.map(fence => fence.distance_to(point)), reach))
}

pub fn without(take layout: Layout, piece: Piece) -> Layout {
  match piece {
    :fence(index) => _ = layout.fences.remove(index)
    :tunnel(index) => _ = layout.tunnels.remove(index)
  }

  layout
}

// `anchor` is the end of the fence that stays where it is.
pub type Grip = new_fence | post(index: Int, anchor: Point) | new_tunnel | tunnel(index: Int)

pub fn grip_at(layout: Layout, point: Point, reach: Int) -> Grip {
  if field.is_on_tarmac(point) {
    return if piece_at(layout, point, reach) is some(:tunnel(index)) {
      :tunnel(index)
    } else {
      :new_tunnel
    }
  }

  // Each fence is listed twice, so that either of its ends can be the one that's taken.
  ends = layout.fences.flat_map(fence => [fence, fence.reversed()])
  found = nearest(ends.map(end => end.to.distance_to(point)), reach) else return :new_fence
  distance = ends[found].to.distance_to(point)
  corners = mouth_corners(layout.tunnels, field.nearest_bank(point))
  if corners.any(
    corner => corner.distance_to(point) <= distance and not ends.any(end => end.to == corner)
  ) {
    return :new_fence
  }

  :post(found / 2, ends[found].from)
}

pub type Gesture {
  before: Plan,
  grip: Grip,
  press: Press,
  // The plan as it would be if the pointer were let go now.
  pub readonly draft: Plan,
  pub readonly refusal: Refusal? = none,
}

pub fn Gesture.new(plan: Plan, start: Point, reach: Int) -> Gesture {
  grip = grip_at(plan.layout, start, reach)
  var gesture = Gesture { before: plan, draft: plan, grip, press: Press(start, reach) }
  if grip == :new_tunnel { gesture.redraft(start) }
  gesture
}

pub fn Gesture.move_to(edit self, point: Point) {
  @press.move_to(point)
  if @press.is_drag { @redraft(point) }
}

// The piece that was clicked, if the pointer hasn't been dragged.
pub fn Gesture.clicked(self) -> Piece? {
  if @press.is_drag { none } else { piece_at(@before.layout, @press.start, @press.reach) }
}

// The fence that is being drawn or moved.
pub fn Gesture.fence_in_hand(self) -> Segment? {
  match @grip {
    :post(index, _) => @draft.layout.fences[index]
    else => try @draft.layout.fences.get(@before.layout.fences.size)
  }
}

fn Gesture.redraft(edit self, point: Point) {
  @refusal = none
  @draft = Plan.of(@before.level, @proposal(point)) catch refusal {
    @refusal = refusal

    // Dragging a new fence back to its start calls it off. Anything else stays where it last
    // fitted.
    if @grip == :new_fence { @before } else { @draft }
  }
}

fn Gesture.proposal(self, point: Point) -> Layout fails Refusal {
  var layout = @before.layout
  left = @before.fencing_left()
  match @grip {
    :new_tunnel => layout.tunnels.push(tunnel_at(point.x))
    :tunnel(index) => slide_tunnel(edit layout, index, point.x - @press.start.x)
    :new_fence => {
      if left < shortest_fence { fail Refusal.roll_used_up }
      anchor = post_at(@press.start, point, field.nearest_bank(@press.start), layout.tunnels)
      layout.fences.push(unroll(anchor, point, layout.tunnels, left))
    }
    :post(index, anchor) => {
      layout.fences[index] =
        unroll(anchor, point, layout.tunnels, left + layout.fences[index].length())
    }
  }

  layout
}

// A fence from the anchor toward the pointer, which stops short if the roll runs out.
fn unroll(anchor: Point, pointer: Point, tunnels: [Int], fencing: Int) -> Segment {
  post = post_at(pointer, anchor, field.nearest_bank(anchor), tunnels)
  Segment(anchor, anchor.toward(post, fencing))
}

// The fences that are joined to a tunnel go with it, but for a post that the other tunnel holds.
fn slide_tunnel(edit layout: Layout, index: Int, distance: Int) {
  spec before = old layout.tunnels
  claim layout.tunnels.size == before.size and layout.fences.size == old layout.fences.size
  claim every i, x in before { i == index or layout.tunnels[i] == x }

  // No move opens a gap between a fence and a mouth, unless two mouths shared that corner.
  claim every i, fence in old layout.fences {
    keeps_its_corner(fence.from, layout.fences[i].from, before, layout.tunnels, index)
      and keeps_its_corner(fence.to, layout.fences[i].to, before, layout.tunnels, index)
  }

  // A fence that isn't joined to it stays, and only the other tunnel can make one change its shape.
  claim every i, fence in old layout.fences {
    if not is_joined(fence, before[index]) { layout.fences[i] == fence }
  }

  claim every i, fence in old layout.fences {
    if not (is_held(fence.from, before, index) or is_held(fence.to, before, index)) {
      layout.fences[i].east() == fence.east() and layout.fences[i].south() == fence.south()
    }
  }

  from = layout.tunnels[index]
  shift = Point(tunnel_at(from + distance) - from, 0)
  moving = corners_of([from])
  staying = corners_of(layout.tunnels).filter(corner => not moving.has(corner))
  layout.tunnels[index] += shift.x
  for edit fence in layout.fences {
    if moving.has(fence.from) or moving.has(fence.to) {
      if not staying.has(fence.from) { fence.from = fence.from.plus(shift) }
      if not staying.has(fence.to) { fence.to = fence.to.plus(shift) }
    }
  }
}

fn corners_of(tunnels: [Int]) -> List<Point> {
  claim every post: Point {
    result.has(post) == any x in tunnels { is_on_corner(post, x) }
  }

  Bank.all.flat_map(bank => mouth_corners(tunnels, bank))
}

spec fn keeps_its_corner(was: Point, now: Point, before: [Int], after: [Int], moved: Int) -> Bool {
  every i, x in before {
    if is_on_corner(was, x) and (i == moved or not is_on_corner(was, before[moved])) {
      now.y == was.y and now.x - after[i] == was.x - x
    }
  }
}

spec fn is_held(post: Point, tunnels: [Int], moved: Int) -> Bool {
  not is_on_corner(post, tunnels[moved]) and any x in tunnels { is_on_corner(post, x) }
}

spec fn is_joined(fence: Segment, tunnel: Int) -> Bool {
  is_on_corner(fence.from, tunnel) or is_on_corner(fence.to, tunnel)
}

spec fn is_on_corner(post: Point, tunnel: Int) -> Bool {
  (post.x - tunnel).abs() == field.meter
    and (post.y == field.lane_north or post.y == field.lane_south)
}
