// What the player has built. An editor may propose any Layout, but only a lawful one becomes a
// Plan.
import json { Json }
import ./field { half_mouth, meter }
import ./geometry { Segment }
import ./joints
import ./level { Level }

pub const max_tunnels = 2
pub const shortest_fence = 500

// A tunnel is given by the x of its middle.
pub data Layout { fences: List<Segment> = [], tunnels: List<Int> = [] }
pub Layout is Json

pub fn Layout.fencing(self) -> Int {
  claim result == @fences.sum(fence => fence.whole_length())

  @fences.sum(fence => fence.length())
}

// A player can't see which piece was built first, or which end of a fence.
pub fn Layout.looks_like(self, other: Layout) -> Bool {
  @tunnels.sorted() == other.tunnels.sorted() and in_order(@fences) == in_order(other.fences)
}

pub fn in_order(barriers: [Segment]) -> List<Segment> {
  lines = barriers.map(barrier => barrier.west_first())
  lines.sorted_by(line => (line.from.x, line.from.y, line.to.x, line.to.y))
}

pub table Refusal  | reason: Str {
  outside_field    | "That's outside the field."
  fence_in_lane    | "A fence can't stand in the lane."
  fence_too_short  | "A fence has to be at least half a meter long."
  roll_used_up     | "The roll has run out. Shorten or remove a fence."
  too_many_tunnels | "You have only two tunnels. Drag one to move it."
  tunnels_overlap  | "That's too close to the other tunnel."
  tunnel_on_main   | "You can't dig there, because of the water main."
  fence_on_toad    | "A fence can't stand on a toad's home or its place in the pond."
}

pub type Plan { pub readonly level: Level, pub readonly layout: Layout }
  claim is_lawful(@level, @layout)

pub spec fn is_lawful(level: Level, layout: Layout) -> Bool {
  fits(level, layout) and every fence in layout.fences { not pins_a_toad(level, fence) }
}

// No step may touch a barrier, so a toad could neither leave nor reach a place that has one on it.
pub spec fn pins_a_toad(level: Level, barrier: Segment) -> Bool {
  any route in level.routes() {
    barrier.passes_through(route.from) or barrier.passes_through(route.to)
  }
}

spec fn fits(level: Level, layout: Layout) -> Bool {
  (fences, tunnels) = (layout.fences, layout.tunnels)
  (every fence in fences { may_stand(fence) })
    and fences.sum(fence => fence.whole_length()) <= level.roll
    and (every x in tunnels { may_dig(level, x) })
    and tunnels.size <= 2
    and (tunnels.size < 2 or (tunnels[0] - tunnels[1]).abs() >= 2 * meter)
}

pub spec fn may_stand(barrier: Segment) -> Bool {
  field.is_in_field(barrier.from)
    and field.is_in_field(barrier.to)
    and field.is_sound_barrier(barrier)
}

spec fn may_dig(level: Level, x: Int) -> Bool {
  meter <= x <= field.width - meter
    and every main in level.mains { x + meter <= main.west or main.east <= x - meter }
}

pub fn Plan.empty(level: Level) -> Plan { Plan { level, layout: Layout {} } }

pub fn Plan.of(level: Level, layout: Layout) -> Plan fails Refusal {
  claim succeeds == is_lawful(level, layout)
  claim if succeeds { result.layout == layout and result.level == level }

  (fences, tunnels) = (layout.fences, layout.tunnels)
  if not is_in_field(layout) { fail Refusal.outside_field }
  if not fences.all(field.is_on_one_bank) { fail Refusal.fence_in_lane }
  if fences.any(fence => fence.length() < shortest_fence) { fail Refusal.fence_too_short }
  if layout.fencing() > level.roll { fail Refusal.roll_used_up }
  if tunnels.size > max_tunnels { fail Refusal.too_many_tunnels }
  if tunnels is [a, b] and (a - b).abs() < 2 * half_mouth { fail Refusal.tunnels_overlap }
  if tunnels.any(x => level.mains.any(main => main.is_under(x))) { fail Refusal.tunnel_on_main }
  routes = level.routes()
  if fences.any(fence => is_on_a_toad(fence, routes)) { fail Refusal.fence_on_toad }
  Plan { level, layout }
}

// A saved layout may have been edited by hand, so it's checked like any other. But a fence on a
// toad used to be allowed, so that costs only the fence.
pub fn Plan.of_saved(level: Level, saved: Layout) -> Plan {
  claim result.level == level
  claim if fits(level, saved) {
    result.layout.tunnels == saved.tunnels
      and result.layout.fences == saved.fences.filter(fence => not pins_a_toad(level, fence))
  }

  fences = off_the_toads(saved.fences, level)
  Plan.of(level, Layout { ..saved, fences }) catch _ { Plan.empty(level) }
}

fn off_the_toads(fences: [Segment], level: Level) -> List<Segment> {
  claim result == fences.filter(fence => not pins_a_toad(level, fence))

  routes = level.routes()
  fences.filter(fence => not is_on_a_toad(fence, routes))
}

// What's left of a plan when its lane's ground changes. The fences are in the order they were
// drawn.
pub fn Plan.carried_to(self, level: Level) -> Plan {
  spec standing = @layout.fences.filter(fence => not pins_a_toad(level, fence))
  spec kept = result.layout.fences.size
  claim result.level == level
  claim result.layout.tunnels == @layout.tunnels.filter(x => may_dig(level, x))
  claim kept <= standing.size and result.layout.fences == standing[..kept]

  // No fence is lost that the roll could still pay for in its turn.
  claim kept == standing.size
    or standing[..kept + 1].sum(fence => fence.whole_length()) > level.roll

  var layout = Layout {
    fences: off_the_toads(@layout.fences, level),
    tunnels: @layout.tunnels.filter(x => not level.mains.any(main => main.is_under(x))),
  }

  while layout.fencing() > level.roll {
    invariant layout.tunnels == @layout.tunnels.filter(x => may_dig(level, x))
    invariant layout.fences.size <= standing.size
      and layout.fences == standing[..layout.fences.size]
    invariant layout.fences.size == standing.size
      or standing[..layout.fences.size + 1].sum(fence => fence.whole_length()) > level.roll

    _ = layout.fences.pop()
  }

  Plan.of(level, layout) catch _ { panic("taking pieces away broke a rule") }
}

pub fn Plan.fencing_left(self) -> Int {
  claim result >= 0

  @level.roll - @layout.fencing()
}

// Everything that can stop a toad.
pub fn Plan.barriers(self) -> List<Segment> {
  // `Joinery.of` relies on the joints coming last.
  claim result[@layout.fences.size + @level.walls.size..] == joints.all(self)

  claim every fence in @layout.fences { result.has(fence) }
  claim every wall in @level.walls { result.has(wall) }

  // No toad is stopped by something that the player can't see.
  claim every barrier in result {
    @layout.fences.has(barrier) or @level.walls.has(barrier) or joints.all(self).has(barrier)
  }

  claim every joint in joints.all(self) { result.has(joint) }
  claim every barrier in result { field.is_sound_barrier(barrier) }

  @layout.fences + @level.walls + joints.all(self)
}

pub fn is_on_a_toad(barrier: Segment, routes: [Segment]) -> Bool {
  routes.any(route => barrier.touches(route.from) or barrier.touches(route.to))
}

fn is_in_field(layout: Layout) -> Bool {
  layout.fences.all(fence => field.is_in_field(fence.from) and field.is_in_field(fence.to))
    and layout.tunnels.all(x => half_mouth <= x <= field.width - half_mouth)
}
