// What a press, a drag and a release do to a lane's ground. As with a plan, there are no modes.
import ./design { Design, Flaw, Ground }
import ./field { lane_middle, meter }
import ./geometry { Point, Segment }
import ./hand { Press, nearest }
import ./level { Family, WaterMain, pond_half_height, pond_y }
import ./snapping { grid, to_grid }

pub type Feature = wood(family: Int) | pond(family: Int) | main(index: Int) | wall(index: Int)

// Where several overlap, the one that's listed first is on top.
pub fn features(ground: Ground) -> List<Feature> {
  var all = List<Feature>()
  for i in 0..ground.families.size { all.extend([Feature.pond(i), :wood(i)]) }
  for i in 0..ground.mains.size { all.push(:main(i)) }
  for i in 0..ground.walls.size { all.push(:wall(i)) }
  all.reversed()
}

// Every feature is handled as a bar, which is moved whole or by one end.
pub fn Feature.bar(self, ground: Ground) -> Segment {
  match self {
    :wood(i) => ground.families[i].wood()
    :pond(i) => {
      family = ground.families[i]
      across(family.pond - family.half_pond(), family.pond + family.half_pond(), pond_y)
    }
    :main(i) => across(ground.mains[i].west, ground.mains[i].east, lane_middle)
    :wall(i) => ground.walls[i]
  }
}

fn across(a: Int, b: Int, y: Int) -> Segment { Segment(Point(a, y), Point(b, y)).west_first() }

pub fn middle_of(bar: Segment) -> Point {
  Point((bar.from.x + bar.to.x) / 2, (bar.from.y + bar.to.y) / 2)
}

// A wall or a main whose index is past the last one is added.
fn Feature.laid(self, take ground: Ground, bar: Segment) -> Ground {
  (west, east) = (bar.from.x, bar.to.x)
  match self {
    :wood(i) => ground.families[i] = Family { ..ground.families[i], west, east }
    :pond(i) => {
      ground.families[i].pond = middle_of(bar).x
      ground.families[i].pond_meters = (east - west) / meter
    }
    :main(i) if i == ground.mains.size => ground.mains.push(WaterMain { west, east })
    :main(i) => ground.mains[i] = WaterMain { west, east }
    :wall(i) if i == ground.walls.size => ground.walls.push(bar)
    :wall(i) => ground.walls[i] = bar
  }

  ground
}

// A wood and its pond go together.
pub fn Feature.removed_from(self, design: Design) -> Design fails Flaw {
  var ground = design.ground
  match self {
    :wood(i) | :pond(i) => _ = ground.families.remove(i)
    :main(i) => _ = ground.mains.remove(i)
    :wall(i) => _ = ground.walls.remove(i)
  }

  Design.of(design.name, ground)
}

// A new family settles as far from the other woods as it can, without a toad on a wall.
pub fn with_new_family(design: Design) -> Design fails Flaw {
  woods = design.ground.families.map(family => family.wood())
  var newcomers = List<Family>()
  for x in 5 * meter..=field.width - 5 * meter by grid {
    newcomers.push(Family {
      west: x - 3 * meter,
      east: x + 3 * meter,
      pond: x,
      pond_meters: 6,
      toads: 8,
    })
  }

  newcomers.sort_by(it => woods.map(wood => -wood.distance_to(middle_of(it.wood()))).max() else 0)
  var ground = design.ground
  for family in newcomers {
    ground.families.truncate(woods.size)
    ground.families.push(family)
    return Design.of(design.name, ground) catch flaw {
      if flaw == :wall_on_toad { continue }
      fail flaw
    }
  }

  fail Flaw.wall_on_toad
}

// `anchor` is the end that stays where it is.
type Grip = whole | end(anchor: Point) | fresh

// A bar's middle is a handle too, or a finger could reach only the ends of a short one.
fn grip_at(ground: Ground, pressed: Point, reach: Int) -> (Feature, Grip) {
  is_on_road = field.is_on_tarmac(pressed)
  point = if is_on_road { Point(pressed.x, lane_middle) } else { pressed }
  all = features(ground)
  bars = all.map(feature => feature.bar(ground))
  handles = bars.flat_map(bar => [bar.from, bar.to, middle_of(bar)])
  if nearest(handles.map(handle => handle.distance_to(point)), reach) is some(found) {
    bar = bars[found / 3]
    return (all[found / 3], [Grip.end(bar.to), :end(bar.from), :whole][found % 3])
  }

  if nearest(bars.map(bar => bar.distance_to(point)), reach) is some(i) { return (all[i], :whole) }
  if ground.families.find_last_where(it => is_in_pond(it, point)) is some(i) {
    return (:pond(i), :whole)
  }

  (if is_on_road { :main(ground.mains.size) } else { :wall(ground.walls.size) }, :fresh)
}

fn is_in_pond(family: Family, point: Point) -> Bool {
  stretched =
    Point(point.x - family.pond, (point.y - pond_y) * family.half_pond() / pond_half_height)
  stretched.length() <= family.half_pond()
}

pub type Drag {
  before: Design,
  pub readonly feature: Feature,
  grip: Grip,
  press: Press,
  // Where the feature would go, lawful or not. It's none until the press becomes a drag.
  pub readonly bar: Segment? = none,
}

pub fn Drag.new(design: Design, start: Point, reach: Int) -> Drag {
  (feature, grip) = grip_at(design.ground, start, reach)
  Drag { before: design, feature, grip, press: Press(start, reach) }
}

pub fn Drag.move_to(edit self, point: Point) {
  @press.move_to(point)
  if not @press.is_drag { return }
  loose = @loose_bar(point)
  @bar = match @feature {
    :wall(_) => loose
    :main(_) => across(loose.from.x, loose.to.x, lane_middle)
    :wood(_) | :pond(_) => across(loose.from.x, loose.to.x, @feature.bar(@before.ground).from.y)
  }
}

fn Drag.loose_bar(self, point: Point) -> Segment {
  match @grip {
    :fresh => Segment(snapped(@press.start), snapped(point))
    :whole => {
      (bar, shift) = (@feature.bar(@before.ground), snapped(point.minus(@press.start)))
      Segment(bar.from.plus(shift), bar.to.plus(shift))
    }
    // A pond grows both ways, which keeps its middle on the grid.
    :end(_) if @feature is :pond(i) =>
      across(2 * @before.ground.families[i].pond - to_grid(point.x), to_grid(point.x), pond_y)
    :end(anchor) => Segment(anchor, snapped(point))
  }
}

fn snapped(point: Point) -> Point { Point(to_grid(point.x), to_grid(point.y)) }

// The design as it would be if the pointer were let go now.
pub fn Drag.outcome(self) -> Design fails Flaw {
  bar = @bar else return @before
  Design.of(@before.name, @feature.laid(@before.ground, bar))
}

pub fn Drag.clicked(self) -> Feature? {
  if @press.is_drag or @grip == :fresh { none } else { @feature }
}
