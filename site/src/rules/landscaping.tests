import ./field { line, place }
import ./samples { mill_design, millers }

fn drag(design: Design, path: Segment, reach: Int = 600) -> Design {
  var held = Drag(design, path.from, reach)
  held.move_to(path.to)
  held.outcome()
}

fn dragged_family(path: Segment) -> Family { drag(mill_design(), path).ground.families[0] }

test "a drag on the grass lays a wall, and one on the road a main, both on the grid" {
  expect drag(mill_design(), line(2.1, 2.9, 5.3, 7)).ground.walls == [line(2, 3, 5.5, 7)]
  expect drag(mill_design(), line(30.1, 15, 24.9, 20)).ground.mains
    == [WaterMain { west: 25_000, east: 30_000 }]
}

test "a wall doesn't stop short at the lane or the map's edge" {
  expect drag(mill_design(), line(5, 10, 5, 22)) fails Flaw.wall_in_lane
  expect drag(mill_design(), line(5, 10, -1, 10)) fails Flaw.off_map
}

test "a wall is moved by its length, even across the lane, and resized by either end" {
  walled = drag(drag(mill_design(), line(40, 5, 44, 5)), line(2, 5, 10, 5))
  other = line(40, 5, 44, 5)
  expect drag(walled, line(4, 5.2, 3, 20.3)).ground.walls == [other, line(1, 20, 9, 20)]
  expect drag(walled, line(2.2, 5, 3, 8)).ground.walls == [other, line(10, 5, 3, 8)]
  expect drag(walled, line(10, 5, 3, 8)).ground.walls == [other, line(2, 5, 3, 8)]
}

test "a wood keeps to its line, and its ends may swap" {
  expect dragged_family(line(20, 4, 10, 9)) == Family { ..millers, west: 7000, east: 21_000 }
  expect dragged_family(line(17, 4, 17.5, 4)) == Family { ..millers, west: 17_500 }
  expect dragged_family(line(17, 4, 35, 20)) == Family { ..millers, west: 31_000, east: 35_000 }
}

test "a pond is moved by any of its water, and grows both ways" {
  expect dragged_family(line(22, 26.5, 4.5, 20)) == Family { ..millers, pond: 6500 }
  expect drag(mill_design(), line(24, 28, 6, 28)) fails Flaw.off_map
  expect dragged_family(line(30.5, 28, 31, 28)) == Family { ..millers, pond_meters: 14 }
  expect dragged_family(line(17.5, 28, 22, 28)) == Family { ..millers, pond_meters: 4 }
}

test "a main is moved and resized from anywhere across the road, even a short one by a finger" {
  with_main = drag(mill_design(), line(25, 16, 26, 16))
  expect drag(with_main, line(25.5, 14.5, 30.5, 16), reach: 1500).ground.mains
    == [WaterMain { west: 30_000, east: 31_000 }]
  expect drag(with_main, line(25, 17.5, 20, 16), reach: 1500).ground.mains
    == [WaterMain { west: 20_000, east: 26_000 }]
}

test "a click picks a feature and changes nothing, however the hand shakes" {
  var held = Drag(mill_design(), place(20, 4), 1500)
  held.move_to(place(20.6, 4))
  expect held.clicked() == :wood(0) and held.outcome() == mill_design()
  expect Drag(mill_design(), each(place(5, 5), place(5, 16)), 600).clicked() is none
}

test "a family goes with its wood or its pond, unless it's the only one" {
  expect Feature.wood(0).removed_from(mill_design()) fails Flaw.no_family
  two = with_new_family(mill_design())
  expect each(Feature.wood(0), :pond(0)).removed_from(two).ground.families
    == two.ground.families[1..]
}

test "a new family keeps away from the others and off the walls, and a fourth is refused" {
  three = with_new_family(with_new_family(mill_design()))
  expect three.ground.families.map(family => family.pond) == [24_000, 5000, 43_000]
  expect with_new_family(three) fails Flaw.too_many_families
  walled = drag(drag(mill_design(), line(2, 1, 2, 7)), line(46, 1, 46, 7))
  expect with_new_family(walled).ground.families[1].pond == 5500
}

// A drag can go on beyond the board's edges.
type Place = Int where -48_000 <= it <= 96_000
type Step = drag(Place, Place, Place, Place) | remove(Place, Place) | add_family

test "no drags, however wild, make the editor panic" (steps: List<Step>) {
  var design = mill_design()
  for step in steps {
    design = match step {
      :drag(x1, y1, x2, y2) => drag(design, Segment(Point(x1, y1), Point(x2, y2)), reach: 1500)
      :remove(x, y) =>
        (Drag(design, Point(x, y), 1500).clicked() else continue).removed_from(design)
      :add_family => with_new_family(design)
    } catch _ {
      continue
    }
  }

  expect design.name == "My lane" and design.ground.roll_meters == 36
}
