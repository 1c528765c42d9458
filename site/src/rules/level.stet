// What a level gives the player: toads, their woods and ponds, a roll of fencing, and obstacles.
import json { Json }
import random
import ./field { meter }
import ./geometry { Point, Segment }

// How far north or south a toad's home may be from its wood's edge, and its place in the pond from
// the pond's middle.
const home_scatter = 700
const pond_scatter = 900

// Every wood's edge is on one line, and every pond's middle on another.
pub const wood_y = 4 * meter
pub const pond_y = 28 * meter
pub const pond_half_height = 2500

// The toads of one wood, whose homes are spread along its edge. `west` and `east` are the ends of
// that edge, and `pond` is the middle of their pond.
pub data Family { west: Int, east: Int, pond: Int, pond_meters: Int, toads: Int }
pub Family is Json

pub fn Family.wood(self) -> Segment {
  claim (result.from.x, result.from.y, result.to.x, result.to.y) == (@west, 4000, @east, 4000)

  Segment(Point(@west, wood_y), Point(@east, wood_y))
}

pub data Pond { middle: Point, half_width: Int }

pub fn Family.water(self) -> Pond {
  claim (result.middle.x, result.middle.y, result.half_width) == (@pond, 28_000, @pond_meters * 500)

  Pond { middle: Point(@pond, pond_y), half_width: @half_pond() }
}

pub fn Family.half_pond(self) -> Int { @pond_meters * meter / 2 }

// A stretch of the lane with a water main under it, where no tunnel can be dug.
pub data WaterMain { west: Int, east: Int }
pub WaterMain is Json

pub data Level {
  roll: Size,
  families: List<Family>,
  // A toad treats a wall just as it does a fence.
  walls: List<Segment> = [],
  mains: List<WaterMain> = [],
}
  where families.all(family => family.toads >= 2),
    walls.all(wall => field.is_on_one_bank(wall) and wall.length() >= 500)

// Each toad's straight line from its home to its place in the pond. They are the same every time.
pub fn Level.routes(self) -> List<Segment> {
  claim result.size == @families.sum(family => family.toads)
  claim every route in result { field.spans_lane(route) }
  claim every route in result {
    field.is_set_back(route.from) and field.is_set_back(route.to)
  }

  var routes = List<Segment>()
  for family in @families { routes.append(family.routes()) }
  routes
}

fn Family.routes(self) -> List<Segment> {
  require @toads >= 2
  claim result.size == @toads
  claim every route in result { field.spans_lane(route) }
  claim every route in result {
    field.is_set_back(route.from) and field.is_set_back(route.to)
  }

  (wood, water) = (@wood(), @water())
  var rng = random.new(wood.from.x), routes = List<Segment>()
  shallows = water.half_width * 7 / 10
  for i in 0..@toads {
    home = wood.from.toward(wood.to, wood.length() * i / (@toads - 1))
    across = 2 * shallows * i / (@toads - 1) - shallows
    goal = water.middle.plus(Point(across, rng.between(-pond_scatter, pond_scatter)))
    routes.push(Segment(home.plus(Point(0, rng.between(-home_scatter, home_scatter))), goal))
  }

  routes
}

pub fn WaterMain.is_under(self, tunnel: Int) -> Bool {
  @west - field.half_mouth < tunnel < @east + field.half_mouth
}
