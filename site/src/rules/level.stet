// What a level gives the player: toads, their woods and ponds, a roll of fencing, and obstacles.
import json { Json }
import random
import ./field
import ./geometry { Point, Segment }

// How far north or south a toad's home may be from its wood's edge, and its place in the pond from
// the pond's middle.
const home_scatter = 700
const pond_scatter = 900

pub const pond_half_height = 2500

pub data Pond { middle: Point, half_width: Int }

// The toads of one wood, whose homes are spread along its edge.
pub data Colony { wood: Segment, pond: Pond, toads: Int }
  where toads >= 2,
    max(wood.from.y, wood.to.y) + home_scatter <= field.lane_north - field.setback,
    pond.middle.y - pond_scatter >= field.lane_south + field.setback

// A stretch of the lane with a water main under it, where no tunnel can be dug.
pub data Pipe { west: Int, east: Int }
pub Pipe is Json

pub data Level {
  roll: Size,
  colonies: List<Colony>,
  // A toad treats a wall just as it does a fence.
  walls: List<Segment> = [],
  pipes: List<Pipe> = [],
} where walls.all(wall => field.is_on_one_bank(wall) and wall.length() >= 500)

// Each toad's straight line from its home to its place in the pond. They are the same every time.
pub fn Level.routes(self) -> List<Segment> {
  claim result.size == @colonies.sum(colony => colony.toads)
  claim every route in result { field.spans_lane(route) }
  claim every route in result {
    field.is_set_back(route.from) and field.is_set_back(route.to)
  }

  var routes = List<Segment>()
  for colony in @colonies { routes.append(colony.routes()) }
  routes
}

fn Colony.routes(self) -> List<Segment> {
  claim result.size == @toads
  claim every route in result { field.spans_lane(route) }
  claim every route in result {
    field.is_set_back(route.from) and field.is_set_back(route.to)
  }

  var rng = random.new(@wood.from.x), routes = List<Segment>()
  shallows = @pond.half_width * 7 / 10
  for i in 0..@toads {
    home = @wood.from.toward(@wood.to, @wood.length() * i / (@toads - 1))
    across = 2 * shallows * i / (@toads - 1) - shallows
    goal = @pond.middle.plus(Point(across, rng.between(-pond_scatter, pond_scatter)))
    routes.push(Segment(home.plus(Point(0, rng.between(-home_scatter, home_scatter))), goal))
  }

  routes
}

pub fn Pipe.is_under(self, tunnel: Int) -> Bool {
  @west - field.half_mouth < tunnel < @east + field.half_mouth
}
