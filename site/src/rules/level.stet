// What a level gives the player: toads, their woods and ponds, a roll of fencing, and obstacles.
import random
import ./field
import ./geometry { Point, Segment }

pub data Pond { middle: Point, half_width: Int }

// The toads of one wood, whose homes are spread along its edge.
pub data Colony { wood: Segment, pond: Pond, toads: Int } where toads >= 2

// A stretch of the lane with a water main under it, where no tunnel can be dug.
pub data Pipe { west: Int, east: Int }

pub data Level {
  roll: Size,
  colonies: List<Colony>,
  // A toad treats a wall just as it does a fence.
  walls: List<Segment> = [],
  pipes: List<Pipe> = [],
}

// Each toad's straight line from its home to its place in the pond. They are the same every time.
pub fn Level.routes(self) -> List<Segment> {
  claim result.size == @colonies.sum(colony => colony.toads)

  var routes = List<Segment>()
  for colony in @colonies { routes.append(colony.routes()) }
  routes
}

fn Colony.routes(self) -> List<Segment> {
  claim result.size == @toads

  var rng = random.new(@wood.from.x), routes = List<Segment>()
  shallows = @pond.half_width * 7 / 10
  for i in 0..@toads {
    home = @wood.from.toward(@wood.to, @wood.length() * i / (@toads - 1))
    offset = Point(2 * shallows * i / (@toads - 1) - shallows, rng.between(-900, 900))
    routes.push(Segment(home.plus(Point(0, rng.between(-700, 700))), @pond.middle.plus(offset)))
  }

  routes
}

pub fn Pipe.is_under(self, tunnel: Int) -> Bool {
  @west - field.half_mouth < tunnel < @east + field.half_mouth
}
