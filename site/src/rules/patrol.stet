// The volunteer's round: she collects the toads that wait on the verge, and carries them over.
import ./field { Bank }
import ./geometry { Point }
import ./trip { Trip }

const pace = 380

pub data Patrol {
  // This has her place at each tick.
  trail: List<Point>,
  // For each toad that's carried, by its number, this has the tick when it goes in the bucket.
  pickups: Map<Int, Int>,
}

pub fn Patrol.new(trip: Trip, bank: Bank) -> Patrol {
  beat = bank.edge(inset: 1100)
  var at = Point(6 * field.meter, beat)
  var patrol = Patrol { trail: [at], pickups: Map() }
  var waiting =
    List.filled_by(trip.walks.size, i => i).filter(i => trip.walks[i].outcome == :carried)

  // She makes one pass from west to east, and waits for any toad that is still on its way.
  waiting.sort_by(number => trip.walks[number].end().x)
  for number in waiting {
    toad = trip.walks[number]
    beside = Point(toad.end().x, beat)
    while at != beside or patrol.trail.size <= toad.last_tick() {
      at = at.toward(beside, pace)
      patrol.trail.push(at)
    }

    patrol.pickups[number] = patrol.trail.size
  }

  far_verge = Point(at.x, bank.other().edge(inset: 350))
  while not waiting.is_empty() and at != far_verge {
    at = at.toward(far_verge, pace / 2)
    patrol.trail.push(at)
  }

  patrol
}

pub fn Patrol.has_in_bucket(self, toad: Int, tick: Int) -> Bool {
  @pickups.get(toad) is some(picked_at) and picked_at <= tick
}

pub fn Patrol.bucket_at(self, tick: Int) -> Int {
  @pickups.count((_, picked_at) => picked_at <= tick)
}
