// All the toads' walks in one direction, and how they are counted.
import ./conduct { is_lane_crossing, is_true_walk, keeps_clear }
import ./geometry { Segment }
import ./walk { Outcome, Walk }

pub data Tally { tunneled: Size = 0, carried: Size = 0, turned_back: Size = 0 }

pub data Trip { walks: List<Walk> }

pub fn Trip.new(routes: [Segment], barriers: [Segment], tunnels: [Int]) -> Trip {
  claim result.walks.size == routes.size
  claim every i, route in routes { result.walks[i].trail[0] == route.from }
  claim every found in result.walks { keeps_clear(found.trail, barriers) }
  claim every i, route in routes {
    if is_lane_crossing(route, barriers) { is_true_walk(result.walks[i], route, barriers, tunnels) }
  }

  Trip { walks: routes.map(route => walk.walk(route, barriers, tunnels)) }
}

pub fn Trip.last_tick(self) -> Int {
  claim every found in @walks { found.last_tick() <= result }

  @walks.map(found => found.last_tick()).max() else 0
}

// Counts the toads whose walks are over by this tick.
pub fn Trip.tally_at(self, tick: Int) -> Tally {
  claim result.tunneled + result.carried + result.turned_back
    == @walks.count(found => found.last_tick() <= tick)
  claim result.tunneled == ended_by(@walks, :tunneled, tick)
  claim result.carried == ended_by(@walks, :carried, tick)
  claim result.turned_back == ended_by(@walks, :turned_back, tick)

  Tally {
    tunneled: @count_of(:tunneled, tick),
    carried: @count_of(:carried, tick),
    turned_back: @count_of(:turned_back, tick),
  }
}

spec fn ended_by(walks: [Walk], outcome: Outcome, tick: Int) -> Int {
  walks.count(found => found.outcome == outcome and found.trail.size <= tick + 1)
}

pub fn Trip.tally(self) -> Tally {
  claim result.tunneled + result.carried + result.turned_back == @walks.size
  claim result.tunneled == @walks.count(found => found.outcome == :tunneled)
  claim result.carried == @walks.count(found => found.outcome == :carried)
  claim result.turned_back == @walks.count(found => found.outcome == :turned_back)

  @tally_at(@last_tick())
}

fn Trip.count_of(self, outcome: Outcome, tick: Int) -> Size {
  @walks.count(found => found.outcome == outcome and found.last_tick() <= tick)
}
