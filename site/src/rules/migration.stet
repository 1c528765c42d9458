// A year's two trips over one plan, and the stars that they earn.
import ./conduct { is_true_walk }
import ./level { Level }
import ./plan { Layout, Plan, is_lawful }
import ./trip { Trip }

pub table Leg | title: Str {
  outward     | "To the pond"
  homeward    | "Back home"
}

pub data Migration { outward: Trip, homeward: Trip }

pub fn migrate(plan: Plan) -> Migration {
  spec toads = plan.level.routes()
  spec barriers = plan.barriers()

  // Both trips are walked over the same barriers and tunnels, by the same toads.
  claim result.outward == Trip(toads, barriers, plan.layout.tunnels)
  claim result.homeward == Trip(toads.map(route => route.reversed()), barriers, plan.layout.tunnels)
  claim result.outward.walks.size == toads.size and result.homeward.walks.size == toads.size

  // So every rule about one walk holds for each toad, both ways, on any plan.
  claim every i, route in toads {
    is_true_walk(result.outward.walks[i], route, barriers, plan.layout.tunnels)
  }

  claim every i, route in toads {
    is_true_walk(result.homeward.walks[i], route.reversed(), barriers, plan.layout.tunnels)
  }

  routes = plan.level.routes()
  (standing, tunnels) = (plan.barriers(), plan.layout.tunnels)
  Migration {
    outward: Trip(routes, standing, tunnels),
    homeward: Trip(routes.map(route => route.reversed()), standing, tunnels),
  }
}

pub fn winning_plan(level: Level, layout: Layout) -> Plan? {
  claim if result is some(found) {
    found.level == level and found.layout == layout and migrate(found).stars() == 3
  } else {
    not is_lawful(level, layout) or migrate(Plan.of(level, layout)).stars() < 3
  }

  found = Plan.of(level, layout) catch _ { return none }
  if migrate(found).stars() == 3 { found } else { none }
}

pub fn Migration.trip(self, leg: Leg) -> read Trip {
  claim if leg == :outward { result == @outward }
  claim if leg == :homeward { result == @homeward }

  if leg == :outward { @outward } else { @homeward }
}

pub type Stars = Int where 0 <= it <= 3

// A plan is only as good as its worse trip.
pub fn Migration.stars(self) -> Stars {
  claim (result == 3) == every leg: Leg { @trip(leg).walks.all(walk => walk.outcome == :tunneled) }
  claim (result >= 2) == every leg: Leg { has_tunneled(@trip(leg), 75) }
  claim (result >= 1) == every leg: Leg { has_tunneled(@trip(leg), 50) }

  min(
    stars_for(@outward.tally().tunneled, @outward.walks.size),
    stars_for(@homeward.tally().tunneled, @homeward.walks.size),
  )
}

spec fn has_tunneled(trip: Trip, percent: Int) -> Bool {
  100 * trip.walks.count(walk => walk.outcome == :tunneled) >= percent * trip.walks.size
}

fn stars_for(tunneled: Size, toads: Size) -> Stars {
  if tunneled >= tunneled_for(3, toads) { return 3 }
  if tunneled >= tunneled_for(2, toads) { return 2 }
  if tunneled >= tunneled_for(1, toads) { 1 } else { 0 }
}

// The first star takes half of the toads, and each further star another quarter.
pub fn tunneled_for(stars: Stars, toads: Size) -> Int { (toads * (stars + 1)).ceil_div(4) }
