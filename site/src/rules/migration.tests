import ./field { line, place }
import ./geometry { Segment }
import ./level { Colony, Level, Pond }
import ./plan { Layout }
import ./trip { Tally }

// Three toads walk due south, at 16.5, 20 and 23.5 m. The tunnel is in the middle one's way.
fn migrate_past(fences: List<Segment>) -> Migration {
  pond = Pond { middle: place(20, 28), half_width: 5000 }
  colony = Colony { wood: line(16.5, 4, 23.5, 4), pond, toads: 3 }
  migrate(Plan.of(Level { roll: 40_000, colonies: [colony] }, Layout { fences, tunnels: [20_000] }))
}

const north_funnel: List<Segment> = [line(15, 9, 19, 13.5), line(25, 9, 21, 13.5)]
const south_funnel: List<Segment> = [line(15, 23, 19, 18.5), line(25, 23, 21, 18.5)]

test "each of the three endings is counted in its own column" {
  year = migrate_past([line(12, 10, 19, 10)])
  expect year.outward.tally() == Tally { tunneled: 1, carried: 1, turned_back: 1 }
  expect year.homeward.tally() == Tally { tunneled: 1, carried: 2 }
}

test "a toad isn't counted until its walk is over" {
  trip = migrate_past([]).outward
  expect trip.tally_at(30) == Tally {}
  expect trip.tally_at(100) == Tally { carried: 2 }
  expect trip.tally_at(180) == Tally { tunneled: 1, carried: 2 }
}

test "a funnel on one side earns nothing, since it's no help on the way back" {
  year = migrate_past(north_funnel)
  expect year.outward.tally() == Tally { tunneled: 3 }
  expect year.homeward.tally() == Tally { tunneled: 1, carried: 2 }
  expect year.stars() == 0
}

test "a funnel on each side earns three stars" {
  expect migrate_past(north_funnel + south_funnel).stars() == 3
}

test "stars come at a half, three quarters and all" {
  expect [9, 10, 14, 15, 19, 20].map(n => stars_for(n, 20)) == [0, 1, 1, 2, 2, 3]
}
