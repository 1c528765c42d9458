test "a family's toads are spread evenly over its wood and its pond" {
  family = Family { west: 10_000, east: 20_000, pond: 30_000, pond_meters: 10, toads: 3 }
  level = Level { roll: 0, families: [family] }
  expect level.routes().map(route => (route.from.x, route.to.x))
    == [(10_000, 26_500), (15_000, 30_000), (20_000, 33_500)]
}
