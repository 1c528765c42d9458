import ./field { line, place }

test "a colony's toads are spread evenly over its wood and its pond" {
  pond = Pond { middle: place(30, 28), half_width: 5000 }
  level = Level { roll: 0, colonies: [Colony { wood: line(10, 4, 20, 4), pond, toads: 3 }] }
  expect level.routes().map(route => (route.from.x, route.to.x))
    == [(10_000, 26_500), (15_000, 30_000), (20_000, 33_500)]
}
