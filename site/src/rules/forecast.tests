import ./field { line, place }

test "each trip's first turn is foretold" {
  routes = [line(20, 1, 20, 30), line(40, 1, 40, 30)]
  expect first_turns(routes, [line(18, 6, 22, 10), line(10, 22, 30, 22)]) == [
    Turn { at: place(20, 7.6), way: place(4, 4), is_shallow: true },
    Turn { at: place(20, 22.4), way: place(20, 0), is_shallow: false },
  ]
}
