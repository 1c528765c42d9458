test "only a three-star plan can set the record for the least fencing" {
  lane = lanes.all[0]
  var progress = Progress {}
  progress.keep_score(lane, 3, 30_000)
  progress.keep_score(lane, 3, 28_000)
  progress.keep_score(lane, 3, 29_000)
  progress.keep_score(lane, 2, 9000)
  expect progress.record(lane) == Record { stars: 3, shortest: 28_000 }
  expect progress.record(lanes.all[1]) == Record {}
}

test "a saved layout that breaks the rules is dropped" {
  var progress = Progress {}
  progress.keep_layout(lanes.all[0], Layout { tunnels: [4000, 8000, 12_000] })
  expect progress.plan(lanes.all[0]).layout == Layout {}
}
