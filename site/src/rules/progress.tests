import ./field { line }

test "only a three-star plan can set the record for the least fencing" {
  lane = lanes.all[0]
  var progress = Progress {}
  progress.keep_score(lane, 3, 30_000)
  progress.keep_score(lane, 3, 28_000)
  progress.keep_score(lane, 3, 29_000)
  progress.keep_score(lane, 2, 9000)
  expect progress.record(lane) == Record { stars: 3, shortest: 28_000 }
  expect progress.record(lanes.all[1]) == Record {}
}

test "a saved layout that breaks the rules is dropped" {
  var progress = Progress {}
  progress.keep_layout(lanes.all[0], Layout { tunnels: [4000, 8000, 12_000] })
  expect progress.plan(lanes.all[0]).layout == Layout {}
}

test "a layout that was saved with a fence on a toad opens with all of its other pieces" {
  (on_toad, other) = (line(17, 2, 17, 6), line(17, 8.5, 23, 13.5))
  var progress = Progress {}
  progress.keep_layout(lanes.all[0], Layout { fences: [on_toad, other], tunnels: [24_000] })
  expect progress.plan(lanes.all[0]).layout == Layout { fences: [other], tunnels: [24_000] }
}
