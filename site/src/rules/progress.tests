import ./field { line }
import ./geometry { Segment }
import ./samples { mill_lane, mill_level, mill_win }

fn win(spare: List<Segment> = []) -> Replay { Replay(Plan.of(mill_level, mill_win(spare: spare))) }

fn best_of(progress: Progress) -> Plan? { progress.record(mill_lane).best_plan(mill_level) }

fn reloaded(progress: Progress) -> Progress { json.decode<Progress>(json.encode(progress)) }

test "only a three-star plan can set the record for the least fencing" {
  shortest = win(spare: [line(2, 5, 3, 5)])
  funnels = mill_win().fences[..3] + [line(28, 21.5, 25, 18.5)]
  two_stars = Replay(Plan.of(mill_level, Layout { fences: funnels, tunnels: [24_000] }))
  expect two_stars.migration.stars() == 2

  var progress = Progress {}
  progress.keep(mill_lane, :score(win(spare: [line(2, 5, 5, 5)])))
  progress.keep(mill_lane, :score(shortest))
  progress.keep(mill_lane, :score(win(spare: [line(2, 5, 4, 5)])))
  progress.keep(mill_lane, :score(two_stars))
  expect Record { ..progress.record(mill_lane), best: none }
    == Record { stars: 3, shortest: 30_072 }
  expect best_of(reloaded(progress)) == shortest.plan
  expect progress.record(lanes.all[1]) == Record {}
}

test "another win of the same length doesn't replace the best plan" {
  first = win(spare: [line(2, 5, 3, 5)])
  var progress = Progress {}
  progress.keep(mill_lane, :score(first))
  progress.keep(mill_lane, :score(win(spare: [line(2, 9, 3, 9)])))
  expect best_of(progress) == first.plan
}

test "an old record has no plan until a win equals or beats it" {
  least = each(29_072, 29_073)
  var progress = Progress {}
  progress.records[mill_lane.name] = Record { stars: 3, shortest: least }
  progress.keep(mill_lane, :score(win(spare: [line(2, 5, 4, 5)])))
  expect progress.record(mill_lane) == Record { stars: 3, shortest: least }
  expect best_of(progress) is none
  progress.keep(mill_lane, :score(win()))
  expect best_of(progress) == win().plan and progress.record(mill_lane).shortest == 29_072
}

test "a damaged best plan loses nothing else, and an equal win replaces it" {
  var sound = Progress { last_lane: "Crossways" }
  sound.keep(mill_lane, :score(win()))
  sound.keep(mill_lane, :layout(Plan.of(mill_level, Layout { tunnels: [8000] })))
  sound.keep(lanes.all[1], :layout(Plan.of(lanes.all[1].level, Layout { tunnels: [9000] })))
  best = json.encode(mill_win())
  damaged = each(
    "null",
    "7",
    `"fences"`,
    "[]",
    "\{}",
    `{"fences":3}`,
    // It's far off the map, or in the lane, or wins with another length, or has the length but
    // loses.
    best.replace("17000", "99999999999"),
    best.replace("13500", "14000"),
    best.replace("17000", "16500"),
    best.replace("[24000]", "[14000]"),
  )

  var progress = json.decode<Progress>(json.encode(sound).replace(best, damaged))
  expect best_of(progress) is none
  expect progress.record(mill_lane).stars == 3 and progress.record(mill_lane).shortest == 29_072
  progress.keep(mill_lane, :score(win()))
  expect progress == sound
}

test "a saved layout that breaks the rules is dropped" {
  record = Record { layout: Layout { tunnels: [4000, 8000, 12_000] } }
  expect record.plan(mill_level).layout == Layout {}
}

test "a layout that was saved with a fence on a toad opens with all of its other pieces" {
  (on_toad, other) = (line(17, 2, 17, 6), line(17, 8.5, 23, 13.5))
  record = Record { layout: Layout { fences: [on_toad, other], tunnels: [24_000] } }
  expect record.plan(mill_level).layout == Layout { fences: [other], tunnels: [24_000] }
}
