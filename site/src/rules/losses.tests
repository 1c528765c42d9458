import ./samples { mill_design, mill_win }

const nothing = Stakes {
  record: Record {},
  built: Layout {},
  left: Layout {},
  has_best_plan: false,
  has_warden_plan: false,
  has_replay: false,
  has_history: false,
}

const everything = Stakes {
  record: Record { stars: 3, shortest: 29_072 },
  built: mill_win(),
  left: Layout { fences: mill_win().fences[..1] },
  has_best_plan: true,
  has_warden_plan: true,
  has_replay: true,
  has_history: true,
}

const opened = mill_design()

fn warnings_for(draft: Design, stakes: Stakes, saved: Design = opened) -> List<Warning> {
  warnings(Revision { opened, draft }, saved, stakes)
}

test "new ground costs all that the lane has, and a new name nothing" {
  all: List<Loss> = [
    :tunnels(1), :fences(3), :stars, :record, :best_plan, :warden_plan, :replay, :history,
  ]
  expect warnings_for(mill_design(roll_meters: 10), everything) == [Warning.loses(all)]
  expect warnings_for(mill_design(name: "Alder"), everything).is_empty()
}

test "only what the lane has is named" {
  expect warnings_for(mill_design(roll_meters: 40), nothing).is_empty()
  starred = Stakes { ..nothing, record: Record { stars: 1 }, built: mill_win(), left: mill_win() }
  expect warnings_for(mill_design(roll_meters: 40), starred) == [Warning.loses([:stars])]
}

test "another tab's changes are warned of only if Done will replace them" {
  saved = mill_design(name: "Birch", roll_meters: 60)
  expect warnings_for(mill_design(name: "Alder", roll_meters: 40), nothing, saved: saved)
    == [Warning.replaces_ground, :replaces_name]
  expect warnings_for(each(opened, saved), everything, saved: saved).is_empty()
}
