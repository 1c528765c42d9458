import ./design { Ground }
import ./lanes

const won = lanes.all[0].warden_plan

const nothing = Stakes {
  record: Record {},
  built: Layout {},
  left: Layout {},
  has_best_plan: false,
  has_warden_plan: false,
  has_replay: false,
  has_history: false,
}

const everything = Stakes {
  record: Record { stars: 3, shortest: 29_072 },
  built: won,
  left: Layout { fences: won.fences[..1] },
  has_best_plan: true,
  has_warden_plan: true,
  has_replay: true,
  has_history: true,
}

fn design(name: Str, roll_meters: Int) -> Design {
  Design.of(name, Ground { ..Ground.of(lanes.all[0].level), roll_meters })
}

// The editor opened on "Ash", with a roll of 36 m.
fn warnings_for(draft: Design, stakes: Stakes, saved: Design = design("Ash", 36)) -> List<Warning> {
  warnings(Revision { opened: design("Ash", 36), draft }, saved, stakes)
}

test "new ground costs all that the lane has, and a new name nothing" {
  all: List<Loss> = [
    :tunnels(1), :fences(3), :stars, :record, :best_plan, :warden_plan, :replay, :history,
  ]
  expect warnings_for(design("Ash", 10), everything) == [Warning.loses(all)]
  expect warnings_for(design("Alder", 36), everything).is_empty()
}

test "only what the lane has is named" {
  expect warnings_for(design("Ash", 40), nothing).is_empty()
  starred = Stakes { ..nothing, record: Record { stars: 1 }, built: won, left: won }
  expect warnings_for(design("Ash", 40), starred) == [Warning.loses([:stars])]
}

test "another tab's changes are warned of only if Done will replace them" {
  saved = design("Birch", 60)
  expect warnings_for(design("Alder", 40), nothing, saved: saved)
    == [Warning.replaces_ground, :replaces_name]
  expect warnings_for(each(design("Ash", 36), saved), everything, saved: saved).is_empty()
}
