import ./lanes
import ./plan { Layout }

const mill_lane = Ground.of(lanes.all[0].level)

fn design(name: Str = "My lane", roll_meters: Int = 36) -> Design {
  Design.of(name, Ground { ..mill_lane, roll_meters })
}

fn win(roll_meters: Int = 36) -> Replay {
  Replay(Plan.of(design(roll_meters: roll_meters).level, lanes.all[0].answer))
}

// Each lane has a roll and a plan of its own, and every other one has been won.
fn twelve() -> Shelf {
  var shelf = Shelf {}
  for n in 0..12 {
    made = design(roll_meters: 40 + n)
    shelf.add("id{n}", made)
    shelf.keep_layout("id{n}", Plan.of(made.level, Layout { tunnels: [1000 * (n + 1)] }))
    if n % 2 == 1 { shelf.keep_score("id{n}", win(roll_meters: 40 + n)) }
  }

  shelf
}

test "a thirteenth lane is refused, and one that follows a deletion starts afresh, at the end" {
  var shelf = twelve()
  expect shelf.add("new", design()) fails Full {}
  shelf.delete("id1")
  shelf.add("new", design(roll_meters: 41))
  before = twelve().lanes.values()
  fresh = OwnLane { name: "My lane", ground: Ground { ..mill_lane, roll_meters: 41 } }
  expect read(write(shelf))?.lanes.values() == before[..1] + before[2..] + [fresh]
}

test "a win counts only on its own lane, though another has the same name and ground" {
  var shelf = Shelf {}
  for id in ["a", "b"] { shelf.add(id, design()) }
  shelf.keep_score("b", win())
  expect shelf.lanes.values().map(lane => lane.record.shortest) == [none, some(29_072)]
}

test "a plan or a score for other ground, or for a lane that has gone, isn't kept" {
  var shelf = twelve()
  id = each("id0", "gone")
  shelf.keep_score(id, win())
  shelf.keep_layout(id, win().plan)
  expect shelf == twelve()
}

test "a damaged lane is dropped, and loses nothing else" {
  (sound, damaged) = each(
    (`"roll_meters":45`, `"roll_meters":450`),
    (`"roll_meters":45`, `"roll_meters":"long"`),
    (`"roll_meters":45`, `"roll":45`),
    (`"roll_meters":45`, `"roll_me}}[`),
    (`"roll_meters":45`, "\"roll_\nmeters\":45"),
    (`"tunnels":[6000]},"stars":3`, `"tunnels":[6000]},"stars":7`),
  )

  var rest = twelve()
  rest.delete("id5")
  expect read(write(twelve()).replace(sound, damaged))?.lanes.values() == rest.lanes.values()
}

test "a shelf is saved as JSON, and is read from that without its lines too" {
  var oddly_named = Shelf {}
  oddly_named.add("a", design(name: "\"A\",\nb"))
  shelf = each(Shelf {}, oddly_named, twelve())
  expect json.decode<Shelf>(write(shelf)) == shelf
  expect read(write(shelf)) == shelf and read(json.encode(shelf)) == shelf
  expect read("nonsense") is none
}

test "a new name loses nothing, and new ground loses all but what's left of the plan" {
  var shelf = twelve()
  shelf.keep_layout("id1", win(roll_meters: 41).plan)
  record = shelf.lanes.get("id1")?.record
  shelf.redesign("id1", design(name: "Mill Lane", roll_meters: 41))
  expect shelf.lanes.get("id1")?.name == "Mill Lane" and shelf.lanes.get("id1")?.record == record
  shelf.redesign("id1", design(roll_meters: 20))
  layout = Layout { fences: lanes.all[0].answer.fences[..2], tunnels: [24_000] }
  expect shelf.lanes.get("id1")?.record == Record { layout }
  expect shelf.lanes.keys() == twelve().lanes.keys()
}

test "editing a lane that has gone doesn't bring it back" {
  var shelf = twelve()
  shelf.redesign("gone", design())
  expect shelf == twelve()
}
