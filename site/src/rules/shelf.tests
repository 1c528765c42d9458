import ./field { line }
import ./geometry { Segment }
import ./plan { Layout }
import ./replay { Replay }
import ./samples { mill_design, mill_ground, mill_win }

fn win(roll_meters: Int = 36) -> Replay {
  Replay(Plan.of(mill_design(roll_meters: roll_meters).level, mill_win()))
}

// Each lane has a roll and a plan of its own, and every other one has been won.
fn twelve() -> Shelf {
  var shelf = Shelf {}
  for n in 0..12 {
    made = mill_design(roll_meters: 40 + n)
    shelf.add("id{n}", made)
    shelf.keep("id{n}", :layout(Plan.of(made.level, Layout { tunnels: [1000 * (n + 1)] })))
    if n % 2 == 1 { shelf.keep("id{n}", :score(win(roll_meters: 40 + n))) }
  }

  shelf
}

test "a thirteenth lane is refused, and one that follows a deletion starts afresh, at the end" {
  var shelf = twelve()
  expect shelf.add("new", mill_design()) fails Full {}
  shelf.delete("id1")
  shelf.add("new", mill_design(roll_meters: 41))
  before = twelve().lanes.values()
  fresh = OwnLane { name: "My lane", ground: Ground { ..mill_ground, roll_meters: 41 } }
  expect read(write(shelf))?.lanes.values() == before[..1] + before[2..] + [fresh]
}

test "a win counts only on its own lane, though another has the same name and ground" {
  var shelf = Shelf {}
  for id in ["a", "b"] { shelf.add(id, mill_design()) }
  shelf.keep("b", :score(win()))
  expect shelf.lanes.values().map(lane => lane.record.shortest) == [none, some(29_072)]
}

test "a plan or a score for other ground, or for a lane that has gone, isn't kept" {
  var shelf = twelve()
  id = each("id0", "gone")
  shelf.keep(id, :score(win()))
  shelf.keep(id, :layout(win().plan))
  expect shelf == twelve()
}

test "a damaged lane is dropped, and loses nothing else" {
  (sound, damaged) = each(
    (`"roll_meters":45`, `"roll_meters":450`),
    (`"roll_meters":45`, `"roll_meters":"long"`),
    (`"roll_meters":45`, `"roll":45`),
    (`"roll_meters":45`, `"roll_me}}[`),
    (`"roll_meters":45`, "\"roll_\nmeters\":45"),
    (`"tunnels":[6000]},"stars":3`, `"tunnels":[6000]},"stars":7`),
  )

  var rest = twelve()
  rest.delete("id5")
  expect read(write(twelve()).replace(sound, damaged))?.lanes.values() == rest.lanes.values()
}

test "a shelf is saved as JSON, and is read from that without its lines too" {
  var oddly_named = Shelf {}
  oddly_named.add("a", mill_design(name: "\"A\",\nb"))
  shelf = each(Shelf {}, oddly_named, twelve())
  expect json.decode<Shelf>(write(shelf)) == shelf
  expect read(write(shelf)) == shelf and read(json.encode(shelf)) == shelf
  expect read("nonsense") is none
}

// An edit that no other tab comes between.
fn redesign(edit shelf: Shelf, id: Text, draft: Design) {
  opened = shelf.lanes.get(id)?.design() else panic("there's no such lane")
  shelf.redesign(id, Revision { opened, draft })
}

test "a new name loses nothing, and new ground loses all but what's left of the plan" {
  var shelf = twelve()
  shelf.keep("id1", :layout(win(roll_meters: 41).plan))
  record = shelf.lanes.get("id1")?.record
  redesign(edit shelf, "id1", mill_design(name: "Mill Lane", roll_meters: 41))
  expect shelf.lanes.get("id1")?.name == "Mill Lane" and shelf.lanes.get("id1")?.record == record
  redesign(edit shelf, "id1", mill_design(roll_meters: 20))
  layout = Layout { fences: mill_win().fences[..2], tunnels: [24_000] }
  expect shelf.lanes.get("id1")?.record == Record { layout }
  expect shelf.lanes.keys() == twelve().lanes.keys()
}

test "editing a lane that has gone doesn't bring it back" {
  var shelf = twelve()
  shelf.redesign("gone", Revision { opened: mill_design(), draft: mill_design(name: "Back") })
  expect shelf == twelve()
}

fn challenge(made: Design, spare: List<Segment> = []) -> Challenge {
  Challenge.of(made, mill_win(spare: spare)) else panic("that plan wins")
}

fn warden_plan_of(shelf: Shelf, id: Text) -> Plan? {
  lane = try shelf.lanes.get(id)
  saved_win(lane.warden_plan, try lane.design()?.level)
}

test "a link adds its lane, whose warden's plan only a shorter one replaces" {
  first = challenge(mill_design(), spare: [line(2, 5, 4, 5)])
  var shelf = Shelf {}
  expect shelf.receive("a", first) == "a" and shelf.lanes.get("a")?.record == Record {}
  _ = shelf.receive("b", challenge(mill_design(), spare: [line(2, 9, each(4.0, 5.0), 9)]))
  expect warden_plan_of(shelf, "a") == first.plan
  _ = shelf.receive("c", challenge(mill_design()))
  expect warden_plan_of(shelf, "a") == win().plan and shelf.lanes.keys() == ["a"]
}

test "a link opens the first lane with its name and ground, in whatever order that was laid" {
  walls: List<Segment> = [line(1, 1, 4, 1), line(1, 2, 4, 2)]
  mine = Ground { ..mill_ground, walls }
  theirs = Ground { ..mill_ground, walls: [walls[1].reversed(), walls[0]] }
  var shelf = Shelf {}
  shelf.add("other name", Design.of("my lane", mine))
  shelf.add("other ground", mill_design())
  for id in ["first", "second"] { shelf.add(id, Design.of("My lane", mine)) }
  expect shelf.receive("new", challenge(Design.of("My lane", theirs))) == "first"
  expect shelf.lanes.keys().filter(id => warden_plan_of(shelf, id) is not none) == ["first"]
  expect shelf.lanes.get("first")?.ground == mine
}

test "with twelve lanes, a link to a new one is refused, and one to an old one keeps its record" {
  var shelf = twelve()
  expect shelf.receive("new", challenge(mill_design())) fails Full {}
  expect shelf == twelve()
  expect shelf.receive("new", challenge(mill_design(roll_meters: 41))) == "id1"
  expect shelf.lanes.values().map(lane => OwnLane { ..lane, warden_plan: none })
    == twelve().lanes.values()
}

test "the warden's plan outlasts a new name, but not new ground" {
  var shelf = Shelf {}
  id = shelf.receive("a", challenge(mill_design()))
  redesign(edit shelf, id, mill_design(name: "Ours"))
  expect warden_plan_of(shelf, id) == win().plan
  redesign(edit shelf, id, mill_design(roll_meters: 40))
  expect warden_plan_of(shelf, id) is none
}

test "a damaged warden's plan loses nothing else, and any link replaces it" {
  var shelf = Shelf {}
  id = shelf.receive("a", challenge(mill_design()))
  shelf = read(write(shelf).replace("[24000]", each("[14000]", "7"))) else panic("it's still JSON")
  expect shelf.lanes.has(id) and warden_plan_of(shelf, id) is none
  longer = challenge(mill_design(), spare: [line(2, 5, 4, 5)])
  expect shelf.receive("b", longer) == id and warden_plan_of(shelf, id) == longer.plan
}
