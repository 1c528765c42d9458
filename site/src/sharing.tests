import json
import test_tabs { BrowserTab, TestColor, css, open_tab }
import ./helpers {
  best_line, build_other_three, change_lane, click_at, clock, coach, color, counts, delete_lane,
  dig_tunnels, drag, draw_fences, enter, lane_button, lane_count, losses, meters, open_copy,
  open_lane, open_trip, run_to_end, stars_of, supplies, toast, verdict_stars,
}
import ./rules/design { Ground }
import ./rules/field { line }
import ./rules/level { Family, WaterMain }
import ./rules/plan { Layout }
import ./rules/samples { church_corner, church_win, forged, mill_win, millers }

with test_tabs

const chalk_out = "Chalk out the warden's plan"
const refused = "That link doesn't hold a lane that can be won."

fn win_church_corner(tab: BrowserTab) {
  dig_tunnels(tab, church_win.tunnels)
  draw_fences(tab, church_win.fences)
  run_to_end(tab)
}

// The link, without its origin.
fn share(tab: BrowserTab) -> Text {
  tab.click("Share")
  address = tab.value("Link")
  tab.click("Copy the link")
  expect tab.copied() == address and tab.is_visible("Copied.") and address.starts_with("http")
  tab.click("Close")
  "/#{address.cut_text("/#").1 else ""}"
}

fn make_church_corner() -> BrowserTab {
  tab = open_copy()
  tab.click("Edit the lane")
  enter(tab, "Name", "Church Corner")
  enter(tab, "Roll, in meters", "32")
  drag(tab, 42, 8, 36, 13.5)
  drag(tab, 20, 16, 26, 16)
  enter(tab, "Toads in family 1", "10")
  drag(tab, 17, 4, 6, 4)
  drag(tab, 31, 4, 14, 4)
  drag(tab, 30.5, 28, 28, 28)
  drag(tab, 24, 28, 16, 28)
  tab.click("Add a family")
  enter(tab, "Toads in family 2", "6")
  drag(tab, 40, 4, 35, 4)
  drag(tab, 46, 4, 42, 4)
  drag(tab, 43, 28, 30, 28)
  tab.click("Done")
  tab
}

// A row of colors across the trails that end at the western wood.
fn trails(tab: BrowserTab) -> List<TestColor> {
  List.filled_by(20, i => color(tab, 9.0 + 0.05 * F64(i), 7))
}

test "a lane that I make and win is the same lane for a friend, with my plan as the warden's" {
  set_time_limit(240s)
  mine = make_church_corner()
  dig_tunnels(mine, church_win.tunnels)
  run_to_end(mine)
  expect counts(mine) == "7 9 0 4 12 0" and mine.is_disabled("Share")
  draw_fences(mine, church_win.fences)
  run_to_end(mine)
  expect counts(mine) == "16 0 0 16 0 0" and supplies(mine)[0] == "2.6 m left"
  my_trails = trails(mine)
  mine.click("Clear")
  address = share(mine)
  expect address == "/#{forged()}"

  friend = open_tab(address, browser: "friend")
  expect open_lane(friend) == "9 Church Corner"
    and supplies(friend) == ["32.0 m left", "2 tunnels left"]
  expect stars_of(friend, 9) == 0 and friend.is_disabled("Share") and friend.address() == "/"
  expect color(friend, 29, 22).a < 100
  friend.click(chalk_out)
  expect friend.texts(css(".hint")) == ["Rub out the chalk"]
  for fence in church_win.fences {
    expect color(friend, meters(fence.from.x), meters(fence.from.y)).a > 200
  }

  for x in church_win.tunnels { expect color(friend, meters(x) - 0.85, 13.5).a > 200 }
  friend.click("Rub out the chalk")
  expect friend.is_visible(chalk_out)
  win_church_corner(friend)
  expect trails(friend) == my_trails and my_trails.any(it => it.a > 0) and stars_of(friend, 9) == 3
  expect best_line(friend) == "Your best is 29.4 m of fence. The warden's is 29.4 m."
}

test "a friend's shorter win comes back to my own lane, as its warden's plan" {
  set_time_limit(240s)
  mine = make_church_corner()
  win_church_corner(mine)
  first_link = share(mine)
  friend = open_tab(first_link, browser: "friend")
  win_church_corner(friend)
  drag(friend, 32, 11, 32.5, 11.5)
  run_to_end(friend)
  mine.click(lane_button(1))
  for address in [share(friend), first_link] {
    mine.visit(address)
    expect open_lane(mine) == "9 Church Corner" and lane_count(mine) == 9
    expect supplies(mine)[0] == "2.6 m left" and stars_of(mine, 9) == 3
    expect best_line(mine) == "Your best is 29.4 m of fence. The warden's is 28.7 m."
  }

  delete_lane(mine)
  mine.reload()
  expect lane_count(mine) == 8
}

test "a win that's made by mending a joint can be shared" {
  set_time_limit(120s)
  tab = open_copy()
  click_at(tab, 24, 16)
  drag(tab, 17, 5.5, 21, 12)
  drag(tab, 23, 13.5, 21, 10)
  build_other_three(tab)
  run_to_end(tab)
  expect counts(tab) == "14 6 0 20 0 0" and stars_of(tab, 9) == 1
  tab.type(clock, "20")
  drag(tab, 21, 10, 20, 10)
  expect open_trip(tab) == ["Back home"] and tab.value(clock) == "20"
  expect counts(tab) == "20 0 0 0 0 0"
  tab.click("Skip")
  expect best_line(tab) == "Your best is 33.5 m of fence."

  friend = open_tab(share(tab), browser: "friend")
  expect open_lane(friend) == "9 My lane" and color(friend, 17, 5.5).a < 100
  friend.click(chalk_out)
  expect color(friend, 17, 5.5).a > 200
}

// Links that have been sent have to open for good, so this one is spelled out.
const old_link = "/#eyJuYW1lIjoiT2xkIExhbmUiLCJncm91bmQiOnsicm9sbF9tZXRlcnMiOjEwLCJmYW1pbGllcyI6W3sid2VzdCI6MjMwMDAsImVhc3QiOjI1MDAwLCJwb25kIjoyNDAwMCwicG9uZF9tZXRlcnMiOjQsInRvYWRzIjoyfV0sIndhbGxzIjpbeyJmcm9tIjp7IngiOjIwMDAsInkiOjUwMDB9LCJ0byI6eyJ4Ijo4MDAwLCJ5Ijo1MDAwfX1dLCJtYWlucyI6W3sid2VzdCI6MzAwMDAsImVhc3QiOjM0MDAwfV19LCJwbGFuIjp7ImZlbmNlcyI6W10sInR1bm5lbHMiOlsyMzAwMCwyNTAwMF19fQ"

test "an old link opens its lane, and Share writes it again letter for letter" {
  set_time_limit(120s)
  tab = open_tab(old_link)
  expect open_lane(tab) == "9 Old Lane" and supplies(tab) == ["10.0 m left", "2 tunnels left"]
  click_at(tab, 32, 16)
  expect coach(tab) == "You can't dig there, because of the water main."
  for x in [23.0, 25.0] { click_at(tab, x, 16) }
  run_to_end(tab)
  expect counts(tab) == "2 0 0 2 0 0"
  expect best_line(tab) == "Your best is 0.0 m of fence. The warden's is 0.0 m."
  expect share(tab) == old_link
}

fn save_of(tab: BrowserTab) -> List<Text?> {
  tab.stored_keys(:local).map(key => tab.stored(:local, key))
}

test "a link that can't be won is refused, and leaves every lane and the save as they were" {
  set_time_limit(120s)
  tab = open_tab("/#{forged()}")
  tab.click("Crossways")
  drag(tab, 2, 5, 8, 5)
  before = save_of(tab)
  crowd = Family { ..church_corner.families[0], toads: 1_000_000 }
  for fragment in [
    forged().first_bytes(forged().size / 2),
    forged(layout: Layout { ..church_win, fences: church_win.fences[..5] }),
    forged(ground: Ground { ..church_corner, walls: [] }),
    forged(ground: Ground { ..church_corner, roll_meters: 29 }),
    forged(ground: Ground { ..church_corner, families: [crowd] }),
    forged(ground: Ground { ..church_corner, roll_meters: Int.max_value() }),
    forged(layout: Layout { ..church_win, tunnels: [Int.min_value()] }),
    "%E0%A4%A",
  ] {
    expect toast(tab) == ""
    tab.visit("/#{fragment}")
    expect toast(tab).starts_with(refused) and save_of(tab) == before
    expect open_lane(tab) == "6 Crossways" and lane_count(tab) == 9
    tab.reload()
  }
}

test "a good link takes away a bad one's refusal, and shows exactly its lane's name" {
  name = `<b>Toad & "Hall"</b> é🐸`
  tab = open_tab("/#nonsense")
  expect toast(tab).starts_with(refused) and save_of(tab).is_empty()
  tab.visit("/#{forged(name: name)}")
  expect open_lane(tab) == "9 {name}" and tab.name_of(lane_button(9)) == name and toast(tab) == ""
}

test "with twelve lanes, a link to a new one is refused, and a link to one of them opens it" {
  set_time_limit(120s)
  tab = open_tab("/#{forged()}")
  for _ in 0..11 { tab.click("Make a lane") }
  tab.visit("/#{forged(name: "Another")}")
  expect toast(tab).starts_with("You have twelve lanes") and open_lane(tab) == "20 My lane"
  expect not tab.screen().contains("warden")
  tab.visit("/#{forged()}")
  expect open_lane(tab) == "9 Church Corner" and lane_count(tab) == 20
}

test "new ground costs the warden's plan and its chalk, as the page says it will" {
  tab = open_tab("/#{forged()}")
  tab.click(chalk_out)
  change_lane(tab, "Name", "Ours")
  expect color(tab, 29, 22).a > 200
  tab.click("Edit the lane")
  enter(tab, "Roll, in meters", "40")
  expect losses(tab) == "If you press Done, the warden's plan will go."
  tab.click("Done")
  expect not tab.screen().contains("warden") and color(tab, 29, 22).a < 100
}

// It has 72 toads, eight walls, two mains and 145 fences.
fn largest_link() -> Text {
  family = Family { ..millers, toads: 24 }
  ground = Ground {
    roll_meters: 100,
    families: List.filled(3, family),
    walls: List.filled_by(8, i => line(40, F64(i), 48, F64(i))),
    mains: [WaterMain { west: 0, east: 20_000 }, WaterMain { west: 28_000, east: 48_000 }],
  }

  "/#{forged(name: "🐸".repeat(30), ground: ground, layout: largest_layout())}"
}

fn largest_layout() -> Layout {
  spare = List.filled_by(141, i => line(F64(i % 12), F64(i / 12), F64(i % 12) + 0.5, F64(i / 12)))
  mill_win(spare: spare)
}

test "the largest lane opens from its link, and fits a small phone" {
  set_time_limit(120s)
  tab = open_tab(largest_link())
  tab.resize(360, 640)
  tab.click(chalk_out)
  run_to_end(tab)
  expect counts(tab) == "0 72 0 0 72 0" and not tab.overflows_horizontally(css("html"))
}

test "the largest plan on the largest lane can be mended during its replay" {
  set_time_limit(120s)
  tab = open_tab(largest_link())
  saved = tab.stored(:local, "lanes") else panic("the lane wasn't saved")
  tab.store(
    :local,
    "lanes",
    saved.replace(
      `"layout":{"fences":[],"tunnels":[]}`,
      `"layout":` + json.encode(largest_layout()),
    ),
  )
  run_to_end(tab)
  expect counts(tab) == "72 0 0 72 0 0"
  tab.type(clock, "20")
  click_at(tab, 27.5, 20.75)
  tab.click("Remove")
  expect tab.value(clock) == "20" and counts(tab) == "72 0 0 0 0 0"
  tab.click("Skip")
  expect verdict_stars(tab) == 1 and stars_of(tab, 9) == 3
}
