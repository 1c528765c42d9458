import test_tabs { BrowserTab, TestColor, css, open_tab }
import ./helpers {
  amber, build_north_funnel, build_south_funnel, click_at, clock, color, counts, dig_tunnels, drag,
  draw_fences, has_verdict, meters, mint, pink, run_to_end, stars_of_all_lanes, supplies,
  verdict_stars,
}
import ./rules/lanes
import ./rules/samples { mill_level }

with test_tabs

fn verdict(tab: BrowserTab) -> Text { tab.texts(css(".verdict p"))[0] }

test "with nothing built, all twenty are carried both ways" {
  tab = open_tab("/")
  run_to_end(tab)
  expect tab.texts(css("thead th")) == ["20 toads", "Tunneled", "Carried", "Turned back"]
  expect counts(tab) == "0 20 0 0 20 0" and verdict_stars(tab) == 0
  expect verdict(tab)
    == "That took 40 rides in the bucket. For the next star, 10 have to tunnel on each trip."
}

test "a fence straight across their way turns them all back, and doesn't help them home" {
  tab = open_tab("/")
  drag(tab, 8, 10, 40, 10)
  run_to_end(tab)
  expect counts(tab) == "0 0 20 0 20 0"
}

test "a dry bucket is no win if the toads turned back" {
  tab = open_tab("/")
  drag(tab, 15, 10, 33, 10)
  drag(tab, 15, 22, 33, 22)
  run_to_end(tab)
  expect supplies(tab)[0] == "0.0 m left" and counts(tab) == "0 0 20 0 0 20"
  expect verdict(tab)
    == "The bucket stayed dry, but not everyone got through. For the next star, 10 have to tunnel on each trip."
}

test "a single ride in the bucket costs the third star" {
  tab = open_tab("/")
  build_north_funnel(tab)
  drag(tab, 18, 23, 23, 18.5)
  drag(tab, 29, 22.5, 25, 18.5)
  run_to_end(tab)
  expect counts(tab) == "20 0 0 19 1 0" and verdict_stars(tab) == 2
  expect verdict(tab)
    == "That took 1 ride in the bucket. For the next star, 20 have to tunnel on each trip."
}

test "a tunnel that is fenced shut lets nobody through" {
  tab = open_tab("/")
  tab.click("The Long Slant")
  click_at(tab, 15, 16)
  drag(tab, 12, 18.5, 22, 18.5)
  run_to_end(tab)
  expect counts(tab) == "0 17 3 0 20 0"
}

// Coming home, the toads reach the lane 0.58 m apart, so four of them fit a mouth of 2 m.
test "one funnel serves one trip, and two serve both" {
  tab = open_tab("/")
  build_north_funnel(tab)
  run_to_end(tab)
  expect counts(tab) == "20 0 0 4 16 0" and verdict_stars(tab) == 0
  expect verdict(tab).starts_with("That took 16 rides in the bucket.")
  build_south_funnel(tab)
  expect tab.count(css(".counts, .verdict")) == 0
  tab.click("Let the toads go")
  expect counts(tab) == "0 0 0" and not has_verdict(tab)
  tab.click("Skip")
  expect counts(tab) == "20 0 0 20 0 0" and verdict_stars(tab) == 3
  expect verdict(tab) == "All 20 got there and back, and the bucket stayed dry."
}

test "a plan that leads every toad into a mouth earns three stars" {
  tab = open_tab("/")
  tab.click("Waterworks Road")
  click_at(tab, 17, 16)
  click_at(tab, 34, 16)
  drag(tab, 25, 9, 18, 13.5)
  drag(tab, 24.5, 23.5, 18, 18.5)
  drag(tab, 33, 18.5, 24, 22.5)
  drag(tab, 26, 6.5, 33, 13.5)
  run_to_end(tab)
  expect counts(tab) == "20 0 0 20 0 0" and verdict_stars(tab) == 3
}

// Coming home, four toads fit the mouth, and the eight to their west meet the first fence. The
// second is too short to catch more than five of the other eight.
test "half of the toads earn one star and three quarters earn two, which are saved" {
  tab = open_tab("/")
  build_north_funnel(tab)
  run_to_end(tab)
  expect not tab.is_visible("Next lane")
  drag(tab, 18, 23, 23, 18.5)
  run_to_end(tab)
  expect counts(tab) == "20 0 0 12 8 0" and verdict_stars(tab) == 1
  expect verdict(tab).ends_with("15 have to tunnel on each trip.") and tab.is_visible("Next lane")
  drag(tab, 28, 21.5, 25, 18.5)
  run_to_end(tab)
  expect counts(tab) == "20 0 0 17 3 0" and verdict_stars(tab) == 2
  tab.reload()
  expect stars_of_all_lanes(tab) == 2 and tab.count(css(".record")) == 0
}

test "winning the last lane offers no next one" {
  last = lanes.all[lanes.all.size - 1]
  tab = open_tab("/")
  tab.click(last.name)
  dig_tunnels(tab, last.warden_plan.tunnels)
  draw_fences(tab, last.warden_plan.fences.map(fence => fence.reversed()))
  run_to_end(tab)
  expect verdict_stars(tab) == 3 and not tab.is_visible("Next lane")
}

test "the way out keeps its whole count while the way home is watched" {
  tab = open_tab("/")
  run_to_end(tab)
  tab.type(clock, "10")
  expect counts(tab) == "0 20 0 0 0 0"
}

test "the count follows the clock, and watching twice counts nobody twice" {
  tab = open_tab("/")
  tab.click("Let the toads go")
  expect counts(tab) == "0 0 0" and not has_verdict(tab)
  tab.type(clock, "110")
  expect counts(tab) == "0 20 0"
  tab.click("Skip")
  tab.click("Watch again")
  tab.click("Skip")
  expect counts(tab) == "0 20 0 0 20 0"
}

// Whether a trail of this color crosses the 40 cm that are centered on a place.
fn has_trail(tab: BrowserTab, x: F64, y: F64, wanted: TestColor) -> Bool {
  21.any_below(i => color(tab, x - 0.2 + 0.02 * F64(i), y) == wanted)
}

// The westernmost toad walks between about (17, 4) and (19.45, 28).
test "each trip shows its own trails, in the colors of their endings" {
  tab = open_tab("/")
  build_north_funnel(tab)
  run_to_end(tab)
  expect has_trail(tab, 18.75, 21, amber) and not has_trail(tab, 17.3, 7, mint)
  tab.click(css("[role=tab]", text: "To the pond"))
  expect has_trail(tab, 17.3, 7, mint) and not has_trail(tab, 18.75, 21, amber)
}

test "every toad leaves a trail, which is pink if it turned back" {
  tab = open_tab("/")
  drag(tab, 8, 12, 40, 12)
  run_to_end(tab)
  tab.click(css("[role=tab]", text: "To the pond"))
  for route in mill_level.routes() {
    passed = route.from.toward(route.to, 2000)
    expect has_trail(tab, meters(passed.x), meters(passed.y), pink)
  }
}
