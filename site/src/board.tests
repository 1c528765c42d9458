import test_tabs { BrowserTab, open_tab }
import ./helpers {
  best_line, blue, build_other_three, click_at, color, counts, drag, green, has_turn_mark,
  open_copy, pink, run_to_end, scenery_color, straw,
}

with test_tabs

test "a steep fence gets a pink cross, and a shallow one a green arrow" {
  tab = open_tab("/")
  drag(tab, 14, 10, 22, 10)
  expect has_turn_mark(tab, pink)
  tab.click("Clear")
  drag(tab, 15, 7.5, 20, 12.5)
  expect has_turn_mark(tab, green)
}

test "a wall that is too steep gets pink crosses, as a fence does" {
  tab = open_tab("/")
  tab.click("Abbey Walls")
  expect 40.any_below(i => color(tab, 24.0 + 0.05 * F64(i), 7.65) == pink)
}

test "trails that went wrong stay on the ground while building, but only on their own lane" {
  tab = open_tab("/")
  run_to_end(tab)
  drag(tab, 2, 5, 8, 5)
  expect mark_of_carrying(tab)
  tab.click("Three Ponds")
  expect not mark_of_carrying(tab)
}

// The easternmost toad was picked up at about (30, 13.6), where it left a faint amber ring.
fn mark_of_carrying(tab: BrowserTab) -> Bool {
  colors = List.filled_by(8, i => color(tab, 30.05 + 0.05 * F64(i), 13.6))
  colors.any(found => found.a > 0 and found.b < 100)
}

// The rings and trails there are amber, which has more red in it than any toad's skin.
test "the toads in the bucket are gone from the verge" {
  tab = open_tab("/")
  run_to_end(tab)
  verge = List.filled_by(12, i => color(tab, 20.0 + 0.15 * F64(i), 18.4)).filter(it => it.a > 0)
  expect not verge.is_empty() and verge.all(it => it.r > 250)
}

test "a joint is painted across its crack, and a narrow gap is ringed, in a replay too" {
  tab = open_tab("/")
  drag(tab, 2, 5.5, 6, 12)
  drag(tab, 8, 13.5, 5, 10)
  drag(tab, 36, 8, 40, 8)
  drag(tab, 44, 8, 40.5, 8)
  if each(false, true) { run_to_end(tab) }
  expect color(tab, 4.78, 9.7) == straw and color(tab, 5.67, 10.05) != blue
  expect color(tab, 40.25, 8.75) == blue and color(tab, 40.25, 8.3) != straw
}

// The gap is between (19.5, 10.5) and (20, 10.5), and this place is on its ring.
fn has_ring(tab: BrowserTab) -> Bool { color(tab, 19.75, 11.25) == blue }

fn draw_broken_arm(tab: BrowserTab) {
  drag(tab, 17, 8, 19.5, 10.5)
  drag(tab, 23, 13.5, 20, 10.5)
}

test "posts half a meter apart are ringed, and let toads through" {
  tab = open_tab("/")
  click_at(tab, 24, 16)
  draw_broken_arm(tab)
  build_other_three(tab)
  expect has_ring(tab)
  run_to_end(tab)
  expect counts(tab) == "16 4 0 20 0 0"
}

test "walls half a meter apart touch, and let no toad through" {
  tab = open_copy()
  tab.click("Edit the lane")
  draw_broken_arm(tab)
  tab.click("Done")
  click_at(tab, 24, 16)
  build_other_three(tab)
  expect not has_ring(tab)
  run_to_end(tab)
  expect counts(tab) == "20 0 0 20 0 0" and best_line(tab) == "Your best is 21.3 m of fence."
}

test "a lane's walls and mains are painted where they stand" {
  tab = open_tab("/")
  tab.click("Abbey Walls")
  (stone, road) = (scenery_color(tab, 25, 8), scenery_color(tab, 20, 15.7))
  tab.click("Waterworks Road")
  (grass, main) = (scenery_color(tab, 25, 8), scenery_color(tab, 20, 15.7))
  expect stone.r > 100 and grass.r < 70
  expect main.b > 120 and road.b < 80
}
