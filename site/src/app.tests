import test_tabs { css, open_tab }
import ./helpers {
  best_line, build_north_funnel, build_other_three, build_south_funnel, click_at, counts, drag,
  has_post, has_tunnel, run_to_end, stars_of, stars_of_all_lanes, store_mill_lane, supplies,
  verdict_stars, win_mill_lane,
}

with test_tabs

test "the page opens on the first lane, and any other can be picked" {
  tab = open_tab("/")
  expect tab.texts(css("h2")) == ["Mill Lane"]
  tab.click("Crossways")
  expect tab.texts(css("h2")) == ["Crossways"]
}

test "Mill Lane is won as README.md shows" {
  set_time_limit(120s)
  tab = open_tab("/")
  run_to_end(tab)
  expect counts(tab) == "0 20 0 0 20 0"
  tab.click("Ask the toad warden for a hint")
  tab.click("Chalk out the warden's plan")
  build_north_funnel(tab)
  run_to_end(tab)
  expect counts(tab) == "20 0 0 4 16 0" and verdict_stars(tab) == 0
  build_south_funnel(tab)
  run_to_end(tab)
  expect counts(tab) == "20 0 0 20 0 0" and verdict_stars(tab) == 3
  expect best_line(tab).starts_with("Your best is 29.1 m of fence.") and tab.is_visible("Next lane")
}

// The north fences are each √61 m long, and the south ones √45.25 m.
test "a win is remembered, even after a worse try and a reload" {
  set_time_limit(120s)
  tab = open_tab("/")
  build_north_funnel(tab)
  build_south_funnel(tab)
  drag(tab, 2, 5, 4, 5)
  run_to_end(tab)
  tab.click("Next lane")
  expect tab.texts(css("h2")) == ["Two Copses"] and tab.count(css(".counts, .record")) == 0
  tab.click("Mill Lane")
  tab.click("Clear")
  run_to_end(tab)
  tab.reload()
  expect stars_of_all_lanes(tab) == 3 and stars_of(tab, 1) == 3
  expect best_line(tab) == "Your best is 31.1 m of fence. The warden's is 29.1 m."
}

const bring_back = "Bring back my best"

test "the best plan outlasts a longer win, Clear, another lane and a reload, and comes back as one step" {
  set_time_limit(120s)
  tab = open_tab("/")
  expect not tab.is_visible(bring_back)
  win_mill_lane(tab)
  expect tab.is_disabled(bring_back)
  drag(tab, 2, 5, 4, 5)
  run_to_end(tab)
  expect verdict_stars(tab) == 3 and not tab.is_disabled(bring_back)
  tab.click("Clear")
  tab.click("Two Copses")
  expect not tab.is_visible(bring_back)
  tab.click("Mill Lane")
  tab.reload()
  expect best_line(tab).starts_with("Your best is 29.1 m")
  tab.click(bring_back)
  expect supplies(tab) == ["6.9 m left", "1 tunnel left"] and tab.is_disabled(bring_back)
  expect has_tunnel(tab, 24) and not has_post(tab, 2, 5)
  expect has_post(tab, 17, 8.5)
    and has_post(tab, 31, 8.5)
    and has_post(tab, 18, 23)
    and has_post(tab, 30, 23)
  tab.press("ctrl+z")
  expect supplies(tab) == ["36.0 m left", "2 tunnels left"] and tab.is_disabled("Undo")
  tab.click(bring_back)
  tab.reload()
  expect supplies(tab)[0] == "6.9 m left" and tab.is_disabled(bring_back)
}

// Moving a fence's first post swaps its ends.
test "the best plan is already there once a post has been moved away and back" {
  tab = open_tab("/")
  win_mill_lane(tab)
  drag(tab, 17, 8.5, 15, 8.5)
  expect not tab.is_disabled(bring_back)
  drag(tab, 15, 8.5, 17, 8.5)
  expect tab.is_disabled(bring_back)
}

test "a record whose plan is missing or damaged has no button until a win equals it" {
  set_time_limit(120s)
  tab = open_tab("/")
  best = each("", `,"best":{"fences":[{"from":"here"}]}`)
  store_mill_lane(
    tab,
    `"layout":{"fences":[{"from":{"x":2000,"y":5000},"to":{"x":4000,"y":5000}}]},"stars":3,"shortest":29072`
      + best,
  )
  expect best_line(tab).starts_with("Your best is 29.1 m") and not tab.is_visible(bring_back)
  expect supplies(tab)[0] == "34.0 m left" and stars_of_all_lanes(tab) == 3
  win_mill_lane(tab)
  expect verdict_stars(tab) == 3
  expect best_line(tab).starts_with("Your best is 29.1 m") and not tab.is_visible(bring_back)
  click_at(tab, 3, 5)
  tab.click("Remove")
  run_to_end(tab)
  expect best_line(tab).starts_with("Your best is 29.1 m") and tab.is_disabled(bring_back)
}

test "a best plan from one tab can be brought back in another, whose longer win doesn't replace it" {
  set_time_limit(120s)
  (first, second) = (open_tab("/"), open_tab("/"))
  win_mill_lane(first)
  drag(second, 2, 5, 4, 5)
  run_to_end(second)
  first.click("Clear")
  second.click(bring_back)
  expect supplies(first)[0] == "6.9 m left" and first.is_disabled(bring_back)
}

test "each lane keeps its own plan, and Undo doesn't reach into another" {
  tab = open_tab("/")
  drag(tab, 2, 5, 8, 5)
  tab.click("Two Copses")
  expect supplies(tab)[0] == "46.0 m left" and tab.is_disabled("Undo")
  drag(tab, 2, 9, 4, 9)
  drag(tab, 2, 22, 9, 22)
  tab.click("Undo")
  tab.reload()
  expect supplies(tab)[0] == "44.0 m left"
  tab.click("Mill Lane")
  expect supplies(tab)[0] == "30.0 m left"
}

test "a plan that was saved with a fence on a toad opens without it, and loses nothing else" {
  tab = open_tab("/")
  on_toad = `{"from":{"x":17000,"y":2000},"to":{"x":17000,"y":6000}}`
  other = `{"from":{"x":17000,"y":8500},"to":{"x":23000,"y":13500}}`
  layout = "\{\"fences\":[{on_toad},{other}],\"tunnels\":[24000]}"
  store_mill_lane(tab, "\"layout\":{layout},\"stars\":3,\"shortest\":29072")
  expect supplies(tab) == ["28.2 m left", "1 tunnel left"] and has_tunnel(tab, 24)
  expect has_post(tab, 17, 8.5) and not has_post(tab, 17, 2)
  expect stars_of_all_lanes(tab) == 3
  expect best_line(tab) == "Your best is 29.1 m of fence. The warden's is 29.1 m."
}

test "a fence that's ended on another holds the toads, and still does after a reload" {
  set_time_limit(120s)
  tab = open_tab("/")
  click_at(tab, 24, 16)
  drag(tab, 17, 5.5, 21, 12)
  drag(tab, 23, 13.5, 20, 10)
  build_other_three(tab)
  run_to_end(tab)
  expect counts(tab) == "20 0 0 20 0 0" and verdict_stars(tab) == 3
  tab.reload()
  run_to_end(tab)
  expect counts(tab) == "20 0 0 20 0 0"
}

test "a step that is redone is saved" {
  tab = open_tab("/")
  drag(tab, 2, 5, 8, 5)
  tab.click("Undo")
  tab.click("Redo")
  tab.reload()
  expect supplies(tab)[0] == "30.0 m left"
}

test "two tabs build on the same plan, and neither can undo the other's work" {
  (first, second) = (open_tab("/"), open_tab("/"))
  drag(first, 2, 5, 8, 5)
  drag(second, 2, 9, 4, 9)
  expect supplies(first)[0] == "28.0 m left" and first.is_disabled("Undo")
}

test "the game can be played when nothing can be saved" {
  tab = open_tab("/")
  tab.set_storage_full(true)
  drag(tab, 2, 5, 8, 5)
  tab.click("Mill Lane")
  expect supplies(tab)[0] == "30.0 m left"
}

test "the page fits a small phone, with its results showing" {
  tab = open_tab("/")
  tab.resize(360, 640)
  run_to_end(tab)
  expect not tab.overflows_horizontally(css("html"))
}

test "clicking and typing at random never breaks the page" {
  set_time_limit(120s)
  tab = open_tab("/")
  tab.set_frame_rate(2)
  tab.run_random_steps(60)
}
