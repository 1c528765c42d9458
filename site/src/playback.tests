import test_tabs { BrowserTab, css, open_tab, wait }
import ./helpers {
  begin_drag, best_line, click_at, clock, counts, drag, has_verdict, is_building, open_trip, point,
  run_to_end, supplies, win_mill_lane,
}

with test_tabs

fn start_replay() -> BrowserTab {
  tab = open_tab("/")
  tab.set_frame_rate(4)
  tab.click("Let the toads go")
  tab
}

test "a replay plays the way out and the way home, and can be watched again" {
  tab = start_replay()
  expect open_trip(tab) == ["To the pond"]
  wait(8s)
  expect open_trip(tab) == ["Back home"] and tab.is_visible("Pause")
  wait(6s)
  tab.click("Watch again")
  expect open_trip(tab) == ["To the pond"] and tab.is_visible("Pause")
}

test "pausing and scrubbing both stop the clock" {
  tab = start_replay()
  wait(1s)
  tab.click("Pause")
  paused_at = tab.value(clock)
  wait(1s)
  expect paused_at != "0" and tab.value(clock) == paused_at
  tab.click("Play")
  tab.type(clock, "70")
  wait(1s)
  expect tab.value(clock) == "70"
}

test "changing a fence after both trips ends the replay, and the next one starts over" {
  tab = start_replay()
  tab.click(css("[role=tab]", text: "Back home"))
  drag(tab, 2, 22, 8, 22)
  expect open_trip(tab).is_empty()
  tab.click("Let the toads go")
  expect open_trip(tab) == ["To the pond"] and tab.value(clock) == "0"
}

test "someone who has asked for less motion goes straight to the end" {
  tab = open_tab("/")
  tab.set_reduced_motion(true)
  tab.click("Let the toads go")
  expect tab.is_visible("Watch again")
}

test "digging or moving a tunnel at the end of the way home ends the replay too" {
  tab = start_replay()
  tab.click("Skip")
  click_at(tab, 24, 16)
  expect open_trip(tab).is_empty()
  tab.click("Let the toads go")
  tab.click(css("[role=tab]", text: "Back home"))
  drag(tab, 24, 16, 28, 16)
  expect open_trip(tab).is_empty()
}

test "a replay isn't shown on another lane that has the same layout" {
  tab = start_replay()
  tab.click("Two Copses")
  expect open_trip(tab).is_empty()
}

// Moving a fence's first post swaps its ends, which the player can't see.
test "dragging a post away and back leaves the replay as it was, and is no step to undo" {
  tab = open_tab("/")
  drag(tab, 2, 22, 8, 22)
  run_to_end(tab)
  x = each(2.0, 8.0)
  begin_drag(tab, x, 22, x, 25)
  expect counts(tab) == ""
  point(tab, x, 22)
  tab.pointer_up()
  expect counts(tab) == "0 20 0 0 20 0" and has_verdict(tab)
  tab.click("Undo")
  expect supplies(tab)[0] == "36.0 m left"
}

test "a change at the end of the way home ends the replay, and taking it back doesn't undo that" {
  set_time_limit(120s)
  tab = open_tab("/")
  win_mill_lane(tab)
  drag(tab, 30, 23, 29.5, 22.5)
  expect is_building(tab) and best_line(tab).starts_with("Your best is 29.1 m")
  tab.click(each("Undo", "Bring back my best"))
  expect supplies(tab)[0] == "6.9 m left" and is_building(tab)
}

test "Clear ends a replay that's playing, and Undo doesn't bring it back" {
  tab = open_tab("/")
  click_at(tab, 24, 16)
  tab.click("Let the toads go")
  tab.click("Clear")
  expect is_building(tab)
  tab.click("Undo")
  expect supplies(tab)[1] == "1 tunnel left" and is_building(tab)
}

test "a replay is still there after building on another lane" {
  tab = start_replay()
  tab.type(clock, "10")
  tab.click("Two Copses")
  click_at(tab, 24, 16)
  expect is_building(tab)
  tab.click("Clear")
  tab.click("Mill Lane")
  expect tab.value(clock) == "10" and tab.is_visible("Play")
}

test "only the lane whose toads were let go last has a replay" {
  tab = start_replay()
  tab.type(clock, "10")
  tab.click("Two Copses")
  tab.click("Let the toads go")
  tab.type(clock, "30")
  tab.click("Mill Lane")
  expect is_building(tab)
  tab.click("Two Copses")
  expect open_trip(tab) == ["To the pond"] and tab.value(clock) == "30"
  expect tab.is_visible("Play")
}
