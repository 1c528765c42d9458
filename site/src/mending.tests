// Changing the plan while a replay is under way. All of these are on Mill Lane, or a copy of it.
import test_tabs { BrowserTab, becomes_true, css, open_tab, wait }
import ./helpers {
  begin_drag, best_line, board, build_north_funnel, build_south_funnel, click_at, clock, coach,
  counts, drag, green, has_post, has_turn_mark, has_verdict, is_building, open_copy, open_trip,
  press_keys, run_to_end, stars_of, supplies, verdict_stars,
}

with test_tabs

// Where the replay stands, as in "Back home at 20, paused".
fn moment(tab: BrowserTab) -> Text {
  state = match tab.texts(css("#play"))[0] {
    "Play" => "paused"
    "Pause" => "playing"
    else => "over"
  }

  "{open_trip(tab).join("")} at {tab.value(clock)}, {state}"
}

fn mend_the_way_home(tab: BrowserTab) {
  build_north_funnel(tab)
  run_to_end(tab)
  expect counts(tab) == "20 0 0 4 16 0"
  tab.type(clock, "20")
  expect has_verdict(tab)
  build_south_funnel(tab)
}

fn play_to_end(tab: BrowserTab) {
  tab.set_frame_rate(4)
  tab.click("Play")
  expect becomes_true(20s, () => tab.is_visible("Watch again"))
}

fn won_by_mending() -> BrowserTab {
  tab = open_tab("/")
  mend_the_way_home(tab)
  play_to_end(tab)
  tab
}

test "a mended replay waits where it was, and earns its stars when it ends" {
  set_time_limit(120s)
  tab = open_tab("/")
  mend_the_way_home(tab)
  expect moment(tab) == "Back home at 20, paused" and supplies(tab)[0] == "6.9 m left"
  expect not has_verdict(tab) and stars_of(tab, 1) == 0
  expect coach(tab) == "You can change the fences as you watch."
  play_to_end(tab)
  expect counts(tab) == "20 0 0 20 0 0" and verdict_stars(tab) == 3 and stars_of(tab, 1) == 3
  expect best_line(tab).starts_with("Your best is 29.1 m")
  expect coach(tab) == "Change anything on the map to go back to building."
}

test "a lane of my own is mended alike, and can be shared once the replay has ended" {
  set_time_limit(120s)
  tab = open_copy()
  mend_the_way_home(tab)
  expect moment(tab) == "Back home at 20, paused" and supplies(tab)[0] == "6.9 m left"
  expect not has_verdict(tab) and stars_of(tab, 9) == 0 and tab.is_disabled("Share")
  expect coach(tab) == "You can change the fences as you watch."
  play_to_end(tab)
  expect counts(tab) == "20 0 0 20 0 0" and best_line(tab) == "Your best is 29.1 m of fence."
  expect stars_of(tab, 9) == 3 and stars_of(tab, 1) == 0 and not tab.is_disabled("Share")
}

test "Undo and Redo are mends" {
  set_time_limit(120s)
  tab = open_tab("/")
  mend_the_way_home(tab)
  for step in ["Undo", "Redo", "Undo"] {
    tab.click(step)
    expect moment(tab) == "Back home at 20, paused" and has_post(tab, 30, 23) == (step == "Redo")
  }

  tab.click("Skip")
  expect counts(tab) == "20 0 0 12 8 0" and stars_of(tab, 1) == 1
}

test "a mend on the way out doesn't give away the way home" {
  set_time_limit(120s)
  tab = open_tab("/")
  click_at(tab, 20, 16)
  tab.click("Let the toads go")
  tab.type(clock, "10")
  drag(tab, 20, 16, 24, 16)
  drag(tab, 17, 8.5, 23, 13.5)
  drag(tab, 31, 8.5, 25, 13.5)
  expect moment(tab) == "To the pond at 10, paused" and counts(tab) == "0 0 0"
  tab.click("Skip")
  expect counts(tab) == "20 0 0 4 16 0"
}

test "a mend on the way home is walked on the way out too, even one that removes the last piece" {
  tab = open_tab("/")
  drag(tab, 8, 10, 40, 10)
  run_to_end(tab)
  tab.type(clock, "20")
  click_at(tab, 12, 10)
  expect coach(tab) == "Press Remove to take this piece back."
  expect counts(tab) == "0 0 20 0 0 0" and has_verdict(tab)
  tab.click("Remove")
  expect moment(tab) == "Back home at 20, paused"
  expect counts(tab) == "0 20 0 0 0 0" and not has_verdict(tab)
}

test "a worse mend costs nothing that was won, and a better one sets the record" {
  set_time_limit(120s)
  tab = won_by_mending()
  tab.type(clock, "20")
  drag(tab, 30, 23, 29, 22.5)
  tab.click("Skip")
  expect counts(tab) == "20 0 0 19 1 0" and verdict_stars(tab) == 2
  expect stars_of(tab, 1) == 3 and best_line(tab).starts_with("Your best is 29.1 m")
  tab.type(clock, "20")
  tab.click("Bring back my best")
  expect moment(tab) == "Back home at 20, paused" and supplies(tab)[0] == "6.9 m left"
  expect not has_verdict(tab)
  drag(tab, 30, 23, 29.5, 22.5)
  tab.click("Skip")
  expect counts(tab) == "20 0 0 20 0 0" and best_line(tab).starts_with("Your best is 28.4 m")
}

test "a refused fence leaves the replay and its verdict, and Clear ends it" {
  set_time_limit(120s)
  tab = won_by_mending()
  tab.type(clock, "20")
  drag(tab, 17, 2, 17, 6)
  expect coach(tab) == "A fence can't stand on a toad's home or its place in the pond."
  expect moment(tab) == "Back home at 20, paused" and verdict_stars(tab) == 3
  tab.click("Clear")
  expect is_building(tab)
  click_at(tab, 24, 16)
  expect supplies(tab)[1] == "1 tunnel left" and is_building(tab)
}

test "a change ends a mended replay that's at its end" {
  set_time_limit(120s)
  tab = won_by_mending()
  drag(tab, 30, 23, 29.5, 22.5)
  expect is_building(tab) and best_line(tab).starts_with("Your best is 29.1 m")
}

test "a change from another tab is no mend, and nor is the next one here" {
  (first, second) = (open_tab("/"), open_tab("/"))
  run_to_end(first)
  first.type(clock, "20")
  click_at(second, 24, 16)
  expect is_building(first)
  first.click("Clear")
  expect is_building(first)
}

// With nothing built, the way home lasts until 152. With this fence, it's over at 90.
fn cut_the_way_home_short(time: Str) -> BrowserTab {
  tab = open_tab("/")
  run_to_end(tab)
  tab.type(clock, time)
  drag(tab, 8, 22, 40, 22)
  tab
}

test "a mend that cuts the trip short neither moves the clock nor ends the replay" {
  set_time_limit(120s)
  time = each("90", "120")
  tab = cut_the_way_home_short(time)
  expect moment(tab) == "Back home at {time}, paused"
  expect counts(tab) == "0 20 0 0 0 20" and not has_verdict(tab)
  click_at(tab, 4, 16)
  expect moment(tab) == "Back home at {time}, paused" and supplies(tab)[1] == "1 tunnel left"
  play_to_end(tab)
  expect counts(tab) == "0 20 0 0 0 20" and has_verdict(tab)
}

test "a trip that was cut short has its own length when it's played again" {
  tab = cut_the_way_home_short("120")
  tab.click("Skip")
  expect moment(tab) == "Back home at 121, over"
  tab.click("Watch again")
  tab.click("Skip")
  expect moment(tab) == "Back home at 90, over"
}

fn watch_for_a_second() -> BrowserTab {
  tab = open_tab("/")
  tab.set_frame_rate(4)
  build_north_funnel(tab)
  tab.click("Let the toads go")
  wait(1s)
  expect time_of(tab) > 0
  tab
}

fn time_of(tab: BrowserTab) -> Int { tab.value(clock).to_int() else panic("the clock is blank") }

test "the clock waits during a drag, and then plays on by itself" {
  set_time_limit(120s)
  tab = watch_for_a_second()
  began = time_of(tab)
  begin_drag(tab, 2, 22, 6, 22)
  wait(2s)
  expect moment(tab) == "To the pond at {began}, playing"
  tab.pointer_up()
  expect moment(tab) == "To the pond at {began}, playing" and supplies(tab)[0] == "16.4 m left"

  // A second is 26 ticks.
  wait(1s)
  expect began < time_of(tab) <= began + 26
  expect becomes_true(20s, () => tab.is_visible("Watch again"))
  expect counts(tab) == "20 0 0 4 16 0"
}

test "the clock waits for a drag that changes nothing, or is made with the keys" {
  set_time_limit(120s)
  tab = watch_for_a_second()
  began = time_of(tab)
  begin_drag(tab, 17, 2, 17, 6)
  wait(2s)
  tab.pointer_up()
  tab.focus(board())
  press_keys(tab, "shift+down shift+down shift+down enter shift+left")
  wait(2s)
  tab.press("escape")
  expect moment(tab) == "To the pond at {began}, playing" and supplies(tab)[0] == "20.4 m left"
  wait(1s)
  expect time_of(tab) > began
}

test "a replay plays on through Undo" {
  tab = watch_for_a_second()
  began = time_of(tab)
  tab.press("ctrl+z")
  expect moment(tab) == "To the pond at {began}, playing" and supplies(tab)[0] == "28.2 m left"
  wait(1s)
  expect time_of(tab) > began
}

test "the key that pauses calls a drag off, and doesn't start the replay again" {
  tab = watch_for_a_second()
  began = time_of(tab)
  begin_drag(tab, 2, 22, 6, 22)
  tab.press("g")
  tab.pointer_up()
  expect moment(tab) == "To the pond at {began}, paused" and supplies(tab)[0] == "20.4 m left"
}

test "a drag shows the arrows, and counts as a change only when it's let go" {
  tab = open_tab("/")
  run_to_end(tab)
  tab.type(clock, "20")
  begin_drag(tab, 15, 7.5, 20, 12.5)
  expect has_turn_mark(tab, green) and has_post(tab, 20, 12.5) and has_verdict(tab)
  expect moment(tab) == "Back home at 20, paused" and counts(tab) == "0 20 0 0 0 0"
  tab.pointer_up()
  expect not has_turn_mark(tab, green) and has_post(tab, 20, 12.5) and not has_verdict(tab)
}
