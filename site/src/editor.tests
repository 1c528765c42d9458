import test_tabs { BrowserTab, css, open_tab, wait }
import ./helpers {
  best_line, change_lane, coach, counts, delete_lane, drag, enter, has_post, has_tunnel,
  lane_button, losses, open_copy, open_lane, run_to_end, stars_of, supplies, win_mill_lane,
}

with test_tabs

const roll = "Roll, in meters"
const toads = "Toads in family 1"

fn won_copy() -> BrowserTab {
  tab = open_copy()
  win_mill_lane(tab)
  tab
}

fn has_lost_nothing(tab: BrowserTab) -> Bool {
  supplies(tab)[0] == "6.9 m left"
    and stars_of(tab, 9) == 3
    and best_line(tab) == "Your best is 29.1 m of fence."
    and tab.is_visible("Bring back my best")
    and counts(tab) == "20 0 0 20 0 0"
    and not tab.is_disabled("Undo")
}

test "a lane that's renamed as one of the eight keeps what it won, and shares none of it" {
  tab = won_copy()
  change_lane(tab, "Name", " Mill Lane\u{a0}")
  expect has_lost_nothing(tab)
  tab.reload()
  expect open_lane(tab) == "9 Mill Lane" and supplies(tab)[0] == "6.9 m left"
  expect stars_of(tab, 9) == 3 and best_line(tab) == "Your best is 29.1 m of fence."
  tab.click(lane_button(1))
  expect stars_of(tab, 1) == 0 and best_line(tab) == "" and supplies(tab)[0] == "36.0 m left"
}

test "an edit that's canceled, or that ends on the same ground, loses nothing" {
  set_time_limit(120s)
  tab = won_copy()
  tab.click("Edit the lane")
  tab.type(roll, "20")
  expect losses(tab)
    == "If you press Done, 2 fences, the stars, the record, your best plan, the replay and the plan's Undo history will go."
  tab.click("Cancel")
  expect has_lost_nothing(tab)
  tab.click("Edit the lane")
  expect tab.value(roll) == "36" and tab.is_disabled("Undo")
  enter(tab, roll, "20")
  enter(tab, roll, "36")
  expect losses(tab) == "Nothing will be lost."
  tab.click("Done")
  expect has_lost_nothing(tab)
}

test "a shorter roll costs the newest fences, and all that was won" {
  set_time_limit(120s)
  tab = won_copy()
  change_lane(tab, roll, "20")
  expect supplies(tab) == ["4.4 m left", "1 tunnel left"] and has_tunnel(tab, 24)
  expect has_post(tab, 17, 8.5) and has_post(tab, 31, 8.5)
  expect stars_of(tab, 9) == 0 and best_line(tab) == "" and not tab.is_visible("Bring back my best")
  expect tab.is_disabled("Undo") and counts(tab) == ""
  tab.reload()
  run_to_end(tab)
  expect counts(tab) == "20 0 0 4 16 0"
}

test "the stars and the replay don't come back with the old ground" {
  tab = won_copy()
  change_lane(tab, roll, "40")
  change_lane(tab, roll, "36")
  expect supplies(tab)[0] == "6.9 m left" and stars_of(tab, 9) == 0 and counts(tab) == ""
}

test "a setting that breaks a limit is refused with its reason, and changes nothing" {
  tab = open_copy()
  tab.click("Edit the lane")
  for (label, text, kept, reason) in [
    (toads, "25", "20", "A family has to have 2 to 24 toads."),
    (roll, "101", "36", "The roll has to be 10 to 100 whole meters."),
    ("Name", "   ", "My lane", "A name has to have 1 to 30 characters."),
    (roll, "20.5", "36", "The roll has to be 10 to 100 whole meters."),
  ] {
    enter(tab, label, text)
    expect coach(tab) == reason and tab.value(label) == kept and tab.is_disabled("Undo")
  }
}

test "each setting is one step, which Undo and Redo take apart from the plan's" {
  tab = open_copy()
  drag(tab, 2, 5, 8, 5)
  tab.click("Edit the lane")
  tab.type(roll, "100")
  tab.type(toads, "24")
  tab.click("Undo")
  expect tab.value(roll) == "100" and tab.value(toads) == "20"
  tab.press("ctrl+z")
  expect tab.value(roll) == "36" and tab.is_disabled("Undo")
  tab.press("ctrl+shift+z")
  tab.click("Redo")
  tab.press("g")
  tab.click("Done")
  expect supplies(tab)[0] == "94.0 m left"
  run_to_end(tab)
  expect counts(tab) == "0 24 0 0 24 0"
}

test "reloading or opening another lane drops the edit" {
  tab = open_copy()
  tab.click("Edit the lane")
  enter(tab, roll, "20")
  if each(true, false) { tab.reload() } else { tab.click(lane_button(1)) }
  expect not tab.is_visible("Done")
  tab.click(lane_button(9))
  expect not tab.is_visible("Done") and supplies(tab)[0] == "36.0 m left"
}

test "a replay waits while the lane is edited" {
  tab = open_copy()
  tab.set_frame_rate(4)
  tab.click("Let the toads go")
  tab.click("Edit the lane")
  wait(20s)
  tab.click("Cancel")
  expect tab.is_visible("Play")
}

test "one tab's edit ends another's replay, and an edit goes with a lane that's deleted" {
  set_time_limit(120s)
  (first, second) = (won_copy(), open_tab("/"))
  first.click("Watch again")
  change_lane(second, roll, "40")
  expect supplies(first)[0] == "10.9 m left" and counts(first) == "" and stars_of(first, 9) == 0
  first.click("Edit the lane")
  delete_lane(second)
  expect open_lane(first) == "1 Mill Lane" and not first.is_visible("Done")
}
