import test_tabs { BrowserTab, css, open_tab, wait }
import ./helpers {
  begin_drag, best_line, board, change_lane, click_at, coach, color, counts, delete_lane, drag,
  enter, has_post, has_tunnel, lane_button, losses, open_copy, open_lane, open_touch_tab, pixels,
  point, press_keys, run_to_end, scenery_color, stars_of, supplies, win_mill_lane,
}

with test_tabs

const roll = "Roll, in meters"
const toads = "Toads in family 1"

fn won_copy() -> BrowserTab {
  tab = open_copy()
  win_mill_lane(tab)
  tab
}

fn has_lost_nothing(tab: BrowserTab) -> Bool {
  supplies(tab)[0] == "6.9 m left"
    and stars_of(tab, 9) == 3
    and best_line(tab) == "Your best is 29.1 m of fence."
    and tab.is_visible("Bring back my best")
    and counts(tab) == "20 0 0 20 0 0"
    and not tab.is_disabled("Undo")
}

test "a lane that's renamed as one of the eight keeps what it won, and shares none of it" {
  set_time_limit(120s)
  tab = won_copy()
  change_lane(tab, "Name", " Mill Lane\u{a0}")
  expect has_lost_nothing(tab)
  tab.reload()
  expect open_lane(tab) == "9 Mill Lane" and supplies(tab)[0] == "6.9 m left"
  expect stars_of(tab, 9) == 3 and best_line(tab) == "Your best is 29.1 m of fence."
  tab.click(lane_button(1))
  expect stars_of(tab, 1) == 0 and best_line(tab) == "" and supplies(tab)[0] == "36.0 m left"
}

test "an edit that's canceled, or that ends on the same ground, loses nothing" {
  set_time_limit(120s)
  tab = won_copy()
  tab.click("Edit the lane")
  tab.type(roll, "20")
  expect losses(tab)
    == "If you press Done, 2 fences, the stars, the record, your best plan, the replay and the plan's Undo history will go."
  tab.click("Cancel")
  expect has_lost_nothing(tab)
  tab.click("Edit the lane")
  expect tab.value(roll) == "36" and tab.is_disabled("Undo")
  enter(tab, roll, "20")
  enter(tab, roll, "36")
  expect losses(tab) == "Nothing will be lost."
  tab.click("Done")
  expect has_lost_nothing(tab)
}

test "a shorter roll costs the newest fences, and all that was won" {
  set_time_limit(120s)
  tab = won_copy()
  change_lane(tab, roll, "20")
  expect supplies(tab) == ["4.4 m left", "1 tunnel left"] and has_tunnel(tab, 24)
  expect has_post(tab, 17, 8.5) and has_post(tab, 31, 8.5)
  expect stars_of(tab, 9) == 0 and best_line(tab) == "" and not tab.is_visible("Bring back my best")
  expect tab.is_disabled("Share") and tab.is_disabled("Undo") and counts(tab) == ""
  tab.reload()
  run_to_end(tab)
  expect counts(tab) == "20 0 0 4 16 0"
}

test "the stars and the replay don't come back with the old ground" {
  set_time_limit(120s)
  tab = won_copy()
  change_lane(tab, roll, "40")
  change_lane(tab, roll, "36")
  expect supplies(tab)[0] == "6.9 m left" and stars_of(tab, 9) == 0 and counts(tab) == ""
}

test "a setting that breaks a limit is refused with its reason, and changes nothing" {
  tab = open_copy()
  tab.click("Edit the lane")
  for (label, text, kept, reason) in [
    (toads, "25", "20", "A family has to have 2 to 24 toads."),
    (roll, "101", "36", "The roll has to be 10 to 100 whole meters."),
    ("Name", "   ", "My lane", "A name has to have 1 to 30 characters."),
    (roll, "20.5", "36", "The roll has to be 10 to 100 whole meters."),
  ] {
    enter(tab, label, text)
    expect coach(tab) == reason and tab.value(label) == kept and tab.is_disabled("Undo")
  }
}

test "each setting is one step, which Undo and Redo take apart from the plan's" {
  tab = open_copy()
  drag(tab, 2, 5, 8, 5)
  tab.click("Edit the lane")
  tab.type(roll, "100")
  tab.type(toads, "24")
  tab.click("Undo")
  expect tab.value(roll) == "100" and tab.value(toads) == "20"
  tab.press("ctrl+z")
  expect tab.value(roll) == "36" and tab.is_disabled("Undo")
  tab.press("ctrl+shift+z")
  tab.click("Redo")
  tab.press("g")
  tab.click("Done")
  expect supplies(tab)[0] == "94.0 m left"
  run_to_end(tab)
  expect counts(tab) == "0 24 0 0 24 0"
}

test "reloading or opening another lane drops the edit" {
  tab = open_copy()
  tab.click("Edit the lane")
  enter(tab, roll, "20")
  if each(true, false) { tab.reload() } else { tab.click(lane_button(1)) }
  expect not tab.is_visible("Done")
  tab.click(lane_button(9))
  expect not tab.is_visible("Done") and supplies(tab)[0] == "36.0 m left"
}

test "a replay waits while the lane is edited" {
  tab = open_copy()
  tab.set_frame_rate(4)
  tab.click("Let the toads go")
  tab.click("Edit the lane")
  wait(20s)
  tab.click("Cancel")
  expect tab.is_visible("Play")
}

test "one tab's edit ends another's replay, and an edit goes with a lane that's deleted" {
  set_time_limit(120s)
  (first, second) = (won_copy(), open_tab("/"))
  first.click("Watch again")
  change_lane(second, roll, "40")
  expect supplies(first)[0] == "10.9 m left" and counts(first) == "" and stars_of(first, 9) == 0
  first.click("Edit the lane")
  delete_lane(second)
  expect open_lane(first) == "1 Mill Lane" and not first.is_visible("Done")
}

// The first tab has the editor open, and the second is on the same lane.
fn open_two_tabs() -> (BrowserTab, BrowserTab) {
  first = open_copy()
  first.click("Edit the lane")
  (first, open_tab("/"))
}

fn add_wall_and_roll(tab: BrowserTab) {
  tab.click("Edit the lane")
  drag(tab, 5, 8, 12, 11)
  tab.type(roll, "60")
  tab.click("Done")
}

// The open lane's name, roll and walls, as a new edit shows them.
fn lane_in(tab: BrowserTab) -> Text {
  tab.click("Edit the lane")
  found = "{tab.value("Name")}, {tab.value(roll)} m, {supplies(tab)[0]}"
  tab.click("Cancel")
  found
}

test "Done keeps another tab's ground, and its win, if I changed only the name or nothing" {
  set_time_limit(120s)
  name = each("Alder", "My lane")
  (first, second) = open_two_tabs()
  add_wall_and_roll(second)
  win_mill_lane(second)
  if name != "My lane" { first.type("Name", name) }
  expect losses(first) == "Nothing will be lost."
  first.click("Done")
  for tab in [first, second] {
    expect lane_in(tab) == "{name}, 60 m, 7 walls left"
    expect stars_of(tab, 9) == 3 and best_line(tab) == "Your best is 29.1 m of fence."
  }
}

test "if both tabs changed the ground, the editor warns that Done will replace the other's" {
  set_time_limit(120s)
  (button, left) =
    each(("Cancel", "My lane, 60 m, 7 walls left"), ("Done", "My lane, 40 m, 8 walls left"))
  (first, second) = open_two_tabs()
  add_wall_and_roll(second)
  first.type(roll, "40")
  expect losses(first) == "Done will replace the other tab's change to the ground."
  first.click(button)
  expect lane_in(second) == left
}

test "Done keeps another tab's new name, if I changed only the ground" {
  (first, second) = open_two_tabs()
  change_lane(second, "Name", "Birch")
  first.type(roll, "40")
  expect losses(first) == "Nothing will be lost."
  first.click("Done")
  expect lane_in(second) == "Birch, 40 m, 8 walls left"
}

test "a name that both tabs changed is warned of too, along with what else will go" {
  set_time_limit(120s)
  (first, second) = open_two_tabs()
  change_lane(second, "Name", "Birch")
  change_lane(second, roll, "60")
  win_mill_lane(second)
  first.type("Name", "Alder")
  expect losses(first) == "Done will replace the other tab's change to the name."
  first.type(roll, "40")
  expect losses(first)
    == "Done will replace the other tab's change to the ground. Done will replace the other tab's change to the name. If you press Done, the stars, the record and your best plan will go."
  first.type("Name", "Birch")
  first.type(roll, "60")
  expect losses(first) == "Nothing will be lost."
}

test "Done warns first of a change that this tab hadn't heard of, and keeps one that it can" {
  tab = open_copy()
  saved = tab.stored(:local, "lanes") else panic("the lane wasn't saved")
  longer = saved.replace(`"roll_meters":36`, `"roll_meters":60`)
  tab.click("Edit the lane")
  tab.type("Name", "Alder")
  tab.store(:local, "lanes", longer, is_heard: false)
  tab.click("Done")
  expect lane_in(tab) == "Alder, 60 m, 8 walls left"

  tab.click("Edit the lane")
  tab.type(roll, "40")
  tab.store(:local, "lanes", saved, is_heard: false)
  expect losses(tab) == "Nothing will be lost."
  tab.click("Done")
  expect losses(tab) == "Done will replace the other tab's change to the ground."
  expect tab.stored(:local, "lanes") == saved
  tab.click("Done")
  expect lane_in(tab) == "My lane, 40 m, 8 walls left"
}

test "Done applies the edit even when nothing can be saved" {
  tab = open_tab("/")
  tab.set_storage_full(true)
  tab.click("Make a lane")
  change_lane(tab, roll, "40")
  change_lane(tab, "Name", "Alder")
  expect lane_in(tab) == "Alder, 40 m, 8 walls left"
}

// Changes the open lane by one drag, as an edit of its own.
fn drag_and_finish(tab: BrowserTab, x1: F64, y1: F64, x2: F64, y2: F64) {
  tab.click("Edit the lane")
  drag(tab, x1, y1, x2, y2)
  tab.click("Done")
}

// What the page says of the feature at this place.
fn feature_at(tab: BrowserTab, x: F64, y: F64) -> Text {
  click_at(tab, x, y)
  coach(tab).cut_text(" Press Remove").0
}

test "walls lead toads as fences do, and cost no roll" {
  set_time_limit(120s)
  tab = won_copy()
  change_lane(tab, roll, "20")
  drag_and_finish(tab, 18, 23, 23, 18.5)
  drag_and_finish(tab, 30, 23, 25, 18.5)
  run_to_end(tab)
  expect supplies(tab)[0] == "4.4 m left" and counts(tab) == "20 0 0 20 0 0"
  expect best_line(tab) == "Your best is 15.6 m of fence."
}

test "a main beside the tunnel costs the stars until I've played again, and one under it the tunnel" {
  set_time_limit(120s)
  tab = won_copy()
  drag_and_finish(tab, 25, 16, 30, 16)
  expect supplies(tab) == ["6.9 m left", "1 tunnel left"] and stars_of(tab, 9) == 0
  run_to_end(tab)
  expect stars_of(tab, 9) == 3
  tab.click("Edit the lane")
  drag(tab, 25, 16, 24.5, 16)
  expect losses(tab).starts_with("If you press Done, 1 tunnel, the stars,")
  tab.click("Done")
  expect supplies(tab) == ["6.9 m left", "2 tunnels left"]
}

test "ground that's taken up and laid again in another order loses nothing" {
  set_time_limit(120s)
  tab = open_copy()
  drag_and_finish(tab, 2, 5, 6, 5)
  drag_and_finish(tab, 2, 9, 6, 9)
  win_mill_lane(tab)
  tab.click("Edit the lane")
  click_at(tab, 3, 5)
  tab.click("Remove")
  expect losses(tab).contains("the stars")
  drag(tab, 6, 5, 2, 5)
  expect losses(tab) == "Nothing will be lost."
  tab.click("Done")
  expect has_lost_nothing(tab)
}

const on_toad = "That would put a toad's home or its place in the pond on a wall."

test "a drag or a removal that breaks a limit is refused with its reason, and changes nothing" {
  set_time_limit(120s)
  tab = open_copy()
  tab.click("Edit the lane")
  drag(tab, 17, 2, 17, 6)
  expect coach(tab) == on_toad
  begin_drag(tab, 5, 10, 5, 12)
  expect supplies(tab) == ["7 walls left", "2 mains left"]
  point(tab, 5, 22)
  tab.pointer_up()
  expect coach(tab) == "A wall can't stand in the lane, or cross it."
  click_at(tab, 20, 4)
  tab.click("Remove")
  expect coach(tab) == "A lane needs at least one family."
  begin_drag(tab, 24, 28, 6.5, 28)
  point(tab, 6, 28)
  tab.pointer_up()
  expect coach(tab) == "Everything has to be wholly on the map."
  expect tab.is_disabled("Undo") and supplies(tab) == ["8 walls left", "2 mains left"]

  drag(tab, 24, 28, 6.5, 28)
  expect feature_at(tab, 5, 28) == "Family 1's pond, 13.0 m wide at 6.5 m."
  drag(tab, 17.5, 2, 17.5, 6)
  expect feature_at(tab, 17.5, 2) == "A wall, from (17.5 m, 2.0 m) to (17.5 m, 6.0 m)."
  drag(tab, 17, 4, 17.5, 4)
  expect coach(tab) == on_toad
  expect feature_at(tab, 20, 4) == "Family 1's wood, from 17.0 m to 31.0 m."
}

test "a wood may move onto a fence, which Done takes away" {
  tab = open_copy()
  drag(tab, 17.5, 2, 17.5, 6)
  tab.click("Edit the lane")
  drag(tab, 17, 4, 17.5, 4)
  expect losses(tab) == "If you press Done, 1 fence and the plan's Undo history will go."
  tab.click("Done")
  expect supplies(tab)[0] == "36.0 m left"
}

// A toad is opaque and a wood's bar isn't. A home is up to 70 cm north or south of that bar.
fn is_opaque_near(tab: BrowserTab, x: F64, y: F64) -> Bool {
  5.any_below(i => color(tab, x, y - 0.6 + 0.3 * F64(i)).a == 255)
}

fn has_route_near(tab: BrowserTab, x: F64, y: F64) -> Bool {
  30.any_below(i => color(tab, x + 0.05 * F64(i), y + 0.02 * F64(i)).a > 0)
}

test "the pond, the toads and their routes move during a drag, and Escape puts them back" {
  set_time_limit(120s)
  tab = open_copy()
  tab.click("Edit the lane")
  expect not is_opaque_near(tab, 3.2, 4) and not has_route_near(tab, 7.5, 10)
  expect scenery_color(tab, 8, 29.5).b < 80
  drag(tab, 24, 28, 8, 28)
  expect scenery_color(tab, 8, 29.5).b > 100
  begin_drag(tab, 24, 4, 8, 4)
  expect is_opaque_near(tab, 3.2, 4) and has_route_near(tab, 7.5, 10)
  tab.press("escape")
  tab.pointer_up()
  expect feature_at(tab, 20, 4) == "Family 1's wood, from 17.0 m to 31.0 m."
}

test "a family is added, and removed by its pond, and a fourth is refused" {
  tab = open_copy()
  tab.click("Edit the lane")
  for _ in 0..3 { tab.click("Add a family") }
  expect coach(tab) == "A lane can have only three families."
  enter(tab, "Toads in family 3", "5")
  click_at(tab, 24, 28)
  tab.click("Remove")
  expect tab.value(toads) == "8" and tab.value("Toads in family 2") == "5"
  expect not tab.is_visible("Toads in family 3")
}

test "a lane can be edited with the keyboard alone" {
  tab = open_copy()
  tab.press_in("Edit the lane", "enter")
  press_keys(tab, "enter shift+right enter shift+up shift+up enter shift+up enter")
  expect supplies(tab) == ["7 walls left", "1 main left"]
  press_keys(tab, "enter left")
  expect coach(tab) == "A wall, from (26.0 m, 12.0 m) to (25.5 m, 10.0 m)."
  press_keys(tab, "enter enter enter delete")
  expect supplies(tab) == ["8 walls left", "1 main left"]
  tab.press("ctrl+z")
  expect supplies(tab)[0] == "7 walls left"
  tab.press_in("Done", "enter")
  expect tab.is_focused("Edit the lane")
}

test "Backspace removes a picked wall" {
  tab = open_copy()
  tab.click("Edit the lane")
  drag(tab, 2, 5, 8, 5)
  click_at(tab, 4, 5)
  expect supplies(tab)[0] == "7 walls left"
  tab.press("backspace")
  expect supplies(tab)[0] == "8 walls left"
}

test "a lane can be edited by touch on a small phone, even with a setting half typed" {
  tab = open_touch_tab()
  tab.resize(360, 640)
  tab.tap("Make a lane")
  tab.tap("Edit the lane")
  tab.type(roll, "50")
  tab.finger_down(board(), pixels(tab, 4), pixels(tab, 9))
  tab.finger_move(board(), pixels(tab, 12), pixels(tab, 9))
  tab.finger_up()
  expect supplies(tab)[0] == "7 walls left" and not tab.overflows_horizontally(css("html"))
  tab.tap("Done")
  expect supplies(tab)[0] == "50.0 m left"
}

test "clicking and typing at random never breaks the editor" {
  set_time_limit(120s)
  tab = open_copy()
  tab.set_frame_rate(2)
  tab.click("Edit the lane")
  tab.run_random_steps(40)
}
