import test_tabs { BrowserTab, open_blank_tab, open_tab }
import ./helpers {
  best_line, counts, delete_lane, drag, lane_button, lane_count, open_copy, open_lane, run_to_end,
  stars_of, stars_of_all_lanes, supplies, toast, win_mill_lane,
}

with test_tabs

test "a copy is ninth, and plays and is saved apart from the lane that it came from" {
  set_time_limit(120s)
  tab = open_tab("/")
  expect not tab.is_visible("Delete")
    and not tab.is_visible("Edit the lane")
    and tab.screen().contains("warden")
  expect not tab.is_visible("Share")
  tab.click("Make a lane")
  expect tab.is_disabled("Share")
    and tab.is_visible("To share this lane, first win it with three stars.")
  expect open_lane(tab) == "9 My lane" and supplies(tab)[0] == "36.0 m left"
  expect stars_of(tab, 9) == 0 and not tab.screen().contains("warden")
  win_mill_lane(tab)
  expect counts(tab) == "20 0 0 20 0 0" and not tab.screen().contains("warden")
  expect not tab.is_disabled("Share")
  tab.reload()
  expect open_lane(tab) == "9 My lane" and supplies(tab)[0] == "6.9 m left"
  expect best_line(tab) == "Your best is 29.1 m of fence." and tab.is_disabled("Bring back my best")
  expect stars_of(tab, 9) == 3 and stars_of(tab, 1) == 0
}

test "a copy takes no plan, stars or record" {
  set_time_limit(120s)
  tab = open_tab("/")
  win_mill_lane(tab)
  tab.click("Make a lane")
  expect supplies(tab) == ["36.0 m left", "2 tunnels left"] and best_line(tab) == ""
  expect stars_of(tab, 9) == 0 and stars_of(tab, 1) == 3
}

test "neither a replay nor Undo reaches a lane with the same ground and plan" {
  tab = open_tab("/")
  drag(tab, 2, 5, 8, 5)
  tab.click("Clear")
  run_to_end(tab)
  tab.click("Make a lane")
  expect counts(tab) == "" and tab.is_disabled("Undo")
}

test "the next lane after a win can be one of my own" {
  set_time_limit(120s)
  tab = open_copy()
  tab.click("Make a lane")
  tab.click(lane_button(9))
  win_mill_lane(tab)
  tab.click("Next lane")
  expect open_lane(tab) == "10 My lane"
}

test "a lane is deleted only after confirming, and stays deleted" {
  tab = open_copy()
  tab.click("Delete")
  tab.click("Cancel")
  expect open_lane(tab) == "9 My lane"
  delete_lane(tab)
  expect open_lane(tab) == "1 Mill Lane" and lane_count(tab) == 8
  tab.reload()
  expect open_lane(tab) == "1 Mill Lane" and lane_count(tab) == 8
}

fn fencing_on(tab: BrowserTab, number: Int) -> Text {
  tab.click(lane_button(number))
  supplies(tab)[0]
}

test "a thirteenth lane is refused, and deleting or damaging one of twelve leaves the rest" {
  set_time_limit(120s)
  tab = open_copy()
  drag(tab, 2, 5, 3, 5)
  tab.click("Make a lane")
  drag(tab, 2, 5, 4, 5)
  tab.click("Make a lane")
  win_mill_lane(tab)
  tab.click("Two Copses")
  tab.click("Make a lane")
  tab.click("Crossways")
  for _ in 0..8 { tab.click("Make a lane") }
  expect lane_count(tab) == 20 and toast(tab) == ""
  tab.click("Make a lane")
  expect lane_count(tab) == 20 and toast(tab).starts_with("You have twelve lanes of your own")

  tab.click(lane_button(10))
  delete_lane(tab)
  tab.reload()
  expect lane_count(tab) == 19 and fencing_on(tab, 9) == "35.0 m left" and stars_of(tab, 9) == 0
  expect fencing_on(tab, 10) == "6.9 m left" and stars_of(tab, 10) == 3
  tab.click("Make a lane")
  expect open_lane(tab) == "20 My lane" and supplies(tab)[0] == "36.0 m left"
  expect stars_of(tab, 20) == 0 and best_line(tab) == ""

  saved = tab.stored(:local, "lanes") else ""
  tab.store(:local, "lanes", saved.replace(`"roll_meters":46`, `"roll_meters":"`))
  tab.reload()
  expect lane_count(tab) == 19 and open_lane(tab) == "19 My lane"
  expect fencing_on(tab, 11) == "33.0 m left" and fencing_on(tab, 10) == "6.9 m left"
  expect best_line(tab) == "Your best is 29.1 m of fence." and stars_of_all_lanes(tab) == 3
}

test "two tabs make lanes side by side, and one lets go of a lane that the other deletes" {
  (first, second) = (open_copy(), open_copy())
  expect open_lane(first) == "9 My lane" and open_lane(second) == "10 My lane"
  drag(second, 2, 5, 8, 5)
  delete_lane(first)
  expect open_lane(second) == "9 My lane" and not second.is_disabled("Undo")
  expect fencing_on(first, 9) == "30.0 m left"
  delete_lane(first)
  expect open_lane(second) == "1 Mill Lane" and supplies(second)[0] == "36.0 m left"
  expect second.is_disabled("Undo")
}

test "a lane can be made and played when nothing can be saved" {
  tab = open_tab("/")
  tab.set_storage_full(true)
  tab.click("Make a lane")
  drag(tab, 2, 5, 8, 5)
  expect fencing_on(tab, 1) == "36.0 m left" and fencing_on(tab, 9) == "30.0 m left"
}

// Old saves have to open for good, so this lane is spelled out.
const old_lane = `"a":{"name":"Old Lane","ground":{"roll_meters":10,"families":[{"west":23000,"east":25000,"pond":24000,"pond_meters":4,"toads":2}],"walls":[],"mains":[{"west":30000,"east":34000}]},"record":{"layout":{"fences":[],"tunnels":[23000]},"stars":3,"shortest":0,"best":{"fences":[],"tunnels":[23000,25000]}},"warden":{"fences":[{"from":{"x":2000,"y":5000},"to":{"x":8000,"y":5000}}],"tunnels":[23000,25000]}}`

test "an old save opens with all that it holds, and is written again in the same form" {
  set_time_limit(120s)
  tab = open_blank_tab()
  tab.store(:local, "lanes", `{"lanes":{` + old_lane + "}}")
  tab.store(:local, "progress", `{"last_lane":"own/a","records":{"Crossways":{"stars":2}}}`)
  tab.visit("/")
  expect open_lane(tab) == "9 Old Lane" and supplies(tab)[1] == "1 tunnel left"
  expect stars_of(tab, 9) == 3 and stars_of(tab, 6) == 2
  expect best_line(tab) == "Your best is 0.0 m of fence. The warden's is 6.0 m."
  run_to_end(tab)
  expect counts(tab) == "1 1 0 1 1 0"
  tab.click("Bring back my best")
  expect supplies(tab)[1] == "0 tunnels left"
  tab.click("Undo")
  expect tab.stored(:local, "lanes") == `{"lanes":{` + "\n{old_lane}\n}}"
  tab.click("Mill Lane")
  expect tab.stored(:local, "progress")
    == `{"last_lane":"Mill Lane","records":{"Crossways":{"layout":{"fences":[],"tunnels":[]},"stars":2}}}`
}
