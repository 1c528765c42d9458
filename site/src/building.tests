import test_tabs { open_tab }
import ./helpers {
  begin_drag, board, click_at, coach, drag, has_post, has_tunnel, open_touch_tab, pixels, point,
  supplies,
}

with test_tabs

test "a fence is drawn where it's dragged, and comes off the roll" {
  tab = open_tab("/")
  expect supplies(tab) == ["36.0 m left", "2 tunnels left"]
  drag(tab, 2, 5, 5, 9)
  expect supplies(tab) == ["31.0 m left", "2 tunnels left"]
  expect has_post(tab, 2, 5) and has_post(tab, 5, 9)
  drag(tab, 5, 9, 14, 10)
  expect supplies(tab)[0] == "23.0 m left" and has_post(tab, 14, 10) and not has_post(tab, 5, 9)
}

test "a third tunnel and a fence past the end of the roll are refused, with the reason" {
  tab = open_tab("/")
  for x in [4.0, 8.0, 12.0] { click_at(tab, x, 16) }
  expect coach(tab) == "You have only two tunnels. Drag one to move it."
  expect has_tunnel(tab, 4) and has_tunnel(tab, 8) and not has_tunnel(tab, 12)
  drag(tab, 1, 9, 47, 9)
  drag(tab, 1, 22, 9, 22)
  expect coach(tab) == "The roll has run out. Shorten or remove a fence."
  expect supplies(tab) == ["0.0 m left", "0 tunnels left"] and has_post(tab, 37, 9)
}

test "a fence over a toad is refused, with the reason" {
  reason = "A fence can't stand on a toad's home or its place in the pond."
  tab = open_tab("/")
  drag(tab, 17, 2, 17, 6)
  expect coach(tab) == reason and supplies(tab)[0] == "36.0 m left" and tab.is_disabled("Undo")
  tab.click("Crossways")
  drag(tab, 35.5, 26, 35.5, 30)
  expect coach(tab) == reason and supplies(tab)[0] == "33.0 m left"
}

test "the roll pays for a fence that stretches between the tunnels, until it runs out" {
  tab = open_tab("/")
  tab.click("Crossways")
  for x in [18.0, 31.0] { click_at(tab, x, 16) }
  drag(tab, 19, 13.5, 30, 13.5)
  expect supplies(tab)[0] == "22.0 m left"
  drag(tab, 31, 16, 33, 16)
  expect supplies(tab)[0] == "20.0 m left" and has_post(tab, 19, 13.5) and has_post(tab, 32, 13.5)
  tab.click("Undo")
  drag(tab, 2, 25, 23, 25)
  expect supplies(tab)[0] == "1.0 m left"
  begin_drag(tab, 31, 16, 31.5, 16)
  for halves in 64..=70 { point(tab, F64(halves) / 2.0, 16) }
  tab.pointer_up()
  expect supplies(tab)[0] == "0.0 m left" and has_tunnel(tab, 32) and has_post(tab, 19, 13.5)
  expect coach(tab) == "The roll has run out. Shorten or remove a fence."
}

test "removing and clearing give things back, and can be undone" {
  tab = open_tab("/")
  click_at(tab, 8, 16)
  drag(tab, 2, 5, 8, 5)
  drag(tab, 2, 9, 12, 9)
  click_at(tab, 5, 5)
  tab.click("Remove")
  expect supplies(tab) == ["26.0 m left", "1 tunnel left"] and tab.is_disabled("Remove")
  tab.click("Clear")
  expect supplies(tab) == ["36.0 m left", "2 tunnels left"]
  tab.click("Undo")
  tab.click("Undo")
  expect supplies(tab) == ["20.0 m left", "1 tunnel left"]
  tab.click("Redo")
  expect supplies(tab) == ["26.0 m left", "1 tunnel left"]
}

test "Remove takes the piece that was picked, and not the first of its kind" {
  tab = open_tab("/")
  for x in [4.0, 8.0] { click_at(tab, x, 16) }
  drag(tab, 2, 5, 8, 5)
  drag(tab, 2, 9, 12, 9)
  click_at(tab, 6, 9)
  tab.click("Remove")
  expect has_post(tab, 2, 5) and not has_post(tab, 2, 9)
  click_at(tab, 8, 16)
  tab.click("Remove")
  expect has_tunnel(tab, 4) and not has_tunnel(tab, 8)
}

test "undoing a fence that is picked unpicks it" {
  tab = open_tab("/")
  drag(tab, 2, 5, 8, 5)
  click_at(tab, 5, 5)
  tab.click("Undo")
  expect tab.is_disabled("Remove") and tab.is_disabled("Undo")
}

test "a second finger is ignored, and a touch that is canceled builds nothing" {
  tab = open_touch_tab()
  tab.finger_down(board(), pixels(tab, 2), pixels(tab, 5))
  tab.finger_move(board(), pixels(tab, 12), pixels(tab, 5))
  tab.finger_down(board(), pixels(tab, 30), pixels(tab, 16), finger: 2)
  tab.finger_up(finger: 2)
  expect supplies(tab) == ["26.0 m left", "2 tunnels left"]
  tab.cancel_touch()
  expect supplies(tab) == ["36.0 m left", "2 tunnels left"]
}

test "the line under the map says what to try next, and Backspace removes a picked fence" {
  now_drag = "Now drag across the grass, to run a fence to a tunnel's mouth."
  tab = open_tab("/")
  expect coach(tab) == "Click or tap the lane to dig a tunnel."
  click_at(tab, 24, 16)
  expect coach(tab) == now_drag
  drag(tab, 2, 5, 8, 5)
  expect coach(tab) == "Drag a post or a tunnel to move it. Click a piece to pick it for removal."
  click_at(tab, 5, 5)
  tab.press("backspace")
  expect supplies(tab)[0] == "36.0 m left" and coach(tab) == now_drag
}
