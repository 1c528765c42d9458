import test_tabs { open_tab, role }
import ./helpers { begin_drag, board, coach, has_post, has_tunnel, press_keys, supplies }

with test_tabs

test "a tunnel and a fence can be built and removed with the keyboard alone" {
  tab = open_tab("/")
  tab.focus(board())
  press_keys(tab, "left enter enter shift+up shift+up enter shift+up shift+up enter")
  expect has_tunnel(tab, 23.5) and has_post(tab, 23.5, 12)
  expect supplies(tab) == ["32.0 m left", "1 tunnel left"]
  expect coach(tab) == "23.5 m east, 8.0 m south. Enter takes hold here."
  press_keys(tab, "enter enter delete")
  expect supplies(tab)[0] == "36.0 m left"
  tab.press("ctrl+z")
  expect supplies(tab)[0] == "32.0 m left"
}

test "a fence that's half drawn is dropped when the focus leaves" {
  tab = open_tab("/")
  tab.focus(board())
  press_keys(tab, "shift+up shift+up enter shift+up")
  expect supplies(tab)[0] == "34.0 m left"
  tab.press("tab")
  expect supplies(tab)[0] == "36.0 m left"
}

test "a shortcut in the middle of a drag calls the drag off" {
  tab = open_tab("/")
  for key in ["escape", "ctrl+z", "g"] {
    begin_drag(tab, 2, 5, 12, 5)
    expect supplies(tab)[0] == "26.0 m left"
    tab.press(key)
    tab.pointer_up()
    expect supplies(tab)[0] == "36.0 m left"
  }

  expect tab.is_visible("Pause")
}

test "the help opens by its key, and closes again" {
  tab = open_tab("/")
  tab.press("?")
  expect tab.count(role(:dialog)) == 1
  tab.click("Back to the toads")
  expect tab.count(role(:dialog)) == 0
}

test "the mouse takes over from a key that was pressed by mistake" {
  tab = open_tab("/")
  tab.press_in(board(), "space")
  begin_drag(tab, 2, 5, 12, 5)
  tab.pointer_up()
  expect supplies(tab) == ["26.0 m left", "2 tunnels left"]
}
