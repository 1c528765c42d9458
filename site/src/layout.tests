// Where the map is on the screen. Spots are in pixels from the window's top left corner.
import test_tabs { BrowserTab, css, open_blank_tab }
import ./helpers { board, has_post, pixels, supplies, win_mill_lane }

with test_tabs

fn open_screen(width: Int, height: Int) -> BrowserTab {
  tab = open_blank_tab()
  tab.add_touch_screen()
  tab.visit("/")
  tab.resize(width, height)
  tab
}

fn scroll_to_bottom(tab: BrowserTab) { tab.scroll_by(css("#coach"), 0, 5000) }

test "a post lands where I point, with the page scrolled down to the verdict" {
  set_time_limit(120s)
  (width, height, is_touch) = each((390, 844, true), (1366, 657, false))
  tab = open_screen(width, height)
  win_mill_lane(tab)
  scroll_to_bottom(tab)
  before = tab.bounding_box(board())
  (x, y) = (pixels(tab, 30), pixels(tab, 23))
  if is_touch {
    tab.finger_down(board(), x, y)
  } else {
    tab.point_at(board(), x, y)
    tab.pointer_down()
  }

  for meters in [0.5, 1.0, 1.5, 2.0] {
    now = tab.bounding_box(board())
    way = meters * before.width / 48.0
    (east, south) = (before.x + x + way - now.x, before.y + y + way - now.y)
    if is_touch {
      tab.finger_move(board(), east, south)
    } else {
      tab.point_at(board(), east, south)
    }
  }

  held = tab.bounding_box(board())
  if is_touch { tab.finger_up() } else { tab.pointer_up() }
  expect supplies(tab)[0] == "4.1 m left" and has_post(tab, 32, 25)
  expect held == before
}
