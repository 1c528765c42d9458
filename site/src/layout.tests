// Where the map is on the screen. Spots are in pixels from the window's top left corner.
import json
import test_tabs { BrowserTab, css, open_tab }
import ./helpers {
  board, enter, has_post, open_touch_tab, pixels, point, run_to_end, store_mill_lane, supplies,
  win_mill_lane,
}
import ./rules/samples { mill_ground, mill_win }

with test_tabs

fn open_screen(width: Int, height: Int, is_touch: Bool = true) -> BrowserTab {
  tab = if is_touch { open_touch_tab() } else { open_tab("/") }
  tab.resize(width, height)
  tab
}

fn scroll_to_bottom(tab: BrowserTab) { tab.scroll_by(css("#coach"), 0, 5000) }

test "a post lands where I point, with the page scrolled down to the verdict" {
  set_time_limit(120s)
  (width, height, is_touch) = each((390, 844, true), (1366, 657, false))
  tab = open_screen(width, height, is_touch: is_touch)
  win_mill_lane(tab)
  scroll_to_bottom(tab)
  before = tab.bounding_box(board())
  (x, y) = (pixels(tab, 30), pixels(tab, 23))
  if is_touch {
    tab.finger_down(board(), x, y)
  } else {
    tab.point_at(board(), x, y)
    tab.pointer_down()
  }

  for meters in [0.5, 1.0, 1.5, 2.0] {
    now = tab.bounding_box(board())
    way = meters * before.width / 48.0
    (east, south) = (before.x + x + way - now.x, before.y + y + way - now.y)
    if is_touch {
      tab.finger_move(board(), east, south)
    } else {
      tab.point_at(board(), east, south)
    }
  }

  held = tab.bounding_box(board())
  if is_touch { tab.finger_up() } else { tab.pointer_up() }
  expect supplies(tab)[0] == "4.1 m left" and has_post(tab, 32, 25)
  expect held == before
}

// The drag draws, is refused, and draws again, so that all which follows a drag has changed.
fn expect_still_map(tab: BrowserTab, meanwhile: fn()) {
  for down in [0.0, 5000.0] {
    tab.scroll_by(css("#coach"), 0, -5000)
    tab.scroll_by(board(), 0, down)
    point(tab, 5, 22)
    before = tab.bounding_box(board())
    tab.pointer_down()
    for (x, y) in [(9.0, 5.0), (5.0, 22.0), (7.0, 22.0)] {
      point(tab, x, y)
      expect tab.bounding_box(board()) == before
    }

    if down > 1000.0 { meanwhile() }
    expect tab.bounding_box(board()) == before
    tab.press("escape")
    tab.pointer_up()
  }
}

const screens: List<(Int, Int)> = [(320, 568), (390, 844), (667, 375), (820, 600), (1366, 657)]

fn open_each_screen() -> BrowserTab {
  (width, height) = screens[each(0..screens.size)]
  open_screen(width, height, is_touch: width < 1000)
}

test "the map keeps its place and size through a drag after a replay, on any screen" {
  set_time_limit(120s)
  tab = open_each_screen()
  store_mill_lane(tab, `"layout":` + json.encode(mill_win()))
  run_to_end(tab)
  expect_still_map(tab, () => {})
}

test "the map keeps its place and size through a drag in the editor, on any screen" {
  set_time_limit(120s)
  tab = open_each_screen()
  tab.click("Make a lane")
  tab.click("Edit the lane")
  enter(tab, "Name", "")
  expect_still_map(tab, () => {})
}

test "the map keeps its place and size though another tab adds lanes and a record above it" {
  set_time_limit(120s)
  tab = open_each_screen()
  lane = json.fill(`{"name":"A","ground":?}`, mill_ground)
  twelve = List.filled_by(12, i => "\"{i}\":{lane}").join(",")
  expect_still_map(tab, () => {
    tab.store(:local, "lanes", `{"lanes":{` + twelve + "}}")
    tab.store(:local, "progress", `{"records":{"Mill Lane":{"stars":3,"shortest":29072}}}`)
    expect tab.count(css(".lanes button, .record")) == 21 and supplies(tab)[0] == "34.0 m left"
  })
}

fn is_on_screen(tab: BrowserTab, target: Str, width: Int, height: Int) -> Bool {
  box = tab.bounding_box(target)
  min(box.x, box.y) >= 0.0 and box.x + box.width <= F64(width) and box.y + box.height <= F64(height)
}

// A finger goes this far down the screen's right edge, or up it.
fn swipe(tab: BrowserTab, width: Int, height: Int, down: F64) {
  game = tab.bounding_box(css(".game"))
  (x, y) = (F64(width) - 22.0 - game.x, (F64(height) - down) / 2.0 - game.y)
  tab.finger_down(css(".game"), x, y)
  tab.finger_move(css(".game"), x, y + down)
  tab.finger_up()
}

test "on a phone held sideways, the whole map shows, and swipes reach each end of the page" {
  set_time_limit(120s)
  (width, height) = each((844, 390), (667, 375))
  is_editing = each(false, true)
  tab = open_screen(width, height)
  expect is_on_screen(tab, board(), width, height)
  if is_editing {
    tab.click("Make a lane")
    tab.click("Edit the lane")
  }

  before = supplies(tab)
  var has_seen_button = false
  for _ in 0..4 {
    swipe(tab, width, height, -200)
    if is_on_screen(tab, if is_editing { "Done" } else { "Let the toads go" }, width, height) {
      has_seen_button = true
    }
  }

  expect has_seen_button and not is_on_screen(tab, css("h1"), width, height)
  for _ in 0..5 { swipe(tab, width, height, 200) }
  expect is_on_screen(tab, css("h1"), width, height) and supplies(tab) == before
}

test "the counts and the tools fit beside the map on a phone held sideways" {
  tab = open_screen(640, 360)
  run_to_end(tab)
  expect not tab.overflows_horizontally(css("html, .tools, .results, .results :has(> table)"))
}

// Wherever the page is scrolled to, one of the strips above and below the map has at least half of
// the height that's left over.
test "in a window of any shape, the map fits, and leaves a strip 44 px across to scroll by" {
  set_time_limit(120s)
  tab = open_screen(390, 844)
  for width in [320, 480, 568, 667, 844, 896, 932, 1366] {
    for height in [280, 320, 375, 430, 480, 500, 600, 844] {
      tab.resize(width, height)
      map = tab.bounding_box(board())
      (east, spare) = (F64(width) - map.x - map.width, F64(height) - map.height)
      expect [map.x, east, spare].all(it => it >= 0.0)
      expect [map.x, east, spare / 2.0].any(it => it >= 44.0)
      expect map.width >= 240.0 and not tab.overflows_horizontally(css("html"))
    }
  }
}
