// Steps for the page tests. Places are in meters.
import test_tabs { BrowserTab, TestColor, css, open_blank_tab, open_tab }
import ./rules/geometry { Segment }

pub const clock = "Time of night"

// These are spelled out apart from the code that paints them.
pub const pink = TestColor { r: 0xff, g: 0x8f, b: 0x9c, a: 255 }
pub const green = TestColor { r: 0x9d, g: 0xf2, b: 0xb4, a: 255 }
pub const mint = TestColor { r: 0x8f, g: 0xe8, b: 0xc0, a: 255 }
pub const amber = TestColor { r: 0xff, g: 0xc9, b: 0x4d, a: 255 }
pub const blue = TestColor { r: 0x7f, g: 0xdc, b: 0xff, a: 255 }
pub const straw = TestColor { r: 0xec, g: 0xd9, b: 0xa8, a: 255 }
const brown = TestColor { r: 0x94, g: 0x68, b: 0x3a, a: 255 }
const concrete = TestColor { r: 0xae, g: 0xb0, b: 0xa4, a: 255 }

pub fn open_touch_tab() -> BrowserTab {
  tab = open_blank_tab()
  tab.add_touch_screen()
  tab.visit("/")
  tab
}

pub fn meters(millimeters: Int) -> F64 { F64(millimeters) / 1000.0 }

pub fn board() -> Text { css("#field") }

pub fn pixels(tab: BrowserTab, distance: F64) -> F64 {
  distance * tab.bounding_box(board()).width / 48.0
}

pub fn point(tab: BrowserTab, x: F64, y: F64) {
  tab.point_at(board(), pixels(tab, x), pixels(tab, y))
}

pub fn begin_drag(tab: BrowserTab, x1: F64, y1: F64, x2: F64, y2: F64) {
  point(tab, x1, y1)
  tab.pointer_down()
  point(tab, x2, y2)
}

pub fn drag(tab: BrowserTab, x1: F64, y1: F64, x2: F64, y2: F64) {
  begin_drag(tab, x1, y1, x2, y2)
  tab.pointer_up()
}

pub fn click_at(tab: BrowserTab, x: F64, y: F64) { drag(tab, x, y, x, y) }

// These two take a Layout's pieces, which are in millimeters.
pub fn dig_tunnels(tab: BrowserTab, tunnels: [Int]) {
  for x in tunnels { click_at(tab, meters(x), 16) }
}

pub fn draw_fences(tab: BrowserTab, fences: [Segment]) {
  for it in fences {
    drag(tab, meters(it.from.x), meters(it.from.y), meters(it.to.x), meters(it.to.y))
  }
}

pub fn press_keys(tab: BrowserTab, keys: Str) {
  for key in keys.split(' ') { tab.press(key) }
}

pub fn supplies(tab: BrowserTab) -> List<Text> { tab.texts(css(".supply span")) }

pub fn coach(tab: BrowserTab) -> Text { tab.texts(css("#coach")).join("") }

pub fn color(tab: BrowserTab, x: F64, y: F64) -> TestColor {
  tab.color_at(board(), pixels(tab, x), pixels(tab, y))
}

pub fn scenery_color(tab: BrowserTab, x: F64, y: F64) -> TestColor {
  tab.color_at(css("#scenery"), pixels(tab, x), pixels(tab, y))
}

pub fn has_post(tab: BrowserTab, x: F64, y: F64) -> Bool { color(tab, x, y) == brown }

pub fn has_tunnel(tab: BrowserTab, x: F64) -> Bool { color(tab, x - 1.02, 16.2) == concrete }

// The westernmost toad on Mill Lane passes about (17.56, 9.6). If a fence just below turns it
// there, that's marked by a green arrow or a pink cross.
pub fn has_turn_mark(tab: BrowserTab, wanted: TestColor) -> Bool {
  8.any_below(i => color(tab, 17.56, 9.45 + 0.05 * F64(i)) == wanted)
}

// On Mill Lane, this gets every toad to the pond.
pub fn build_north_funnel(tab: BrowserTab) {
  click_at(tab, 24, 16)
  drag(tab, 17, 8.5, 23, 13.5)
  drag(tab, 31, 8.5, 25, 13.5)
}

// With this as well, they all get home.
pub fn build_south_funnel(tab: BrowserTab) {
  drag(tab, 18, 23, 23, 18.5)
  drag(tab, 30, 23, 25, 18.5)
}

// The three fences of Mill Lane's winning plan, without the northwestern one.
pub fn build_other_three(tab: BrowserTab) {
  drag(tab, 31, 8.5, 25, 13.5)
  build_south_funnel(tab)
}

pub fn run_to_end(tab: BrowserTab) {
  tab.click("Let the toads go")
  tab.click("Skip")
}

pub fn win_mill_lane(tab: BrowserTab) {
  build_north_funnel(tab)
  build_south_funnel(tab)
  run_to_end(tab)
}

pub fn counts(tab: BrowserTab) -> Text {
  tab.texts(css("td.tunneled, td.carried, td.turned-back")).join(" ").trim()
}

pub fn has_verdict(tab: BrowserTab) -> Bool {
  verdicts = tab.count(css(".verdict"))
  expect verdicts <= 1
  verdicts == 1
}

// A screen reader has to be told of as many stars as are shown.
pub fn verdict_stars(tab: BrowserTab) -> Int {
  earned = tab.count(css(".verdict .earned"))
  expect tab.name_of(css(".verdict .stars")) == "{earned} of 3 stars"
  earned
}

pub fn is_building(tab: BrowserTab) -> Bool {
  counts(tab) == "" and tab.is_visible("Let the toads go")
}

pub fn open_trip(tab: BrowserTab) -> List<Text> { tab.texts(css("[role=tab][aria-selected=true]")) }

pub fn best_line(tab: BrowserTab) -> Text { tab.texts(css(".record")).join("") }

// Lanes are numbered from 1, as on the page.
pub fn lane_button(number: Int) -> Text { css(".lanes > :nth-child({number})") }

pub fn lane_count(tab: BrowserTab) -> Int { tab.count(css(".lanes button")) }

pub fn stars_of(tab: BrowserTab, number: Int) -> Int {
  tab.count(css(".lanes > :nth-child({number}) .earned"))
}

pub fn stars_of_all_lanes(tab: BrowserTab) -> Int { tab.count(css(".lanes .earned")) }

// The open lane's number and name.
pub fn open_lane(tab: BrowserTab) -> Text {
  number = tab.texts(css(".lanes [aria-pressed=true]"))[0].replace("★", "").trim()
  "{number} {tab.texts(css("#lane-name"))[0]}"
}

pub fn toast(tab: BrowserTab) -> Text { tab.texts(css(".toast")).join("") }

pub fn delete_lane(tab: BrowserTab) {
  tab.click("Delete")
  tab.click("Delete the lane")
}

pub fn losses(tab: BrowserTab) -> Text { tab.texts(css("#losses")).join("") }

pub fn enter(tab: BrowserTab, label: Str, text: Str) {
  tab.type(label, text)
  tab.press("enter")
}

// Changes one setting of the open lane, as an edit of its own.
pub fn change_lane(tab: BrowserTab, label: Str, text: Str) {
  tab.click("Edit the lane")
  tab.type(label, text)
  tab.click("Done")
}

// Opens the page on a copy of Mill Lane.
pub fn open_copy() -> BrowserTab {
  tab = open_tab("/")
  tab.click("Make a lane")
  tab
}

// Opens the page on a save that has these members of JSON in its record for Mill Lane.
pub fn store_mill_lane(tab: BrowserTab, members: Str) {
  tab.store(:local, "progress", `{"records":{"Mill Lane":{` + members + "}}}")
  tab.reload()
}
