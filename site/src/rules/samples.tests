// The lane that the tests of links send.
import codec
import json
import ./design { Ground }
import ./field { line }
import ./level { Family, WaterMain }
import ./plan { Layout }

pub const church_corner = Ground {
  roll_meters: 32,
  families: [
    Family { west: 6000, east: 14_000, pond: 16_000, pond_meters: 8, toads: 10 },
    Family { west: 35_000, east: 42_000, pond: 30_000, pond_meters: 6, toads: 6 },
  ],
  walls: [line(42, 8, 36, 13.5)],
  mains: [WaterMain { west: 20_000, east: 26_000 }],
}

pub const church_win = Layout {
  tunnels: [13_000, 35_000],
  fences: [
    line(7, 9.5, 12, 13.5), line(16.5, 10, 14, 13.5), line(32, 11, 34, 13.5),
    line(10.5, 21.5, 12, 18.5), line(18, 23, 14, 18.5), line(29, 22, 34, 18.5),
  ],
}

// This checks nothing, as someone who made a link by hand wouldn't.
pub fn forged(
  name: Str = "Church Corner",
  ground: Ground = church_corner,
  layout: Layout = church_win,
) -> Text {
  codec.base64_url(json.fill(`{"name":?,"ground":?,"plan":?}`, name, ground, layout))
}
