// Paints toads, and the marks that show where they mean to go.
import browser
import ../rules/forecast { Turn }
import ../rules/geometry { Point, Segment }
import ./brush { Pen, dashes, disc, oval, stroke }

const skins: List<Text> = ["#c9a25a", "#b9a964", "#c78f55", "#d3b572"]
const outline = "#33260f"

// `swing` is how far the legs are from resting, in millimeters. Toads walk, and seldom hop.
pub fn paint_toad(pen: Pen, number: Int, at: Point, facing: Point, swing: Int = 0) {
  skin = skins[number % skins.size]
  brush.turned(pen, at, facing, () => {
    for side in [-1, 1] { paint_legs(pen, side, swing * side, skin) }
    oval(pen, Point(0, 0), 450, 290, outline)
    oval(pen, Point(0, 0), 415, 255, skin)
    for side in [-1, 1] {
      disc(pen, Point(230, 140 * side), 105, "#f8e6a6")
      disc(pen, Point(250, 145 * side), 60, outline)
      disc(pen, Point(-110 + 60 * side, 90 * side), 50, "#82602f")
    }
  })
}

fn paint_legs(pen: Pen, side: Int, swing: Int, skin: Str) {
  front = [Point(130, 150 * side), Point(170, 290 * side), Point(330 + swing, 390 * side)]
  knee = Point(-120 - swing, 420 * side)
  back = [Point(-280, 130 * side), knee, Point(-420, 260 * side), Point(-530 - swing, 400 * side)]
  for leg in [front[..], back[..]] {
    stroke(pen, leg, 140, outline)
    stroke(pen, leg, 90, skin)
  }
}

pub fn paint_route(pen: Pen, route: Segment) {
  dashes(pen, [route.from, route.to], 80, "rgb(235 240 205 / 0.34)")
}

// A shallow turn is an arrow, and a steep one is a cross.
pub fn paint_turn(pen: Pen, turn: Turn) {
  if not turn.is_shallow { return paint_cross(pen, turn.at, 170, "#ff8f9c") }
  brush.turned(pen, turn.at, turn.way, () => {
    stroke(pen, [Point(-130, -170), Point(130, 0), Point(-130, 170)], 110, "#9df2b4")
  })
}

pub fn paint_cross(pen: Pen, middle: Point, size: Int, color: Str) {
  for arm in [Point(size, size), Point(size, -size)] {
    stroke(pen, [middle.minus(arm), middle.plus(arm)], 120, color)
  }
}
