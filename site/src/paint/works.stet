// Paints what the player builds.
import ../rules/field { Bank, half_mouth, lane_north, lane_south, verge }
import ../rules/geometry { Point, Segment }
import ../rules/gesture { Piece }
import ../rules/joints { Joinery }
import ../rules/plan { Layout }
import ../rules/snapping { mouth_corners }
import ../words
import ./brush { Pen, box, dashes, disc, label, oval, ring, stroke }

pub const highlight = "rgb(255 255 255 / 0.35)"
const panel = "#ecd9a8"

// The toads are painted above the tunnels' floors, and below their roofs and the fences.
pub fn paint_layout(pen: Pen, layout: Layout, joinery: Joinery, paint_toads: fn()) {
  for x in layout.tunnels { paint_tunnel(pen, x) }
  paint_toads()
  for x in layout.tunnels { paint_grating(pen, x) }
  for joint in joinery.joints { stroke(pen, [joint.from, joint.to], 210, panel) }
  for fence in layout.fences { paint_fence(pen, fence) }
  for gap in Set.of(joinery.gaps) { paint_gap(pen, gap) }
}

// A real toad tunnel has a grating for a roof, which also lets the player see who's inside.
fn paint_tunnel(pen: Pen, x: Int) {
  (west, length) = (x - half_mouth, lane_south - lane_north)
  box(pen, west - 130, lane_north, 2 * half_mouth + 260, length, "#aeb0a4")
  box(pen, west + 90, lane_north, 2 * half_mouth - 180, length, "#151b19")
  for bank in Bank.all {
    oval(pen, Point(x, bank.edge()), half_mouth - 90, 300, "#151b19")
    for corner in mouth_corners([x], bank) { disc(pen, corner, 250, "#cfd0c4") }
  }
}

fn paint_grating(pen: Pen, x: Int) {
  for y in lane_north + verge..=lane_south - verge by 450 {
    box(pen, x - half_mouth, y - 60, 2 * half_mouth, 120, "#8b8f88")
  }
}

fn paint_fence(pen: Pen, fence: Segment) {
  shadow = Point(70, 150)
  stroke(pen, [fence.from.plus(shadow), fence.to.plus(shadow)], 300, "rgb(0 0 0 / 0.35)")
  stroke(pen, [fence.from, fence.to], 210, panel)
  panels = fence.length() / 1600 + 1
  for i in 1..panels {
    disc(pen, fence.from.toward(fence.to, fence.length() * i / panels), 170, "#b08850")
  }

  for post in [fence.from, fence.to] {
    disc(pen, post, 230, "#fbf0cf")
    disc(pen, post, 130, "#94683a")
  }
}

fn paint_gap(pen: Pen, middle: Point) {
  blue = "#7fdcff"
  ring(pen, middle, 750, 260, "#101a18")
  ring(pen, middle, 750, 140, blue)
  label(pen, "Gap", above(middle, 1400), blue)
}

// A place for a label, which stays on the map.
fn above(point: Point, height: Int) -> Point {
  Point(point.x.clamp(1500, field.width - 1500), max(point.y - height, 600))
}

pub fn paint_length(pen: Pen, fence: Segment) {
  middle = fence.from.toward(fence.to, fence.length() / 2)
  label(pen, words.meters(fence.length()), above(middle, 1200), "#fbf0cf")
}

pub fn paint_highlight(pen: Pen, layout: Layout, piece: Piece) {
  match piece {
    :fence(index) =>
      stroke(pen, [layout.fences[index].from, layout.fences[index].to], 1000, highlight)
    :tunnel(index) => {
      x = layout.tunnels[index]
      stroke(pen, [Point(x, lane_north + 500), Point(x, lane_south - 500)], 3200, highlight)
    }
  }
}

pub fn paint_cursor(pen: Pen, at: Point) {
  ring(pen, at, 550, 240, "#101a18")
  ring(pen, at, 550, 120, "white")
  disc(pen, at, 80, "white")
}

pub fn paint_chalk(pen: Pen, layout: Layout) {
  chalk = "rgb(225 240 255 / 0.85)"
  for fence in layout.fences {
    dashes(pen, [fence.from, fence.to], 110, chalk, dash: 350)
    disc(pen, fence.from, 180, chalk)
  }

  for x in layout.tunnels {
    corners = mouth_corners([x], :north) + mouth_corners([x], :south).reversed()
    dashes(pen, corners + [corners[0]], 110, chalk, dash: 350)
  }
}
