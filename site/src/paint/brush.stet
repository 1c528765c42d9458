// Small helpers for painting, all in the field's own millimeters.
import browser
import math { tau }
import ../rules/field
import ../rules/geometry { Point }

pub type Pen = CanvasRenderingContext2D

// Wipes a canvas, makes it this many pixels wide, and gives its pen.
pub fn fresh_pen(canvas: HTMLCanvasElement, pixels: Int) -> Pen? {
  canvas.width = pixels
  canvas.height = (pixels * field.height).ceil_div(field.width)
  pen = try canvas.get_context("2d")
  scale = F64(pixels) / F64(field.width)
  pen.scale(scale, scale)
  pen.line_cap = :round
  pen.line_join = :round
  pen
}

pub fn box(pen: Pen, x: Int, y: Int, width: Int, height: Int, color: Str) {
  pen.fill_style = color
  pen.fill_rect(x, y, width, height)
}

pub fn oval(pen: Pen, middle: Point, half_width: Int, half_height: Int, color: Str) {
  pen.fill_style = color
  pen.begin_path()
  pen.ellipse(middle.x, middle.y, half_width, half_height, 0, 0, tau)
  pen.fill()
}

pub fn disc(pen: Pen, middle: Point, radius: Int, color: Str) {
  oval(pen, middle, radius, radius, color)
}

pub fn ring(pen: Pen, middle: Point, radius: Int, width: Int, color: Str) {
  pen.stroke_style = color
  pen.line_width = width
  pen.begin_path()
  pen.arc(middle.x, middle.y, radius, 0, tau)
  pen.stroke()
}

pub fn stroke(pen: Pen, points: [Point], width: Int, color: Str) {
  pen.stroke_style = color
  pen.line_width = width
  pen.begin_path()
  for point in points { pen.line_to(point.x, point.y) }
  pen.stroke()
}

pub fn dashes(pen: Pen, points: [Point], width: Int, color: Str, dash: Int = 1, gap: Int = 350) {
  pen.set_line_dash([dash, gap])
  stroke(pen, points, width, color)
  pen.set_line_dash(List<Int>())
}

pub fn label(pen: Pen, text: Str, middle: Point, color: Str) {
  pen.font = "600 720px system-ui, sans-serif"
  pen.text_align = :center
  pen.text_baseline = :middle
  pen.line_width = 240
  pen.stroke_style = "#101a18"
  pen.stroke_text(text, middle.x, middle.y)
  pen.fill_style = color
  pen.fill_text(text, middle.x, middle.y)
}

// Paints a figure that's drawn at the origin, facing east, at another place and angle.
pub fn turned(pen: Pen, at: Point, facing: Point, paint: fn()) {
  pen.save()
  pen.translate(at.x, at.y)
  pen.rotate(F64(facing.y).atan2(F64(facing.x)))
  paint()
  pen.restore()
}
