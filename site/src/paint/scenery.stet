// Paints what the player can't change: the meadow, the woods, the ponds and the lane.
import browser
import math { tau }
import random { Rng }
import ../rules/field { height, lane_middle, lane_north, lane_south, verge, width }
import ../rules/geometry { Point, Segment }
import ../rules/level { Level, WaterMain, Pond, pond_half_height }
import ../rules/migration { Leg }
import ./brush { Pen, box, dashes, disc, label, oval, stroke }

table Season | grass: Str | tuft: Str | flower: Str | shade: Str | leaf: Str | shine: Str {
  spring     | "#2c4d3b"  | "#43694b" | "#dfe8b8"   | "#17352a"  | "#27573c" | "#41784c"
  autumn     | "#44482f"  | "#63613b" | "#c9853f"   | "#40281a"  | "#80471f" | "#b3702c"
}

pub fn paint(pen: Pen, level: Level, leg: Leg) {
  season = if leg == :outward { Season.spring } else { Season.autumn }

  // With a fixed seed, every tree is in the same place on both trips.
  var rng = random.new(level.roll)
  paint_meadow(pen, season, edit rng)
  paint_lane(pen)
  for main in level.mains { paint_main(pen, main) }
  for pond in Set.of(level.families.map(family => family.water())) {
    paint_pond(pen, pond, edit rng)
  }

  for family in level.families { paint_wood(pen, family.wood(), season, edit rng) }
  for wall in level.walls { paint_wall(pen, wall, edit rng) }
  paint_dusk(pen)
}

fn anywhere(edit rng: Rng) -> Point { Point(rng.below(width), rng.below(height)) }

fn near(point: Point, spread: Int, edit rng: Rng) -> Point {
  point.plus(Point(rng.between(-spread, spread), rng.between(-spread, spread)))
}

fn paint_meadow(pen: Pen, season: Season, edit rng: Rng) {
  box(pen, 0, 0, width, height, season.grass)
  for i in 0..160 {
    tint = if i % 2 == 0 { "rgb(220 255 170 / 0.014)" } else { "rgb(0 15 20 / 0.03)" }
    oval(pen, anywhere(edit rng), rng.between(1500, 5000), rng.between(800, 2200), tint)
  }

  for _ in 0..380 { paint_tuft(pen, anywhere(edit rng), 300, season.tuft) }
  pen.global_alpha = 0.5
  for _ in 0..26 {
    patch = anywhere(edit rng)
    for _ in 0..4 { disc(pen, near(patch, 600, edit rng), 60, season.flower) }
  }

  pen.global_alpha = 1
}

fn paint_tuft(pen: Pen, root: Point, tall: Int, color: Str) {
  (left, right) =
    (root.plus(Point(-tall / 2, -tall * 3 / 4)), root.plus(Point(tall / 2, -tall * 2 / 3)))
  stroke(pen, [left, root, root.plus(Point(0, -tall)), root, right], 30 + tall / 14, color)
}

fn paint_lane(pen: Pen) {
  box(pen, 0, lane_north, width, lane_south - lane_north, "#5b5a45")
  box(pen, 0, lane_north + verge, width, lane_south - lane_north - 2 * verge, "#30353d")
  for y in [lane_north + verge + 160, lane_south - verge - 230] {
    box(pen, 0, y, width, 70, "#6f747a")
  }

  middle = [Point(500, lane_middle), Point(width, lane_middle)]
  dashes(pen, middle, 120, "#9b9d98", dash: 1400, gap: 1640)
}

fn paint_main(pen: Pen, main: WaterMain) {
  box(
    pen,
    main.west,
    lane_north,
    main.east - main.west,
    lane_south - lane_north,
    "rgb(70 150 220 / 0.2)",
  )
  box(pen, main.west, lane_middle - 520, main.east - main.west, 1040, "#34648f")
  for x in [main.west, main.east - 300] { box(pen, x, lane_middle - 700, 300, 1400, "#6ea5d4") }
  label(pen, "Water main", Point((main.west + main.east) / 2, lane_middle + 30), "#d6ebff")
}

// A point on a slightly uneven oval. A `scale` of 1 is the water's edge.
fn shore(pond: Pond, angle: F64, scale: F64) -> Point {
  wobble =
    scale * (1.0 + 0.05 * (3.0 * angle + F64(pond.middle.x)).sin() + 0.03 * (5.0 * angle).cos())
  x = F64(pond.half_width) * wobble * angle.cos()
  y = F64(pond_half_height) * wobble * angle.sin()
  pond.middle.plus(Point(x.to_int_clamped(-width, width), y.to_int_clamped(-height, height)))
}

fn paint_pond(pen: Pen, pond: Pond, edit rng: Rng) {
  stroke(pen, List.filled_by(65, i => shore(pond, tau * F64(i) / 64.0, 1.0)), 800, "#535538")
  water = pen.create_linear_gradient(
    0,
    pond.middle.y - pond_half_height,
    0,
    pond.middle.y + pond_half_height,
  )
  water.add_color_stop(0, "#1d4660")
  water.add_color_stop(1, "#3a7f92")
  pen.fill_style = water
  pen.fill()

  for _ in 0..pond.half_width / 600 {
    glint = shore(pond, rng.float() * tau, rng.float() * 0.7)
    oval(pen, glint, rng.between(300, 900), 35, "rgb(220 240 255 / 0.25)")
    paint_lily(pen, shore(pond, rng.float() * tau, 0.8), edit rng)
  }

  // Reeds grow only on the far shore, where they hide nothing.
  for _ in 0..pond.half_width / 220 {
    root = shore(pond, rng.float() * tau / 2.0, 1.02 + rng.float() * 0.08)
    tall = rng.between(600, 1000)
    paint_tuft(pen, root, tall, "#7d9552")
    oval(pen, root.plus(Point(0, -tall)), 75, 180, "#5b3a22")
  }
}

fn paint_lily(pen: Pen, middle: Point, edit rng: Rng) {
  notch = rng.float() * tau
  pen.fill_style = "#4f9460"
  pen.begin_path()
  pen.move_to(middle.x, middle.y)
  pen.arc(middle.x, middle.y, rng.between(220, 380), notch, notch + tau - 0.7)
  pen.fill()
}

fn paint_wood(pen: Pen, wood: Segment, season: Season, edit rng: Rng) {
  for (y, overhang) in [(1400, 700), (-100, 2200)] {
    for x in wood.from.x - overhang..=wood.to.x + overhang + 600 by 1900 {
      paint_tree(pen, near(Point(x, y), 350, edit rng), season, edit rng)
    }
  }
}

fn paint_tree(pen: Pen, trunk: Point, season: Season, edit rng: Rng) {
  disc(pen, trunk.plus(Point(300, 450)), 1500, "rgb(0 10 10 / 0.22)")
  for _ in 0..12 { disc(pen, near(trunk, 750, edit rng), 750, season.shade) }
  for _ in 0..12 {
    disc(pen, near(trunk.plus(Point(-120, -150)), 620, edit rng), 520, season.leaf)
  }

  for _ in 0..8 {
    disc(pen, near(trunk.plus(Point(-300, -350)), 450, edit rng), 250, season.shine)
  }
}

fn paint_wall(pen: Pen, wall: Segment, edit rng: Rng) {
  stroke(pen, [wall.from, wall.to], 680, "#232a29")
  for along in 0..=wall.length() by 330 {
    stone = near(wall.from.toward(wall.to, along), 70, edit rng)
    oval(
      pen,
      stone,
      rng.between(190, 270),
      rng.between(170, 240),
      "hsl(60 6% {rng.between(44, 64)}%)",
    )
  }
}

fn paint_dusk(pen: Pen) {
  dusk =
    pen.create_radial_gradient(width / 2, height / 2, height / 4, width / 2, height / 2, height)
  dusk.add_color_stop(0, "rgb(5 12 30 / 0)")
  dusk.add_color_stop(1, "rgb(5 12 30 / 0.45)")
  pen.fill_style = dusk
  pen.fill_rect(0, 0, width, height)
}
