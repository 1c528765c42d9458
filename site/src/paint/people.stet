// Paints the volunteer, and the car that is the reason for all this.
import browser
import ../rules/field
import ../rules/geometry { Point }
import ../rules/patrol { Patrol }
import ../rules/replay { Playhead }
import ./brush { Pen, box, disc, label, oval, ring, stroke, turned }
import ./trails { facing_on, place_on }

pub fn paint_volunteer(pen: Pen, patrol: Patrol, now: Playhead) {
  at = place_on(patrol.trail, now)
  toads = patrol.bucket_at(now.tick())
  turned(pen, at, facing_on(patrol.trail, now) else Point(1, 0), () => {
    paint_beam(pen, Point(200, 0), 4500)
    stroke(pen, [Point(0, 550), Point(550, 750)], 300, "#d3e02f")
    oval(pen, Point(0, 0), 400, 740, "#e5f23c")
    for y in [-520, 400] { box(pen, -290, y, 580, 120, "#f5f7f2") }
    disc(pen, Point(60, 0), 350, "#c8452f")
    disc(pen, Point(20, 0), 120, "#f6e3cf")
    paint_bucket(pen, Point(950, 800), toads)
  })

  if toads > 0 {
    caption = Point(
      at.x.clamp(3500, field.width - 3500),
      at.y + (if at.y < field.lane_middle { 1900 } else { -1900 }),
    )
    label(pen, "{toads} in the bucket", caption, "#ffc94d")
  }
}

fn paint_bucket(pen: Pen, middle: Point, toads: Int) {
  disc(pen, middle, 520, "#31404a")
  spots = [Point(-180, -150), Point(190, 130), Point(170, -190), Point(-160, 200), Point(0, 0)]
  for spot in spots[..min(toads, spots.size)] {
    disc(pen, middle.plus(spot), 190, "#33260f")
    disc(pen, middle.plus(spot), 150, "#c9a25a")
  }

  ring(pen, middle, 520, 120, "#ffc94d")
}

// It keeps to the side away from the volunteer, and has gone before any toad reaches the lane.
pub fn paint_car(pen: Pen, now: Playhead) {
  driven = (now.time * 1400.0).to_int_clamped(0, 2 * field.width) - 6000
  (at, facing) = match now.leg {
    :outward => (Point(field.width - driven, field.lane_middle + 900), Point(-1, 0))
    :homeward => (Point(driven, field.lane_middle - 900), Point(1, 0))
  }

  turned(pen, at, facing, () => {
    for y in [-450, 450] { paint_beam(pen, Point(1500, y), 8000) }
    stroke(
      pen,
      [
        Point(-1300, -400), Point(1300, -400), Point(1300, 400), Point(-1300, 400),
        Point(-1300, -400),
      ],
      820,
      "#6b8fb5",
    )
    box(pen, -1150, -600, 1950, 1200, "#17222d")
    box(pen, -800, -620, 1100, 1240, "#86a8ca")
  })
}

fn paint_beam(pen: Pen, lamp: Point, length: Int) {
  light = pen.create_radial_gradient(lamp.x, lamp.y, 0, lamp.x, lamp.y, length)
  light.add_color_stop(0, "rgb(255 244 190 / 0.5)")
  light.add_color_stop(1, "rgb(255 244 190 / 0)")
  pen.fill_style = light
  pen.begin_path()
  pen.move_to(lamp.x, lamp.y)
  pen.arc(lamp.x, lamp.y, length, -0.35, 0.35)
  pen.fill()
}
