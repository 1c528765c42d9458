// Paints the bars that a lane's features are taken hold of by, while it's being edited.
import ../rules/design { Ground }
import ../rules/geometry { Point, Segment }
import ../rules/landscaping { features, middle_of }
import ./brush { Pen, dashes, disc, label, stroke }
import ./works { highlight }

pub fn paint_all(pen: Pen, ground: Ground) {
  for feature in features(ground).reversed() {
    bar = feature.bar(ground)
    if feature is :wood(family) | :pond(family) {
      stroke(pen, [bar.from, bar.to], 90, "rgb(255 255 255 / 0.6)")

      // The numbers tell whose pond is whose, and which field counts its toads.
      label(pen, "Family {family + 1}", middle_of(bar).plus(Point(0, -1400)), "white")
    }

    for end in [bar.from, bar.to] {
      disc(pen, end, 270, "#101a18")
      disc(pen, end, 190, "white")
    }
  }
}

pub fn paint_picked(pen: Pen, bar: Segment) { stroke(pen, [bar.from, bar.to], 1500, highlight) }

// The feature itself stays where it was, so this shows where it can't go.
pub fn paint_refused(pen: Pen, bar: Segment) {
  dashes(pen, [bar.from, bar.to], 260, "#ff8f9c", dash: 400, gap: 500)
}
