// The sentences and figures that the page works out.
import ./rules/geometry { Point, Segment }
import ./rules/landscaping { Feature, middle_of }
import ./rules/losses { Loss, Warning }
import ./rules/migration { Migration, tunneled_for }
import ./rules/plan { Layout }

pub fn meters(millimeters: Int) -> Text {
  tenths = (millimeters + 50) / 100
  "{tenths / 10}.{tenths % 10} m"
}

expect meters(0) == "0.0 m" and meters(8649) == "8.6 m" and meters(9950) == "10.0 m"

fn listed(things: [Text]) -> Text {
  if things.size < 2 { return things.join("") }
  "{things[..things.size - 1].join(", ")} and {things[things.size - 1]}"
}

expect listed(["a"]) == "a" and listed(["a", "b", "c"]) == "a, b and c"

pub table warning(what: Warning) -> Text {
  :replaces_ground => "Done will replace the other tab's change to the ground."
  :replaces_name   => "Done will replace the other tab's change to the name."
  :loses(losses)   => "If you press Done, {listed(losses.map(loss))} will go."
}

table loss(what: Loss) -> Text {
  :tunnels(count) => count.with_noun("tunnel")
  :fences(count)  => count.with_noun("fence")
  :stars          => "the stars"
  :record         => "the record"
  :best_plan      => "your best plan"
  :warden_plan    => "the warden's plan"
  :replay         => "the replay"
  :history        => "the plan's Undo history"
}

pub fn at_cursor(cursor: Point, is_dragging: Bool) -> Text {
  keys = if is_dragging { "Enter lets go, and Escape cancels." } else { "Enter takes hold here." }
  "{meters(cursor.x)} east, {meters(cursor.y)} south. {keys}"
}

pub fn feature_at(feature: Feature, bar: Segment) -> Text {
  stretch = "from {meters(bar.from.x)} to {meters(bar.to.x)}"
  match feature {
    :wood(i) => "Family {i + 1}'s wood, {stretch}."
    :pond(i) => "Family {i + 1}'s pond, {meters(bar.length())} wide at {meters(middle_of(bar).x)}."
    :main(_) => "A water main, {stretch}."
    :wall(_) => "A wall, from {place(bar.from)} to {place(bar.to)}."
  }
}

fn place(point: Point) -> Text { "({meters(point.x)}, {meters(point.y)})" }

// What a new player should try next.
pub fn next_step(layout: Layout) -> Str {
  if layout.tunnels.is_empty() { return "Click or tap the lane to dig a tunnel." }
  if layout.fences.is_empty() {
    return "Now drag across the grass, to run a fence to a tunnel's mouth."
  }

  "Drag a post or a tunnel to move it. Click a piece to pick it for removal."
}

pub fn verdict(year: Migration) -> Text {
  toads = year.outward.walks.size
  if year.stars() == 3 {
    return "All {toads} got there and back, and the bucket stayed dry."
  }

  carried = year.outward.tally().carried + year.homeward.tally().carried
  bucket = if carried == 0 {
    "The bucket stayed dry, but not everyone got through."
  } else {
    "That took {carried.with_noun("ride")} in the bucket."
  }

  "{bucket} For the next star, {tunneled_for(year.stars() + 1, toads)} have to tunnel on each trip."
}
