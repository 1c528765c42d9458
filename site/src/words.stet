// The sentences and figures that the page works out.
import ./rules/plan { Layout }

pub fn meters(millimeters: Int) -> Text {
  tenths = (millimeters + 50) / 100
  "{tenths / 10}.{tenths % 10} m"
}

expect meters(0) == "0.0 m" and meters(8649) == "8.6 m" and meters(9950) == "10.0 m"

// What a new player should try next.
pub fn next_step(layout: Layout) -> Str {
  if layout.tunnels.is_empty() { return "Click or tap the lane to dig a tunnel." }
  if layout.fences.is_empty() {
    return "Now drag across the grass, to run a fence to a tunnel's mouth."
  }

  "Drag a post or a tunnel to move it. Click a piece to pick it for removal."
}
