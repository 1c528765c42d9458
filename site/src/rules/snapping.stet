// Where a post or a tunnel lands when the player points roughly at a place.
import ./field { Bank, half_mouth }
import ./geometry { Point }

pub const grid = 500

pub fn to_grid(n: Int) -> Int { (n + grid / 2).round_down(grid) }

pub fn tunnel_at(x: Int) -> Int { to_grid(x).clamp(half_mouth, field.width - half_mouth) }

pub fn mouth_corners(tunnels: [Int], bank: Bank) -> List<Point> {
  tunnels.flat_map(x => [Point(x - half_mouth, bank.edge()), Point(x + half_mouth, bank.edge())])
}

// A post stays on its bank, and joins a tunnel's mouth if it's close to one.
pub fn post_at(point: Point, other_end: Point, bank: Bank, tunnels: [Int]) -> Point {
  // Snapping never takes a post off a corner that the player has pointed at.
  spec is_on_map = field.is_in_field(point) and point.x % grid == 0
  claim if is_on_map and mouth_corners(tunnels, bank).has(point) { result == point }

  (top, bottom) = if bank == :north { (0, bank.edge()) } else { (bank.edge(), field.height) }
  post = Point(to_grid(point.x).clamp(0, field.width), to_grid(point.y).clamp(top, bottom))
  if (post.y - bank.edge()).abs() > grid or mouth_corners(tunnels, bank).has(post) { return post }

  // A fence that ends in the middle of a mouth takes the corner on its own side, or it would bar
  // it.
  aim = post.x + (other_end.x - post.x).sign() * (grid + 1)
  close = tunnels.filter(x => (x - post.x).abs() <= half_mouth + grid)
  mouth_corners(close, bank).min_by(corner => (corner.x - aim).abs()) else post
}
