import random { Rng }
import ./field { line, place }

const south = Point(0, 1000)

test "a toad turns whichever way is closer to its heading" {
  expect meet(line(0, 0, 5, 5), south).barrier == line(0, 0, 5, 5)
  expect meet(line(0, 5, 5, 0), south).barrier == line(5, 0, 0, 5)
  expect meet(line(0, 0, 5, 5), Point(0, -1000)).barrier == line(5, 5, 0, 0)
}

test "a toad that is exactly square on goes east, or else south" {
  expect meet(line(9, 3, 1, 3), south).barrier == line(1, 3, 9, 3)
  expect meet(line(3, 9, 3, 1), Point(1000, 0)).barrier == line(3, 1, 3, 9)
}

test "59° is shallow and 61° is steep" {
  expect meet(line(0, 0, 8.572, 5.150), south).is_shallow
  expect not meet(line(0, 0, 8.746, 4.848), south).is_shallow
}

fn first_guide(fences: [Segment]) -> Segment? {
  var toad = Toad(place(5, 5))
  toad.advance(place(5, 30), fences)
  if toad.course is :along(guide) { guide.barrier } else { none }
}

test "a toad notices a fence 45 cm ahead, and no further" {
  expect first_guide([line(1, 5.45, 9, 5.45)]) is not none
  expect first_guide([line(1, 5.451, 9, 5.451)]) is none
}

test "of two fences in its way, a toad turns at the nearer" {
  (near, far) = (line(1, 5.1, 9, 5.1), line(1, 5.4, 9, 5.4))
  expect first_guide(each([near, far], [far, near])) == near
}

fn anywhere_near(middle: Point, spread: Int, edit rng: Rng) -> Point {
  middle.plus(Point(rng.between(-spread, spread), rng.between(-spread, spread)))
}

// Whether a toad gets to its goal, or none if it never passed the fence's end with patience left.
fn arrives_after_the_end(route: Segment, fence: Segment) -> Bool? {
  var toad = Toad(route.from), has_passed = false
  var followed: Segment? = none
  for _ in 0..900 {
    if toad.has_given_up() or toad.at == route.to { break }
    if followed is some(way) and toad.at.minus(way.to).dot(way.direction()) > 0 {
      has_passed = true
    }

    toad.advance(route.to, [fence])
    if toad.course is :along(guide) {
      if followed is some(way) and way != guide.barrier { return false }
      followed = guide.barrier
    }
  }

  if has_passed { toad.at == route.to } else { none }
}

test "a toad never doubles back along a lone fence, and gets to its goal once it's past the end" (
  seed: Int,
) {
  var rng = random.new(seed)
  middle = place(24, 7)
  fence = Segment(anywhere_near(middle, 4000, edit rng), anywhere_near(middle, 4000, edit rng))
  if fence.length() < 500 { return }
  for _ in 0..50 {
    route = Segment(anywhere_near(middle, 7000, edit rng), anywhere_near(middle, 7000, edit rng))

    // No plan has a fence on a toad.
    if fence.touches(route.to) or fence.touches(route.from) { continue }
    expect arrives_after_the_end(route, fence) != false
  }
}
