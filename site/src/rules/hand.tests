test "a press becomes a drag at half of its reach, and stays one" {
  var press = Press(Point(1000, 1000), 600)
  press.move_to(Point(1299, 1000))
  expect not press.is_drag
  press.move_to(Point(1300, 1000))
  expect press.is_drag
  press.move_to(press.start)
  expect press.is_drag
}

test "a press takes the first of the nearest things, if that's within reach" {
  expect nearest([900, 600, 600], 600) == 1
  expect nearest([601], 600) is none and nearest([], 600) is none
}
