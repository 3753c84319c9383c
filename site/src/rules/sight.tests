test "to see something low on the left, the eye goes high on the right" {
  expect vantage(Point { x: -700, y: -1000, z: 2000 }) == Eye { x: 490, y: 700 }
}

test "the eye stops at the end of its reach" {
  expect vantage(Point { x: 2200, y: 1600, z: 100 }) == Eye { x: -1600, y: -1100 }
}
