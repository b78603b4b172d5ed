const crate = Area { left: 0, top: 0, right: 10, bottom: 10 }

test "a disc touches an edge, but not from one unit further off" {
  expect crate.touches_disc(Point { x: 15, y: 5 }, 5)
  expect not crate.touches_disc(Point { x: 16, y: 5 }, 5)
}

test "a disc is round at a corner" {
  expect crate.touches_disc(Point { x: 13, y: 14 }, 5)
  expect not crate.touches_disc(Point { x: 14, y: 14 }, 5)
}

expect [0, 30, 90, 270, -90, 450].map(angle => times_sine(80, angle)) == [0, 40, 80, -80, -80, 80]
expect times_cosine(80, 180) == -80
