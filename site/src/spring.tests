test "it spins back as far as all the tugs that wound it" (tugs: List<u8>) {
  var spring = Spring(), spun = 0
  for tug in tugs { spring.wind(tug) }
  spring.release()
  while spring.is_moving() { spun += spring.spin_back() }
  expect spun == tugs.sum(tug => Int(tug))
  expect spring.angle() == 0
}

test "it holds still until it's let go, and can't be wound after that" {
  var spring = Spring()
  spring.wind(500)
  expect spring.spin_back() == 0
  spring.release()
  spring.wind(100)
  expect spring.wound == 500
}

test "letting go of an untouched spring doesn't use it up" {
  var spring = Spring()
  spring.release()
  expect spring.phase == :untouched
}
