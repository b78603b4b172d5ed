import ./inspect { count_panes, tint_at }

test "green lights up once the wool is gone, and red once the head is lost" {
  degrees = each(1, 1079, 1081, 1400, 1401)
  var mannequin = Mannequin(Stand { x: 0, wool: 1080, limit: 1400 })
  mannequin.wind(degrees)
  expect (count_panes(gauge(mannequin), tints.shoot) > 0) == (degrees > 1080)
  expect (count_panes(gauge(mannequin), tints.ruby) > 0) == (degrees > 1400)
}

test "the needle stands straight up as the wool runs out, and goes home with the spring" {
  (top, home): (Spot, Spot) = ((0, -339), (-57, -282))
  knob = tints.gold.lighter(14)
  var mannequin = Mannequin(Stand { x: 0, wool: 1080, limit: 1400 })
  mannequin.wind(1080)
  expect tint_at(gauge(mannequin), top) == knob
  mannequin.release(0)
  while mannequin.spring.is_moving() { _ = mannequin.spin_back() }
  expect tint_at(gauge(mannequin), home) == knob
}

test "the needle reaches the red just as the head is about to go" {
  var mannequin = Mannequin(Stand { x: 0, wool: 1080, limit: 1400 })
  (degrees, pointing) = each((540, 225.0), (1240, 300.0), (1400, 330.0))
  mannequin.wind(degrees)
  expect tint_at(gauge(mannequin), polar((0, -282), 57, pointing)) == tints.gold.lighter(14)
}
