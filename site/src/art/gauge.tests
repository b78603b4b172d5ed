import ./inspect { count_panes }

test "green lights up once the wool is gone, and red once the head is lost" {
  degrees = each(1, 1079, 1081, 1400, 1401)
  var mannequin = Mannequin(Stand { x: 0, wool: 1080, limit: 1400 })
  mannequin.wind(degrees)
  expect (count_panes(gauge(mannequin), tints.shoot) > 0) == (degrees > 1080)
  expect (count_panes(gauge(mannequin), tints.ruby) > 0) == (degrees > 1400)
}
