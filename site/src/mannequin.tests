const stand = Stand { x: 500, wool: 1080, limit: 1440 }

fn spun(degrees: Int, loose: [Prop]) -> Mannequin {
  var mannequin = Mannequin(stand)
  mannequin.wind(degrees)
  mannequin.release(0)
  while mannequin.spring.is_moving() and mannequin.catches.is_empty() {
    _ = mannequin.spin_back()
    mannequin.grab(loose, 0)
  }

  mannequin
}

fn ladder_at(x: Int) -> Prop { Prop { kind: :ladder, route: :fixed(x) } }

test "the fingertips reach 90 units to each side, and no further" {
  // Half of a ladder is 80 long.
  side = each(-1, 1)
  expect spun(1200, [ladder_at(500 + side * 167)]).catches.size == 1
  expect spun(1200, [ladder_at(500 + side * 171)]).catches.is_empty()
  expect stand.can_reach(ladder_at(500 + side * 170), 0)
  expect not stand.can_reach(ladder_at(500 + side * 171), 0)
}

test "the hand can't jump over the narrowest prop" {
  thread = Prop { kind: :thread, route: :fixed(each(420..=580)) }
  expect spun(1400, [thread]).catches[0].angle > 1400 - 360
}

test "nothing is caught while it's being wound" {
  var mannequin = Mannequin(stand)
  mannequin.wind(90)
  mannequin.grab([ladder_at(500)], 0)
  expect mannequin.catches.is_empty()
}

test "the head comes off one degree past the limit" {
  expect spun(1440, []).has_head()
  expect not spun(1441, []).has_head()
}
