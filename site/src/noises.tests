import ./shops { Shop }

fn heard(press: Int, release: Int, skip: Int? = none, shop: Shop = :thimble) -> List<Noise> {
  var session = Session(:shop(shop)), all = List<Noise>()
  for frame in 0..120 {
    if frame == press or frame == skip { session.press() }
    if frame == release { _ = session.release() }
    before = copy session
    session.advance(100)
    all.append(between(before, session))
  }

  all.filter(noise => noise is not :ratchet(_))
}

test "a perfect window plays a scale and a hallelujah" {
  scale = List.filled_by(6, number => Noise.patch(number))

  // The catch and the twang are in the same frame.
  expect heard(25, 50) == [Noise.wool_gone, :caught(:silk), :twang] + scale + [Noise.hallelujah]
}

test "each crash is heard once" {
  expect heard(40, 119) == [:wool_gone, :thud, :twang, :pop, :china, :lament]
}

test "after a skip there's only the panel's music, once" {
  expect heard(25, 50, skip: 51) == [:wool_gone, :caught(:silk), :twang, :hallelujah]
  expect heard(40, 76, skip: 77) == [:wool_gone, :twang, :pop, :lament]
}

test "the catches that a skip shows are silent" {
  // The first of the seven comes before the tap.
  expect heard(8, 36, skip: 37, shop: :emporium)
    == [:wool_gone, :caught(:silk), :twang, :hallelujah]
}
