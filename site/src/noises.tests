fn heard(press: Int, release: Int) -> List<Noise> {
  var session = Session(:shop(:thimble)), all = List<Noise>()
  for frame in 0..120 {
    if frame == press { session.press() }
    if frame == release { _ = session.release() }
    before = copy session
    session.advance(100)
    all.append(between(before, session))
  }

  all.filter(noise => noise is not :ratchet(_))
}

test "a perfect window plays a scale and a hallelujah" {
  scale = List.filled_by(6, number => Noise.patch(number))

  // The catch and the twang are in the same frame.
  expect heard(25, 50) == [Noise.wool_gone, :caught(:silk), :twang] + scale + [Noise.hallelujah]
}

test "each crash is heard once" {
  expect heard(40, 119) == [:wool_gone, :thud, :twang, :pop, :china, :lament]
}
