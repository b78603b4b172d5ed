test "a second is sixty ticks on any screen" {
  rate = each(5, 30, 60, 144)
  var session = Session(:thimble)
  for _ in 0..rate { session.advance(1000 / F64(rate)) }
  expect session.display.tick == 60
}

test "a tab that was hidden for a minute doesn't race to catch up" {
  var session = Session(:thimble)
  session.advance(60000)
  expect session.display.tick == 15
}

test "every catch gets a frame of its own, however uneven the frames are" (gaps: List<u8>) {
  var session = Session(:emporium), shown = 0, frame = 0
  session.press()
  while not session.display.is_finished() {
    before = session.display.tick
    session.advance(F64(gaps.get(frame) else 200))
    frame += 1
    if session.display.tick > before { shown += session.display.fresh_catches().size }
  }

  expect shown >= 3
  expect shown == session.display.mannequins.sum(mannequin => mannequin.catches.size)
}
