fn shifted(venue: Venue, press: Int, release: Int) -> List<Pull> {
  pulls_for(venue).map(pull => Pull { press: pull.press + press, release: pull.release + release })
}

test "a hand that's 150 ms early or late, on the press and the release, is still perfect" {
  venue = all_venues[each(0..all_venues.size)]
  expect is_perfect_with(venue, shifted(venue, each(-9..=9), each(-9..=9)))
}

test "the chance comes round again for someone who waits" {
  venue = all_venues[each(0..all_venues.size)]
  delay = 1080 * each(1..=3)
  expect is_perfect_with(venue, shifted(venue, delay, delay))
}

test "no window is perfect for a short pull, a long one, or one that's out of step" {
  venue = all_venues[each(0..all_venues.size)]
  (press, release) = each((90, 0), (-45, 0), (150, 150))
  expect not is_perfect_with(venue, shifted(venue, press, release))
}
