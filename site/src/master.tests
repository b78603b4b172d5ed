fn shifted(shop: Shop, press: Int, release: Int) -> List<Pull> {
  pulls_for(shop).map(pull => Pull { press: pull.press + press, release: pull.release + release })
}

test "a hand that's 150 ms early or late, on the press and the release, is still perfect" {
  shop = Shop.all[each(0..Shop.all.size)]
  expect is_perfect_with(shop, shifted(shop, each(-9..=9), each(-9..=9)))
}

test "the chance comes round again for someone who waits" {
  shop = Shop.all[each(0..Shop.all.size)]
  delay = 1080 * each(1..=3)
  expect is_perfect_with(shop, shifted(shop, delay, delay))
}

test "no window is perfect for a short pull, a long one, or one that's out of step" {
  shop = Shop.all[each(0..Shop.all.size)]
  (press, release) = each((90, 0), (-45, 0), (150, 150))
  expect not is_perfect_with(shop, shifted(shop, press, release))
}
