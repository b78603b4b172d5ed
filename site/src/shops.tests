import ./display { Pull }
import ./stage

test "a crossing prop starts and ends out of sight" {
  for shop in Shop.all {
    for prop in shop.props() {
      :crossing(from, to) = prop.route else continue
      expect min(from, to) + prop.kind.half_width < stage.left_edge
      expect max(from, to) - prop.kind.half_width > stage.right_edge
    }
  }
}

test "every window repeats within 18 seconds" {
  expect Shop.all.all(shop => shop.props().all(prop => 1080 % prop.lap == 0))
  chances = Shop.all.flat_map(shop => shop.stands().filter_map(stand => stand.chance))
  expect chances.all(chance => 1080 % chance.lap == 0)
}

expect Shop.thimble.next() == Shop.jubilee
expect Shop.emporium.next() is none

test "a good pull on the first of a row is a good pull for all of it" {
  var display = each(Shop.twins, Shop.oompah, Shop.emporium).open()
  press = 60 * each(0..9)
  display.play([Pull { press, release: press + each(130..220) }])
  outfits = display.outfits()
  if outfits[0].is_well_pulled() { expect outfits.all(outfit => outfit.is_well_pulled()) }
}
