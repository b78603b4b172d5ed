import ./display { Pull }
import ./stage
import ./venues { all_venues }

test "a crossing prop starts and ends out of sight" {
  for venue in all_venues {
    for prop in venue.open().props {
      :crossing(from, to) = prop.route else continue
      expect min(from, to) + prop.kind.half_width < stage.left_edge
      expect max(from, to) - prop.kind.half_width > stage.right_edge
    }
  }
}

test "every window repeats within 18 seconds" {
  window = all_venues[each(0..all_venues.size)].open()
  expect window.props.all(prop => 1080 % prop.lap == 0)
  chances = window.mannequins.filter_map(mannequin => mannequin.stand.chance)
  expect chances.all(chance => 1080 % chance.lap == 0)
}

expect Shop.thimble.next() == Shop.jubilee
expect Shop.emporium.next() is none

test "a good pull on the first of a row is a good pull for all of it" {
  var display = each(Shop.twins, Shop.oompah, Shop.emporium).open()
  press = 60 * each(0..9)
  display.play([Pull { press, release: press + each(130..220) }])
  outfits = display.outfits()
  if outfits[0].is_well_pulled() { expect outfits.all(outfit => outfit.is_well_pulled()) }
}
