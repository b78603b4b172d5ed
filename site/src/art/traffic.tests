import ../master
import ../shops { Shop }
import ../venues { Venue, all_venues }
import ./inspect { includes, tint_at }

test "each passing prop is drawn where the rules have it" {
  var display = all_venues[each(0..all_venues.size)].open()
  display.play([], last_tick: 37 * each(0..15))
  glass = traffic(display)
  for prop in display.props {
    area = prop.area(display.tick)
    for x in [area.left + 1, area.right - 1] {
      for y in [area.top + 1, area.bottom - 1] {
        expect tint_at(glass, (F64(x), F64(y))) is not none
      }
    }
  }
}

test "silk that one mannequin has caught is still there to be seen by the next" {
  var display = Shop.bridal.open()
  display.play(master.pulls_for(:shop(:bridal)), last_tick: 900)
  expect display.outfits().map(outfit => outfit.patches) == [6, 0]
  expect includes(traffic(display), on_route(goods.picture(:remnant, 900), display.props[0], 900))
}
