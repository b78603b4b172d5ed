import ../shops { Shop }
import ./inspect { tint_at }

test "each passing prop is drawn where the rules have it" {
  var display = Shop.all[each(0..Shop.all.size)].open()
  display.play([], last_tick: 37 * each(0..15))
  glass = traffic(display)
  for prop in display.props {
    area = prop.area(display.tick)
    for x in [area.left + 1, area.right - 1] {
      for y in [area.top + 1, area.bottom - 1] {
        expect tint_at(glass, (F64(x), F64(y))) is not none
      }
    }
  }
}
