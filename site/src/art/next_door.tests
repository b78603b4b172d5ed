import ../display { Pull }
import ../shops { Shop }
import ./inspect { count_panes, tint_at }

const face = tints.plaster.lighter(6)

fn after_holding(shop: Shop, ticks: Int) -> Glass {
  var display = shop.open()
  display.play([Pull { press: 0, release: ticks }])
  next_door(display)
}

test "too hard a pull sends every head in the row next door" {
  glass = after_holding(:oompah, 250)
  expect count_panes(glass, face) == 3
  expect [578.0, 528.0, 478.0].all(y => tint_at(glass, (1219, y)) == face)
}

test "a good pull leaves the china alone" {
  expect after_holding(:oompah, 170) == tea_service().at(shelf)
}
