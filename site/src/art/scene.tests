import ../display { Pull }
import ../shops { Shop }
import ./inspect { count_panes, tint_at }
import ./shapes { polar }

// Whether the finished picture has the open hand at one spot, and the prop just beside it.
fn shows_touch(picture: Glass, prop: Glass, hand: Spot) -> Bool {
  for degrees in 0..360 by 5 {
    (inside, outside) = (polar(hand, 11, F64(degrees)), polar(hand, 12.6, F64(degrees)))
    if tint_at(prop, outside) is none or tint_at(picture, inside) != tints.daffodil { continue }
    if tint_at(picture, outside) == tint_at(prop, outside) { return true }
  }

  false
}

test "in every shop, the picture shows the hand on each thing at the tick when it's caught" {
  set_time_limit(120s)
  shop = Shop.all[each(0..Shop.all.size)]
  var seen = Set<Text>()
  for press in 0..1080 by 30 {
    var display = shop.open()
    while not display.is_finished() {
      display.step(display.tick >= press and (display.tick - press) % 400 < 170)
      for mannequin in display.mannequins {
        for caught in mannequin.catches.filter(caught => caught.tick == display.tick) {
          prop = traffic.on_route(
            goods.picture(caught.prop.kind, display.tick),
            caught.prop,
            display.tick,
          )
          hand = on_stage(mannequin, dummy.hand_place(mannequin.spring.angle()))
          expect shows_touch(figures(display), prop, hand)
          seen.add(caught.prop.kind.name)
        }
      }
    }
  }

  expect shop.open().props.all(prop => seen.has(prop.kind.name))
}

test "the ring is blue, then red as the partner passes, then green for the silk alone" {
  (tick, tint) =
    each((100, tints.ice), (220, tints.ruby.lighter(10)), (300, tints.shoot), (400, tints.ice))
  var display = Shop.thimble.open()
  display.play([], last_tick: tick)
  expect reach(display, display.mannequins[0]).pieces.last()?.tint == tint
}

test "caught trousers leave the manager and appear on the mannequin" {
  var display = Shop.pomfret.open()
  expect count_panes(traffic.traffic(display), tints.tweed) == 3
  display.play([Pull { press: 110, release: 310 }])
  expect count_panes(traffic.traffic(display), tints.tweed) == 0
  expect count_panes(dressed(display.mannequins[0], 0, display.tick), tints.tweed) == 3
}
