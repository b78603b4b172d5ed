import ../display { Pull }
import ../mannequin { hand_at, is_touching }
import ../props { Prop }
import ../shops { Shop }
import ./inspect { count_panes, includes, tint_at }
import ./shapes { bounds, polar }

// Whether the finished picture has the open hand at one spot, and the prop just beside it.
fn shows_touch(picture: Glass, prop: Glass, hand: Spot) -> Bool {
  for degrees in 0..360 by 5 {
    (inside, outside) = (polar(hand, 11, F64(degrees)), polar(hand, 12.6, F64(degrees)))
    if tint_at(prop, outside) is none or tint_at(picture, inside) != tints.daffodil { continue }
    if tint_at(picture, outside) == tint_at(prop, outside) { return true }
  }

  false
}

test "in every shop, the picture shows the hand on each thing at the tick when it's caught" {
  set_time_limit(120s)
  shop = Shop.all[each(0..Shop.all.size)]
  var seen = Set<Text>()
  for press in 0..1080 by 30 {
    var display = shop.open()
    while not display.is_finished() {
      display.step(display.tick >= press and (display.tick - press) % 400 < 170)
      for mannequin in display.mannequins {
        for caught in mannequin.catches.filter(caught => caught.tick == display.tick) {
          prop = traffic.on_route(
            goods.picture(caught.prop.kind, display.tick),
            caught.prop,
            display.tick,
          )
          hand = on_stage(mannequin, dummy.hand_place(mannequin.spring.angle()))
          expect shows_touch(figures(display), prop, hand)
          seen.add(caught.prop.kind.name)
        }
      }
    }
  }

  expect shop.open().props.all(prop => seen.has(prop.kind.name))
}

test "the ring is blue, then red as the partner passes, then green for the silk alone" {
  (tick, tint) =
    each((100, tints.ice), (220, tints.ruby.lighter(10)), (300, tints.shoot), (400, tints.ice))
  var display = Shop.thimble.open()
  display.play([], last_tick: tick)
  expect reach(display, display.mannequins[0]).pieces.last()?.tint == tint
}

test "caught trousers leave the manager and appear on the mannequin" {
  var display = Shop.pomfret.open()
  expect count_panes(traffic.traffic(display), tints.tweed) == 3
  display.play([Pull { press: 110, release: 310 }])
  expect count_panes(traffic.traffic(display), tints.tweed) == 0
  expect count_panes(dressed(display.mannequins[0], 0, display.tick), tints.tweed) == 3
}

// How far a spot is from the nearest place that the middle of the hand ever goes.
fn distance_from_hand(spot: Spot, x: Int) -> F64 {
  hands = List.filled_by(360, angle => hand_at(x, angle))
  hands.map(hand => (spot.0 - F64(hand.x)).hypot(spot.1 - F64(hand.y))).min() else panic("no hands")
}

test "each ring runs along the edge of what its hand can touch" {
  display = Shop.all[each(0..Shop.all.size)].open()
  for mannequin in display.mannequins {
    (ring, x) = (reach(display, mannequin), mannequin.stand.x)
    expect includes(figures(display), ring)
    for piece in ring.pieces {
      // It's open at the top, where it passes behind the body.
      (low, high) = bounds(piece.outline)
      expect (low.0, high.0, high.1) == (F64(x - 90), F64(x + 90), 412.0)

      // The rules keep the hand's place in whole units.
      expect piece.outline.all(spot => (distance_from_hand(spot, x) - 12).abs() < 1)
    }
  }
}

fn could_touch(mannequin: Mannequin, prop: Prop, tick: Int) -> Bool {
  for angle in 0..360 {
    if is_touching(mannequin.stand, angle, prop, tick) { return true }
  }

  false
}

test "at every tick of every shop, the ring's color says what the hand could touch" {
  set_time_limit(120s)
  var display = Shop.all[each(0..Shop.all.size)].open()
  for _ in 0..1080 {
    display.step(false)
    for mannequin in display.mannequins {
      near = display.props.filter(prop => could_touch(mannequin, prop, display.tick))
      expect reach(display, mannequin).pieces.last()?.tint == match near.map(prop => prop.kind) {
        [] => tints.ice
        [:silk] | [:remnant] => tints.shoot
        else => tints.ruby.lighter(10)
      }
    }
  }
}

test "the ring doesn't warn of a partner who has already been caught" {
  var spared = Shop.bridal.open(), caught = Shop.bridal.open()
  spared.play([], last_tick: 830)
  caught.play([Pull { press: 0, release: 120 }], last_tick: 830)
  expect caught.outfits()[0].accidents.has(:partner)
  expect spared.within_reach(spared.mannequins[1].stand).has(:partner)
  expect not caught.within_reach(caught.mannequins[1].stand).has(:partner)
}

// The color of the ring that the dresser is at.
fn ring_tint(display: Display) -> Tint? {
  reach(display, display.mannequins[display.current]).pieces.last()?.tint
}

test "the ring isn't green when the silk is about to leave, or the chandelier to arrive" {
  (shop, pull) = each(
    (Shop.thimble, Pull { press: 204, release: 360 }),
    (Shop.emporium, Pull { press: 0, release: 165 }),
  )
  var display = shop.open()
  display.play([pull], last_tick: pull.release)
  shown = ring_tint(display)
  display.play([pull])
  expect display.outfits()[0].is_well_pulled() and not display.is_perfect()
  expect shown != tints.shoot
}
