import ../display { Pull }
import ../mannequin { hand_at, is_touching }
import ../props { Prop }
import ../shops { Shop }
import ../venues { Venue, all_venues }
import ./inspect { count_panes, includes, tint_at }
import ./shapes { bounds, polar }

// Whether the finished picture has the open hand at one spot, and the prop just beside it.
fn shows_touch(picture: Glass, prop: Glass, hand: Spot) -> Bool {
  for degrees in 0..360 by 5 {
    (inside, outside) = (polar(hand, 11, F64(degrees)), polar(hand, 12.6, F64(degrees)))
    if tint_at(prop, outside) is none or tint_at(picture, inside) != tints.daffodil { continue }
    if tint_at(picture, outside) == tint_at(prop, outside) { return true }
  }

  false
}

test "in every window, the picture shows the hand on each thing at the tick when it's caught" {
  set_time_limit(120s)
  venue = all_venues[each(0..all_venues.size)]
  var seen = Set<Text>()
  for press in 0..1080 by 30 {
    var display = venue.open()
    while not display.is_finished() {
      display.step(display.tick >= press and (display.tick - press) % 400 < 170)
      for mannequin in display.mannequins {
        for caught in mannequin.catches.filter(caught => caught.tick == display.tick) {
          prop = traffic.on_route(
            goods.picture(caught.prop.kind, display.tick),
            caught.prop,
            display.tick,
          )
          hand = on_stage(mannequin, dummy.hand_place(mannequin.spring.angle()))
          expect shows_touch(figures(display), prop, hand)
          seen.add(caught.prop.kind.name)
        }
      }
    }
  }

  expect venue.open().props.all(prop => seen.has(prop.kind.name))
}

test "the ring is blue, then red as the partner passes, then green for the silk alone" {
  (tick, tint) =
    each((100, tints.ice), (220, tints.ruby.lighter(10)), (300, tints.shoot), (400, tints.ice))
  var display = Shop.thimble.open()
  display.play([], last_tick: tick)
  expect reach(display, display.mannequins[0]).pieces.last()?.tint == tint
}

test "caught trousers leave the manager and appear on the mannequin" {
  var display = Shop.pomfret.open()
  expect count_panes(traffic.traffic(display), tints.tweed) == 3
  display.play([Pull { press: 110, release: 310 }])
  expect count_panes(traffic.traffic(display), tints.tweed) == 0
  expect count_panes(dressed(display.mannequins[0], 0, display.tick), tints.tweed) == 3
}

// How far a spot is from the nearest place that the middle of the hand ever goes.
fn distance_from_hand(spot: Spot, x: Int) -> F64 {
  hands = List.filled_by(360, angle => hand_at(x, angle))
  hands.map(hand => (spot.0 - F64(hand.x)).hypot(spot.1 - F64(hand.y))).min() else panic("no hands")
}

test "each ring runs along the edge of what its hand can touch" {
  var display = all_venues[each(0..all_venues.size)].open()

  // An amber ring is in pieces, and has a test of its own.
  while display.mannequins.any(mannequin => display.ring(mannequin.stand) == :amber) {
    display.step(false)
  }

  for mannequin in display.mannequins {
    (ring, x) = (reach(display, mannequin), mannequin.stand.x)
    expect includes(figures(display), ring)
    for piece in ring.pieces {
      // It's open at the top, where it passes behind the body.
      (low, high) = bounds(piece.outline)
      expect (low.0, high.0, high.1) == (F64(x - 90), F64(x + 90), 412.0)

      // The rules keep the hand's place in whole units.
      expect piece.outline.all(spot => (distance_from_hand(spot, x) - 12).abs() < 1)
    }
  }
}

fn could_touch(mannequin: Mannequin, prop: Prop, tick: Int) -> Bool {
  for angle in 0..360 {
    if is_touching(mannequin.stand, angle, prop, tick) { return true }
  }

  false
}

test "at every tick of every window, the ring's color says what the hand could touch" {
  set_time_limit(120s)
  var display = all_venues[each(0..all_venues.size)].open()
  for _ in 0..1080 {
    display.step(false)
    for mannequin in display.mannequins {
      near = display.props.filter(prop => could_touch(mannequin, prop, display.tick))
      expect reach(display, mannequin).pieces.last()?.tint == match near.map(prop => prop.kind) {
        [] => tints.ice
        [:silk] | [:remnant] if mannequin.stand.chance?.is_open(display.tick) == false =>
          tints.amber
        [:silk] | [:remnant] => tints.shoot
        else => tints.ruby.lighter(10)
      }
    }
  }
}

test "the ring doesn't warn of a partner who has already been caught" {
  var spared = Shop.bridal.open(), caught = Shop.bridal.open()
  spared.play([], last_tick: 830)
  caught.play([Pull { press: 0, release: 120 }], last_tick: 830)
  expect caught.outfits()[0].accidents.has(:partner)
  expect spared.within_reach(spared.mannequins[1].stand).has(:partner)
  expect not caught.within_reach(caught.mannequins[1].stand).has(:partner)
}

// The color of the ring that the dresser is at.
pub fn ring_tint(display: Display) -> Tint? {
  reach(display, display.mannequins[display.current]).pieces.last()?.tint
}

test "the ring is amber when the silk is about to leave, or the chandelier to arrive" {
  (venue, pull) = each(
    (Venue.shop(:thimble), Pull { press: 204, release: 360 }),
    (Venue.shop(:emporium), Pull { press: 0, release: 165 }),
  )
  var display = venue.open()
  display.play([pull], last_tick: pull.release)
  shown = ring_tint(display)
  display.play([pull])
  expect display.outfits()[0].is_well_pulled() and not display.is_perfect()
  expect shown == tints.amber
}

test "left alone, the first and last shops are green for a good while, and amber beside it" {
  (venue, from, to, tint) = each(
    (Venue.shop(:thimble), 270, 342, tints.shoot),
    (Venue.shop(:emporium), 165, 165, tints.amber),
    (Venue.shop(:emporium), 204, 240, tints.shoot),
    (Venue.shop(:emporium), 252, 252, tints.amber),
  )
  var display = venue.open()
  for tick in from..=to {
    display.play([], last_tick: tick)
    expect ring_tint(display) == tint
  }
}

test "only an amber ring is dashed, and its dashes are on the edge of the hand's reach" {
  (tick, tint, strokes) =
    each((220, tints.ruby.lighter(10), 1), (300, tints.shoot, 1), (354, tints.amber, 12))
  var display = Shop.thimble.open()
  display.play([], last_tick: tick)
  colored = reach(display, display.mannequins[0]).pieces.filter(piece => piece.tint == tint)
  spots = colored.flat_map(piece => piece.outline)
  expect colored.size == strokes and spots.all(spot => spots.count(other => other == spot) == 1)
  expect spots.all(spot => (distance_from_hand(spot, 640) - 12).abs() < 1)
}

test "letting go changes no ring, unless the hand takes something out of it" (
  venue: Venue,
  press: u16,
) {
  var held = venue.open()
  held.play([], last_tick: press % 1080)
  loop {
    var let_go = copy held
    let_go.step(false)
    held.step(true)
    if held.has_dresser_fallen { break }
    if let_go.fresh_catches().any(caught => caught.prop.kind.is_accident()) { continue }
    for index, mannequin in held.mannequins {
      expect reach(let_go, let_go.mannequins[index]) == reach(held, mannequin)
    }
  }
}
