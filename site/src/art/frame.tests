import ../display { Pull }
import ../mannequin { Catch, Mannequin, hand_at }
import ../master
import ../outfit { Outfit }
import ../shops { Shop }
import ../venues { Venue, all_venues }
import ./dresser
import ./dummy { Posture }
import ./gauge { gauge }
import ./goods
import ./inspect { hand_and_rim, includes, pieces_near, tint_at, words_in }
import ./shopfront
import ./tangles
import ./tints
import ./traffic

fn whole(venue: Venue, display: Display, snow: Snow) -> Glass {
  var glass = Glass()
  for layer in layers(display, snow) {
    glass.add(match layer {
      :backdrop => shopfront.backdrop(venue.host())
      :facade => shopfront.facade(venue)
      :moving(picture) => picture
    })
  }

  glass
}

// Whether the prop and then the open hand are the last things painted on and around the hand.
fn is_in_plain_view(picture: Glass, mannequin: Mannequin, caught: Catch) -> Bool {
  point = hand_at(mannequin.stand.x, caught.angle)
  hand = (F64(point.x), F64(point.y))
  var touch =
    traffic.on_route(goods.picture(caught.prop.kind, caught.tick), caught.prop, caught.tick)
  if pieces_near(touch, hand, 12).is_empty() { return false }
  touch.add(dummy.hand(caught.angle, true).at((F64(mannequin.stand.x), 600)))
  (painted, wanted) =
    (pieces_near(picture, hand, hand_and_rim), pieces_near(touch, hand, hand_and_rim))
  painted.size >= wanted.size and painted[painted.size - wanted.size..] == wanted
}

// Plays a window to its end, with a pull every 400 ticks, and returns the ticks of its catches.
fn watch_catches(venue: Venue, press: Int, hold: Int) -> List<Int> {
  var display = venue.open(), ticks = List<Int>()
  var snow = Snow(display.mannequins.size)
  display.play([], last_tick: press)
  while not display.is_finished() {
    display.step((display.tick - press) % 400 < hold)
    snow.melt(display.outfits())
    for mannequin in display.mannequins {
      for caught in mannequin.catches.filter(caught => caught.tick == display.tick) {
        expect is_in_plain_view(whole(venue, display, snow), mannequin, caught)
        ticks.push(display.tick)
      }
    }
  }

  ticks
}

test "nothing in the whole frame is painted over a catch, after a short, good or wild pull" {
  set_time_limit(120s)
  (venue, hold) = (all_venues[each(0..all_venues.size)], each(100, 170, 245, 330))
  var catches = 0
  for press in 0..1080 by 83 { catches += watch_catches(venue, press, hold).size }
  expect catches > 0
}

test "a falling petal doesn't hide a catch" {
  (venue, press, hold, tick) = each(
    (Venue.shop(:emporium), 1074, 140, 1353),
    (Venue.shop(:emporium), 4277, 200, 4703),
    (Venue.shop(:oompah), 15015, 330, 15386),
    (Venue.shop(:bridal), 18343, 140, 18885),
  )
  expect watch_catches(venue, press, hold).has(tick)
}

test "each body, hand and needle is drawn at its spring's angle, all the way out and back" {
  venue = each(Venue.shop(:thimble), Venue.shop(:oompah))
  var display = venue.open()
  while not display.is_finished() {
    display.play(master.pulls_for(venue), last_tick: display.tick + 5)
    picture = wintry(venue, display)
    for index, mannequin in display.mannequins {
      spring = mannequin.spring
      foot = (F64(mannequin.stand.x), 600.0)
      angle = spring.wound - spring.spun_back
      posture = Posture { angle, colorway: index, flare: min(1, F64(angle) / 240) }
      expect includes(picture, dummy.dummy(Outfit.worn_by(mannequin), posture).at(foot))
      expect includes(picture, dummy.hand(angle, spring.phase == :spinning_back).at(foot))
      expect includes(picture, gauge(mannequin).at(foot))
    }
  }
}

fn wintry(venue: Venue, display: Display) -> Glass {
  whole(venue, display, Snow(display.mannequins.size))
}

test "whatever can be caught is in the frame beforehand, where the rules have it" {
  (venue, tick) = (all_venues[each(0..all_venues.size)], each(130, 400))
  var display = venue.open()
  display.play([], last_tick: tick)
  picture = wintry(venue, display)
  threads = display.mannequins[1..].map(mannequin => mannequin.stand.loose_thread())
  for prop in display.props + threads {
    expect includes(picture, traffic.on_route(goods.picture(prop.kind, tick), prop, tick))
  }
}

test "the wall hides the partner in the wings, and not in the window" {
  var display = Shop.thimble.open()
  partner = display.props[1]
  for (tick, is_seen) in [(0, false), (60, true)] {
    display.play([], last_tick: tick)
    chest = traffic.place_of(partner, tick)
    expect (tint_at(wintry(:shop(:thimble), display), chest)?.hue == tints.emerald.hue) == is_seen
  }
}

test "at the end, every accident hangs on its mannequin and every lost head is next door" {
  venue = all_venues[each(0..all_venues.size)]
  var worn = Set<Text>()
  for press in 0..1080 by 60 {
    var display = venue.open()
    display.play([Pull { press, release: 6000 }])

    // The china takes a while to settle.
    for _ in 0..100 { display.step(false) }
    picture = wintry(venue, display)
    for index, mannequin in display.mannequins {
      expect tint_at(picture, (1219, 578 - 50 * F64(index))) == tints.plaster.lighter(6)
      for kind in Outfit.worn_by(mannequin).accidents {
        tangle = tangles.reeled_in(kind, (0, 0), 1, 0, display.tick)
        expect includes(picture, tangle.at((F64(mannequin.stand.x), 600)))
        worn.add(kind.name)
      }
    }
  }

  expect worn.size == venue.open().props.count(prop => prop.kind.is_accident())
}

test "the frame hides none of the dresser's head, from the snap until it's on the floor" {
  venue = all_venues[each(0..all_venues.size)]
  facade = shopfront.facade(venue)
  var display = venue.open()
  while not display.has_dresser_fallen { display.step(true) }
  for _ in 0..12 {
    // The head's outline is that of the bun, the hair and the face, which are painted in turn.
    pieces = dresser.dresser(display).pieces
    bun = pieces.find_where(piece => piece.tint == tints.coral.darker(14)) else panic("no hair")
    head = pieces[bun..bun + 3]
    expect head[2].tint == tints.skin
    expect head.all(piece => piece.outline.all(spot => pieces_near(facade, spot, 0).is_empty()))
    display.step(true)
  }
}

test "a shop has its sign, and a day adds its own" {
  expect words_in(shopfront.facade(:shop(:rung))) == ["Rung & Rung"]
  expect words_in(shopfront.facade(:day(:third)))
    == ["Day 3, Rung & Rung: Everything Must Come Down"]
}
