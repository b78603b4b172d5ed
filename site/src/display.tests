import ./venues { Venue, all_venues }
import ./stage

fn stands_at(places: [Int]) -> List<Stand> { places.map(x => Stand { x, wool: 1080, limit: 1400 }) }

fn parked(kind: Kind, x: Int) -> Prop { Prop { kind, route: :fixed(x) } }

fn after_holding(ticks: Int, places: [Int], props: [Prop] = []) -> Display {
  var display = Display(stands_at(places), props)
  display.play([Pull { press: 0, release: ticks }], last_tick: 900)
  display
}

test "a tap only takes up the slack" {
  expect after_holding(12, [500]).dresser == :ready
  expect after_holding(13, [500]).mannequins[0].spring.wound == 17
}

test "a pull that's never let go snaps the thread, and still spins back" {
  display = after_holding(900, [500])
  expect display.has_dresser_fallen and display.is_finished()
  expect 1760 <= display.mannequins[0].spring.spun_back < 1765
}

test "one pull runs down a row, and each is wound by what was left when it was snagged" {
  display = after_holding(140, [300, 490, 680])
  expect display.is_finished()
  for index in 1..3 {
    snag = display.mannequins[index - 1].catches[0]
    expect display.mannequins[index].spring.wound == snag.angle
    expect snag.angle > 1000
  }
}

test "the dresser walks to a mannequin that's too far off to be snagged" {
  display = after_holding(140, [300, 800])
  expect (display.dresser, display.current, display.dresser_x) == (:ready, 1, 635)
  expect display.mannequins[1].spring.phase == :untouched
}

test "two mannequins can share the silk, but not a ladder" {
  display = after_holding(140, [300, 490], props: [parked(:silk, 395), parked(:ladder, 395)])
  expect display.mannequins[0].catches.size == 3
  expect display.mannequins[1].catches.map(caught => caught.prop.kind) == [:silk]
}

// This works the hand's place out afresh, in floats. The table's rounding is worth under 2 units.
fn gap_to(area: stage.Area, mannequin: Mannequin) -> F64 {
  angle = F64(mannequin.spring.angle()).to_radians()
  (x, y) = (F64(mannequin.stand.x) + 78.0 * angle.cos(), 390.0 + 10.0 * angle.sin())
  across = max(0.0, max(F64(area.left) - x, x - F64(area.right)))
  down = max(0.0, max(F64(area.top) - y, y - F64(area.bottom)))
  across.hypot(down) - 12.0
}

test "however it's played, turns balance and catches touch" (spells: List<u8>, head_start: u16) {
  var display = Display(stands_at([300, 490, 900]), [
    Prop { kind: :silk, route: :crossing(0, 1300), head_start },
    Prop { kind: :goose, route: :crossing(1300, 0), lap: 200, head_start },
    Prop { kind: :bunting, route: :hoisted(420), head_start },
    Prop { kind: :chandelier, route: :swinging(700), head_start },
  ])
  var forward = [0; 3], backward = [0; 3]
  for spell, ticks in spells {
    for _ in 0..ticks {
      before = copy display
      display.step(spell % 2 == 0)
      for index, mannequin in display.mannequins {
        turned = mannequin.spring.angle() - before.mannequins[index].spring.angle()
        if turned > 0 { forward[index] += turned } else { backward[index] -= turned }
        if not mannequin.spring.is_moving() { expect forward[index] == backward[index] }
        for caught in mannequin.catches[before.mannequins[index].catches.size..] {
          expect gap_to(caught.prop.area(display.tick), mannequin) < 2.0
        }
      }
    }
  }
}

// What the rules leave for one mannequin to catch. Only silk can go to more than one of them.
fn up_for_grabs(display: Display, index: Int) -> List<Prop> {
  var found = List<Prop>(), offered = copy display.props
  if display.mannequins.get(index + 1) is some(next) {
    offered.push(parked(:thread, next.stand.x - 110))
  }

  for prop in offered {
    rivals = if prop.kind is :silk | :remnant {
      display.mannequins[index..index + 1]
    } else {
      display.mannequins[..]
    }

    if rivals.all(rival => rival.catches.all(caught => caught.prop != prop)) { found.push(prop) }
  }

  found
}

fn check_catches(before: Display, after: Display) {
  for index, mannequin in after.mannequins {
    loose = up_for_grabs(before, index)
    is_open = mannequin.spring.phase == :spinning_back
    new = mannequin.catches[before.mannequins[index].catches.size..]
    for caught in new {
      expect is_open and new.size == 1 and loose.has(caught.prop)
      expect gap_to(caught.prop.area(after.tick), mannequin) < 2.0
    }

    if is_open and new.is_empty() {
      expect loose.all(prop => gap_to(prop.area(after.tick), mannequin) > -2.0)
    }
  }
}

test "any play in any window ends, and an open hand takes just what's there to touch" (
  venue: Venue,
  wait: u16,
  spells: List<u8>,
) {
  var display = venue.open(), buttons = List.filled(wait % 1080, false)
  for spell, ticks in spells { buttons.append(List.filled(ticks, spell % 2 == 0)) }
  while not display.is_finished() {
    expect display.tick < buttons.size + 1500
    before = copy display
    display.step(buttons.get(display.tick) else true)
    check_catches(before, display)

    // With two hands open, one's flash could hide the other's catch.
    expect display.mannequins.count(mannequin => mannequin.spring.phase == :spinning_back) <= 1
  }
}

// A skip leans on this, since it plays on with the button up until the window is finished.
test "once no pull is left the button changes nothing, however long each pull was" {
  set_time_limit(120s)
  venue = all_venues[each(0..all_venues.size)]
  for hold in 13..=300 {
    var display = venue.open()
    while display.has_pull_left() { display.step(display.dresser != :pulling(hold)) }
    var held = copy display
    while not display.is_finished() {
      expect display.dresser is :watching | :fallen(_)
      display.step(false)
      held.step(true)
    }

    expect held == display
  }
}
