import ../display { Pull }
import ../mannequin { hand_at }
import ../venues { Venue, all_venues }
import ./inspect { count_panes, hand_and_rim, pieces_near, tint_at }

const face = tints.plaster.lighter(6)

fn after_holding(venue: Venue, ticks: Int) -> Glass {
  var display = venue.open()
  display.play([Pull { press: 0, release: ticks }])
  next_door(display)
}

test "too hard a pull sends every head in the row next door" {
  glass = after_holding(:shop(:oompah), 250)
  expect count_panes(glass, face) == 3
  expect [578.0, 528.0, 478.0].all(y => tint_at(glass, (1219, y)) == face)
}

test "a good pull leaves the china alone" {
  expect after_holding(:shop(:oompah), 170) == tea_service().at(shelf)
}

test "no head or splinter flies in front of an open hand, however long the pull" {
  set_time_limit(120s)
  venue = all_venues[each(0..all_venues.size)]
  for hold in 80..=330 {
    var display = venue.open()
    while not display.is_finished() {
      display.step(display.dresser != :pulling(hold))
      if display.mannequins.all(mannequin => mannequin.has_head()) { continue }
      for mannequin in display.mannequins {
        if mannequin.spring.phase != :spinning_back { continue }
        hand = hand_at(mannequin.stand.x, mannequin.spring.angle())
        expect pieces_near(next_door(display), (F64(hand.x), F64(hand.y)), hand_and_rim).is_empty()
      }
    }

    // These holds go all the way from one that costs no head to one that snaps the thread.
    if hold == 80 {
      expect display.mannequins.all(mannequin => mannequin.has_head())
    }

    if hold == 330 { expect display.has_dresser_fallen }
  }
}
