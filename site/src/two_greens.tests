// The promise of the two greens: letting go while the arch and the ring are both green never spoils
// a window that has no mistake so far. These tests read the ring's color from its picture.
import ./art/gauge
import ./art/inspect { count_panes }
import ./art/scene { ring_tint }
import ./art/tints
import ./coach
import ./display { Display }
import ./master
import ./outfit { Outfit }
import ./session { Session }
import ./venues { all_venues }

fn wound(display: Display) -> Int { display.mannequins[display.current].spring.wound }

// What's worn by each mannequin that has been spun, once they've all come to rest.
fn outfits_on_letting_go(take display: Display) -> List<Outfit> {
  while display.mannequins.any(mannequin => mannequin.spring.is_moving()) { display.step(false) }
  display.mannequins.filter(mannequin => mannequin.spring.wound > 0).map(Outfit.worn_by)
}

// Presses at every tick, and lets go at every tick of the arch's green, until the window repeats.
// A perfect pull has to leave `dressed` mannequins done, so that the dresser meets no other ring.
fn check_promise(take waiting: Display, dressed: Int) {
  expect waiting.dresser == :ready
  stand = waiting.mannequins[waiting.current].stand
  var pulls = List<Display>(), wrong_ticks = List<Int>()

  // The first few seconds give the earliest pull time to cross the green.
  for tick in -240..1080 {
    pulls.push(waiting)
    waiting.step(false)
    for edit pull in pulls { pull.step(true) }
    pulls.retain(pull => wound(pull) <= stand.limit)
    if tick < 0 { continue }

    var is_sure = waiting.within_reach(stand) is [:silk] | [:remnant]
    if is_sure {
      endings =
        pulls.filter(pull => wound(pull) >= stand.wool).map(pull => outfits_on_letting_go(pull))
      perfect = endings.filter(outfits => outfits.all(outfit => outfit.is_perfect()))
      expect endings.size > 40 and perfect.all(outfits => outfits.size == dressed)
      is_sure = perfect.size == endings.size
    }

    shown = ring_tint(waiting)
    if (shown == tints.shoot) != is_sure { wrong_ticks.push(waiting.tick % 1080) }
    expect pulls.all(pull => ring_tint(pull) == shown)
  }

  expect wrong_ticks == []
}

test "the dresser's ring is green just when it has only silk, and every green pull ends perfectly" {
  set_time_limit(120s)
  venue = all_venues[each(0..all_venues.size)]
  var display = venue.open()
  for pull in master.pulls_for(venue) {
    waiting = copy display
    display.play([pull], last_tick: pull.release)
    check_promise(waiting, outfits_on_letting_go(display).size)
    while display.dresser is not :ready | :finished { display.step(false) }
  }
}

test "the first shop says to let go just when the arch and the ring are both green" {
  set_time_limit(120s)
  var waiting = Session(:shop(:thimble))
  for _ in 0..540 {
    var session = copy waiting
    session.press()
    for _ in 0..300 {
      session.advance(1000.0 / 60)
      arch = gauge.gauge(session.display.mannequins[0])
      is_arch_green = count_panes(arch, tints.shoot) > 0 and count_panes(arch, tints.ruby) == 0
      expect (coach.caption(session) == "Let go!")
        == (is_arch_green and ring_tint(session.display) == tints.shoot)
    }

    waiting.advance(1000.0 / 60)
  }
}
