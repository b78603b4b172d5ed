import ./by_hand { Press, before_each_pull, presses }
import ./display { Pull }
import ./master
import ./shops { Shop }
import ./venues { Venue, all_venues }

// Each hold is from one time to another, in hundredths of a second.
fn advice_after(venue: Venue, holds: [(Int, Int)]) -> Text? {
  var display = venue.open()
  display.play(holds.map(((from, to)) => Pull { press: from * 6 / 10, release: to * 6 / 10 }))
  advice(display)
}

test "a press can be late or early, and so can a release" {
  expect advice_after(:shop(:thimble), [(500, 750)]) == "You pressed 1.4 s too late."
  expect advice_after(:shop(:thimble), [(800, 1050)]) == "You pressed 2.5 s too early."
  expect advice_after(:shop(:thimble), [(340, 600)]) == "You let go 0.3 s too late."
  expect advice_after(:shop(:thimble), [(250, 350)]) == "You let go 1.0 s too early."
}

test "a snap counts as letting go, and a perfect window gets no advice" {
  expect advice_after(:shop(:thimble), [(295, 9000)]) == "You let go 1.7 s too late."
  expect advice_after(:shop(:thimble), [(250, 500)]) is none
}

test "no press counts from before the window opened" {
  expect advice_after(:shop(:pomfret), [(100, 450)]) == "You pressed 9.2 s too early."
}

test "of two pulls, it names the first that spoiled a mannequin" {
  expect advice_after(:shop(:bridal), [(90, 310), (725, 1000)])
    == "On pull 2, you pressed 4.9 s too early."
  expect advice_after(:shop(:bridal), [(90, 200), (725, 1000)])
    == "On pull 1, you let go 0.9 s too early."
}

test "a tap isn't a pull, and doesn't change when the dresser was ready" {
  expect advice_after(:shop(:thimble), [(450, 460), (500, 750)]) == "You pressed 1.4 s too late."
  expect advice_after(:shop(:bridal), [(10, 20), (90, 310), (700, 710), (725, 1000)])
    == "On pull 2, you pressed 4.9 s too early."
}

test "a button that's already down counts as pressed when the pull begins" {
  var held = Shop.bridal.open(), prompt = copy before_each_pull(:shop(:bridal))[1]
  held.play([master.pulls_for(:shop(:bridal))[0], Pull { press: 200, release: 500 }])
  prompt.play([Pull { press: prompt.tick, release: 500 }])
  expect advice(held) == advice(prompt) and advice(held) is not none
}

// Measures from `tick` to the nearest of `targets`. Returns the words, and where they lead.
fn measured(tick: Int, targets: [Int]) -> (Text, Int) {
  nearest = targets.min_by(target => ((target - tick).abs(), -target)) else panic("no target")
  tenths = ((nearest - tick).abs() + 5) / 6
  seconds = (F64(tenths) / 10).to_fixed(1)
  if nearest < tick { return ("{seconds} s too late.", tick - 6 * tenths) }
  ("{seconds} s too early.", tick + 6 * tenths)
}

// The words after "you", by the rule under "Advice" in README.md. It also checks that doing as they
// say works.
fn advice_by_hand(all: [Press], press: Press, release: Int) -> Text {
  if press.is_good {
    (words, moved) = measured(release, press.greens)
    expect press.greens.has(moved)
    return "let go {words}"
  }

  good = all.filter_map(other => if other.is_good { some(other.tick) } else { none })
  (words, moved) = measured(press.tick, good)
  expect good.has(max(moved, all[0].tick))
  "pressed {words}"
}

test "for every press of every pull, the advice is what playing it out finds, and is true" {
  set_time_limit(120s)
  venue = all_venues[each(0..all_venues.size)]
  starts = before_each_pull(venue)
  for index, start in starts {
    who = if starts.size == 1 { "You" } else { "On pull {index + 1}, you" }
    row_end = starts.get(index + 1)?.current else start.mannequins.size
    all = presses(start, 2160)
    var waiting = copy start
    for press in all[..1080] {
      // Over the presses, these holds go from the least that winds anything to a snap.
      for hold in 13 + press.tick * 7 % 110..343 by 110 {
        var display = copy waiting
        while display.tick < press.tick + hold and not display.has_dresser_fallen {
          display.step(true)
        }

        release = display.tick
        display.play([Pull { press: release + 1, release: 6000 }])
        if display.outfits()[..row_end].all(outfit => outfit.is_perfect()) {
          expect advice(display)?.starts_with(who) != true
        } else {
          expect advice(display) == "{who} {advice_by_hand(all, press, release)}"
        }
      }

      waiting.step(false)
    }
  }
}
