import ./by_hand { before_each_pull, presses }
import ./helpers { hazards }
import ./props { Kind }
import ./venues { Venue, all_venues }

// Plays a window to its end, with holds of one length, of which the first begins at `press`.
fn played(take display: Display, press: Int, hold: Int) -> Display {
  while not display.is_finished() {
    display.step(display.tick >= press and display.dresser != :pulling(hold))
  }

  display
}

// How many mannequins each pull spins.
fn grouping(display: Display) -> List<Int> {
  firsts = played(display, 0, 150).past_pulls.map(past => past.index) + [display.mannequins.size]
  List.filled_by(firsts.size - 1, pull => firsts[pull + 1] - firsts[pull])
}

test "the eight shops host the days in order, twice over" {
  expect Day.all.map(day => day.host()) == Shop.all[..] + Shop.all
  expect (Day.first.number(), Day.sixteenth.number()) == (1, 16)
}

test "no two windows have the same sign, or the same hint" {
  expect Set.of(Day.all.map(day => day.sign) + Shop.all.map(shop => shop.sign)).size == 24
  expect Set.of(Day.all.map(day => day.hint) + Shop.all.map(shop => shop.hint)).size == 24
}

test "no two windows have both the same grouping and the same kinds of prop" {
  layouts = all_venues.map(venue => {
    (grouping(venue.open()).sorted(), Kind.all.filter(kind => hazards(venue).has(kind)))
  })

  expect Set.of(layouts).size == 24
}

test "every day has two props to avoid besides the partner, and each can be caught" {
  venue = Venue.day(Day.all[each(0..Day.all.size)])
  var missing = hazards(venue)
  expect Set.of(missing.filter(kind => kind != :partner)).size >= 2
  for press in 0..540 by 10 {
    outfits = played(venue.open(), press, 150).outfits()
    missing.retain(kind => outfits.all(outfit => not outfit.accidents.has(kind)))
  }

  expect missing == []
}

test "from Day 5 it takes two pulls or more, often with a row, and sometimes three" {
  groupings = Day.all.map(day => grouping(day.open()))
  expect groupings[4..].all(rows => rows.size >= 2)
  expect groupings.count(rows => rows.size >= 2 and rows.any(size => size >= 2)) >= 4
  expect groupings.count(rows => rows.size == 3) >= 3
}

fn longest_green(take display: Display, stand: Stand) -> Int {
  var longest = 0, ticks = 0
  for _ in 0..2160 {
    display.step(false)
    ticks = if display.ring(stand) == :green { ticks + 1 } else { 0 }
    longest = max(longest, ticks)
  }

  longest
}

test "from Day 13, some pull's ring is never green for over 0.6 s at a time" {
  window = Day.all[each(12..16)].open()
  stands = played(window, 0, 150).past_pulls.map(past => window.mannequins[past.index].stand)
  expect stands.any(stand => longest_green(window, stand) <= 36)
}

// The first and last tick of each stretch of good presses, in the next 27 seconds.
fn stretches(waiting: Display) -> List<(Int, Int)> {
  var found = List<(Int, Int)>()
  for press in presses(waiting, 1620) {
    if not press.is_good { continue }
    if found.last()?.1 != press.tick - 1 { found.push((press.tick, press.tick)) }
    found[found.size - 1].1 = press.tick
  }

  // The last may have been cut short by the end of the search.
  found.filter(stretch => stretch.1 < waiting.tick + 1619)
}

test "good presses come in stretches of half a second, every 9 s, and first at 1 to 4 s" {
  set_time_limit(120s)
  for index, waiting in before_each_pull(:day(Day.all[each(0..Day.all.size)])) {
    found = stretches(waiting)
    expect found.size >= 2
    if index == 0 { expect 60 <= found[0].0 <= 240 }
    var previous = waiting.tick
    for (first, last) in found {
      expect last - first >= 30 and first - previous <= 540
      previous = first
    }
  }
}

// The ticks of a lap of 18 seconds at which any perfect pull, however lucky, can leave the dresser
// ready for the next.
fn arrivals(take waiting: Display) -> Set<Int> {
  var found = Set<Int>()
  stand = waiting.mannequins[waiting.current].stand
  for _ in 0..1080 {
    var held = copy waiting
    waiting.step(false)
    loop {
      held.step(true)
      wound = held.mannequins[held.current].spring.wound
      if wound > stand.limit { break }

      // The silk has to be caught in the first two turns, so it can't start from far away.
      if wound < stand.wool or (held.props[0].center(held.tick).x - stand.x).abs() > 400 {
        continue
      }

      var let_go = copy held
      while let_go.dresser != :ready and not has_accident(let_go) { let_go.step(false) }
      if let_go.dresser == :ready
          and let_go.outfits()[..let_go.current].all(outfit => outfit.is_perfect()) {
        found.add(let_go.tick % 1080)
      }
    }
  }

  found
}

fn has_accident(display: Display) -> Bool {
  display.mannequins.any(
    mannequin => mannequin.catches.any(caught => caught.prop.kind.is_accident())
  )
}

test "the dresser never arrives with less than half a second of a stretch left" {
  set_time_limit(120s)
  starts = before_each_pull(:day(Day.all[each(0..Day.all.size)]))
  for next in 1..starts.size {
    ends = stretches(starts[next]).map(stretch => stretch.1)
    ticks = arrivals(starts[next - 1])
    expect not ticks.is_empty()
    for tick in ticks { expect ends.all(last => (last - tick).floor_mod(1080) >= 30) }
  }
}
