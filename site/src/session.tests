import ./art/frame { layers }
import ./coach
import ./noises
import ./props { Kind }
import ./score
import ./venues { all_venues }

test "a second is sixty ticks on any screen" {
  rate = each(5, 30, 60, 144)
  var session = Session(:shop(:thimble))
  for _ in 0..rate { session.advance(1000 / F64(rate)) }
  expect session.display.tick == 60
}

test "a tab that was hidden for a minute doesn't race to catch up" {
  var session = Session(:shop(:thimble))
  session.advance(60000)
  expect session.display.tick == 15
}

test "every catch gets a frame of its own, however uneven the frames are" (gaps: List<u8>) {
  var session = Session(:shop(:emporium)), shown = 0, frame = 0
  session.press()
  while not session.display.is_finished() {
    before = session.display.tick
    session.advance(F64(gaps.get(frame) else 200))
    frame += 1
    if session.display.tick > before { shown += session.display.fresh_catches().size }
  }

  expect shown >= 3
  expect shown == session.display.mannequins.sum(mannequin => mannequin.catches.size)
}

fn run(edit session: Session, seconds: Int) {
  for _ in 0..seconds * 10 { session.advance(100) }
}

// The button is still down from the pull.
fn on_the_panel() -> Session {
  var session = Session(:shop(:rung))
  session.press()
  run(edit session, 15)
  session
}

test "a press that's left over from the pull doesn't dismiss the panel" {
  var session = on_the_panel()
  expect session.is_frozen()
  expect not session.release()
}

test "a tap while the panel is still appearing doesn't dismiss it" {
  var session = Session(:shop(:rung))
  session.press()
  while not session.is_frozen() { session.advance(17) }
  _ = session.release()
  session.press()
  expect not session.release()
}

test "a tap on the panel moves on, even if it's shorter than a frame" {
  var session = on_the_panel()
  _ = session.release()
  session.press()
  expect session.release()
}

test "a hold on the panel starts again, and doesn't go on to pull" {
  var session = on_the_panel()
  _ = session.release()
  session.press()
  run(edit session, 3)
  expect (session.venue, session.display.dresser) == (:shop(:rung), :ready)
  expect not session.release()
}

test "Show me dresses every window perfectly on any screen, and then hands it back" {
  (venue, frame_ms) = (all_venues[each(0..all_venues.size)], each(7.0, 33.0, 250.0))
  var session = Session.demonstration(venue), last = Session(venue)
  while session.stage == :demonstrating {
    expect session.display.tick < 2000
    last = session
    session.advance(frame_ms)
  }

  expect last.display.is_finished() and last.panel().candles() == 3
  expect last.snow.thaw() == 1
  expect (session.venue, session.display.dresser) == (venue, :ready)
}

test "the snow goes from in front of the mannequin that's dressed, and stays for the other" {
  var session = Session.demonstration(:shop(:bridal))
  run(edit session, 10)
  expect session.snow.drifts == [0, 0, 0, 0, 0, 0, 50, 50, 50, 50, 50, 50]
}

test "the picture holds for a twentieth of a second on a catch, and a quarter on an accident" {
  var session = Session(:shop(:emporium)), holds = Set<(Bool, Int)>()
  session.press()
  while not session.display.is_finished() {
    (tick, fresh) = (session.display.tick, session.display.fresh_catches())
    var frames = 0
    while session.display.tick == tick {
      session.advance(1000.0 / 60)
      frames += 1
    }

    for caught in fresh { holds.add((caught.prop.kind.is_accident(), frames - 1)) }
  }

  expect holds == Set.of([(false, 3), (true, 16)])
}

type Spells = List<u8> where 4 <= it.size <= 10

test "any session has a picture, a caption and a sound for each noise" (
  venue: Venue,
  spells: Spells,
) {
  set_time_limit(120s)
  var session = Session(venue)
  for spell, length in spells {
    if spell % 2 == 1 { session.press() } else { _ = session.release() }
    for _ in 0..length % 32 {
      before = copy session
      session.advance(200)
      expect noises.between(before, session).all(noise => not score.tones(noise).is_empty())
    }

    expect not coach.caption(session).is_blank()
    for layer in layers(session.display, session.snow) {
      :moving(glass) = layer else continue
      expect glass.pieces.all(
        piece => piece.outline.size > 1 and piece.outline.all(((x, y)) => (x + y).is_finite())
      )
    }
  }
}

// Plays as a browser does, which reports each press and release before the frame that follows it.
// The button goes down and up by turns at `flips`, in milliseconds from the start.
fn play_frame(edit session: Session, flips: [F64], last_frame: F64, gap: F64) {
  for index, at in flips {
    if not (last_frame <= at < last_frame + gap) { continue }
    after_ms = at - last_frame
    if index % 2 == 0 {
      session.press(after_ms: after_ms)
    } else {
      _ = session.release(after_ms: after_ms)
    }
  }

  session.advance(gap)
}

fn played_in_frames(venue: Venue, flips: [F64], gaps: [F64]) -> Session {
  var session = Session(venue), last_frame = 0.0
  for gap in gaps {
    play_frame(edit session, flips, last_frame, gap)
    if session.display.is_finished() { break }
    last_frame += gap
  }

  session
}

test "a quick tap at the end of a stall only takes up the slack" {
  session = played_in_frames(:shop(:thimble), [350, 450], [400, 17, 17, 17, 17])
  expect session.display.mannequins[0].spring.wound == 0
}

test "a tap at each end of a long stall is still two taps" {
  session = played_in_frames(:shop(:thimble), [0, 190, 810, 1000], [180, 640, 200])
  expect session.display.mannequins[0].spring.wound == 0
}

test "a press waits for its time, if the frame after it has an earlier one" {
  var session = Session(:shop(:thimble))
  session.press(after_ms: 200)
  for gap in [16.0, 234.0] { session.advance(gap) }
  expect session.display.dresser == :pulling(3)
}

type Gap = Int where 4 <= it <= 250

test "a mannequin is spun by when the button was held, wherever the frames fall" (
  venue: Venue,
  spells: Spells,
  gaps: List<Gap>,
  usual_gap: Gap,
) {
  var model = venue.open(), flips = List<F64>()
  for spell, ticks in spells {
    for _ in 0..ticks { model.step(spell % 2 == 1) }
    flips.push(F64(model.tick) * 1000 / 60)
  }

  for _ in 0..600 { model.step(spells.size % 2 == 1) }
  frames = gaps + List.filled(60_000 / usual_gap, usual_gap)
  session = played_in_frames(venue, flips, frames.map(gap => F64(gap)))
  expect session.display.mannequins[0] == model.mannequins[0]
}

fn tap(edit session: Session, after_ms: F64 = 0) {
  session.press(after_ms: after_ms)
  expect not session.release(after_ms: after_ms)
}

// Makes each pull after `wait` ticks, and holds it for `hold` or until it snaps.
fn after_last_pull(venue: Venue, wait: Int, hold: Int) -> Session {
  var session = Session(venue)
  while session.display.has_pull_left() {
    if session.display.dresser == :ready {
      for _ in 0..wait { session.advance(tick_ms) }
      session.press()
      for _ in 0..hold { session.advance(tick_ms) }
      _ = session.release()
    }

    session.advance(tick_ms)
  }

  session
}

// Every frame on the way has to show a catch, since a skip passes over all else.
fn skip(edit session: Session) {
  tap(edit session)
  session.advance(tick_ms)
  while not session.is_frozen() {
    expect not session.display.fresh_catches().is_empty()
    expect coach.button_words(session, session.venue)
      == ("No pull is left", "Skipping to the panel")
    session.advance(tick_ms)
  }
}

type Wait = Int where 0 <= it < 540
type Hold = Int where 13 <= it <= 330

test "a tap at any time after the last pull gives just the window that waiting would have" (
  venue: Venue,
  wait: Wait,
  hold: Hold,
) {
  set_time_limit(120s)
  var waited = after_last_pull(venue, wait, hold), skipped = List<Session>(), frame = 0
  while not waited.is_frozen() {
    if frame % 13 == wait % 13 {
      var tapped = copy waited
      skip(edit tapped)
      skipped.push(tapped)
    }

    waited.advance(tick_ms)
    frame += 1
  }

  for tapped in skipped {
    expect tapped.frozen_for() == 0
    expect (tapped.display, tapped.snow) == (waited.display, waited.snow)
    expect (tapped.panel(), coach.caption(tapped)) == (waited.panel(), coach.caption(waited))
  }
}

test "a tap skips just when no pull is left and the button says so, even in a catch's pause" {
  set_time_limit(120s)
  venue = all_venues[each(0..all_venues.size)]
  var session = Session(venue), skips = List<Bool>(), frames_with_work = 0
  while session.frozen_for() is none and session.lingered < 5 {
    var tapped = copy session
    tap(edit tapped)
    tapped.advance(tick_ms)
    has_skipped = tapped.stage is :skipping | :setting(0)
    skips.push(has_skipped)
    expect has_skipped == (coach.button_words(session, venue).1 == "Tap to skip")
    if session.display.dresser is :pulling(_) { frames_with_work = skips.size }
    if session.display.dresser == :ready { session.press() }
    if session.display.dresser == :pulling(170) { _ = session.release() }
    session.advance(tick_ms)
  }

  for frame, has_skipped in skips { expect has_skipped == (frame >= frames_with_work) }
}

test "the glass takes its usual time to set after a skip" {
  var session = after_last_pull(:shop(:emporium), 0, 170)
  skip(edit session)
  for _ in 0..44 { session.advance(tick_ms) }
  expect session.stage is :setting(_)
  session.advance(tick_ms)
  expect session.stage is :on_panel(_)
}

test "the press that skips neither tries again nor goes on, however long it's held" {
  var session = after_last_pull(:shop(:rung), 0, 100)
  session.press()
  run(edit session, each(1, 30))
  expect session.stage is :on_panel(_) and not session.release()
  session.press()
  expect session.release()
}

test "a button that's still down from a snapped thread doesn't skip" {
  var session = Session(:shop(:thimble))
  session.press()
  while session.display.has_pull_left() { session.advance(tick_ms) }
  if each(false, true) { session.press() }
  run(edit session, 1)
  expect session.display.has_dresser_fallen and not session.display.is_finished()
  _ = session.release()
  run(edit session, 1)
  expect session.stage == :waiting
}

test "a press counts from its own moment, even in the same frame as the last pull's end" {
  // The stall is played in a quarter of the time, so its pull is a short one.
  (gaps, flips): (List<F64>, List<F64>) = each(
    ([250.0, 250.0], [0.0, 300.0, 350.0, 350.0]),
    ([250.0, 1000.0], [0.0, 450.0, 650.0, 700.0]),
  )
  skipped = played_in_frames(:shop(:thimble), flips, gaps)
  var waited = played_in_frames(:shop(:thimble), flips[..2], gaps)
  expect skipped.is_frozen() and not waited.is_frozen()
  run(edit waited, 5)
  expect skipped.display == waited.display
}

test "a press from before the last pull's end isn't saved up to skip with" {
  // The button bounces between two ticks, and is then let go in the same frame.
  session = played_in_frames(:shop(:thimble), [0, 302, 304, 400], [250, 250, 250])
  expect not session.display.has_pull_left() and session.stage == :waiting
}

// A catch that's in the picture: which mannequin made it, of what, and for how many frames.
type Sight { index: Int, kind: Kind, frames: Int }

// Adds what this frame shows. `before` is the tick of the frame before it.
fn look(edit seen: List<Sight>, before: Int, display: Display) {
  var fresh = List<Sight>()
  for index, mannequin in display.mannequins {
    for caught in mannequin.catches.filter(caught => caught.tick == display.tick) {
      fresh.push(Sight { index, kind: caught.prop.kind, frames: 1 })
    }
  }

  if display.tick > before {
    seen.append(fresh)
  } else {
    for at in seen.size - fresh.size..seen.size { seen[at].frames += 1 }
  }
}

fn watched(venue: Venue, flips: [F64], rate: Int, until_ms: Int) -> (Session, List<Sight>) {
  var session = Session(venue), seen = List<Sight>(), last_frame = 0.0
  gap = 1000 / F64(rate)
  for _ in 0..until_ms * rate / 1000 {
    before = session.display.tick
    play_frame(edit session, flips, last_frame, gap)
    look(edit seen, before, session.display)
    last_frame += gap
  }

  (session, seen)
}

test "a skip shows the hand on the thread, and then on the tuba for a quarter of a second" {
  (session, seen) = watched(:shop(:oompah), [2500, 5300, 5700, 5700], 60, 6500)
  expect seen == [
    Sight { index: 0, kind: :thread, frames: 4 },
    Sight { index: 1, kind: :thread, frames: 4 },
    Sight { index: 2, kind: :tuba, frames: 17 },
  ]
  expect session.is_frozen()
  expect coach.caption(session)
    == "You wound on the tuba. No silk went on. You pressed 0.7 s too late."
}

fn expect_seven_catches(seen: [Sight], frames: Int) {
  expect seen.map(sight => "{sight.index} {sight.kind.name}").join(", ")
    == "0 silk, 0 thread, 1 thread, 1 silk, 2 thread, 2 silk, 3 silk"
  expect seen.all(sight => sight.frames == frames)
}

test "a skip shows all seven catches down a row, on a fast screen and on a slow one" {
  (rate, until_ms, frames) = each((60, 4700, 4), (4, 6500, 1))
  (session, seen) = watched(:shop(:emporium), [800, 3600, 3650, 3650], rate, until_ms)
  expect_seven_catches(seen, frames)
  expect session.is_frozen() and session.panel().is_perfect()
}

test "a press during a skip does nothing, however long it's held" {
  var (session, seen) = watched(:shop(:emporium), [800, 3600, 3650, 3650, 3800], 60, 8000)
  expect_seven_catches(seen, 4)
  expect session.stage is :on_panel(_) and not session.release()
}

// Plays on until the glass begins to set, with a tap before each of the frames in `taps`.
fn watch_to_panel(edit session: Session, gap: F64, taps: [Int]) -> List<Sight> {
  var seen = List<Sight>(), frame = 0
  look(edit seen, 0, session.display)
  while not session.is_frozen() {
    if taps.has(frame) { tap(edit session) }
    before = session.display.tick
    session.advance(gap)
    look(edit seen, before, session.display)
    frame += 1
  }

  seen
}

test "taps after the last pull change neither which catches are seen, nor for how long" (
  venue: Venue,
  wait: Wait,
  hold: Hold,
  gap: Gap,
  taps: List<u8>,
) {
  set_time_limit(120s)
  start = after_last_pull(venue, wait, hold)
  frames = taps.map(part => Int(part) * 4 / gap)

  // On a screen that isn't in step with the ticks, a catch can fall either side of a frame.
  for (gap_ms, leeway) in [(tick_ms, 0), (F64(gap), 1 + 8 / gap)] {
    var waited = copy start, skipped = copy start
    wanted = watch_to_panel(edit waited, gap_ms, [])
    seen = watch_to_panel(edit skipped, gap_ms, frames)
    expect (skipped.display, seen.size) == (waited.display, wanted.size)
    for at, sight in seen {
      expect (sight.index, sight.kind) == (wanted[at].index, wanted[at].kind)
      expect (sight.frames - wanted[at].frames).abs() <= leeway
    }
  }
}
