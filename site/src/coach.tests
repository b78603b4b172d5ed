import ./sale { Day }
import ./venues { Venue, all_venues }

fn obey(edit session: Session, words: Str, slowness: Int) {
  while caption(session) != words {
    expect session.display.tick < 2000
    session.advance(1000.0 / 60)
  }

  for _ in 0..slowness { session.advance(1000.0 / 60) }
}

test "doing as the coach says dresses the window, even half a second late" {
  var session = Session(:shop(:thimble))
  obey(edit session, "Now! Press, and keep holding.", each(0, 15, 30))
  session.press()
  obey(edit session, "Let go!", each(0, 15, 30))
  _ = session.release()
  obey(edit session, "Perfectly dressed, and all the snow has melted.", 0)
}

test "the coach warns of the head as soon as the pull has gone too far" {
  var session = Session(:shop(:thimble))
  session.press()
  obey(edit session, "Too far! Mind the head!", 0)
  expect 1520 < session.display.mannequins[0].spring.wound <= 1525
}

fn wait_frames(edit session: Session, frames: Int) {
  for _ in 0..frames { session.advance(1000.0 / 60) }
}

fn just_finished(venue: Venue) -> Session {
  var session = Session(venue)
  session.press()
  while not session.display.is_finished() { wait_frames(edit session, 1) }
  _ = session.release()
  session
}

fn does_hold_start_again(take session: Session) -> Bool {
  session.press()
  wait_frames(edit session, 60)
  session.display.dresser == :ready
}

test "a hold tries again as soon as the button says that it will" {
  var session = just_finished(:shop(:rung))
  while button_words(session, :day(:first)).1 != "or hold to try again" {
    wait_frames(edit session, 1)
  }

  expect does_hold_start_again(session)
}

test "on every frame after a window is finished, the button does just what it says" {
  var session = just_finished(each(Venue.shop(:thimble), Venue.shop(:emporium)))
  for _ in 0..240 {
    (label, hint) = button_words(session, :day(:first))
    var tapped = copy session
    tapped.press()
    wait_frames(edit tapped, 6)
    expect tapped.release() == label.starts_with("Tap for")
    if hint == "or hold to try again" { expect session.is_frozen() }
    expect does_hold_start_again(session) == session.is_frozen()
    wait_frames(edit session, 1)
  }

  expect button_words(session, :day(:first)).1 == "or hold to try again"
}

test "the button says to pull for just as long as there's a pull to come" {
  set_time_limit(120s)

  // The shortest of these holds only just winds anything, and the longest snaps the thread.
  (venue, hold) = (all_venues[each(0..all_venues.size)], each(13, 20, 170, 400))
  var session = Session(venue), labels = List<Text>(), frames_with_work = 0
  while session.stage is not :on_panel(_) {
    if session.display.dresser == :ready { session.press() }
    if session.display.dresser == :pulling(hold) { _ = session.release() }
    labels.push(button_words(session, :day(:first)).0)
    if session.display.dresser is :pulling(_) { frames_with_work = labels.size }
    wait_frames(edit session, 1)
  }

  for frame, label in labels {
    expect (label == "Hold to pull") == (frame < frames_with_work)
  }
}

test "a day has its own hint, and not its shop's lesson" {
  day = Day.all[each(0..Day.all.size)]
  expect caption(Session(:day(day))) == day.hint
}
