// How the master dresser plays each window. It's the evidence that each can be dressed perfectly,
// and it's what "Show me" plays.
import ./display { Pull, is_held_after }
import ./panel { Panel }
import ./session { Session }
import ./venues { Venue, all_venues }

pub fn pulls_for(venue: Venue) -> List<Pull> {
  match venue {
    :shop(:thimble) => [Pull { press: 150, release: 300 }]
    :shop(:jubilee) => [Pull { press: 135, release: 305 }]
    :shop(:rung) => [Pull { press: 195, release: 331 }]
    :shop(:pomfret) => [Pull { press: 650, release: 852 }]
    :shop(:twins) => [Pull { press: 90, release: 262 }]
    :shop(:bridal) => [Pull { press: 52, release: 186 }, Pull { press: 748, release: 918 }]
    :shop(:oompah) => [Pull { press: 60, release: 232 }]
    :shop(:emporium) => [Pull { press: 48, release: 218 }]
    :day(:first) => [Pull { press: 174, release: 311 }]
    :day(:second) => [Pull { press: 137, release: 306 }]
    :day(:third) => [Pull { press: 176, release: 345 }]
    :day(:fourth) => [Pull { press: 138, release: 271 }, Pull { press: 477, release: 642 }]
    :day(:fifth) => [Pull { press: 179, release: 348 }, Pull { press: 965, release: 1098 }]
    :day(:sixth) => [Pull { press: 141, release: 306 }, Pull { press: 481, release: 582 }]
    :day(:seventh) => [Pull { press: 180, release: 313 }, Pull { press: 858, release: 1027 }]
    :day(:eighth) => [
      Pull { press: 147, release: 280 },
      Pull { press: 549, release: 682 },
      Pull { press: 974, release: 1107 },
    ]
    :day(:ninth) => [Pull { press: 182, release: 283 }, Pull { press: 457, release: 654 }]
    :day(:tenth) => [Pull { press: 152, release: 289 }, Pull { press: 890, release: 1027 }]
    :day(:eleventh) => [
      Pull { press: 189, release: 290 },
      Pull { press: 603, release: 736 },
      Pull { press: 998, release: 1163 },
    ]
    :day(:twelfth) => [Pull { press: 156, release: 325 }, Pull { press: 1015, release: 1148 }]
    :day(:thirteenth) => [Pull { press: 178, release: 311 }, Pull { press: 646, release: 779 }]
    :day(:fourteenth) => [Pull { press: 153, release: 318 }, Pull { press: 871, release: 1008 }]
    :day(:fifteenth) => [
      Pull { press: 192, release: 357 },
      Pull { press: 541, release: 642 },
      Pull { press: 804, release: 905 },
    ]
    :day(:sixteenth) => [
      Pull { press: 159, release: 292 },
      Pull { press: 785, release: 950 },
      Pull { press: 1455, release: 1592 },
    ]
  }
}

// The master is judged by the panel, just as a player is.
fn is_perfect_with(venue: Venue, pulls: [Pull]) -> Bool {
  var played = venue.open()
  played.play(pulls)
  played.is_finished() and Panel.of(venue, played).is_perfect()
}

// The compiler plays every window to work this out.
const spoiled_windows = all_venues.count(venue => not is_perfect_with(venue, pulls_for(venue)))

claim spoiled_windows == 0

fn has_triumphed(session: Session) -> Bool {
  session.display.is_finished() and session.panel().is_perfect()
}

// A minute on a 60 Hz screen.
const patience_frames = 3600
const frame_ms = 1000.0 / 60

fn is_shown_perfectly(venue: Venue) -> Bool {
  var session = Session.demonstration(venue)
  for _ in 0..patience_frames {
    session.advance(frame_ms)
    if has_triumphed(session) { return session.venue == venue }
  }

  false
}

fn is_won_by_button(venue: Venue) -> Bool {
  var session = Session(venue)
  for _ in 0..patience_frames {
    is_due = is_held_after(pulls_for(venue), session.display.tick)
    if is_due and not session.button.is_held { session.press() }
    if session.button.is_held and not is_due { _ = session.release() }
    session.advance(frame_ms)
    if session.is_frozen() { return session.venue == venue and has_triumphed(session) }
  }

  false
}

// The compiler watches "Show me" in every window, and then works the button there itself.
const botched_demonstrations = all_venues.count(venue => not is_shown_perfectly(venue))
const unwon_windows = all_venues.count(venue => not is_won_by_button(venue))

claim botched_demonstrations == 0
claim unwon_windows == 0
