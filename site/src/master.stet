// How the master dresser plays each window. It's the evidence that each can be dressed perfectly,
// and it's what "Show me" plays.
import ./display { Pull, is_held_after }
import ./panel { Panel }
import ./session { Session }
import ./shops { Shop }

pub fn pulls_for(shop: Shop) -> List<Pull> {
  match shop {
    :thimble => [Pull { press: 150, release: 300 }]
    :jubilee => [Pull { press: 135, release: 305 }]
    :rung => [Pull { press: 195, release: 331 }]
    :pomfret => [Pull { press: 650, release: 852 }]
    :twins => [Pull { press: 90, release: 262 }]
    :bridal => [Pull { press: 52, release: 186 }, Pull { press: 748, release: 918 }]
    :oompah => [Pull { press: 60, release: 232 }]
    :emporium => [Pull { press: 48, release: 218 }]
  }
}

// The master is judged by the panel, just as a player is.
fn is_perfect_with(shop: Shop, pulls: [Pull]) -> Bool {
  var played = shop.open()
  played.play(pulls)
  played.is_finished() and Panel.of(shop, played).is_perfect()
}

// The compiler plays every window to work this out.
const spoiled_windows = Shop.all.count(shop => not is_perfect_with(shop, pulls_for(shop)))

claim spoiled_windows == 0

fn has_triumphed(session: Session) -> Bool {
  session.display.is_finished() and session.panel().is_perfect()
}

// Half a minute on a 60 Hz screen.
const patience_frames = 1800
const frame_ms = 1000.0 / 60

fn is_shown_perfectly(shop: Shop) -> Bool {
  var session = Session.demonstration(shop)
  for _ in 0..patience_frames {
    session.advance(frame_ms)
    if has_triumphed(session) { return session.shop == shop }
  }

  false
}

fn is_won_by_button(shop: Shop) -> Bool {
  var session = Session(shop)
  for _ in 0..patience_frames {
    is_due = is_held_after(pulls_for(shop), session.display.tick)
    if is_due and not session.button.is_held { session.press() }
    if session.button.is_held and not is_due { _ = session.release() }
    session.advance(frame_ms)
    if session.is_frozen() { return session.shop == shop and has_triumphed(session) }
  }

  false
}

// The compiler watches "Show me" in every shop, and then works the button there itself.
const botched_demonstrations = Shop.all.count(shop => not is_shown_perfectly(shop))
const unwon_windows = Shop.all.count(shop => not is_won_by_button(shop))

claim botched_demonstrations == 0
claim unwon_windows == 0
