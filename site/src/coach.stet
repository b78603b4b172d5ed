// The words under the window. In the first shop they talk the player through it, by playing ahead.
import ./advice { advice }
import ./display { Display, Pull }
import ./session { Session }
import ./venues { Venue }

// About how many ticks a person takes to act on what they read.
const reaction = 18

// A hold that ends in the middle of the first shop's green.
const good_hold = 150

pub fn caption(session: Session) -> Text {
  display = session.display
  if session.stage == :demonstrating { return "The master dresser is showing how it's done." }
  if display.is_finished() {
    account = session.panel().account()
    return if advice(display) is some(sentence) { "{account} {sentence}" } else { account }
  }

  if session.venue == :shop(:thimble) { lesson(display) } else { session.venue.hint() }
}

fn lesson(display: Display) -> Str {
  (now, mannequin) = (display.tick, display.mannequins[0])
  (stand, wound) = (mannequin.stand, mannequin.spring.wound)
  match display.dresser {
    :ready if is_perfect_after(display, Pull { press: now + reaction, release: now + good_hold }) =>
      "Now! Press, and keep holding."
    :ready => "Hold to unravel the sweater, and let go to wind on the silk. Wait for your partner…"
    :pulling(_) if wound > stand.limit => "Too far! Mind the head!"
    :pulling(_) if wound >= stand.wool and display.ring(stand) == :green => "Let go!"
    :pulling(_) => "Hold until the arch and the ring are both green."
    else => "It spins back just as far, and catches whatever its hand touches."
  }
}

fn is_perfect_after(take display: Display, pull: Pull) -> Bool {
  display.play([pull], last_tick: display.tick + 2 * good_hold)
  display.is_perfect()
}

// What the one button does just now, and a hint to go with it.
pub fn button_words(session: Session, next: Venue) -> (Text, Str) {
  match session.stage {
    :dressing => ("Hold to pull", "Space, mouse or finger")
    :waiting => ("No pull is left", "Tap to skip")
    :skipping => ("No pull is left", "Skipping to the panel")
    :setting(_) => ("The glass is setting", "Hold to try again")
    :on_panel(_) => ("Tap for {place_after(session.venue, next)}", "or hold to try again")
    :demonstrating => ("Watch the button", "or tap to take over")
  }
}

fn place_after(venue: Venue, next: Venue) -> Text {
  match next {
    _ if venue.leads_to_cathedral() => "the cathedral"
    :shop(_) => "the next shop"
    :day(day) => "Day {day.number()}"
  }
}
