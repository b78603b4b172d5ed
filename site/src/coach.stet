// The words under the window.
import ./session { Session }

pub fn caption(session: Session) -> Text {
  if session.is_frozen() { session.panel().account() } else { session.shop.advice }
}

// What the one button does just now, and a hint to go with it.
pub fn button_words(session: Session) -> (Str, Str) {
  if session.is_frozen() { return ("Tap for the next shop", "or hold to try again") }
  ("Hold to pull", "Space, mouse or finger")
}
