// The page's state: the window that's being dressed, and what's open in front of it.
import ./input
import ./noises
import ./saves
import ./session { Session }
import ./speaker
import ./venues { Venue }

pub var session = Session(:shop(:thimble))

// The session changes on every frame, and this keeps what follows from it from doing so too.
pub live current_venue = @session.venue

pub live next_venue = saves.collection.venue_after(@current_venue)

// The window waits while one of these is open in front of it.
pub type Overlay = cathedral | day_list

pub var overlay: Overlay? = none

// Frames and events are timed by the same clock.
var last_frame_ms = 0.0

// input.stet decides when the button goes down and up, and calls these three.
pub fn press(at_ms: F64) { @session.press(after_ms: at_ms - @last_frame_ms) }

pub fn release(at_ms: F64) {
  if @session.release(after_ms: at_ms - @last_frame_ms) { move_on() }
}

// This is never a tap, and so it doesn't leave a panel.
pub fn cancel_press() { _ = @session.release() }

// The street and the Sale each end at the cathedral, and then the other begins.
fn move_on() {
  is_last = @session.venue.leads_to_cathedral()
  visit(@next_venue)
  if is_last { open(:cathedral) }
}

pub fn open(chosen: Overlay) {
  input.interrupt(:looked_away)
  @overlay = chosen
}

pub fn close_overlay() { @overlay = none }

fn begin(take session: Session) {
  input.interrupt(:new_window)
  @session = session
}

pub fn visit(venue: Venue) { begin(Session(venue)) }

pub fn start_again() { visit(@session.venue) }

pub fn demonstrate() {
  speaker.wake()
  begin(Session.demonstration(@session.venue))
}

pub fn start_clock(now_ms: F64) { @last_frame_ms = now_ms }

pub fn advance_to(now_ms: F64) {
  elapsed_ms = now_ms - @last_frame_ms
  @last_frame_ms = now_ms
  if @overlay is not none { return }
  before = copy @session
  @session.advance(elapsed_ms)
  input.interrupt(:frame(now_ms))
  play_noises(before, @session)
  save_new_panel(before, @session)
}

fn play_noises(before: Session, after: Session) {
  for noise in noises.between(before, after) { speaker.play(noise) }
}

fn save_new_panel(before: Session, after: Session) {
  if after.has_earned_panel() and not before.has_earned_panel() { saves.keep(after.panel()) }
}
