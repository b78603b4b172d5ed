// The page's state: the window that's being dressed, and the button.
import ./noises
import ./saves
import ./session { Session }
import ./speaker
import ./venues { Venue }

pub type Holder = key(Text) | pointer(Int) | bare_click

pub var session = Session(:shop(:thimble))

// The session changes on every frame, and this keeps what follows from it from doing so too.
pub live current_venue = @session.venue

pub live next_venue = saves.collection.venue_after(@current_venue)

// The window waits while one of these is open in front of it.
pub type Overlay = cathedral | day_list

pub var overlay: Overlay? = none

// The button stays down until the last key or finger has left it.
var holders = Set<Holder>()

pub live is_held = @session.button.is_held or not @holders.is_empty()

// Frames and events are timed by the same clock.
var last_frame_ms = 0.0

pub fn hold(holder: Holder, at_ms: F64) {
  speaker.wake()
  if @holders.is_empty() { @session.press(after_ms: at_ms - @last_frame_ms) }
  @holders.add(holder)
}

pub fn let_go(holder: Holder, at_ms: F64) {
  if not @holders.has(holder) { return }

  // On a touch screen, the browser allows sound only once the finger lifts.
  speaker.wake()
  @holders.swap_remove(holder)
  if @holders.is_empty() and @session.release(after_ms: at_ms - @last_frame_ms) { move_on() }
}

// A bare click has no length, so one begins a pull and the next ends it. Any other is a tap.
pub fn bare_click(at_ms: F64) {
  if @holders.has(:bare_click) {
    let_go(:bare_click, at_ms)
  } else if @session.display.dresser == :ready and @session.stage == :dressing {
    // A key that's still down from an earlier window would keep the press from counting.
    if not @session.button.is_held { @holders = Set<Holder>() }
    hold(:bare_click, at_ms)
  } else {
    hold(:bare_click, at_ms)
    let_go(:bare_click, at_ms)
  }
}

// A key that's let go in another window is never reported.
task let_go_on_leaving {
  loop {
    await Window.wait_for(["blur", "visibilitychange"])
    drop_everything()
  }
}

fn drop_everything() {
  @holders = Set<Holder>()
  _ = @session.release()
}

// The street and the Sale each end at the cathedral, and then the other begins.
fn move_on() {
  is_last = @session.venue.leads_to_cathedral()
  visit(@next_venue)
  if is_last { open(:cathedral) }
}

pub fn open(chosen: Overlay) {
  drop_everything()
  @overlay = chosen
}

pub fn close_overlay() { @overlay = none }

fn begin(take session: Session) {
  @holders.swap_remove(:bare_click)
  @session = session
}

pub fn visit(venue: Venue) { begin(Session(venue)) }

pub fn start_again() { visit(@session.venue) }

pub fn demonstrate() {
  speaker.wake()
  begin(Session.demonstration(@session.venue))
}

pub fn start_clock(now_ms: F64) { @last_frame_ms = now_ms }

pub fn advance_to(now_ms: F64) {
  elapsed_ms = now_ms - @last_frame_ms
  @last_frame_ms = now_ms
  if @overlay is not none { return }
  before = copy @session
  @session.advance(elapsed_ms)
  if @session.display.dresser is :fallen(_)
      or @session.stage is :skipping | :setting(_) | :on_panel(_) {
    let_go(:bare_click, now_ms)
  }

  for noise in noises.between(before, @session) { speaker.play(noise) }
  if @session.has_earned_panel() and not before.has_earned_panel() { saves.keep(@session.panel()) }
}
