// Everything that starts or ends a hold of the one button: keys, pointers and bare clicks, and
// whatever cuts them short.
import browser
import ./game
import ./speaker

type Holder = key(Text) | pointer(Int) | bare_click

// The button stays down until the last key or finger has left it.
var holders = Set<Holder>()

pub live is_held = game.session.button.is_held or not @holders.is_empty()

fn hold(holder: Holder, at_ms: F64) {
  speaker.wake()
  if @holders.is_empty() { game.press(at_ms) }
  @holders.add(holder)
}

fn let_go(holder: Holder, at_ms: F64) {
  if not @holders.has(holder) { return }

  // On a touch screen, the browser allows sound only once the finger lifts.
  speaker.wake()
  @holders.swap_remove(holder)
  if @holders.is_empty() { game.release(at_ms) }
}

// A bare click has no length, so one begins a pull and the next ends it. Any other is a tap.
fn bare_click(at_ms: F64) {
  if @holders.has(:bare_click) {
    let_go(:bare_click, at_ms)
  } else if game.session.stage == :dressing and game.session.display.dresser == :ready {
    // A key that's still down from an earlier window would keep the press from counting.
    if not game.session.button.is_held { @holders = Set<Holder>() }
    hold(:bare_click, at_ms)
  } else {
    hold(:bare_click, at_ms)
    let_go(:bare_click, at_ms)
  }
}

// What can end a hold without the player's letting go. Looking away is leaving the tab, or opening
// the Cathedral or the list of days.
pub type Interruption = looked_away | new_window | frame(at_ms: F64)

// Looking away ends every hold. A bare click's also ends once its pull is over, since it has no key
// or finger to lift.
pub fn interrupt(interruption: Interruption) {
  match interruption {
    :looked_away => {
      @holders = Set<Holder>()
      game.cancel_press()
    }
    :new_window => @holders.swap_remove(:bare_click)
    :frame(at_ms) => {
      has_snapped = game.session.display.dresser is :fallen(_)
      if has_snapped or game.session.stage is :skipping | :setting(_) | :on_panel(_) {
        let_go(:bare_click, at_ms)
      }
    }
  }
}

// A key that's let go in another window is never reported.
task let_go_on_leaving {
  loop {
    await Window.wait_for(["blur", "visibilitychange"])
    interrupt(:looked_away)
  }
}

// This ignores every key but `key`.
pub fn key_down(event: KeyEvent, key: Str) {
  if event.key != key { return }
  event.prevent_default()
  Window.focus("pull")
  if not event.repeat { hold(:key(key), event.time_stamp) }
}

pub fn key_up(event: KeyEvent) {
  if event.key == " " and game.overlay is none { event.prevent_default() }
  let_go(:key(event.key), event.time_stamp)
}

// A dialog's button gets the focus as it opens, when a key may still be down.
pub fn ignore_held_key(event: KeyEvent) {
  if event.repeat and event.key is " " | "Enter" { event.prevent_default() }
}

// A finger or a pen counts as the left button.
pub fn pointer_down(event: PointerEvent) {
  if event.button == 0 { hold(:pointer(event.id), event.time_stamp) }
}

pub fn pointer_up(event: PointerEvent) { let_go(:pointer(event.id), event.time_stamp) }

// Once a finger has lifted, the browser clicks on whatever is then under it. That mustn't be
// something that has only just opened.
pub fn touch_end(event: BasicEvent) {
  if game.overlay is not none { event.prevent_default() }
}

// A pointer's own click has already counted, as it went down and up. A key's is prevented.
pub fn click(event: PointerEvent) {
  is_from_pointer = event.click_count > 0 and browser.event_of(event.handle)?.is_trusted == true
  if is_from_pointer or game.overlay is not none { return }

  // A script's click may or may not bubble, so both the button and the window listen for it.
  event.stop_propagation()
  bare_click(event.time_stamp)
}
