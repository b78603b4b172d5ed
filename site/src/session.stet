// One attempt at one window, as it unfolds in real time.
import ./button { Button }
import ./display { Display, is_held_after }
import ./master
import ./panel { Panel }
import ./venues { Venue }
import ./snow { Snow }
import ./stage

const tick_ms = 1000.0 / F64(stage.ticks_per_second)

// A longer gap between frames means that the tab was hidden or stalled.
const longest_frame_ms = 250.0

// How many ticks the picture holds still for, when something is caught.
const catch_pause = 3
const accident_pause = 16

// A finished window plays on for this long, while the snow melts and the heads land.
const lingering_ticks = 110

// The panel takes this long to appear, and ignores a tap meanwhile.
pub const freezing_ticks = 45

// Holding the button on the panel for this long starts the same window again.
const retry_ticks = 36

pub type Session {
  pub readonly venue: Venue,
  pub readonly display: Display,
  pub readonly snow: Snow,
  // In a demonstration, the master dresser works the button.
  pub readonly is_demonstration: Bool = false,
  pub readonly button: Button = Button(),
  pause: Int = 0,
  has_skipped: Bool = false,
  ticks_since_finish: Int = 0,
  // For a press that began on the panel, how long the window had been frozen by then.
  panel_press: Int? = none,
  // Starting half a tick in keeps a 60 Hz screen's jitter from doubling or dropping ticks.
  spare_ms: F64 = tick_ms / 2,
}
  // Only a press that began on the panel can try again or go on, and so one that skips can't.
  claim @panel_press is none or @ticks_since_finish >= lingering_ticks
  // No press skips while a pull is left, or in a demonstration.
  claim if @has_skipped {
    not @is_demonstration and every mannequin in @display.mannequins {
      mannequin.stand.chance is none or mannequin.spring.is_released()
    }
  }

pub fn Session.new(venue: Venue) -> Session {
  display = venue.open()
  Session { venue, display, snow: Snow(display.mannequins.size) }
}

pub fn Session.demonstration(venue: Venue) -> Session {
  Session { ..Session(venue), is_demonstration: true }
}

// How long ago the window froze into a panel, if it has.
pub fn Session.frozen_for(self) -> Int? {
  if @ticks_since_finish >= lingering_ticks { @ticks_since_finish - lingering_ticks } else { none }
}

pub fn Session.is_frozen(self) -> Bool { @frozen_for() is not none }

pub fn Session.has_panel_set(self) -> Bool { is_set_after(@frozen_for()) }

fn is_set_after(frozen_for: Int?) -> Bool { frozen_for is some(ticks) and ticks >= freezing_ticks }

pub fn Session.can_skip(self) -> Bool {
  not @is_demonstration and not @display.has_pull_left() and not @has_skipped and not @is_frozen()
}

// A skip goes from catch to catch, and is over once the glass begins to set.
pub fn Session.is_skipping(self) -> Bool { @has_skipped and not @is_frozen() }

pub fn Session.panel(self) -> Panel { Panel.of(@venue, @display) }

// `after_ms` is how long after the latest frame it happened.
pub fn Session.press(edit self, after_ms: F64 = 0) {
  claim if not old @is_frozen() { @panel_press is none and not @is_frozen() }

  if @is_demonstration {
    self = Session(@venue)
    return
  }

  @button.set(true, after_ms)
  @panel_press = @frozen_for()
}

// Returns true if this ends a tap on the panel, which asks for the next window.
pub fn Session.release(edit self, after_ms: F64 = 0) -> Bool {
  claim if old @panel_press is none { not result }

  @button.set(false, after_ms)
  is_set_after(@panel_press.take())
}

// Whether each catch was already there, or else was made at `tick`.
spec fn are_new_catches_at(before: Display, after: Display, tick: Int?) -> Bool {
  every index, mannequin in after.mannequins {
    every caught in mannequin.catches {
      tick == some(caught.tick)
        or (index < before.mannequins.size and before.mannequins[index].catches.has(caught))
    }
  }
}

// Moves on by one frame. A catch ends the frame early, so it's drawn however slow the screen is.
pub fn Session.advance(edit self, elapsed_ms: F64) {
  claim are_new_catches_at(old @display, @display, @display.tick)

  // A press from before the panel never becomes one on the panel, and never starts a new window.
  claim if not old @is_demonstration and old @panel_press is none {
    @panel_press is none and @venue == old @venue and @display.tick >= (old @display).tick
  }

  // A stall is played in fewer ticks than it took, which are spread over the whole of it.
  stretch = max(1, elapsed_ms / longest_frame_ms)
  @button.begin_frame(elapsed_ms)
  @spare_ms += elapsed_ms.clamp(0, longest_frame_ms)
  while @spare_ms >= tick_ms {
    invariant are_new_catches_at(old @display, @display, none)
    invariant if not old @is_demonstration and old @panel_press is none {
      not @is_demonstration
        and @panel_press is none
        and @venue == old @venue
        and @display.tick >= (old @display).tick
    }

    @spare_ms -= tick_ms
    at_ms = -@spare_ms * stretch

    // A press is judged at its own tick, since the last pull may have ended earlier in this frame.
    if @button.take_press(at_ms) and @can_skip() { @has_skipped = true }
    if @pause > 0 {
      @pause -= 1
      continue
    }

    if @is_skipping() { @skip_ahead() } else { @step(@button.was_held_at(at_ms)) }
    if @pause > 0 {
      @spare_ms = min(@spare_ms, tick_ms / 2)
      return
    }
  }
}

// Goes to the next catch, or else to the panel. It plays every tick that waiting would have, so the
// window turns out the same.
fn Session.skip_ahead(edit self) {
  proved require @is_skipping() and @pause <= 0
  claim @pause > 0 or (@frozen_for() == 0 and @display.is_finished())
  claim are_new_catches_at(
    old @display,
    @display,
    if @pause > 0 { some(@display.tick) } else { none },
  )

  claim @panel_press is none and @venue == old @venue and @display.tick >= (old @display).tick

  while @pause <= 0 and not @is_frozen() {
    invariant not @is_demonstration and @panel_press is none and @venue == old @venue

    @step(false)
  }
}

fn Session.step(edit self, is_held: Bool) {
  // Whatever is caught starts a pause, and nothing moves until that's over.
  proved require @pause <= 0
  claim are_new_catches_at(
    old @display,
    @display,
    if @pause > 0 { some(@display.tick) } else { none },
  )

  if @display.is_finished() { @ticks_since_finish += 1 }
  if not @is_frozen() {
    @step_window(is_held)
  } else if @is_demonstration or @is_held_for_retry() {
    self = Session(@venue)
  }
}

fn Session.is_held_for_retry(self) -> Bool {
  @panel_press is some(began) and @frozen_for() is some(now) and now - began > retry_ticks
}

fn Session.step_window(edit self, is_held: Bool) {
  if @is_demonstration {
    @button = Button(is_held: is_held_after(master.pulls_for(@venue), @display.tick))
  }

  @display.step(if @is_demonstration { @button.is_held } else { is_held })
  @snow.melt(@display.outfits())
  if @display.fresh_catches().last() is some(caught) {
    @pause = if caught.prop.kind.is_accident() { accident_pause } else { catch_pause }
  }
}
