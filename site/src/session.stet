// One attempt at one window, as it unfolds in real time.
import ./button { Button }
import ./display { Display, is_held_after }
import ./master
import ./panel { Panel }
import ./venues { Venue }
import ./snow { Snow }
import ./stage { ticks_per_second }

const tick_ms = 1000.0 / F64(ticks_per_second)

// A longer gap between frames means that the tab was hidden or stalled.
const longest_frame_ms = 250.0

// How many ticks the picture holds still for, when something is caught.
const catch_pause = 3
const accident_pause = 16

// A finished window plays on for this long, while the snow melts and the heads land.
const lingering_ticks = 110

// The panel takes this long to appear, and ignores a tap meanwhile.
pub const freezing_ticks = 45

// Holding the button on the panel for this long starts the same window again.
const retry_ticks = 36

// A player's session goes through these in order, though it may leave out `skipping`.
pub type Stage =
  // A pull is left to make.
  | dressing
  // No pull is left. The window plays on, unless a fresh press skips.
  | waiting
  // It goes from catch to catch, and then to the panel.
  | skipping
  // The window froze this many ticks ago, and its panel is still appearing.
  | setting(ticks: Int)
  // It froze this many ticks ago, and a tap now asks for the next window.
  | on_panel(ticks: Int)
  // The master dresser works the button. This is a demonstration's only stage, and where the window
  // would freeze, it's handed back to the player.
  | demonstrating

pub type Session {
  pub readonly venue: Venue,
  pub readonly stage: Stage = :dressing,
  pub readonly display: Display,
  pub readonly snow: Snow,
  pub readonly button: Button = Button(),
  // How much longer the picture holds still for a catch.
  pause: Int = 0,
  // How long the window has played on since it was finished.
  lingered: Int = 0,
  // For a press that began on the panel, how long the window had been frozen by then.
  panel_press: Int? = none,
  // Starting half a tick in keeps a 60 Hz screen's jitter from doubling or dropping ticks.
  spare_ms: F64 = tick_ms / 2,
}
  // Only a press that began on the panel can try again or go on, and so one that skips can't.
  claim @panel_press is none or @stage is :setting(_) | :on_panel(_)
  // No press skips while a pull is left.
  claim @stage is :dressing | :demonstrating or every mannequin in @display.mannequins {
    mannequin.stand.chance is none or mannequin.spring.is_released()
  }

pub fn Session.new(venue: Venue) -> Session {
  display = venue.open()
  Session { venue, display, snow: Snow(display.mannequins.size) }
}

pub fn Session.demonstration(venue: Venue) -> Session {
  Session { ..Session(venue), stage: :demonstrating }
}

// How long ago the window froze into a panel, if it has.
pub fn Session.frozen_for(self) -> Int? {
  if @stage is :setting(ticks) | :on_panel(ticks) { ticks } else { none }
}

pub fn Session.is_frozen(self) -> Bool { @frozen_for() is not none }

// A panel is earned as the window is finished, which is a while before it's shown.
pub fn Session.has_earned_panel(self) -> Bool {
  @display.is_finished() and @stage != :demonstrating
}

pub fn Session.panel(self) -> Panel { Panel.of(@venue, @display) }

// `after_ms` is how long after the latest frame it happened.
pub fn Session.press(edit self, after_ms: F64 = 0) {
  claim if not old @is_frozen() { @panel_press is none and not @is_frozen() }

  if @stage == :demonstrating {
    self = Session(@venue)
    return
  }

  @button.set(true, after_ms)
  @panel_press = @frozen_for()
}

// Returns true if this ends a tap on the panel, which asks for the next window.
pub fn Session.release(edit self, after_ms: F64 = 0) -> Bool {
  claim if old @panel_press is none { not result }

  @button.set(false, after_ms)
  @panel_press.take() is some(began) and began >= freezing_ticks
}

// Whether each catch was already there, or else was made at `tick`.
spec fn are_new_catches_at(before: Display, after: Display, tick: Int?) -> Bool {
  every index, mannequin in after.mannequins {
    every caught in mannequin.catches {
      tick == some(caught.tick)
        or (index < before.mannequins.size and before.mannequins[index].catches.has(caught))
    }
  }
}

// Moves on by one frame. A catch ends the frame early, so it's drawn however slow the screen is.
pub fn Session.advance(edit self, elapsed_ms: F64) {
  claim are_new_catches_at(old @display, @display, @display.tick)

  // A press from before the panel never becomes one on the panel, and never starts a new window.
  claim if old @stage != :demonstrating and old @panel_press is none {
    @panel_press is none and @venue == old @venue and @display.tick >= (old @display).tick
  }

  // A demonstration is never skipped, and only ends by handing the window back.
  claim if old @stage == :demonstrating { @stage is :demonstrating | :dressing }

  // A stall is played in fewer ticks than it took, which are spread over the whole of it.
  stretch = max(1, elapsed_ms / longest_frame_ms)
  @button.begin_frame(elapsed_ms)
  @spare_ms += elapsed_ms.clamp(0, longest_frame_ms)
  while @spare_ms >= tick_ms {
    invariant are_new_catches_at(old @display, @display, none)
    invariant if old @stage == :demonstrating {
      @stage == :demonstrating or (@stage == :dressing and @spare_ms < tick_ms)
    }

    invariant if old @stage != :demonstrating and old @panel_press is none {
      @stage != :demonstrating
        and @panel_press is none
        and @venue == old @venue
        and @display.tick >= (old @display).tick
    }

    @spare_ms -= tick_ms
    at_ms = -@spare_ms * stretch

    // A press is judged at its own tick, since the last pull may have ended earlier in this frame.
    reading = @button.read(at_ms)
    if reading.is_fresh_press and @stage == :waiting { @stage = :skipping }
    if @pause > 0 {
      @pause -= 1
      continue
    }

    match @stage {
      :dressing | :waiting => @step_window(reading.is_held)
      :skipping => @skip_ahead()
      :setting(ticks) | :on_panel(ticks) => @step_panel(ticks + 1)
      :demonstrating => @step_as_master(at_ms)
    }

    if @pause > 0 {
      @spare_ms = min(@spare_ms, tick_ms / 2)
      return
    }
  }
}

// Goes to the next catch, or else to the panel. It plays every tick that waiting would have, so the
// window turns out the same.
fn Session.skip_ahead(edit self) {
  proved require @stage == :skipping and @pause <= 0
  claim @pause > 0 or (@stage == :setting(0) and @display.is_finished())
  claim are_new_catches_at(
    old @display,
    @display,
    if @pause > 0 { some(@display.tick) } else { none },
  )

  claim @panel_press is none and @venue == old @venue and @display.tick >= (old @display).tick

  while @pause <= 0 and @stage == :skipping {
    invariant @stage is :skipping | :setting(0) and @panel_press is none and @venue == old @venue

    @step_window(false)
  }
}

fn Session.step_as_master(edit self, at_ms: F64) {
  proved require @stage == :demonstrating and @pause <= 0

  is_held = is_held_after(master.pulls_for(@venue), @display.tick)
  @button.set(is_held, at_ms)
  @step_window(is_held)
}

fn Session.step_window(edit self, is_held: Bool) {
  // Whatever is caught starts a pause, and nothing moves until that's over.
  proved require @pause <= 0 and not @is_frozen()
  claim are_new_catches_at(
    old @display,
    @display,
    if @pause > 0 { some(@display.tick) } else { none },
  )

  if @display.is_finished() {
    @lingered += 1
    if @lingered >= lingering_ticks { return @end_window() }
  }

  @display.step(is_held)
  @snow.melt(@display.outfits())
  if @stage == :dressing and not @display.has_pull_left() { @stage = :waiting }
  if @display.fresh_catches().last() is some(caught) {
    @pause = if caught.prop.kind.is_accident() { accident_pause } else { catch_pause }
  }
}

fn Session.end_window(edit self) {
  proved require @display.is_finished()

  if @stage == :demonstrating { self = Session(@venue) } else { @stage = :setting(0) }
}

fn Session.step_panel(edit self, frozen_for: Int) {
  proved require @is_frozen()

  @stage = if frozen_for < freezing_ticks { :setting(frozen_for) } else { :on_panel(frozen_for) }
  if @panel_press is some(began) and frozen_for - began > retry_ticks { self = Session(@venue) }
}
