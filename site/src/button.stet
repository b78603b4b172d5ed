// The one button, and when it lately went down or up. One frame can cover many ticks, and each of
// them has to see the button as it was at the time. Times are counted from the latest frame.

type Change { at_ms: F64, was_held: Bool }

pub type Button {
  pub readonly is_held: Bool,
  changes: List<Change> = [],
  // The presses that no tick has reached yet. One can be too short for any tick to see it held.
  pub readonly presses_ms: List<F64> = [],
}

pub fn Button.new(is_held: Bool = false) -> Button { Button { is_held } }

pub fn Button.set(edit self, is_held: Bool, at_ms: F64) {
  @changes.push(Change { at_ms, was_held: @is_held })
  if is_held and not @is_held { @presses_ms.push(at_ms) }
  @is_held = is_held
}

pub fn Button.begin_frame(edit self, elapsed_ms: F64) {
  @changes.retain(change => change.at_ms > 0)
  for edit change in @changes { change.at_ms -= elapsed_ms }
  @presses_ms = @presses_ms.map(at_ms => at_ms - elapsed_ms)
}

// Whether it went down by then. Each press is reported just once.
pub fn Button.take_press(edit self, by_ms: F64) -> Bool {
  waiting = @presses_ms.size
  @presses_ms.retain(at_ms => at_ms > by_ms)
  @presses_ms.size < waiting
}

pub fn Button.was_held_at(self, at_ms: F64) -> Bool {
  @changes.first_where(change => change.at_ms > at_ms)?.was_held else @is_held
}
