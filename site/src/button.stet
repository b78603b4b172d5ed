// The one button, and when it lately went down or up. One frame can cover many ticks, and each of
// them has to see the button as it was at the time. Times are counted from the latest frame.

type Change { at_ms: F64, was_held: Bool, is_press: Bool }

pub type Button {
  pub readonly is_held: Bool = false,
  // The changes that no tick has reached yet.
  changes: List<Change> = [],
}

// The button as one tick sees it. A press can be too short for any tick to see it held.
pub data Reading { is_held: Bool, is_fresh_press: Bool }

pub fn Button.new() -> Button { Button {} }

pub fn Button.set(edit self, is_held: Bool, at_ms: F64) {
  @changes.push(Change { at_ms, was_held: @is_held, is_press: is_held and not @is_held })
  @is_held = is_held
}

pub fn Button.begin_frame(edit self, elapsed_ms: F64) {
  for edit change in @changes { change.at_ms -= elapsed_ms }
}

// Each tick reads the button in turn, and so each press is fresh just once.
pub fn Button.read(edit self, at_ms: F64) -> Reading {
  is_fresh_press = @changes.any(change => change.is_press and change.at_ms <= at_ms)
  @changes.retain(change => change.at_ms > at_ms)
  Reading { is_held: @changes.first()?.was_held else @is_held, is_fresh_press }
}
