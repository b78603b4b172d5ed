// The one button, and when it lately went down or up. One frame can cover many ticks, and each of
// them has to see the button as it was at the time. Times are counted from the latest frame.

type Change { at_ms: F64, was_held: Bool }

pub type Button { pub readonly is_held: Bool, changes: List<Change> = [] }

pub fn Button.new(is_held: Bool = false) -> Button { Button { is_held } }

pub fn Button.set(edit self, is_held: Bool, at_ms: F64) {
  @changes.push(Change { at_ms, was_held: @is_held })
  @is_held = is_held
}

pub fn Button.begin_frame(edit self, elapsed_ms: F64) {
  @changes.retain(change => change.at_ms > 0)
  for edit change in @changes { change.at_ms -= elapsed_ms }
}

pub fn Button.was_held_at(self, at_ms: F64) -> Bool {
  @changes.first_where(change => change.at_ms > at_ms)?.was_held else @is_held
}
