// When the page gets its frames. A test's browser sends one just before every press, so this is a
// port, through which a test can skip some and press between two.

// The time of a frame that the browser has sent, or none if it's to be skipped.
pub port Frames {
  time_of(sent_ms: F64) -> F64?
}

pub data EveryFrame {}

pub EveryFrame is Frames {
  fn time_of(self, sent_ms: F64) -> F64? { sent_ms }
}

pub fn next_frame() -> F64 {
  loop {
    if Frames.time_of(await Window.next_frame()) is some(at_ms) { return at_ms }
  }
}
