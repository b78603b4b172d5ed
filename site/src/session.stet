// One attempt at one shop's window, as it unfolds in real time.
import ./display { Display }
import ./shops { Shop }
import ./snow { Snow }
import ./stage

const tick_ms = 1000.0 / F64(stage.ticks_per_second)

// A longer gap between frames means that the tab was hidden or stalled.
const longest_frame_ms = 250.0

// How many ticks the picture holds still for, when something is caught.
const catch_pause = 3
const accident_pause = 16

pub type Session {
  pub readonly shop: Shop,
  pub readonly display: Display,
  pub readonly snow: Snow,
  is_held: Bool = false,
  pause: Int = 0,
  // Starting half a tick in keeps a 60 Hz screen's jitter from doubling or dropping ticks.
  spare_ms: F64 = tick_ms / 2,
}

pub fn Session.new(shop: Shop) -> Session {
  display = shop.open()
  Session { shop, display, snow: Snow(display.mannequins.size) }
}

pub fn Session.press(edit self) { @is_held = true }

pub fn Session.release(edit self) { @is_held = false }

// Moves on by one frame. A catch ends the frame early, so it's drawn however slow the screen is.
pub fn Session.advance(edit self, elapsed_ms: F64) {
  @spare_ms += elapsed_ms.clamp(0, longest_frame_ms)
  while @spare_ms >= tick_ms {
    @spare_ms -= tick_ms
    if @pause > 0 {
      @pause -= 1
      continue
    }

    @step()
    if @pause > 0 { @spare_ms = min(@spare_ms, tick_ms / 2) }
  }
}

fn Session.step(edit self) {
  @display.step(@is_held)
  @snow.melt(@display.outfits())
  for caught in @display.fresh_catches() {
    @pause = if caught.prop.kind.is_accident() { accident_pause } else { catch_pause }
  }
}
