// Draws whole frames. What never moves is painted once, and kept.
import browser
import ./art/frame
import ./art/glass { Glass }
import ./art/shapes { progress }
import ./art/shopfront
import ./art/shrine
import ./painter { Pen, paint, spare_pen, stamp }
import ./panel { Panel }
import ./session { Session, freezing_ticks }
import ./venues { Venue }

const bloom_pixels = 200
const most_pixels = 2200

pub type Screen {
  venue: Venue,
  pixels: Int,
  pen: Pen,
  backdrop: Pen,
  facade: Pen,
  small: Pen,
  panel: Pen? = none,
  // The tick that's on the canvas, and how far it had frozen.
  shown: (Int, F64)? = none,
}

// Makes a new screen if the venue or the canvas's size has changed, or the browser has wiped any of
// it.
pub fn refit(edit screen: Screen?, canvas: HTMLCanvasElement, venue: Venue) {
  pixels =
    (F64(canvas.client_width) * window.device_pixel_ratio).to_int_clamped(bloom_pixels, most_pixels)
  if screen is some(current)
      and current.venue == venue
      and current.pixels == pixels
      and not current.is_wiped() {
    return
  }

  screen = open(canvas, pixels, venue)
}

fn Screen.is_wiped(self) -> Bool {
  [@pen, @backdrop, @facade, @small].any(painter.is_wiped)
    or (@panel is some(panel) and painter.is_wiped(panel))
}

fn open(canvas: HTMLCanvasElement, pixels: Int, venue: Venue) -> Screen? {
  Screen {
    venue,
    pixels,
    pen: try painter.pen_for(canvas, pixels),
    backdrop: try layer(shopfront.backdrop(venue.host()), pixels),
    facade: try layer(shopfront.facade(venue), pixels),
    small: try spare_pen(bloom_pixels),
  }
}

fn layer(glass: Glass, pixels: Int) -> Pen? {
  pen = try spare_pen(pixels)
  paint(pen, glass)
  painter.weather(pen)
  pen
}

pub fn Screen.draw(edit self, session: Session) {
  frozen = progress(session.frozen_for() else 0, freezing_ticks)
  if @shown == some((session.display.tick, frozen)) { return }
  @shown = (session.display.tick, frozen)
  if frozen < 1 { @draw_window(session) }
  if frozen > 0 { @draw_panel(session.panel(), frozen) } else { @panel = none }
}

fn Screen.draw_panel(edit self, panel: Panel, frozen: F64) {
  if @panel is none { @panel = panel_layer(panel, @pixels) }
  if @panel is some(painted) { stamp(@pen, painted, opacity: min(1, frozen * 2)) }
  paint(@pen, shrine.frost(frozen))
}

fn Screen.draw_window(self, session: Session) {
  for next in frame.layers(session.display, session.snow) {
    match next {
      :backdrop => stamp(@pen, @backdrop)
      :facade => stamp(@pen, @facade)
      :moving(glass) => paint(@pen, glass)
    }
  }

  painter.bloom(@pen, @small)
}

pub fn panel_layer(panel: Panel, pixels: Int) -> Pen? {
  pen = try layer(shrine.shrine(panel), pixels)
  painter.bloom(pen, try spare_pen(bloom_pixels))
  pen
}
