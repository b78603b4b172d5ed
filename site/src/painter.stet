// Puts glass on a canvas.
import browser
import ./art/glass { Glass, Piece }
import ./art/shapes { Spot, between, bounds, scatter }
import ./art/tints { Tint }
import ./stage

const lead_width = 2.6
const typeface = `"Palatino Linotype", Palatino, "Book Antiqua", Georgia, "Liberation Serif", serif`

// Every pen keeps this cap, and a canvas that the browser has reset goes back to another. That's
// how `is_wiped` tells, so don't use the browser's default here, or change a pen's cap as you draw.
const line_cap = CanvasLineCap.round

pub type Pen = CanvasRenderingContext2D

// Wipes a canvas and makes it `pixels` wide. The pen draws in the stage's units.
pub fn pen_for(canvas: HTMLCanvasElement, pixels: Int) -> Pen? {
  canvas.width = pixels
  canvas.height = pixels * stage.height / stage.width
  pen = try canvas.get_context("2d")
  scale = F64(pixels) / F64(stage.width)
  pen.scale(scale, scale)
  pen.line_join = :bevel
  pen.line_cap = line_cap
  pen.text_align = :center
  pen.text_baseline = :middle
  pen
}

// Whether the browser has reset its graphics, and handed this canvas back blank. That also undoes
// all that `pen_for` set.
pub fn is_wiped(pen: Pen) -> Bool {
  // A browser that can't say whether a canvas is lost never loses one.
  pen.line_cap != line_cap and not (pen.is_context_lost() catch _ { false })
}

// A pen for a canvas that isn't on the page.
pub fn spare_pen(pixels: Int) -> Pen? { pen_for(document.create_element("canvas"), pixels) }

pub fn stamp(
  pen: Pen,
  layer: Pen,
  opacity: F64 = 1,
  blend: GlobalCompositeOperation = :source_over,
) {
  pen.save()
  pen.global_alpha = opacity
  pen.global_composite_operation = blend
  pen.draw_image(layer.canvas, 0, 0, stage.width, stage.height)
  pen.restore()
}

pub fn paint(pen: Pen, glass: Glass) {
  for piece in glass.pieces {
    match piece.finish {
      :pane => glaze(pen, piece)
      :paint => fill(pen, piece, 1)
      :light(strength) => shine(pen, piece, strength, :screen)
      :gleam(strength) => shine(pen, piece, strength, :color_dodge)
      :line(width) => {
        follow(pen, piece.outline)
        stroke(pen, piece.tint.css(), width)
      }
      :lettering(words, size) => letter(pen, piece, words, size)
    }
  }
}

fn follow(pen: Pen, outline: [Spot]) {
  pen.begin_path()
  for spot in outline { pen.line_to(spot.0, spot.1) }
}

fn fill(pen: Pen, piece: Piece, opacity: F64) {
  follow(pen, piece.outline)
  pen.fill_style = piece.tint.css(opacity: opacity)
  pen.fill()
}

fn shine(pen: Pen, piece: Piece, strength: F64, blend: GlobalCompositeOperation) {
  pen.global_composite_operation = blend
  fill(pen, piece, strength)
  pen.global_composite_operation = :source_over
}

fn stroke(pen: Pen, color: Str, width: F64) {
  pen.stroke_style = color
  pen.line_width = width
  pen.stroke()
}

const lead_color = tints.lead.css()

// Gradients are slow to paint, and can't be seen in a pane that's smaller than this.
const smallest_glow = 28.0

// A pane is brightest near its middle and deepens toward the lead, as if lit from behind.
fn glaze(pen: Pen, piece: Piece) {
  (low, high) = bounds(piece.outline)
  size = max(high.0 - low.0, high.1 - low.1)
  if size < smallest_glow {
    pen.fill_style = piece.tint.css()
  } else {
    pen.fill_style = glow(pen, between(low, high, 0.42), size * 0.62, piece.tint)
  }

  follow(pen, piece.outline)
  pen.close_path()
  pen.fill()
  stroke(pen, lead_color, lead_width)
}

fn glow(pen: Pen, center: Spot, radius: F64, tint: Tint) -> CanvasGradient {
  gradient = pen.create_radial_gradient(center.0, center.1, 0, center.0, center.1, radius)
  depth = min(11, tint.lightness * 0.24)
  gradient.add_color_stop(0, tint.lighter(depth).css())
  gradient.add_color_stop(1, tint.darker(depth).css())
  gradient
}

fn letter(pen: Pen, piece: Piece, words: Str, size: F64) {
  (low, high) = bounds(piece.outline)
  (x, y) = between(low, high, 0.5)
  pen.font = "small-caps bold {size}px {typeface}"
  pen.fill_style = piece.tint.css()
  pen.fill_text(words, x, y + 1, max_width: high.0 - low.0)
}

// Adds the streaks and bubbles of handmade glass to whatever has been painted.
pub fn weather(pen: Pen) {
  pen.save()
  pen.global_composite_operation = :source_atop
  for flaw in 0..2400 {
    (x, y) = (scatter(flaw * 3) * F64(stage.width), scatter(flaw * 3 + 1) * F64(stage.height))
    size = scatter(flaw * 3 + 2)
    pen.begin_path()
    if flaw % 3 == 0 {
      pen.arc(x, y, 0.5 + size, 0, 7)
      pen.fill_style = "rgb(255 255 255 / 0.13)"
    } else {
      pen.ellipse(x, y, 10 + size * 40, 1 + size * 5, size - 1.2, 0, 7)
      pen.fill_style = if flaw % 3 == 1 { "rgb(255 255 255 / 0.012)" } else { "rgb(0 0 20 / 0.06)" }
    }

    pen.fill()
  }

  pen.restore()
}

// Lets the light spill over the lead, by laying a small, blurred copy of the picture on top of it.
pub fn bloom(pen: Pen, small: Pen) {
  small.filter = "blur(3px) contrast(1.5) saturate(1.4)"
  stamp(small, pen, blend: :copy_value)
  stamp(pen, small, opacity: 0.36, blend: :screen)
}
