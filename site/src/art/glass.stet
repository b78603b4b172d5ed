// A picture in stained glass, as plain values. Only painter.stet touches a canvas, so a test can
// ask what a picture shows at any spot.
import ./shapes { Spot, cosine, sine }
import ./tints { Tint }

pub type Finish =
  | pane
  | paint
  | line(width: F64)
  | light(strength: F64)
  | gleam(strength: F64)
  | lettering(words: Text, size: F64)

pub data Piece { outline: List<Spot>, tint: Tint, finish: Finish }

// Later pieces cover earlier ones.
pub type Glass { pub readonly pieces: List<Piece> = [] }

pub fn Glass.new() -> Glass { Glass {} }

// Glowing glass, with lead round it.
pub fn Glass.pane(edit self, take outline: List<Spot>, tint: Tint) {
  @pieces.push(Piece { outline, tint, finish: :pane })
}

// Flat color, with no lead.
pub fn Glass.paint(edit self, take outline: List<Spot>, tint: Tint) {
  @pieces.push(Piece { outline, tint, finish: :paint })
}

pub fn Glass.line(edit self, take outline: List<Spot>, width: F64, tint: Tint = tints.lead) {
  @pieces.push(Piece { outline, tint, finish: :line(width) })
}

// A colored line, with lead along both sides.
pub fn Glass.cord(edit self, take outline: List<Spot>, width: F64, tint: Tint) {
  @line(outline, width + 4)
  @line(outline, width, tint: tint)
}

// Colored light, which what's behind shows through.
pub fn Glass.light(edit self, take outline: List<Spot>, tint: Tint, strength: F64) {
  @pieces.push(Piece { outline, tint, finish: :light(strength) })
}

// Colored light on a surface, which brightens its pale parts and leaves its cracks dark.
pub fn Glass.gleam(edit self, take outline: List<Spot>, tint: Tint, strength: F64) {
  @pieces.push(Piece { outline, tint, finish: :gleam(strength) })
}

// The words are centered in the outline, and squeezed if they're wider.
pub fn Glass.letter(
  edit self,
  take outline: List<Spot>,
  words: Str,
  size: F64,
  tint: Tint = tints.lead,
) {
  @pieces.push(Piece { outline, tint, finish: :lettering(words, size) })
}

pub fn Glass.add(edit self, take other: Glass) { @pieces.append(take other.pieces) }

pub fn Glass.at(take self, place: Spot) -> Glass {
  @moved_by(((x, y)) => (x + place.0, y + place.1))
}

pub fn Glass.turned(take self, degrees: F64) -> Glass {
  (cos, sin) = (cosine(degrees), sine(degrees))
  @moved_by(((x, y)) => (x * cos - y * sin, x * sin + y * cos))
}

pub fn Glass.mirrored_if(take self, is_mirrored: Bool) -> Glass {
  if is_mirrored { @moved_by(((x, y)) => (-x, y)) } else { self }
}

pub fn Glass.scaled(take self, factor: F64) -> Glass {
  for edit piece in @pieces {
    if piece.finish is :line(width) { piece.finish = :line(width * factor) }
  }

  @moved_by(((x, y)) => (x * factor, y * factor))
}

fn Glass.moved_by(take self, move: fn(Spot) -> Spot) -> Glass {
  for edit piece in @pieces {
    for edit spot in piece.outline { spot = move(spot) }
  }

  self
}
