// Helpers for tests that read a picture back.
import ./glass { Glass, Piece }
import ./shapes { Spot, between, bounds }
import ./tints { Tint }

// A hand, and the sliver round it where the thing that it touches has to show.
pub const hand_and_rim = 12.6

fn encloses(outline: [Spot], spot: Spot) -> Bool {
  var is_inside = false
  for index, from in outline {
    to = outline[(index + 1) % outline.size]
    if (from.1 > spot.1) == (to.1 > spot.1) { continue }
    crossing = from.0 + (spot.1 - from.1) / (to.1 - from.1) * (to.0 - from.0)
    if crossing > spot.0 { is_inside = not is_inside }
  }

  is_inside
}

// The tint of the topmost pane at a spot.
pub fn tint_at(glass: Glass, spot: Spot) -> Tint? {
  glass.pieces.last_where(piece => piece.finish == :pane and encloses(piece.outline, spot))?.tint
}

fn distance_to_edge(spot: Spot, from: Spot, to: Spot) -> F64 {
  (across, down) = (to.0 - from.0, to.1 - from.1)
  (x, y) = (spot.0 - from.0, spot.1 - from.1)
  if from == to { return x.hypot(y) }
  part = ((x * across + y * down) / (across * across + down * down)).clamp(0, 1)
  (x - part * across).hypot(y - part * down)
}

fn is_near(piece: Piece, spot: Spot, radius: F64) -> Bool {
  outline = piece.outline
  (edges, margin) = match piece.finish {
    :line(width) => (outline.size - 1, width / 2)
    else => (outline.size, 0.0)
  }

  for edge in 0..edges {
    if distance_to_edge(spot, outline[edge], outline[(edge + 1) % outline.size])
        <= radius + margin {
      return true
    }
  }

  piece.finish is not :line(_) and encloses(outline, spot)
}

pub fn is_see_through(piece: Piece) -> Bool {
  match piece.finish {
    :light(strength) | :gleam(strength) => strength < 0.4
    else => false
  }
}

// Whatever could hide something within `radius` of a spot, in the order that it's painted.
pub fn pieces_near(glass: Glass, spot: Spot, radius: F64) -> List<Piece> {
  glass.pieces.filter(piece => not is_see_through(piece) and is_near(piece, spot, radius))
}

// Whether the two come within the width of their lead, leaving out faint light.
pub fn overlaps(these: [Piece], those: [Piece]) -> Bool {
  has_corner_on(these, those) or has_corner_on(those, these)
}

fn has_corner_on(pieces: [Piece], others: [Piece]) -> Bool {
  spots = pieces.filter(piece => not is_see_through(piece)).flat_map(piece => piece.outline)
  others.any(other => not is_see_through(other) and spots.any(spot => is_near(other, spot, 2.6)))
}

// Whether all of `part` is in a picture, just as it is.
pub fn includes(glass: Glass, part: Glass) -> Bool {
  not part.pieces.is_empty() and part.pieces.all(piece => glass.pieces.has(piece))
}

pub fn count_panes(glass: Glass, tint: Tint) -> Int {
  glass.pieces.count(piece => piece.finish == :pane and piece.tint == tint)
}

pub fn words_in(glass: Glass) -> List<Text> {
  var found = List<Text>()
  for piece in glass.pieces {
    if piece.finish is :lettering(words, _) { found.push(words) }
  }

  found
}

// Whether some pane of `glass` is in view at a spot where `other` has another color. The spots
// that it tries are `off_center` of the way from each pane's middle to its corners.
pub fn has_pane_unlike(glass: Glass, other: Glass, off_center: F64 = 0.7) -> Bool {
  glass.pieces.any(piece => {
    if piece.finish != :pane or other.pieces.has(piece) { return false }
    (low, high) = bounds(piece.outline)
    piece.outline.any(corner => {
      spot = between(between(low, high, 0.5), corner, off_center)
      pieces_near(glass, spot, 0).last() == piece and tint_at(other, spot) != piece.tint
    })
  })
}
