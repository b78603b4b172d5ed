// Helpers for tests that read a picture back.
import ./glass { Glass }
import ./shapes { Spot }
import ./tints { Tint }

fn encloses(outline: [Spot], spot: Spot) -> Bool {
  var is_inside = false
  for index, from in outline {
    to = outline[(index + 1) % outline.size]
    if (from.1 > spot.1) == (to.1 > spot.1) { continue }
    crossing = from.0 + (spot.1 - from.1) / (to.1 - from.1) * (to.0 - from.0)
    if crossing > spot.0 { is_inside = not is_inside }
  }

  is_inside
}

// The tint of the topmost pane at a spot.
pub fn tint_at(glass: Glass, spot: Spot) -> Tint? {
  glass.pieces.last_where(piece => piece.finish == :pane and encloses(piece.outline, spot))?.tint
}

pub fn count_panes(glass: Glass, tint: Tint) -> Int {
  glass.pieces.count(piece => piece.finish == :pane and piece.tint == tint)
}

pub fn words_in(glass: Glass) -> List<Text> {
  var found = List<Text>()
  for piece in glass.pieces {
    if piece.finish is :lettering(words, _) { found.push(words) }
  }

  found
}
