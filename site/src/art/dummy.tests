import ./inspect { count_panes, tint_at }

fn still(wool_rows: Int, patches: Int) -> Glass { dummy(Outfit { wool_rows, patches }, Posture {}) }

test "wool shows for as long as any is left" {
  rows = each(0..=8)
  expect (count_panes(still(rows, 6), tints.wool) > 0) == (rows > 0)
}

test "a patch shows only once it has been wound on" {
  (worn, patch) = (each(0..=6), each(0..6))
  seen = tint_at(still(0, worn), (4, patch_place(patch).1 + 5))
  expect (seen?.hue == tints.spring(patch).hue) == (patch < worn)
}

test "the face, the stripes and the arm all go round with the angle" {
  angle = 10 + 15 * each(0..48)
  glass = dummy(Outfit { wool_rows: 0, patches: 0 }, Posture { angle })
  is_facing_away = 105 < angle % 360 < 255
  expect (count_panes(glass, tints.plaster.lighter(6)) == 0) == is_facing_away

  // A new stripe comes to the front with each eighth of a turn.
  expect tint_at(glass, (0, -125)) == tints.plaster.darker(if angle % 90 < 45 { 7 } else { 0 })
  wrist = hand_place(angle)
  if wrist.0.abs() > 40 { expect tint_at(glass, wrist) == tints.plaster }
}

test "the sweater and the dress go round with the body" {
  angle = 10 + 15 * each(0..24)
  is_odd = angle % 90 < 45
  woolly = dummy(Outfit { wool_rows: 8, patches: 0 }, Posture { angle })
  expect tint_at(woolly, (0, -116)) == tints.slate.darker(if is_odd { 7 } else { 0 })
  silken = dummy(Outfit { wool_rows: 0, patches: 6 }, Posture { angle })
  expect tint_at(silken, (0, -65)) == tints.rose.lighter(if is_odd { 9 } else { 0 })
}

test "a head that's lost isn't on the neck as well" {
  has_head = each(true, false)
  glass = dummy(Outfit { wool_rows: 0, patches: 0, has_head }, Posture {})
  expect (tint_at(glass, (16, head_place.1)) is not none) == has_head
}

test "the last two rows of wool are the sleeves" {
  rows = each(1..=8)
  expect (tint_at(still(rows, 0), (4, -212)) is some(tint) and tint.hue == tints.wool.hue)
    == (rows > 2)
}
