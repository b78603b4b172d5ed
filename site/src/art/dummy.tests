import ./inspect { count_panes, tint_at }

fn still(wool_rows: Int, patches: Int) -> Glass { dummy(Outfit { wool_rows, patches }, Posture {}) }

test "wool shows for as long as any is left" {
  rows = each(0..=8)
  expect (count_panes(still(rows, 6), tints.wool) > 0) == (rows > 0)
}

test "a patch shows only once it has been wound on" {
  (worn, patch) = (each(0..=6), each(0..6))
  seen = tint_at(still(0, worn), (4, patch_place(patch).1 + 5))
  expect (seen?.hue == tints.spring(patch).hue) == (patch < worn)
}
