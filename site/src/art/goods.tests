import ./inspect { tint_at }

test "there's glass all over the part of a prop that can be caught, however it flutters" {
  kind = Kind.all[each(0..Kind.all.size)]
  glass = picture(kind, 4 * each(0..13))
  (across, down) = (Int(kind.half_width), Int(kind.half_height))
  for x in -across..across {
    for y in -down..down {
      expect tint_at(glass, (F64(x) + 0.5, F64(y) + 0.5)) is not none
    }
  }
}
