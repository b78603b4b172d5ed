import ../master
import ../shops { Shop }
import ./inspect { tint_at }

test "half a dress throws three beams in its own colors, and clears the left of the pavement" {
  var display = Shop.thimble.open(), snow = Snow(1)
  while display.outfits()[0].patches < 3 {
    display.play(master.pulls_for(:thimble), last_tick: display.tick + 1)
  }

  for _ in 0..full_depth { snow.melt(display.outfits()) }
  expect beams(display).pieces.map(piece => piece.tint.hue)
    == [334, 334, 334, 52, 52, 52, 104, 104, 104]
  expect [100.0, 550.0, 700.0, 1200.0].map(x => tint_at(drifts(snow), (x, 730)) is none)
    == [true, true, false, false]
}
