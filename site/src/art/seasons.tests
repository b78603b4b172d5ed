import ../master
import ../shops { Shop }
import ./inspect { includes, is_see_through, tint_at }

test "half a dress throws three beams in its own colors, and clears the left of the pavement" {
  var display = Shop.thimble.open(), snow = Snow(1)
  while display.outfits()[0].patches < 3 {
    display.play(master.pulls_for(:shop(:thimble)), last_tick: display.tick + 1)
  }

  for _ in 0..full_depth { snow.melt(display.outfits()) }
  expect beams(display).pieces.map(piece => piece.tint.hue)
    == [334, 334, 334, 52, 52, 52, 104, 104, 104]
  expect [100.0, 550.0, 700.0, 1200.0].map(x => tint_at(drifts(snow), (x, 730)) is none)
    == [true, true, false, false]
}

test "in a row, each mannequin's light runs from its own dress to its own stretch of the street" {
  var display = Shop.twins.open()
  display.play(master.pulls_for(:shop(:twins)))
  expect includes(street(display, Snow(2)), beams(display))
  rays = beams(display).pieces.filter(piece => piece.outline.size == 3)
  expect rays.size == 12
  for drift, ray in rays {
    expect ray.outline[0].0 == if drift < 6 { 545.0 } else { 735.0 }
    landing = (ray.outline[1].0 + ray.outline[2].0) / 2
    expect (landing * 12 / 1280).floor() == F64(drift)
  }
}

test "a beam is always faint enough to see a catch through" {
  var display = Shop.emporium.open()
  display.play(master.pulls_for(:shop(:emporium)))

  // That's one whole shimmer.
  for _ in 0..120 {
    display.step(false)
    rays = beams(display).pieces.filter(piece => piece.outline.any(spot => spot.1 < 600))
    expect rays.size == 24 and rays.all(ray => is_see_through(ray))
  }
}
