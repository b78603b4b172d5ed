test "each patch melts its own drift" {
  var snow = Snow(2)
  for _ in 0..60 {
    snow.melt([Outfit { wool_rows: 0, patches: 1 }, Outfit { wool_rows: 2, patches: 2 }])
  }

  expect snow.drifts == [0, 50, 50, 50, 50, 50, 0, 0, 50, 50, 50, 50]
  expect snow.thaw() == 0.25
}
