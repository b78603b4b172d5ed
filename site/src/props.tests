test "a crossing prop starts over after each lap" {
  ladder = Prop { kind: :ladder, route: :crossing(1000, 0), lap: 100, head_start: 10 }
  expect [0, 40, 89, 90].map(tick => ladder.center(tick).x) == [900, 500, 10, 1000]
  expect ladder.area(40) == Area { left: 420, top: 376, right: 580, bottom: 404 }
  expect ladder.is_heading_left()
}

test "bunting comes down to the hand halfway through its lap" {
  bunting = Prop { kind: :bunting, route: :hoisted(500), lap: 200 }
  expect [0, 50, 100].map(tick => bunting.center(tick).y) == [220, 305, 390]
}

test "a chandelier rises at each end of its swing" {
  chandelier = Prop { kind: :chandelier, route: :swinging(500), lap: 200 }
  expect chandelier.center(0) == Point { x: 500, y: 390 }
  expect chandelier.center(50) == Point { x: 760, y: 288 }
  expect chandelier.center(150) == Point { x: 240, y: 288 }
}
