import ./mannequin { Stand }
import ./props { Prop }

// The props come within reach once the mannequin has `arrival` degrees or fewer left to spin.
fn after_spin(degrees: Int, kinds: [Kind], arrival: Int = 9999) -> Outfit {
  var mannequin = Mannequin(Stand { x: 500, wool: 1440, limit: 1800 })
  mannequin.wind(degrees)
  mannequin.release(0)
  while mannequin.spin_back() > 0 {
    if mannequin.spring.angle() > arrival { continue }
    near = kinds.map(kind => Prop { kind, route: :fixed(500) })
    loose = near.filter(prop => mannequin.catch_of(prop) is none)
    mannequin.grab(loose, 0)
  }

  Outfit.worn_by(mannequin)
}

test "any pull from the end of the wool to the limit is perfect" {
  expect after_spin(each(1440, 1600, 1800), [:silk]).is_perfect()
}

test "too little pull leaves a sundress with woolly sleeves" {
  expect after_spin(1200, [:silk]) == Outfit { wool_rows: 2, patches: 6 }
  expect not after_spin(1439, [:silk]).is_perfect()
}

test "too much pull costs the head" {
  expect after_spin(1801, [:silk]) == Outfit { wool_rows: 0, patches: 6, has_head: false }
  expect not after_spin(1801, [:silk]).is_perfect()
}

test "silk that comes late makes part of a dress, and none makes none" {
  expect after_spin(1500, [:silk], arrival: 600).patches == 3
  expect after_spin(1500, []) == Outfit { wool_rows: 0, patches: 0 }
}

test "a goose spoils an outfit, and a neighbor's thread doesn't" {
  expect after_spin(1500, [:silk, :goose]).accidents == [:goose]
  expect not after_spin(1500, [:silk, :goose]).is_perfect()
  expect after_spin(1500, [:silk, :thread]).is_perfect()
}

test "a second and a third accident are worn too" {
  expect after_spin(1500, [:goose, :silk, :ladder, :cake]).accidents.size == 3
}
