import ./display { Pull }
import ./score

const perfect = Outfit { wool_rows: 0, patches: 6 }

fn verdict(outfits: [Outfit]) -> (Int, Text, Text) {
  panel = Panel { shop: :twins, outfits }
  (panel.candles(), panel.title(), panel.account())
}

test "a perfect window" {
  expect verdict([perfect, perfect])
    == (3, "The Miracle of the Two Frocks", "Perfectly dressed, and all the snow has melted.")
}

test "one pair of woolly sleeves costs a candle" {
  expect verdict([perfect, Outfit { ..perfect, wool_rows: 2 }])
    == (
      2,
      "Our Lady of the Woolly Sleeves",
      "Too little pull: there's wool left. Still, the snow has melted.",
    )
}

test "the thaw counts every mannequin's patches" {
  expect verdict([perfect, Outfit { ..perfect, patches: 3 }])
    == (2, "The Parable of the Short Measure", "The silk melted 75% of the snow.")
}

test "the manager outranks the partner" {
  (candles, title, _) = verdict([Outfit { ..perfect, accidents: [:partner, :trousers] }])
  expect (candles, title) == (2, "The Disrobing of the Manager")
}

test "of two accidents, the graver names the panel, whichever came first" {
  ranked: List<Kind> = [
    :partner, :bunting, :ladder, :trousers, :cake, :goose, :tuba, :chandelier, :cat, :beehive,
  ]
  graver = each(1..ranked.size)
  pair = [ranked[each(0..graver)], ranked[graver]]
  for accidents in [pair[..], pair.reversed()] {
    expect verdict([Outfit { ..perfect, accidents }]).1 == passion(ranked[graver])
  }
}

test "everything goes wrong at once" {
  ruin = Outfit { wool_rows: 0, patches: 0, has_head: false }
  expect verdict([Outfit { ..ruin, accidents: [:goose] }, Outfit { ..ruin, accidents: [:partner] }])
    == (
      0,
      "The Last Judgment",
      "Too much pull: 2 heads went next door. You wound on the goose and your partner. No silk went on.",
    )
}

test "a snapped thread is remembered after the dresser has got up again" {
  var display = Shop.bridal.open()
  display.play([Pull { press: 0, release: 400 }, Pull { press: 748, release: 918 }])
  expect display.is_finished()
  panel = Panel.of(:shop(:bridal), display)
  expect panel.has_dresser_fallen
  expect panel.account().starts_with("The thread snapped. Too much pull: 1 head went next door.")
}

test "more wool than the sleeves is still winter, and no silk at all is an expulsion" {
  expect verdict([perfect, Outfit { ..perfect, wool_rows: 3 }]).1 == "The Persistence of Winter"
  expect verdict([perfect, Outfit { ..perfect, patches: 0 }]).1 == "The Expulsion from Knitwear"
}

test "silk that's caught with half a turn to go is on the panel" {
  var display = Shop.pomfret.open()
  display.play([Pull { press: 490, release: 690 }])
  expect display.mannequins[0].catches.map(caught => (caught.prop.kind, caught.angle))
    == [(:partner, 889), (:silk, 189)]
  expect Panel.of(:shop(:pomfret), display).account()
    == "You wound on your partner. The silk melted 16% of the snow."
}

test "every accident has a title and a noise of its own" {
  kinds = Kind.all.filter(kind => kind.is_accident())
  titles = kinds.map(kind => verdict([Outfit { ..perfect, accidents: [kind] }]).1)
  noises = kinds.map(kind => score.tones(:caught(kind)))
  expect Set.of(titles).size == kinds.size
  expect noises.all(tones => not tones.is_empty() and noises.count(other => other == tones) == 1)
}
