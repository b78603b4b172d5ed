import ./outfit { Outfit }

fn attempt(shop: Shop, wool_rows: Int, patches: Int) -> Panel {
  Panel { shop, outfits: [Outfit { wool_rows, patches }] }
}

test "a worse try doesn't take a shop's candles away, and a repeat adds no panel" {
  var collection = Collection {}
  for panel in [
    attempt(:rung, 0, 6), attempt(:rung, 3, 0), attempt(:rung, 0, 6), attempt(:jubilee, 1, 6),
  ] {
    collection.add(panel)
  }

  expect collection.panels.size == 3
  expect Shop.all[..3].map(shop => collection.most_candles(:shop(shop))) == [0, 2, 3]
  expect collection.perfect_shops() == 1
}

test "any finishes are each counted once, and hang in the order that they were last made" (
  shops: List<Shop>,
) {
  var wanted = List<Text>()
  for index, shop in shops {
    if shops[index + 1..].has(shop) { continue }
    times = shops.count(other => other == shop)
    count = if times == 1 { "" } else { " Finished {times} times." }
    wanted.push("{shop.sign}. No silk went on.{count}")
  }

  collection = Collection.of(shops.map(shop => attempt(shop, 0, 0)))
  expect collection.panels.map(panel => "{panel.shop.sign}. {collection.caption(panel)}") == wanted
}

fn day_attempt(day: Day, is_perfect: Bool) -> Panel {
  Panel { ..attempt(day.host(), 0, if is_perfect { 6 } else { 0 }), day }
}

test "a day shares no panel or candle with its shop, or with that shop's other day" {
  collection = Collection.of([
    day_attempt(:second, true), day_attempt(:tenth, false), attempt(:jubilee, 0, 0),
    day_attempt(:third, true),
  ])
  venues: List<Venue> = [:day(:second), :day(:tenth), :shop(:jubilee), :shop(:rung)]
  expect collection.panels.size == 4
  expect venues.map(venue => collection.most_candles(venue)) == [3, 2, 2, 0]
  expect (collection.perfect_shops(), collection.perfect_days()) == (0, 2)
}

test "each different perfect day opens one more, and nothing else does" (
  tries: List<(Day, Bool)>,
  shops: List<Shop>,
) {
  collection = Collection.of(
    tries.map(((day, is_perfect)) => day_attempt(day, is_perfect))
      + shops.map(shop => attempt(shop, 0, 6))
  )
  open = min(16, 3 + Set.of(tries.filter(entry => entry.1)).size)
  expect Day.all.filter(day => collection.is_open(day)) == Day.all[..open]
}

test "a tap goes to the next day, or if that's shut, to the first that isn't perfect" {
  var collection = Collection.of([day_attempt(:second, true)])
  expect collection.venue_after(:day(:first)) == :day(:second)
  expect collection.venue_after(:day(:fourth)) == :day(:first)
  collection.add(day_attempt(:first, true))
  expect collection.venue_after(:day(:fourth)) == :day(:fifth)
  expect collection.venue_after(:day(:fifth)) == :day(:third)
}
