import ./outfit { Outfit }

fn attempt(shop: Shop, wool_rows: Int, patches: Int) -> Panel {
  Panel { shop, outfits: [Outfit { wool_rows, patches }] }
}

test "a worse try doesn't take a shop's candles away, and a repeat adds no panel" {
  var collection = Collection {}
  for panel in [
    attempt(:rung, 0, 6), attempt(:rung, 3, 0), attempt(:rung, 0, 6), attempt(:jubilee, 1, 6),
  ] {
    collection.add(panel)
  }

  expect collection.panels.size == 3
  expect Shop.all[..3].map(shop => collection.most_candles(:shop(shop))) == [0, 2, 3]
  expect collection.perfect_shops() == 1
}

test "any finishes are each counted once, and hang in the order that they were last made" (
  shops: List<Shop>,
) {
  var wanted = List<Text>()
  for index, shop in shops {
    if shops[index + 1..].has(shop) { continue }
    times = shops.count(other => other == shop)
    count = if times == 1 { "" } else { " Finished {times} times." }
    wanted.push("{shop.sign}. No silk went on.{count}")
  }

  collection = Collection.of(shops.map(shop => attempt(shop, 0, 0)))
  expect collection.panels.map(panel => "{panel.shop.sign}. {collection.caption(panel)}") == wanted
}
