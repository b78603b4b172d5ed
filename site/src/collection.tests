import random
import ./art/inspect { has_pane_unlike }
import ./art/shrine { shrine }
import ./helpers { hazards }
import ./outfit { Outfit }
import ./venues { all_venues }

fn attempt(shop: Shop, wool_rows: Int, patches: Int) -> Panel {
  Panel { shop, outfits: [Outfit { wool_rows, patches }] }
}

test "a worse try doesn't take a shop's candles away, and a repeat adds no panel" {
  var collection = Collection {}
  for panel in [
    attempt(:rung, 0, 6), attempt(:rung, 3, 0), attempt(:rung, 0, 6), attempt(:jubilee, 1, 6),
  ] {
    collection.add(panel)
  }

  expect collection.panels.size == 3
  expect Shop.all[..3].map(shop => collection.most_candles(:shop(shop))) == [0, 2, 3]
  expect collection.perfect_shops() == 1
}

test "any finishes are each counted once, and hang in the order that they were last made" (
  shops: List<Shop>,
) {
  var wanted = List<Text>()
  for index, shop in shops {
    if shops[index + 1..].has(shop) { continue }
    times = shops.count(other => other == shop)
    count = if times == 1 { "" } else { " Finished {times} times." }
    wanted.push("{shop.sign}. No silk went on.{count}")
  }

  collection = Collection.of(shops.map(shop => attempt(shop, 0, 0)))
  expect collection.panels.map(panel => "{panel.shop.sign}. {collection.caption(panel)}") == wanted
}

fn day_attempt(day: Day, is_perfect: Bool) -> Panel {
  Panel { ..attempt(day.host(), 0, if is_perfect { 6 } else { 0 }), day }
}

test "a day shares no panel or candle with its shop, or with that shop's other day" {
  collection = Collection.of([
    day_attempt(:second, true), day_attempt(:tenth, false), attempt(:jubilee, 0, 0),
    day_attempt(:third, true),
  ])
  venues: List<Venue> = [:day(:second), :day(:tenth), :shop(:jubilee), :shop(:rung)]
  expect collection.panels.size == 4
  expect venues.map(venue => collection.most_candles(venue)) == [3, 2, 2, 0]
  expect (collection.perfect_shops(), collection.perfect_days()) == (0, 2)
}

test "each different perfect day opens one more, and nothing else does" (
  tries: List<(Day, Bool)>,
  shops: List<Shop>,
) {
  collection = Collection.of(
    tries.map(((day, is_perfect)) => day_attempt(day, is_perfect))
      + shops.map(shop => attempt(shop, 0, 6))
  )
  open = min(16, 3 + Set.of(tries.filter(entry => entry.1)).size)
  expect Day.all.filter(day => collection.is_open(day)) == Day.all[..open]
}

test "a tap goes to the next day, or if that's shut, to the first that isn't perfect" {
  var collection = Collection.of([day_attempt(:second, true)])
  expect collection.venue_after(:day(:first)) == :day(:second)
  expect collection.venue_after(:day(:fourth)) == :day(:first)
  collection.add(day_attempt(:first, true))
  expect collection.venue_after(:day(:fourth)) == :day(:fifth)
  expect collection.venue_after(:day(:fifth)) == :day(:third)
}

fn words_of(panel: Panel) -> List<Text> { [panel.title(), panel.venue().name(), panel.account()] }

fn expect_one_panel_just_if_alike(first: Panel, second: Panel) {
  hung = Collection.of([first, second]).panels
  if hung.size == 1 {
    for finish in [first, second] {
      expect shrine(finish) == shrine(hung[0]) and words_of(finish) == words_of(hung[0])
    }
  } else if words_of(first) == words_of(second) {
    (these, those) = (shrine(hung[0]), shrine(hung[1]))
    expect has_pane_unlike(these, those) or has_pane_unlike(those, these)
  }
}

fn Panel.wearing(take self, index: Int, outfit: Outfit) -> Panel {
  @outfits[index] = outfit
  self
}

// Finishes that differ from this one as little as they can, at one of its mannequins.
fn near_misses(finish: Panel, index: Int) -> List<Panel> {
  next = (index + 1) % finish.outfits.size
  (own, neighbor) = (finish.outfits[index], finish.outfits[next])
  var found: List<Panel> = [
    Panel { ..finish, shop: finish.shop.next() else :thimble },
    Panel { ..finish, has_dresser_fallen: not finish.has_dresser_fallen },
    finish.wearing(index, Outfit { ..own, wool_rows: (own.wool_rows + 1) % 9 }),
    finish.wearing(index, Outfit { ..own, accidents: own.accidents.reversed() }),
  ]

  // The caption doesn't say who has the patches, the heads or the accidents.
  for (given, taken) in [
    (Outfit { ..own, patches: neighbor.patches }, Outfit { ..neighbor, patches: own.patches }),
    (Outfit { ..own, has_head: neighbor.has_head }, Outfit { ..neighbor, has_head: own.has_head }),
    (
      Outfit { ..own, accidents: [] },
      Outfit { ..neighbor, accidents: own.accidents + neighbor.accidents },
    ),
  ] {
    found.push(finish.wearing(index, given).wearing(next, taken))
  }

  found
}

test "two finishes share a panel just when their pictures and words are the same" (
  venue: Venue,
  seed: u32,
) {
  set_time_limit(120s)
  var dice = random.new(seed), finish = Panel.of(venue, venue.open())
  size = finish.outfits.size
  for edit outfit in finish.outfits {
    outfit = Outfit {
      wool_rows: dice.below(9),
      patches: dice.below(7),
      has_head: dice.below(4) > 0,
    }
  }

  for prop in venue.open().props {
    if prop.kind.is_accident() and dice.below(2) == 0 {
      finish.outfits[dice.below(size)].accidents.push(prop.kind)
    }
  }

  for other in near_misses(finish, dice.below(size)) {
    expect_one_panel_just_if_alike(finish, other)
  }
}

test "a row of wool makes a new panel just when it shows, behind all that a mannequin can catch" {
  set_time_limit(120s)
  venue = all_venues[each(0..all_venues.size)]
  accidents = hazards(venue)
  finishes = List.filled_by(9, wool_rows => {
    Panel.of(venue, venue.open()).wearing(0, Outfit { wool_rows, patches: 6, accidents })
  })

  for rows in 0..8 {
    expect_one_panel_just_if_alike(finishes[rows], finishes[rows + 1])
  }
}

test "a patch that's hidden under a sweater still shows whose it is" {
  set_time_limit(120s)
  finish = Panel.of(:shop(:emporium), Shop.emporium.open())
  index = each(0..3)
  for patches in 0..6 {
    (fewer, more) =
      (Outfit { wool_rows: 8, patches }, Outfit { wool_rows: 8, patches: patches + 1 })
    expect_one_panel_just_if_alike(
      finish.wearing(index, fewer).wearing(index + 1, more),
      finish.wearing(index, more).wearing(index + 1, fewer),
    )
  }
}
