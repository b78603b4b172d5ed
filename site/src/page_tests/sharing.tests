// Finishes that look and read alike share a panel.
import json
import test_tabs { BrowserTab, css, wait }
import ../outfit { Outfit }
import ../panel { Panel }
import ../shops { Shop }
import ./helpers { flawless, old_save_of, open_game, pull, read_cathedral, saved_triumph, woolly }

with test_tabs

const sleeves =
  "Thimble & Daughters. Too little pull: there's wool left. Still, the snow has melted."

fn finish_with_holds(tab: BrowserTab, holds: [Duration]) {
  for hold in holds {
    tab.press("r")
    pull(tab, 3300ms, hold)
    wait(2s)
  }
}

test "a window that turns out like an earlier one brings its panel to the front, with a count" {
  tab = open_game(rate: 4)
  for shop in [Shop.thimble, :rung, :thimble] {
    tab.click(shop.sign)
    pull(tab, 0s, 700ms)
    wait(2s)
  }

  for _ in 0..2 {
    cathedral = read_cathedral(tab)
    expect cathedral.heading == "2 panels. 0 of 8 shops and 0 of 16 days perfectly dressed."
    expect cathedral.captions
      == ["Thimble & Daughters. {woolly} Finished 2 times.", "Rung & Rung. {woolly}"]
    tab.reload()
  }
}

test "finishes that are already saved count once each, in either kind of save" {
  tab = open_game(rate: 4)
  tab.store(:local, "cathedral", old_save_of(["thimble", "rung", "twins"].map(saved_triumph)))
  for index, shop in ["jubilee", "rung", "jubilee", "pomfret", "rung", "thimble"] {
    tab.store_file("panels/{index}", saved_triumph(shop).bytes)
  }

  cathedral = read_cathedral(tab)
  expect cathedral.heading == "5 panels. 5 of 8 shops and 0 of 16 days perfectly dressed."
  expect cathedral.captions == [
    "Thimble & Daughters. {flawless} Finished 2 times.",
    "Rung & Rung. {flawless} Finished 3 times.",
    "Pomfret's Outfitters. {flawless}",
    "The Jubilee Stores. {flawless} Finished 2 times.",
    "Castor & Pollux. {flawless}",
  ]
}

test "two tabs that finish just alike at the same moment count twice" {
  set_time_limit(120s)
  tabs = [open_game(rate: 4), open_game(rate: 4)]
  for tab in tabs { tab.key_down("space") }
  wait(500ms)
  for tab in tabs { tab.key_up("space") }
  wait(5s)
  for tab in tabs {
    expect read_cathedral(tab).captions == ["Thimble & Daughters. {woolly} Finished 2 times."]
  }
}

test "two pulls that leave the same woolly sleeves share a panel, through a reload" {
  set_time_limit(120s)
  tab = open_game()
  finish_with_holds(tab, [1400ms, 1700ms])
  for _ in 0..2 {
    expect read_cathedral(tab).captions == ["{sleeves} Finished 2 times."]
    expect tab.count(css(".shop:first-child .lit")) == 2
    tab.reload()
  }
}

test "a pull that leaves more than the sleeves keeps a panel of its own" {
  set_time_limit(120s)
  tab = open_game()
  finish_with_holds(tab, [1400ms, 1200ms, 1700ms])
  cathedral = read_cathedral(tab)
  expect cathedral.titles == ["Our Lady of the Woolly Sleeves", "The Persistence of Winter"]
  expect cathedral.captions.map(words => words.contains("Finished")) == [true, false]
  expect cathedral.captions[0].ends_with("Finished 2 times.")
}

test "saved finishes that look alike add up, in either kind of save" {
  saves = [2, 1].map(wool_rows => {
    json.encode(Panel { shop: :thimble, outfits: [Outfit { wool_rows, patches: 6 }] })
  })

  tab = open_game(rate: 4)
  tab.store(:local, "cathedral", old_save_of(saves))
  for index, text in saves { tab.store_file("panels/{index}", text.bytes) }
  expect read_cathedral(tab).captions == ["{sleeves} Finished 4 times."]
  expect tab.count(css(".shop:first-child .lit")) == 2
}
