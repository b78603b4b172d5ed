// What the browser keeps, whatever befalls it.
import test_tabs { BrowserTab, css, wait }
import uuid
import ../shops { Shop }
import ./helpers {
  botch, old_save_of, open_game, pull, read_cathedral, saved_triumph, wait_for_download,
}

with test_tabs

// A browser that's killed can lose its last minute of local storage, which here is all of it.
fn crash(tab: BrowserTab) {
  for key in tab.stored_keys(:local) { tab.store(:local, key, none, is_heard: false) }
  tab.reload()
}

type Mishap = reload | crash | stale_tab | full_disk

test "a finished window is in the cathedral after a reload, and can be saved as a picture" {
  tab = open_game()
  tab.click("Cathedral")
  expect tab.count(css(".cathedral .empty")) == 1
  tab.press("space")
  pull(tab, 3200ms, 1500ms)
  wait(2s)
  tab.reload()
  expect tab.count(css(".shop:first-child .lit")) == 2 and tab.count(css(".lit")) == 2
  tab.click("Cathedral")
  expect tab.texts(css(".cathedral p")) == [
    "1 panel. 0 of 8 shops and 0 of 16 days perfectly dressed.",
    "Thimble & Daughters. Too little pull: there's wool left. Still, the snow has melted.",
  ]
  tab.click("Save Our Lady of the Woolly Sleeves")
  wait_for_download(tab)
  expect tab.downloads().size == 1 and tab.downloads()[0].body[1..4] == "PNG".bytes
}

test "muting lasts through a reload" {
  tab = open_game()
  tab.click("Mute")
  tab.reload()
  expect tab.is_visible("Unmute")
}

test "two tabs that finish at the same moment both keep their panels" {
  set_time_limit(120s)
  tabs = [open_game(rate: 4), open_game(rate: 4)]
  tabs[1].click("Rung & Rung")
  for tab in tabs { tab.key_down("space") }
  wait(500ms)
  for tab in tabs { tab.key_up("space") }
  wait(2s)
  for tab in tabs {
    tab.click("Cathedral")
    expect tab.is_visible("2 panels. 0 of 8 shops and 0 of 16 days perfectly dressed.")
  }
}

test "the window that was finished last is first, even after the clock has been set back" {
  tab = open_game(rate: 4)
  key = uuid.v7(Clock.now() + 1h, Random.bytes(16))
  tab.store_file("panels/{key}", saved_triumph("twins").bytes)
  for shop in [Shop.thimble, :rung, :thimble] { botch(tab, shop) }
  tab.reload()
  expect read_cathedral(tab).signs == ["Thimble & Daughters", "Rung & Rung", "Castor & Pollux"]
}

test "a panel outlasts a crash of the browser" {
  tab = open_game(rate: 4)
  botch(tab, :rung)
  expect read_cathedral(tab).signs == ["Rung & Rung"]
  crash(tab)
  expect read_cathedral(tab).signs == ["Rung & Rung"]
}

test "whatever befalls the browser at each save, it keeps every panel, in order" {
  set_time_limit(120s)
  mishap = Mishap.all[each(0..Mishap.all.size)]
  tab = open_game(rate: 4)
  var signs = List<Text>()
  for shop in [Shop.rung, :thimble, :pomfret] {
    stale = tab.stored_keys(:local).map(key => (key, tab.stored(:local, key)))
    tab.set_storage_full(mishap == :full_disk and shop == :thimble)
    botch(tab, shop)
    signs.insert(0, shop.sign)
    match mishap {
      :reload => tab.reload()
      :crash => crash(tab)
      // Local storage has no lock, so another tab can write back what it read a moment ago.
      :stale_tab => for (key, text) in stale { tab.store(:local, key, text) }
      :full_disk => {}
    }

    expect read_cathedral(tab).signs == signs
  }

  tab.reload()
  expect read_cathedral(tab).signs == signs
}

test "a save that makes no sense is treated as an empty cathedral" {
  tab = open_game()
  tab.store(:local, "cathedral", `{"panels":[{"shop":"rung","outfits":[]}]}`)
  tab.click("Cathedral")
  expect tab.is_visible("0 panels. 0 of 8 shops and 0 of 16 days perfectly dressed.")
}

test "a panel from an unknown shop doesn't empty the cathedral" {
  tab = open_game()
  tab.store(:local, "cathedral", old_save_of([saved_triumph("rung"), saved_triumph("hatter")]))
  expect read_cathedral(tab).signs == ["Rung & Rung"]
}

test "a damaged panel hides no other, wherever it's saved, and is left as it was" {
  set_time_limit(120s)
  sound = saved_triumph("twins")
  damaged = [
    "null",
    "[7]",
    `{"shop":"twins","outfits":[]}`,
    sound.replace("twins", "hatter"),
    sound.replace("6", "7"),
    sound.replace("6", `"six"`),
    sound.replace("6", `6,"patches":5`),
    sound.replace("6", `6,"accidents":["piano"]`),
    sound.replace("wool_rows", "rows"),
  ]
  tab = open_game(rate: 4)
  position = each(0..3)
  for bad in damaged {
    var older: List<Text> = [saved_triumph("rung"), saved_triumph("jubilee")]
    var newer: List<Text> = [saved_triumph("pomfret"), saved_triumph("thimble")]
    older.insert(position, bad)
    newer.insert(position, bad)
    tab.store(:local, "cathedral", old_save_of(older))
    for index, text in reverse newer { tab.store_file("panels/{index}", text.bytes) }
    tab.reload()
    expect read_cathedral(tab).signs
      == ["Thimble & Daughters", "Pomfret's Outfitters", "The Jubilee Stores", "Rung & Rung"]
    expect tab.stored(:local, "cathedral") == old_save_of(older)
    expect tab.stored_file("panels/{position}")?.text() == bad
  }
}
