// Browsing the Cathedral, and where its focus goes.
import json
import test_tabs { BrowserTab, becomes_true, css }
import ../outfit { Outfit }
import ../panel { Panel }
import ../shops { Shop }
import ./helpers { old_save_of, open_game, saved_triumph }

with test_tabs

// No two of its panels have the same caption.
fn open_cathedral_of(count: Size) -> BrowserTab {
  panels = List.filled_by(count, index => {
    Panel { shop: Shop.all[index / 7], outfits: [Outfit { wool_rows: 0, patches: index % 7 }] }
  })

  tab = open_game()
  tab.store(:local, "cathedral", old_save_of(panels.map(panel => json.encode(panel))))
  tab.click("Cathedral")
  tab
}

test "the cathedral shows the newest twelve panels, and the rest when asked" {
  tab = open_cathedral_of(13)
  expect tab.count(css("figure")) == 12
  tab.click("Show older panels")
  captions = tab.texts(css("figcaption p"))
  expect captions[0] == "The Jubilee Stores. The silk melted 83% of the snow."
  expect captions[12] == "Thimble & Daughters. No silk went on."
  expect not tab.is_visible("Show older panels")
}

test "the thirteenth panel's Save button gets the focus as it appears" {
  tab = open_cathedral_of(13)
  tab.press_in("Show older panels", "enter")
  expect tab.count(css("figure")) == 13
  expect tab.is_focused(css("figure:nth-child(13) button"))
}

test "the focus is never dropped on the way through the cathedral, and a held key saves nothing" {
  set_time_limit(120s)
  count = each(12, 24, 26)
  tab = open_cathedral_of(count)
  expect tab.is_focused("Back to the street")
  for shown in 12..count by 12 {
    tab.focus("Show older panels")
    tab.key_down("enter")
    tab.key_repeat("enter")
    tab.key_up("enter")
    expect tab.count(css("figure")) == min(shown + 12, count)
    if shown + 12 < count {
      expect tab.is_focused("Show older panels")
    } else {
      expect tab.is_focused(css("figure:nth-child({shown + 1}) button"))
    }
  }

  expect not becomes_true(1s, () => tab.downloads().size > 0)
  tab.press_in("Back to the street", "enter")
  expect tab.is_focused("Cathedral")
}

test "the focus stays with its panel when another tab's repeat changes the order" {
  tab = open_game()
  tab.store(:local, "cathedral", old_save_of(["thimble", "rung", "twins"].map(saved_triumph)))
  tab.click("Cathedral")
  tab.focus("Save The Passing of the Ladder")
  tab.store_file("panels/0", saved_triumph("thimble").bytes)
  expect tab.texts(css("figcaption strong"))[0] == "Thimble & Daughters."
  expect tab.is_focused("Save The Passing of the Ladder")
}

test "the cathedral stays open if it's opened in the middle of a pull" {
  tab = open_game()
  tab.key_down("space")
  tab.click("Cathedral")
  tab.key_repeat("space")
  tab.key_up("space")
  expect tab.is_visible("The Cathedral")
}

test "only a fresh press closes the cathedral, whichever key was down as it opened" {
  (focus, key) = (each(css(".pull"), "Cathedral"), each("enter", "space"))
  tab = open_game()
  tab.focus(focus)
  tab.key_down(key)
  if not tab.is_visible("The Cathedral") { tab.click("Cathedral") }
  tab.key_repeat(key)
  tab.key_up(key)
  expect tab.is_visible("The Cathedral")
  tab.press(key)
  expect not tab.is_visible("The Cathedral")
}
