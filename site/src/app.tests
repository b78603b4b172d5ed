import test_tabs { BrowserTab, css, open_blank_tab, wait }

with test_tabs

// Every frame is really painted, so these tests have few of them.
fn open_game() -> BrowserTab {
  tab = open_blank_tab()
  tab.resize(900, 520)
  tab.set_frame_rate(10)
  tab.visit("/")
  tab
}

fn is_button_down(tab: BrowserTab) -> Bool { tab.count(css(".pull.held")) == 1 }

test "the button stays down until both the key and the pointer have left it" {
  tab = open_game()
  tab.key_down("space")
  tab.point_at(css("canvas"), 50, 50)
  tab.pointer_down()
  tab.key_up("space")
  expect is_button_down(tab)
  tab.point_at(css("h1"), 5, 5)
  tab.pointer_up()
  expect not is_button_down(tab)
}

test "each shop can be visited" {
  tab = open_game()
  tab.click("Rung & Rung")
  wait(200ms)
  expect tab.name_of(css("canvas")) == "The window of Rung & Rung"
}
