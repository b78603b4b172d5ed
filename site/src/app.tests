import test_tabs { BrowserTab, becomes_true, css, open_blank_tab, wait }

with test_tabs

// Every frame is really painted, so these tests have few of them.
fn open_game() -> BrowserTab {
  tab = open_blank_tab()
  tab.resize(900, 520)
  tab.set_frame_rate(10)
  tab.visit("/")
  tab
}

fn is_button_down(tab: BrowserTab) -> Bool { tab.count(css(".pull.held")) == 1 }

test "the button stays down until both the key and the pointer have left it" {
  tab = open_game()
  tab.key_down("space")
  tab.point_at(css("canvas"), 50, 50)
  tab.pointer_down()
  tab.key_up("space")
  expect is_button_down(tab)
  tab.point_at(css("h1"), 5, 5)
  tab.pointer_up()
  expect not is_button_down(tab)
}

test "each shop can be visited" {
  tab = open_game()
  tab.click("Rung & Rung")
  wait(200ms)
  expect tab.name_of(css("canvas")) == "The window of Rung & Rung"
}

fn caption(tab: BrowserTab) -> Text { tab.texts(css(".play [role=status]")).join("") }

fn pull(tab: BrowserTab, delay: Duration, hold: Duration) {
  wait(delay)
  tab.key_down("space")
  wait(hold)
  tab.key_up("space")
}

fn wait_for_panel(tab: BrowserTab) {
  expect becomes_true(15s, () => tab.is_visible("or hold to try again"))
  wait(1s)
}

test "a well-timed pull dresses the window, and a tap goes on to the next shop" {
  tab = open_game()
  pull(tab, 2500ms, 2500ms)
  wait_for_panel(tab)
  expect caption(tab) == "Perfectly dressed, and all the snow has melted."
  tab.press("space")
  expect tab.name_of(css(".stage canvas")) == "The window of The Jubilee Stores"
}

test "letting go too soon winds on the partner, and a hold tries again" {
  tab = open_game()
  pull(tab, 1300ms, 2400ms)
  wait_for_panel(tab)
  expect caption(tab) == "You wound on your partner. Still, the snow has melted."
  pull(tab, 0s, 1s)
  expect tab.is_visible("Hold to pull")
  expect tab.name_of(css(".stage canvas")) == "The window of Thimble & Daughters"
}
