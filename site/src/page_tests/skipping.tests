// Skipping to the panel, once no pull is left.
import test_tabs { BrowserTab, becomes_true, css, wait }
import ../display { Pull }
import ../frames { Frames }
import ../shops { Shop }
import ./helpers {
  ChosenFrames, Input, bare_click, caption, choose, color_at, expect_open_hand, expect_window_of,
  flawless, is_button_down, open_days, open_game, pull, read_cathedral, tap, wait_for_panel,
}

with test_tabs

fn button_words(tab: BrowserTab) -> List<Text> { tab.texts(css(".pull span, .pull small")) }

// Returns 5.9 s into Oompah & Sons, while a skip is showing its catches.
fn open_in_mid_skip() -> BrowserTab {
  tab = open_game(rate: 20)
  tab.click("Oompah & Sons")
  pull(tab, 2500ms, 2800ms)
  wait(400ms)
  tab.press("space")
  wait(200ms)
  expect tab.is_visible("Skipping to the panel")
  tab
}

test "every kind of tap skips to the panel once no pull is left, and that's one finish" {
  set_time_limit(120s)
  tab = open_game()
  pull(tab, 2500ms, 2500ms)
  wait(700ms)
  expect button_words(tab) == ["No pull is left", "Tap to skip"]
  wait(100ms)
  tap(tab, Input.all[each(0..Input.all.size)])
  wait(200ms)
  expect tab.is_visible("The glass is setting")
  wait(800ms)
  expect tab.is_visible("Tap for the next shop") and caption(tab) == flawless
  sky = color_at(tab, 430, 280)
  expect sky.r > 2 * sky.b
  cathedral = read_cathedral(tab)
  expect cathedral.heading == "1 panel. 1 of 8 shops and 0 of 16 days perfectly dressed."
  expect cathedral.captions == ["Thimble & Daughters. {flawless}"]
  expect tab.count(css(".shop:first-child .lit")) == 3
}

test "a window that's skipped and one that's watched get the same words, and share a panel" {
  set_time_limit(120s)
  words = "No silk went on. You pressed 1.4 s too late."
  tab = open_game()
  pull(tab, 5s, 2500ms)
  wait(200ms)
  tab.press("space")
  wait(200ms)
  expect tab.is_visible("The glass is setting") and caption(tab) == words
  tab.press("r")
  pull(tab, 5s, 2500ms)
  wait(2700ms)
  expect tab.is_visible("No pull is left") and caption(tab) == words
  expect read_cathedral(tab).captions == ["Thimble & Daughters. No silk went on. Finished 2 times."]

  // Skipping a window that's already finished doesn't finish it again.
  tab.press("space")
  wait(200ms)
  expect tab.is_visible("The glass is setting")
  expect read_cathedral(tab).captions == ["Thimble & Daughters. No silk went on. Finished 2 times."]
}

test "after a snap, only a fresh press skips" {
  set_time_limit(120s)
  words = "The thread snapped. Too much pull: 1 head went next door. No silk went on. You pressed 1.4 s too late."
  tab = open_game()
  wait(5s)
  tab.key_down("space")
  wait(5s)
  tab.key_repeat("space")
  wait(2500ms)
  expect tab.is_visible("No pull is left") and caption(tab) == words
  tab.key_up("space")
  tab.press("r")
  pull(tab, 5s, 4800ms)
  wait(200ms)
  tab.press("space")
  wait(200ms)
  expect tab.is_visible("The glass is setting") and caption(tab) == words
}

test "a long press skips and does nothing else, and then a tap goes on" {
  set_time_limit(120s)
  tab = open_game()
  pull(tab, 2500ms, 2500ms)
  wait(800ms)
  tab.key_down("space")
  wait(200ms)
  expect tab.is_visible("The glass is setting")
  wait(3s)
  tab.key_up("space")
  wait(500ms)
  expect tab.is_visible("Tap for the next shop") and caption(tab) == flawless
  expect_window_of(tab, :shop(:thimble))
  tab.press("space")
  expect_window_of(tab, :shop(:jubilee))
}

test "a tap between two pulls skips nothing" {
  set_time_limit(120s)
  tab = open_game()
  tab.click("Goosey's Bridal")
  pull(tab, 900ms, 2200ms)
  wait(700ms)
  tab.press("space")
  wait(200ms)
  expect tab.is_visible("Hold to pull")
  pull(tab, 8500ms, 2800ms)
  wait_for_panel(tab)
  expect caption(tab) == flawless
}

test "a day that a bare click skips opens the next, and leaves the button up" {
  set_time_limit(120s)
  tab = open_game(rate: 20)
  choose(tab, :second)
  for delay in [2250ms, 2850ms, 900ms] {
    wait(delay)
    bare_click(tab)
  }

  wait(200ms)
  expect tab.is_visible("The glass is setting") and caption(tab) == flawless
  expect not is_button_down(tab) and open_days(tab) == [0, 3, 0, 0]
  tab.reload()
  expect open_days(tab) == [0, 3, 0, 0]
}

test "a bare click that skips leaves the button up, even if the whole pull was in the same frame"
    with Frames = ChosenFrames { first_gap: 250, gap: 250 } {
  tab = open_game(rate: 4)
  for delay in [0ms, 230ms, 15ms] {
    wait(delay)
    bare_click(tab)
  }

  wait(500ms)
  expect tab.is_visible("The glass is setting")
  expect not is_button_down(tab)
}

test "a tap after the master's last pull takes over, and earns no panel" {
  tab = open_game()
  tab.click("Show me")
  wait(5800ms)
  expect button_words(tab) == ["Watch the button", "or tap to take over"]
  tab.press("space")
  wait(200ms)
  expect tab.is_visible("Hold to pull") and caption(tab).ends_with("Wait for your partner…")
  cathedral = read_cathedral(tab)
  expect cathedral.heading == "0 panels. 0 of 8 shops and 0 of 16 days perfectly dressed."
  expect cathedral.captions == []
}

test "the key that closes the cathedral or the list of days doesn't skip" {
  (opener, closer) = each(("Cathedral", "Back to the street"), ("Spring Sale", "Close"))
  tab = open_game(rate: 4)
  pull(tab, 0s, 500ms)
  wait(250ms)
  tab.click(opener)
  tab.press_in(closer, "space")
  wait(500ms)
  expect tab.count(css("dialog")) == 0 and tab.is_visible("Tap to skip")
}

test "a slow canvas paints the hand at all seven catches of a skip"
    with Frames = ChosenFrames { first_gap: 250, gap: 250 } {
  set_time_limit(120s)
  tab = open_game(rate: 4)
  tab.click("The Grand Emporium")
  pull(tab, 800ms, 2800ms)
  wait(50ms)
  tab.press("space")
  wait(100ms)
  var model = Shop.emporium.open(), shown = 0
  while not model.is_finished() {
    model.play([Pull { press: 48, release: 216 }], last_tick: model.tick + 1)
    for mannequin in model.mannequins {
      if mannequin.catches.last()?.tick != model.tick { continue }
      expect_open_hand(tab, mannequin)
      shown += 1
      wait(250ms)
    }
  }

  expect shown == 7 and tab.is_visible("The glass is setting") and caption(tab) == flawless
}

test "a long press during a skip neither tries again nor opens the cathedral" {
  set_time_limit(120s)
  tab = open_game(rate: 20)
  tab.click("The Grand Emporium")
  pull(tab, 800ms, 2800ms)
  wait(50ms)
  tab.press("space")
  pull(tab, 150ms, 4200ms)
  wait(500ms)
  expect tab.is_visible("Tap for the cathedral") and tab.count(css("dialog")) == 0
  expect read_cathedral(tab).captions == ["The Grand Emporium. {flawless}"]
}

test "starting again during a skip earns no panel" {
  set_time_limit(120s)
  tab = open_in_mid_skip()
  tab.press("r")
  wait(3s)
  expect tab.is_visible("Hold to pull") and read_cathedral(tab).titles == []
}

test "a skip waits while the cathedral is open, and then earns its one panel" {
  set_time_limit(120s)
  tab = open_in_mid_skip()
  tab.click("Cathedral")
  wait(3s)
  expect tab.is_visible("0 panels. 0 of 8 shops and 0 of 16 days perfectly dressed.")
  tab.press("escape")
  expect becomes_true(500ms, () => tab.is_visible("The glass is setting"))
  cathedral = read_cathedral(tab)
  expect cathedral.titles == ["The Sounding of the Last Tuba"]
  expect cathedral.captions == ["Oompah & Sons. You wound on the tuba. No silk went on."]
}

test "a bare click during a skip leaves the button up, and changes nothing" {
  set_time_limit(120s)
  tab = open_in_mid_skip()
  bare_click(tab)
  for _ in 0..42 {
    expect not is_button_down(tab)
    wait(50ms)
  }

  expect tab.is_visible("Tap for the next shop")
  expect caption(tab) == "You wound on the tuba. No silk went on. You pressed 0.7 s too late."
}
