// Playing a window from the first pull to its panel, and on to the next.
import test_tabs { becomes_true, css, wait }
import ../frames { Frames }
import ../shops { Shop }
import ../venues { all_venues }
import ./helpers {
  ChosenFrames, caption, color_at, dress_perfectly, expect_window_of, flawless, is_button_down,
  open_game, pull, read_cathedral, wait_for_panel,
}

with test_tabs

test "each shop can be visited" {
  tab = open_game()
  tab.click("Rung & Rung")
  wait(200ms)
  expect tab.name_of(css("canvas")) == "The window of Rung & Rung"
}

test "a well-timed pull dresses the window, and a tap goes on to the next shop" {
  tab = open_game()
  pull(tab, 2500ms, 2500ms)
  wait_for_panel(tab)
  expect caption(tab) == flawless
  tab.press("space")
  expect tab.name_of(css(".stage canvas")) == "The window of The Jubilee Stores"
}

test "letting go too soon winds on the partner, and a hold tries again" {
  tab = open_game()
  pull(tab, 1300ms, 2400ms)
  wait_for_panel(tab)
  expect caption(tab)
    == "You wound on your partner. Still, the snow has melted. You pressed 0.2 s too early."
  pull(tab, 0s, 1s)
  expect tab.is_visible("Hold to pull")
  expect tab.name_of(css(".stage canvas")) == "The window of Thimble & Daughters"
}

test "half a second on the panel is still a tap, and 0.7 s tries again" {
  set_time_limit(120s)
  (hold, next) = each((500ms, Shop.jubilee), (700ms, Shop.thimble))
  tab = open_game(rate: 20)
  pull(tab, 2500ms, 2500ms)
  pull(tab, 5s, hold)
  expect_window_of(tab, :shop(next))
  expect tab.is_visible("Hold to pull")
}

test "too much pull sends one head next door, or two, and the panel counts them" {
  set_time_limit(120s)
  tab = open_game(rate: 20)
  pull(tab, 1900ms, 3300ms)
  wait_for_panel(tab)
  tab.click("Castor & Pollux")
  pull(tab, 900ms, 3600ms)
  wait_for_panel(tab)
  cathedral = read_cathedral(tab)
  expect cathedral.titles == ["The Ascension of the 2 Heads", "The Ascension of the Head"]
  expect cathedral.captions[0]
    == "Castor & Pollux. Too much pull: 2 heads went next door. Still, the snow has melted."
}

test "a late pull gets an amber ring and no call to let go, and still misses the silk" {
  tab = open_game()
  wait(3400ms)
  tab.key_down("space")
  wait(2200ms)
  green = color_at(tab, 551, 390)
  expect green.g > green.r + 60 and caption(tab) == "Let go!"
  wait(300ms)
  amber = color_at(tab, 551, 390)
  expect amber.r > amber.g + 40 and amber.g > amber.b + 60
  expect caption(tab) == "Hold until the arch and the ring are both green."
  wait(100ms)
  tab.key_up("space")
  wait(2s)
  expect caption(tab) == "No silk went on. You let go 0.3 s too late."
}

test "three ways to miss the silk each get their own advice, and share a panel that has none" {
  set_time_limit(120s)
  tab = open_game()
  for (delay, hold, advice) in [
    (5000ms, 2500ms, "You pressed 1.4 s too late."),
    (8000ms, 2500ms, "You pressed 2.5 s too early."),
    (3400ms, 2600ms, "You let go 0.3 s too late."),
  ] {
    tab.press("r")
    pull(tab, delay, hold)
    wait(2s)
    expect caption(tab) == "No silk went on. {advice}"
  }

  expect read_cathedral(tab).captions == ["Thimble & Daughters. No silk went on. Finished 3 times."]
}

test "Show me works the button, earns nothing, and hands the window back" {
  tab = open_game()
  tab.click("Show me")
  wait(3s)
  expect is_button_down(tab) and tab.is_visible("Watch the button")
  expect becomes_true(8s, () => tab.is_visible("Hold to pull"))
  expect tab.count(css(".lit")) == 0
}

test "a tap takes over from the master, and R starts again in the middle of a pull" {
  tab = open_game()
  tab.click("Show me")
  tab.press("space")
  tab.key_down("space")
  wait(1s)
  expect caption(tab) == "Hold until the arch and the ring are both green."
  tab.press("r")
  wait(500ms)
  expect caption(tab).ends_with("Wait for your partner…")
}

test "the window waits while the cathedral or the list of days is open" {
  set_time_limit(120s)
  tab = open_game()
  tab.click(each("Cathedral", "Spring Sale"))
  wait(4s)
  tab.press("escape")
  pull(tab, 2500ms, 2500ms)
  wait(2s)
  expect tab.count(css(".lit")) == 3
}

test "the street ends at the cathedral" {
  tab = open_game()
  tab.click("The Grand Emporium")
  pull(tab, 800ms, 2800ms)
  wait_for_panel(tab)
  tab.press("space")
  expect tab.is_visible("1 panel. 1 of 8 shops and 0 of 16 days perfectly dressed.")
}

test "Space alone dresses the eight shops and then the sixteen days, with the cathedral after each"
    with Frames = ChosenFrames { first_gap: 250, gap: 250 } {
  // This is seven minutes of play, and every frame of it is painted.
  set_time_limit(20m)
  tab = open_game(rate: 4)
  tab.resize(320, 568)
  var headings = List<Text>()
  for venue in all_venues {
    dress_perfectly(tab, venue)
    tab.press("space")
    if not tab.is_visible("The Cathedral") { continue }
    headings.append(tab.texts(css(".cathedral hgroup p")))
    tab.press("space")
  }

  expect_window_of(tab, :shop(:thimble))
  expect headings == [
    "8 panels. 8 of 8 shops and 0 of 16 days perfectly dressed.",
    "24 panels. 8 of 8 shops and 16 of 16 days perfectly dressed.",
  ]
}
