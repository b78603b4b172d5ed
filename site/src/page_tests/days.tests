// Choosing and opening the days of the Spring Sale.
import test_tabs { css, wait }
import ../frames { Frames }
import ../sale { Day }
import ../shops { Shop }
import ./helpers {
  ChosenFrames, choose, dress_perfectly, expect_window_of, flawless, is_button_down, open_days,
  open_game, read_cathedral, save_as_perfect, saved_triumph, spoil,
}

with test_tabs

test "a perfect day opens one more, once, and a tap never leads to a day that's shut"
    with Frames = ChosenFrames { first_gap: 250, gap: 250 } {
  set_time_limit(5m)
  tab = open_game(rate: 4)
  expect open_days(tab) == [0, 0, 0]
  choose(tab, :first)
  tab.click("Show me")
  while tab.is_visible("Watch the button") { wait(250ms) }
  expect_window_of(tab, :day(:first))
  expect open_days(tab) == [0, 0, 0]
  for _ in 0..2 {
    choose(tab, :second)
    dress_perfectly(tab, :day(:second))
  }

  for _ in 0..2 {
    expect open_days(tab) == [0, 3, 0, 0] and tab.count(css(".shop .lit")) == 0
    cathedral = read_cathedral(tab)
    expect cathedral.heading == "1 panel. 0 of 8 shops and 1 of 16 days perfectly dressed."
    expect cathedral.captions == ["Day 2, The Jubilee Stores. {flawless} Finished 2 times."]

    // A reload starts the frames' clock again.
    Frames.due = 0
    tab.reload()
  }

  for (spoiled, next) in [(Day.second, Day.third), (:fourth, :first)] {
    spoil(tab, :day(spoiled))
    expect tab.is_visible("Tap for Day {next.number()}")
    tab.press("space")
    expect_window_of(tab, :day(next))
  }

  choose(tab, :fourth)
  dress_perfectly(tab, :day(:fourth))
  tab.press("space")
  expect_window_of(tab, :day(:fifth))
}

test "the list says that every day is open once thirteen are perfect, and not at twelve" {
  (perfect, words, open) =
    each((12, "Each perfect day opens one more.", 15), (13, "Every day is open.", 16))
  tab = open_game(rate: 20)
  save_as_perfect(tab, Day.all[..perfect])
  expect open_days(tab).size == open
  tab.click("Spring Sale")
  expect tab.texts(css(".day-list hgroup p")) == [words]
}

test "saves from before the Sale keep their shops, and open no more days" {
  tab = open_game(rate: 4)
  for index, shop in Shop.all {
    tab.store_file("panels/{index}", saved_triumph(shop.name).bytes)
  }

  expect read_cathedral(tab).heading == "8 panels. 8 of 8 shops and 0 of 16 days perfectly dressed."
  expect tab.count(css(".shop .lit")) == 24 and open_days(tab) == [0, 0, 0]
}

test "a day is chosen by a fresh key and not a held one, and then the button has the focus" {
  tab = open_game(rate: 4)
  tab.focus("Spring Sale")
  tab.key_down("enter")
  tab.key_repeat("enter")
  tab.key_up("enter")
  expect tab.is_focused("Day 1, Thimble & Daughters")
  for key in ["tab", "tab", each("enter", "space")] { tab.press(key) }
  expect_window_of(tab, :day(:third))
  expect tab.is_focused(css(".pull")) and not is_button_down(tab)
  tab.press("r")
  tab.press_in("Spring Sale", "enter")
  expect tab.is_focused("Day 3, Rung & Rung")
}
