// What starts and ends a hold of the one button.
import test_tabs { becomes_true, css, wait }
import ../display { Pull }
import ../frames { Frames }
import ../shops { Shop }
import ./helpers {
  ChosenFrames, Input, bare_click, caption, expect_open_hand, flawless, hasty, is_button_down,
  open_game, pull, tap, wait_for_panel,
}

with test_tabs

// Keys and pointers.

test "the button stays down until both the key and the pointer have left it" {
  tab = open_game()
  tab.key_down("space")
  tab.point_at(css("canvas"), 50, 50)
  tab.pointer_down()
  tab.key_up("space")
  expect is_button_down(tab)
  tab.point_at(css("h1"), 5, 5)
  tab.pointer_up()
  expect not is_button_down(tab)
}

test "leaving the tab lets go of the button" {
  tab = open_game()
  tab.key_down("space")
  wait(500ms)
  tab.hide()
  tab.show()
  expect not is_button_down(tab)
}

test "every kind of press counts once at every stage, and only a bare click on a ready dresser holds" {
  set_time_limit(120s)
  input = Input.all[each(0..Input.all.size)]
  tab = open_game(rate: 4)
  tab.click("Show me")
  tap(tab, input)
  expect tab.is_visible("Hold to pull") and not is_button_down(tab)

  tap(tab, input)
  expect is_button_down(tab) == (input == :bare_click)
  tap(tab, input)
  expect not is_button_down(tab)

  pull(tab, 0s, 500ms)
  wait(250ms)
  expect caption(tab).starts_with("It spins back")
  expect becomes_true(3s, () => tab.is_visible(hasty))
  for (next_stage, delay) in [("The glass is setting", 250ms), ("Tap for the next shop", 750ms)] {
    tap(tab, input)
    expect not is_button_down(tab)
    wait(delay)
    expect tab.is_visible(next_stage)
  }

  tap(tab, input)
  expect tab.name_of(css("canvas")) == "The window of The Jubilee Stores"
  expect not is_button_down(tab)
}

// Bare clicks.

test "bare clicks dress a window and go on to the next, where a mouse's click is still a tap" {
  tab = open_game()
  for _ in 0..2 {
    wait(2500ms)
    bare_click(tab)
  }

  wait(2s)
  expect caption(tab) == flawless
  wait_for_panel(tab)
  bare_click(tab)
  expect tab.name_of(css("canvas")) == "The window of The Jubilee Stores"
  expect not is_button_down(tab)
  tab.click(css(".pull"))
  expect not is_button_down(tab)

  // Any pull at all would have finished the window by now.
  wait(2s)
  expect caption(tab) == Shop.jubilee.hint
}

test "a bare click on the window is one on the button" {
  tab = open_game()
  tab.fire_event(css("canvas"), "click")
  expect is_button_down(tab)
  bare_click(tab)
  expect not is_button_down(tab)
}

type Ending = snap | start_again | other_shop | show_me | cathedral | day_list | other_tab

test "however a bare click's hold ends, the button is up, and the next can begin a pull" {
  set_time_limit(120s)
  tab = open_game(rate: 4)
  ending = Ending.all[each(0..Ending.all.size)]
  if ending == :snap { tab.click("Goosey's Bridal") }
  bare_click(tab)
  expect is_button_down(tab)
  match ending {
    // By then the dresser has got up, and walked to the second mannequin.
    :snap => wait(8s)
    :start_again => tab.press("r")
    :other_shop => tab.click("Rung & Rung")
    :show_me => {
      tab.click("Show me")
      tab.press("space")
    }
    :cathedral | :day_list => {
      tab.click(if ending == :cathedral { "Cathedral" } else { "Spring Sale" })
      tab.press("escape")
    }
    :other_tab => {
      tab.hide()
      tab.show()
    }
  }

  expect not is_button_down(tab)
  bare_click(tab)
  wait(500ms)
  expect is_button_down(tab)
  bare_click(tab)
  wait(1s)
  expect caption(tab).contains("Too little pull")
}

test "a bare click neither ends a key's pull, nor waits for a key that's left over from one" {
  tab = open_game(rate: 4)
  tab.key_down("space")
  wait(500ms)
  bare_click(tab)
  wait(500ms)
  expect caption(tab) == "Hold until the arch and the ring are both green."
  tab.press("r")
  for _ in 0..2 {
    bare_click(tab)
    wait(1s)
  }

  expect caption(tab) == hasty
}

// Presses between two frames.

test "a tap that begins between two frames, late in a stall, winds nothing"
    with Frames = ChosenFrames { first_gap: 400, gap: 17 } {
  set_time_limit(120s)
  tab = open_game(rate: 60)
  pull(tab, 350ms, 100ms, input: Input.all[each(0..Input.all.size)])
  wait(50ms)
  expect caption(tab).ends_with("Wait for your partner…")
}

test "a pull that begins and ends between two frames winds as far on any screen"
    with Frames = ChosenFrames { first_gap: 200, gap: 200 } {
  set_time_limit(120s)
  (input, rate) = each(
    (Input.space_on_button, 50),
    (Input.space_on_button, 5),
    (Input.mouse, 5),
    (Input.bare_click, 5),
  )
  Frames.first_gap = 1000 / F64(rate)
  Frames.gap = 1000 / F64(rate)
  tab = open_game(rate: rate)
  pull(tab, 100ms, 1250ms, input: input)
  wait(50ms)

  // The hand has to come back just as it does from that pull, played tick by tick.
  var model = Shop.thimble.open()
  for tick in [84, 96, 108] {
    model.play([Pull { press: 6, release: 81 }], last_tick: tick)
    expect_open_hand(tab, model.mannequins[0])
    wait(200ms)
  }
}
