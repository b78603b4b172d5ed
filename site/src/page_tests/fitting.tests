// How the page fits each screen.
import test_tabs { BrowserTab, css }
import ../display { Pull }
import ../frames { Frames }
import ../sale { Day }
import ./helpers {
  ChosenFrames, caption, choose, expect_window_of, is_button_down, open_game, open_on_phone,
  play_out, save_as_perfect,
}

with test_tabs

fn expect_all_to_fit(tab: BrowserTab, height: Size) {
  for width in [320, 360, 480, 520, 568, 600, 640, 700, 768, 840, 896, 1280] {
    if width < 568 and height < 568 { continue }
    tab.resize(width, height)
    boxes = tab.bounding_boxes(css("main button, h1, canvas, .play p"))
    for index, box in boxes {
      expect box.x >= 0 and box.x + box.width <= F64(width)
      expect box.y >= 0 and box.y + box.height <= F64(height)
      expect not boxes[..index].any(other => other.overlaps(box))
    }
  }
}

test "the page fits a phone either way up, and a small window" {
  tab = open_on_phone()
  for size in [(360, 740), (667, 375), (760, 600), (600, 500)] {
    tab.resize(size.0, size.1)
    expect not tab.overflows_horizontally(css("html"))
  }
}

test "every control is on the screen and clear of the others, from a small phone up" {
  set_time_limit(120s)
  expect_all_to_fit(open_game(rate: 4), each(320, 480, 500, 568, 800, 900))
}

test "all sixteen days fit an upright phone, and are large enough for a finger" {
  set_time_limit(120s)
  (width, height) = each((320, 568), (390, 800))
  tab = open_on_phone()
  tab.resize(width, height)
  tab.tap("Spring Sale")
  frame = tab.bounding_box(css("dialog"))
  expect frame.x >= 0 and frame.x + frame.width <= F64(width)
  expect frame.y >= 0 and frame.y + frame.height <= F64(height)
  boxes = tab.bounding_boxes(css(".day"))
  expect boxes.size == 16 and not tab.overflows_horizontally(css("dialog"))
  for box in boxes {
    expect min(box.width, box.height) >= 44 and box.y + box.height <= frame.y + frame.height
  }

  tab.tap("Day 2, The Jubilee Stores")
  expect_window_of(tab, :day(:second))
  expect tab.count(css("dialog")) == 0 and not is_button_down(tab)
}

test "the longest words, with their advice, fit every screen"
    with Frames = ChosenFrames { first_gap: 250, gap: 250 } {
  set_time_limit(5m)
  tab = open_game(rate: 4)
  save_as_perfect(tab, Day.all)
  choose(tab, Day.all.max_by(day => day.hint.size) else panic("no days"))
  for height in [320, 500, 568] { expect_all_to_fit(tab, height) }

  // These pulls make every kind of mistake, and catch everything.
  choose(tab, :sixteenth)
  play_out(tab, :day(:sixteenth), [
    Pull { press: 8, release: 243 },
    Pull { press: 459, release: 579 },
    Pull { press: 857, release: 1057 },
  ])
  expect caption(tab).size == 254
    and caption(tab).ends_with("On pull 1, you pressed 2.2 s too early.")
  for height in [320, 500, 568, 800] { expect_all_to_fit(tab, height) }
}
