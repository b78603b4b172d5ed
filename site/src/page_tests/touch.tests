// Playing with a finger.
import test_tabs { BrowserTab, becomes_true, css, wait }
import ../sale { Day }
import ../venues { Venue }
import ./helpers {
  caption, open_on_phone, pull, save_as_perfect, spoil, wait_for_download, wait_for_panel,
}

with test_tabs

// The spot is measured from the top left corner of the screen.
fn tap_at(tab: BrowserTab, x: F64, y: F64) {
  target = css(if tab.count(css("dialog")) > 0 { "dialog" } else { "main" })
  corner = tab.bounding_box(target)
  tab.finger_down(target, x - corner.x, y - corner.y)
  tab.finger_up()
}

fn tap_for_cathedral(tab: BrowserTab, x: F64, y: F64) {
  tab.tap("The Grand Emporium")
  pull(tab, 800ms, 2800ms)
  wait(100ms)
  tab.press("space")
  expect becomes_true(5s, () => tab.is_visible("Tap for the cathedral"))
  tap_at(tab, x, y)
  wait(1s)
  expect tab.is_visible("The Cathedral")
}

test "a touch that the browser cancels lets go of the thread" {
  tab = open_on_phone()
  tab.finger_down(css("canvas"), 100, 100)
  wait(1s)
  tab.cancel_touch()
  wait(200ms)
  expect caption(tab).starts_with("It spins back")
}

test "the tap that opens the cathedral doesn't close it again" {
  tab = open_on_phone()
  tab.tap("The Grand Emporium")
  pull(tab, 0s, 500ms)
  wait_for_panel(tab)
  tab.tap(css(".pull"))
  wait(500ms)
  expect tab.is_visible("The Cathedral")
}

test "the tap that opens the cathedral neither shuts it nor saves a picture, and the next one does" {
  set_time_limit(120s)
  tab = open_on_phone()
  tap_for_cathedral(tab, 102, 316)
  tap_at(tab, 102, 316)
  expect not tab.is_visible("The Cathedral")

  tap_for_cathedral(tab, 321, 576)
  expect not becomes_true(2s, () => tab.downloads().size > 0)
  tap_at(tab, 321, 576)
  wait_for_download(tab)
  wait(1s)
  expect tab.downloads().map(file => file.name) == ["The Triumph of Spring.png"]
}

test "wherever a finger lands, the cathedral opens just as it does for a key" {
  set_time_limit(5m)
  (width, height, last) = each(
    (390, 800, Venue.day(:sixteenth)),
    (844, 390, Venue.shop(:emporium)),
    (1024, 768, Venue.shop(:emporium)),
  )
  tab = open_on_phone()
  tab.set_frame_rate(4)
  tab.resize(width, height)
  if last is :day(_) { save_as_perfect(tab, Day.all) }
  spoil(tab, last)
  play = tab.bounding_box(css(".play"))
  tab.press("space")

  // These are the middle of each thing that will appear under the finger, and a spot outside it
  // all.
  spots = (
    tab.bounding_boxes(css("dialog :is(button, canvas, p)"))
        .map(box => (box.x + box.width / 2, box.y + box.height / 2))
      + [(2.0, F64(height) - 2)]
  ).filter(((_, y)) => play.y < y < F64(height))
  expect spots.size >= 3
  for (x, y) in spots {
    tab.press("escape")
    spoil(tab, last)
    expect tab.is_visible("Tap for the cathedral")
    tap_at(tab, x, y)
    wait(1s)
    expect tab.is_visible("The Cathedral") and tab.is_focused("Back to the street")
    expect tab.downloads().is_empty()
  }
}
