// What's painted on the canvas.
import test_tabs { BrowserTab, wait }
import ../session { Session }
import ./helpers {
  caption, color_at, expect_open_hand, open_game, pull, read_cathedral, wait_for_panel,
}

with test_tabs

// Keeps `twin` in step with the page for some frames, and looks for its open hand on the canvas
// after each. Returns how many catches those frames showed.
fn follow_hand(tab: BrowserTab, edit twin: Session, rate: Int, frames: Int) -> Int {
  var shown = 0
  for _ in 0..frames {
    before = twin.display.tick
    wait(1s / rate)
    twin.advance(1000 / F64(rate))
    for mannequin in twin.display.mannequins {
      if mannequin.spring.phase != :spinning_back { continue }
      expect_open_hand(tab, mannequin)
      if twin.display.tick > before {
        shown += mannequin.catches.count(caught => caught.tick == twin.display.tick)
      }
    }
  }

  shown
}

test "the canvas shows the dress going on, the snow going and then a golden panel" {
  tab = open_game()
  pull(tab, 2500ms, 2500ms)
  (beside_stand, pavement) = (color_at(tab, 596, 504), color_at(tab, 700, 690))
  expect beside_stand.b > beside_stand.r and pavement.b > 200
  wait(2200ms)
  (skirt, cobble) = (color_at(tab, 596, 504), color_at(tab, 700, 676))
  expect skirt.r > 150 and skirt.r > skirt.b + 60
  expect cobble.r > cobble.b + 40
  wait_for_panel(tab)
  sky = color_at(tab, 430, 280)
  expect sky.r > 2 * sky.b
}

test "the canvas shows the ring's color, the wall and each shop's own glass" {
  tab = open_game()
  wait(3600ms)
  warning = color_at(tab, 551, 390)
  expect warning.r > 200 and warning.r > warning.g + 60
  (sky, pane) = (color_at(tab, 900, 440), color_at(tab, 1190, 375))
  expect sky.b > sky.g + 40 and pane.r > pane.b + 20
  tab.click("Oompah & Sons")
  wait(200ms)
  teal = color_at(tab, 900, 440)
  expect teal.g > teal.r + 40 and teal.b < teal.g + 40
}

test "a slow canvas paints the hand at every catch down a row" {
  set_time_limit(120s)
  rate = each(4, 10)
  tab = open_game(rate: rate)
  tab.click("The Grand Emporium")
  tab.key_down("space")
  var twin = Session(:shop(:emporium))
  twin.press()
  shown = follow_hand(tab, edit twin, rate, 15 * rate)
  expect twin.display.is_finished() and shown > 3
  expect shown == twin.display.mannequins.sum(mannequin => mannequin.catches.size)
}

test "a fast canvas paints every tick of the spin back" {
  set_time_limit(120s)
  tab = open_game(rate: 50)
  tab.click("Castor & Pollux")
  tab.key_down("space")
  var twin = Session(:shop(:twins))
  twin.press()
  expect follow_hand(tab, edit twin, 50, 30) == 0
  tab.key_up("space")
  _ = twin.release()
  expect follow_hand(tab, edit twin, 50, 40) == 1
}

test "a second try gets a panel of its own, on the canvas and in the cathedral" {
  set_time_limit(120s)
  tab = open_game(rate: 4)
  pull(tab, 2500ms, 2500ms)
  wait_for_panel(tab)
  pull(tab, 0s, 1s)
  pull(tab, 3500ms, 5s)
  wait_for_panel(tab)
  expect caption(tab)
    == "The thread snapped. Too much pull: 1 head went next door. No silk went on. You pressed 0.2 s too late."
  crimson = color_at(tab, 430, 280)
  expect crimson.r > crimson.b > crimson.g
  tab.click("Cathedral")
  newer = color_at(tab, 430, 280, canvas: "figure:first-child canvas")
  older = color_at(tab, 430, 280, canvas: "figure:last-child canvas")
  expect newer.r > newer.b > newer.g
  expect older.r > older.g > older.b + 60
}

test "the snow melts under the dress, on the panel and in the cathedral" {
  set_time_limit(120s)
  tab = open_game()
  tab.click("Goosey's Bridal")
  pull(tab, 5s, 500ms)
  pull(tab, 7s, 2800ms)
  wait_for_panel(tab)
  expect caption(tab).contains("The silk melted 50% of the snow.")
  tab.click("Cathedral")
  for canvas in [".stage canvas", "figure canvas"] {
    (snow, grass) =
      (color_at(tab, 553, 615, canvas: canvas), color_at(tab, 753, 615, canvas: canvas))
    expect snow.b > snow.g and grass.g > grass.b
  }
}

test "a bird takes the silk from a partner who's wound on, and a bare mannequin gets a fig leaf" {
  set_time_limit(120s)
  tab = open_game(rate: 20)
  pull(tab, 1300ms, 2400ms)
  (sky, scenery) = (color_at(tab, 824, 351), color_at(tab, 556, 467))
  expect sky.r < 100 and scenery.b > scenery.r
  wait(1800ms)
  (bird, partners_leg) = (color_at(tab, 824, 351), color_at(tab, 556, 467))
  expect min(bird.r, min(bird.g, bird.b)) > 150 and partners_leg.r > partners_leg.b + 60

  tab.press("r")
  pull(tab, 5s, 2500ms)
  wait_for_panel(tab)
  (chest, leaf) = (color_at(tab, 640, 360), color_at(tab, 640, 462))
  expect chest.r > chest.g > chest.b and leaf.g > max(leaf.r, leaf.b) + 60
  expect read_cathedral(tab).titles[0] == "The Expulsion from Knitwear"
}
