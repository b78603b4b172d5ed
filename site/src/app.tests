import json
import test_tabs { BrowserTab, becomes_true, css, open_blank_tab, wait }
import uuid
import ./display { Pull }
import ./frames { Frames }
import ./mannequin { Mannequin, hand_at }
import ./master
import ./outfit { Outfit }
import ./panel { Panel }
import ./sale { Day }
import ./session { Session }
import ./shops { Shop }
import ./venues { Venue, all_venues }

with test_tabs

const flawless = "Perfectly dressed, and all the snow has melted."

// Every frame is really painted, so these tests have few of them.
fn open_game(rate: Int = 10) -> BrowserTab {
  tab = open_blank_tab()
  tab.resize(900, 520)
  tab.set_frame_rate(rate)
  tab.visit("/")
  tab
}

fn is_button_down(tab: BrowserTab) -> Bool { tab.count(css(".pull.held")) == 1 }

test "the button stays down until both the key and the pointer have left it" {
  tab = open_game()
  tab.key_down("space")
  tab.point_at(css("canvas"), 50, 50)
  tab.pointer_down()
  tab.key_up("space")
  expect is_button_down(tab)
  tab.point_at(css("h1"), 5, 5)
  tab.pointer_up()
  expect not is_button_down(tab)
}

test "each shop can be visited" {
  tab = open_game()
  tab.click("Rung & Rung")
  wait(200ms)
  expect tab.name_of(css("canvas")) == "The window of Rung & Rung"
}

fn caption(tab: BrowserTab) -> Text { tab.texts(css(".play [role=status]")).join("") }

// Plain `space` is pressed wherever the focus is.
type Input =
  | space
  | space_on_button
  | enter
  | mouse
  | finger_on_button
  | finger_on_window
  | bare_click

fn put_down(tab: BrowserTab, input: Input) {
  if input is :space_on_button | :enter { tab.focus(css(".pull")) }
  match input {
    :space | :space_on_button => tab.key_down("space")
    :enter => tab.key_down("enter")
    :mouse => {
      tab.hover(css(".pull"))
      tab.pointer_down()
    }
    :finger_on_button => tab.finger_down(css(".pull"), 40, 20)
    :finger_on_window => tab.finger_down(css("canvas"), 100, 100)
    :bare_click => bare_click(tab)
  }
}

fn lift(tab: BrowserTab, input: Input) {
  match input {
    :space | :space_on_button => tab.key_up("space")
    :enter => tab.key_up("enter")
    :mouse => tab.pointer_up()
    :finger_on_button | :finger_on_window => tab.finger_up()
    :bare_click => bare_click(tab)
  }
}

fn bare_click(tab: BrowserTab) { tab.fire_event(css(".pull"), "click") }

fn pull(tab: BrowserTab, delay: Duration, hold: Duration, input: Input = :space) {
  wait(delay)
  put_down(tab, input)
  wait(hold)
  lift(tab, input)
}

// One bare click is a whole tap.
fn tap(tab: BrowserTab, input: Input) {
  put_down(tab, input)
  if input != :bare_click { lift(tab, input) }
}

fn wait_for_panel(tab: BrowserTab) {
  expect becomes_true(15s, () => tab.is_visible("or hold to try again"))
  wait(1s)
}

test "a well-timed pull dresses the window, and a tap goes on to the next shop" {
  tab = open_game()
  pull(tab, 2500ms, 2500ms)
  wait_for_panel(tab)
  expect caption(tab) == flawless
  tab.press("space")
  expect tab.name_of(css(".stage canvas")) == "The window of The Jubilee Stores"
}

test "letting go too soon winds on the partner, and a hold tries again" {
  tab = open_game()
  pull(tab, 1300ms, 2400ms)
  wait_for_panel(tab)
  expect caption(tab)
    == "You wound on your partner. Still, the snow has melted. You pressed 0.2 s too early."
  pull(tab, 0s, 1s)
  expect tab.is_visible("Hold to pull")
  expect tab.name_of(css(".stage canvas")) == "The window of Thimble & Daughters"
}

test "a finished window is in the cathedral after a reload, and can be saved as a picture" {
  tab = open_game()
  tab.click("Cathedral")
  expect tab.count(css(".cathedral .empty")) == 1
  tab.press("space")
  pull(tab, 3200ms, 1500ms)
  wait(2s)
  tab.reload()
  expect tab.count(css(".shop:first-child .lit")) == 2 and tab.count(css(".lit")) == 2
  tab.click("Cathedral")
  expect tab.texts(css(".cathedral p")) == [
    "1 panel. 0 of 8 shops and 0 of 16 days perfectly dressed.",
    "Thimble & Daughters. Too little pull: there's wool left. Still, the snow has melted.",
  ]
  tab.click("Save Our Lady of the Woolly Sleeves")
  expect becomes_true(5s, () => tab.downloads().size == 1)
  expect tab.downloads()[0].body[1..4] == "PNG".bytes
}

test "the window waits while the cathedral or the list of days is open" {
  set_time_limit(120s)
  tab = open_game()
  tab.click(each("Cathedral", "Spring Sale"))
  wait(4s)
  tab.press("escape")
  pull(tab, 2500ms, 2500ms)
  wait(2s)
  expect tab.count(css(".lit")) == 3
}

test "the street ends at the cathedral" {
  tab = open_game()
  tab.click("The Grand Emporium")
  pull(tab, 800ms, 2800ms)
  wait_for_panel(tab)
  tab.press("space")
  expect tab.is_visible("1 panel. 1 of 8 shops and 0 of 16 days perfectly dressed.")
}

test "a save that makes no sense is treated as an empty cathedral" {
  tab = open_game()
  tab.store(:local, "cathedral", `{"panels":[{"shop":"rung","outfits":[]}]}`)
  tab.click("Cathedral")
  expect tab.is_visible("0 panels. 0 of 8 shops and 0 of 16 days perfectly dressed.")
}

test "muting lasts through a reload" {
  tab = open_game()
  tab.click("Mute")
  tab.reload()
  expect tab.is_visible("Unmute")
}

test "Show me works the button, earns nothing, and hands the window back" {
  tab = open_game()
  tab.click("Show me")
  wait(3s)
  expect is_button_down(tab) and tab.is_visible("Watch the button")
  expect becomes_true(8s, () => tab.is_visible("Hold to pull"))
  expect tab.count(css(".lit")) == 0
}

test "a tap takes over from the master, and R starts again in the middle of a pull" {
  tab = open_game()
  tab.click("Show me")
  tab.press("space")
  tab.key_down("space")
  wait(1s)
  expect caption(tab) == "Hold until the arch and the ring are both green."
  tab.press("r")
  wait(500ms)
  expect caption(tab).ends_with("Wait for your partner…")
}

fn open_on_phone() -> BrowserTab {
  tab = open_blank_tab()
  tab.add_touch_screen()
  tab.resize(390, 800)
  tab.set_frame_rate(10)
  tab.visit("/")
  tab
}

test "the page fits a phone either way up, and a small window" {
  tab = open_on_phone()
  for size in [(360, 740), (667, 375), (760, 600), (600, 500)] {
    tab.resize(size.0, size.1)
    expect not tab.overflows_horizontally(css("html"))
  }
}

test "every control is on the screen and clear of the others, from a small phone up" {
  set_time_limit(120s)
  expect_all_to_fit(open_game(rate: 4), each(320, 480, 500, 568, 800, 900))
}

fn expect_all_to_fit(tab: BrowserTab, height: Size) {
  for width in [320, 360, 480, 520, 568, 600, 640, 700, 768, 840, 896, 1280] {
    if width < 568 and height < 568 { continue }
    tab.resize(width, height)
    boxes = tab.bounding_boxes(css("main button, h1, canvas, .play p"))
    for index, box in boxes {
      expect box.x >= 0 and box.x + box.width <= F64(width)
      expect box.y >= 0 and box.y + box.height <= F64(height)
      expect not boxes[..index].any(other => other.overlaps(box))
    }
  }
}

test "the tap that opens the cathedral doesn't close it again" {
  tab = open_on_phone()
  tab.tap("The Grand Emporium")
  pull(tab, 0s, 500ms)
  wait_for_panel(tab)
  tab.tap(css(".pull"))
  wait(500ms)
  expect tab.is_visible("The Cathedral")
}

test "the cathedral stays open if it's opened in the middle of a pull" {
  tab = open_game()
  tab.key_down("space")
  tab.click("Cathedral")
  tab.key_repeat("space")
  tab.key_up("space")
  expect tab.is_visible("The Cathedral")
}

test "only a fresh press closes the cathedral, whichever key was down as it opened" {
  (focus, key) = (each(css(".pull"), "Cathedral"), each("enter", "space"))
  tab = open_game()
  tab.focus(focus)
  tab.key_down(key)
  if not tab.is_visible("The Cathedral") { tab.click("Cathedral") }
  tab.key_repeat(key)
  tab.key_up(key)
  expect tab.is_visible("The Cathedral")
  tab.press(key)
  expect not tab.is_visible("The Cathedral")
}

test "leaving the tab lets go of the button" {
  tab = open_game()
  tab.key_down("space")
  wait(500ms)
  tab.hide()
  tab.show()
  expect not is_button_down(tab)
}

test "a touch that the browser cancels lets go of the thread" {
  tab = open_on_phone()
  tab.finger_down(css("canvas"), 100, 100)
  wait(1s)
  tab.cancel_touch()
  wait(200ms)
  expect caption(tab).starts_with("It spins back")
}

// The color at a spot that's given in the stage's units.
fn color_at(tab: BrowserTab, x: F64, y: F64, canvas: Str = "canvas") -> test_tabs.TestColor {
  scale = tab.bounding_box(css(canvas)).width / 1280
  tab.color_at(css(canvas), x * scale, y * scale)
}

test "the canvas shows the dress going on, the snow going and then a golden panel" {
  tab = open_game()
  pull(tab, 2500ms, 2500ms)
  (beside_stand, pavement) = (color_at(tab, 596, 504), color_at(tab, 700, 690))
  expect beside_stand.b > beside_stand.r and pavement.b > 200
  wait(2200ms)
  (skirt, cobble) = (color_at(tab, 596, 504), color_at(tab, 700, 676))
  expect skirt.r > 150 and skirt.r > skirt.b + 60
  expect cobble.r > cobble.b + 40
  wait_for_panel(tab)
  sky = color_at(tab, 430, 280)
  expect sky.r > 2 * sky.b
}

fn expect_open_hand(tab: BrowserTab, mannequin: Mannequin) {
  hand = hand_at(mannequin.stand.x, mannequin.spring.angle())
  color = color_at(tab, F64(hand.x), F64(hand.y))
  expect color.r > 240 and color.g > 220 and color.b < 150
}

// Keeps `twin` in step with the page for some frames, and looks for its open hand on the canvas
// after each. Returns how many catches those frames showed.
fn follow_hand(tab: BrowserTab, edit twin: Session, rate: Int, frames: Int) -> Int {
  var shown = 0
  for _ in 0..frames {
    before = twin.display.tick
    wait(1s / rate)
    twin.advance(1000 / F64(rate))
    for mannequin in twin.display.mannequins {
      if mannequin.spring.phase != :spinning_back { continue }
      expect_open_hand(tab, mannequin)
      if twin.display.tick > before {
        shown += mannequin.catches.count(caught => caught.tick == twin.display.tick)
      }
    }
  }

  shown
}

test "a slow canvas paints the hand at every catch down a row" {
  set_time_limit(120s)
  rate = each(4, 10)
  tab = open_game(rate: rate)
  tab.click("The Grand Emporium")
  tab.key_down("space")
  var twin = Session(:shop(:emporium))
  twin.press()
  shown = follow_hand(tab, edit twin, rate, 15 * rate)
  expect twin.display.is_finished() and shown > 3
  expect shown == twin.display.mannequins.sum(mannequin => mannequin.catches.size)
}

test "a fast canvas paints every tick of the spin back" {
  set_time_limit(120s)
  tab = open_game(rate: 50)
  tab.click("Castor & Pollux")
  tab.key_down("space")
  var twin = Session(:shop(:twins))
  twin.press()
  expect follow_hand(tab, edit twin, 50, 30) == 0
  tab.key_up("space")
  _ = twin.release()
  expect follow_hand(tab, edit twin, 50, 40) == 1
}

test "the cathedral shows the newest twelve panels, and the rest when asked" {
  tab = open_cathedral_of(13)
  expect tab.count(css("figure")) == 12
  tab.click("Show older panels")
  captions = tab.texts(css("figcaption p"))
  expect captions[0] == "The Jubilee Stores. The silk melted 83% of the snow."
  expect captions[12] == "Thimble & Daughters. No silk went on."
  expect not tab.is_visible("Show older panels")
}

test "the canvas shows the ring's color, the wall and each shop's own glass" {
  tab = open_game()
  wait(3600ms)
  warning = color_at(tab, 551, 390)
  expect warning.r > 200 and warning.r > warning.g + 60
  (sky, pane) = (color_at(tab, 900, 440), color_at(tab, 1190, 375))
  expect sky.b > sky.g + 40 and pane.r > pane.b + 20
  tab.click("Oompah & Sons")
  wait(200ms)
  teal = color_at(tab, 900, 440)
  expect teal.g > teal.r + 40 and teal.b < teal.g + 40
}

test "a late pull gets an amber ring and no call to let go, and still misses the silk" {
  tab = open_game()
  wait(3400ms)
  tab.key_down("space")
  wait(2200ms)
  green = color_at(tab, 551, 390)
  expect green.g > green.r + 60 and caption(tab) == "Let go!"
  wait(300ms)
  amber = color_at(tab, 551, 390)
  expect amber.r > amber.g + 40 and amber.g > amber.b + 60
  expect caption(tab) == "Hold until the arch and the ring are both green."
  wait(100ms)
  tab.key_up("space")
  wait(2s)
  expect caption(tab) == "No silk went on. You let go 0.3 s too late."
}

test "a second try gets a panel of its own, on the canvas and in the cathedral" {
  set_time_limit(120s)
  tab = open_game(rate: 4)
  pull(tab, 2500ms, 2500ms)
  wait_for_panel(tab)
  pull(tab, 0s, 1s)
  pull(tab, 3500ms, 5s)
  wait_for_panel(tab)
  expect caption(tab)
    == "The thread snapped. Too much pull: 1 head went next door. No silk went on. You pressed 0.2 s too late."
  crimson = color_at(tab, 430, 280)
  expect crimson.r > crimson.b > crimson.g
  tab.click("Cathedral")
  newer = color_at(tab, 430, 280, canvas: "figure:first-child canvas")
  older = color_at(tab, 430, 280, canvas: "figure:last-child canvas")
  expect newer.r > newer.b > newer.g
  expect older.r > older.g > older.b + 60
}

test "two tabs that finish at the same moment both keep their panels" {
  set_time_limit(120s)
  tabs = [open_game(rate: 4), open_game(rate: 4)]
  tabs[1].click("Rung & Rung")
  for tab in tabs { tab.key_down("space") }
  wait(500ms)
  for tab in tabs { tab.key_up("space") }
  wait(2s)
  for tab in tabs {
    tab.click("Cathedral")
    expect tab.is_visible("2 panels. 0 of 8 shops and 0 of 16 days perfectly dressed.")
  }
}

fn botch(tab: BrowserTab, shop: Shop) {
  tab.click(shop.sign)
  pull(tab, 0s, 750ms)
  wait(2s)
}

// What the cathedral says, with the newest panel first. Each caption begins with that panel's sign.
data Wording { heading: Text, signs: List<Text>, captions: List<Text> }

fn read_cathedral(tab: BrowserTab) -> Wording {
  tab.click("Cathedral")
  wording = Wording {
    heading: tab.texts(css(".cathedral hgroup p")).join(""),
    signs: tab.texts(css("figcaption strong")).map(words => words.replace(".", "")),
    captions: tab.texts(css("figcaption p")),
  }

  tab.press("escape")
  wording
}

// A browser that's killed can lose its last minute of local storage, which here is all of it.
fn crash(tab: BrowserTab) {
  for key in tab.stored_keys(:local) { tab.store(:local, key, none, is_heard: false) }
  tab.reload()
}

test "a panel outlasts a crash of the browser" {
  tab = open_game(rate: 4)
  botch(tab, :rung)
  expect read_cathedral(tab).signs == ["Rung & Rung"]
  crash(tab)
  expect read_cathedral(tab).signs == ["Rung & Rung"]
}

type Mishap = reload | crash | stale_tab | full_disk

test "whatever befalls the browser at each save, it keeps every panel, in order" {
  set_time_limit(120s)
  mishap = Mishap.all[each(0..Mishap.all.size)]
  tab = open_game(rate: 4)
  var signs = List<Text>()
  for shop in [Shop.rung, :thimble, :pomfret] {
    stale = tab.stored_keys(:local).map(key => (key, tab.stored(:local, key)))
    tab.set_storage_full(mishap == :full_disk and shop == :thimble)
    botch(tab, shop)
    signs.insert(0, shop.sign)
    match mishap {
      :reload => tab.reload()
      :crash => crash(tab)
      // Local storage has no lock, so another tab can write back what it read a moment ago.
      :stale_tab => for (key, text) in stale { tab.store(:local, key, text) }
      :full_disk => {}
    }

    expect read_cathedral(tab).signs == signs
  }

  tab.reload()
  expect read_cathedral(tab).signs == signs
}

fn saved_triumph(shop: Str) -> Text {
  json.fill(`{"shop":?,"outfits":[{"wool_rows":0,"patches":6}]}`, shop)
}

fn old_save_of(panels: [Text]) -> Text { json.object().raw_list("panels", panels).finish() }

test "a panel from an unknown shop doesn't empty the cathedral" {
  tab = open_game()
  tab.store(:local, "cathedral", old_save_of([saved_triumph("rung"), saved_triumph("hatter")]))
  expect read_cathedral(tab).signs == ["Rung & Rung"]
}

test "a damaged panel hides no other, wherever it's saved, and is left as it was" {
  set_time_limit(120s)
  sound = saved_triumph("twins")
  damaged = [
    "null",
    "[7]",
    `{"shop":"twins","outfits":[]}`,
    sound.replace("twins", "hatter"),
    sound.replace("6", "7"),
    sound.replace("6", `"six"`),
    sound.replace("6", `6,"patches":5`),
    sound.replace("6", `6,"accidents":["piano"]`),
    sound.replace("wool_rows", "rows"),
  ]
  tab = open_game(rate: 4)
  position = each(0..3)
  for bad in damaged {
    var older: List<Text> = [saved_triumph("rung"), saved_triumph("jubilee")]
    var newer: List<Text> = [saved_triumph("pomfret"), saved_triumph("thimble")]
    older.insert(position, bad)
    newer.insert(position, bad)
    tab.store(:local, "cathedral", old_save_of(older))
    for index, text in reverse newer { tab.store_file("panels/{index}", text.bytes) }
    tab.reload()
    expect read_cathedral(tab).signs
      == ["Thimble & Daughters", "Pomfret's Outfitters", "The Jubilee Stores", "Rung & Rung"]
    expect tab.stored(:local, "cathedral") == old_save_of(older)
    expect tab.stored_file("panels/{position}")?.text() == bad
  }
}

const woolly = "Too little pull: there's wool left. No silk went on."

// The words under the first shop, after a short pull that began at once.
const hasty = "{woolly} You pressed 1.5 s too early."

test "a window that turns out like an earlier one brings its panel to the front, with a count" {
  tab = open_game(rate: 4)
  for shop in [Shop.thimble, :rung, :thimble] {
    tab.click(shop.sign)
    pull(tab, 0s, 700ms)
    wait(2s)
  }

  for _ in 0..2 {
    cathedral = read_cathedral(tab)
    expect cathedral.heading == "2 panels. 0 of 8 shops and 0 of 16 days perfectly dressed."
    expect cathedral.captions
      == ["Thimble & Daughters. {woolly} Finished 2 times.", "Rung & Rung. {woolly}"]
    tab.reload()
  }
}

test "finishes that are already saved count once each, in either kind of save" {
  tab = open_game(rate: 4)
  tab.store(:local, "cathedral", old_save_of(["thimble", "rung", "twins"].map(saved_triumph)))
  for index, shop in ["jubilee", "rung", "jubilee", "pomfret", "rung", "thimble"] {
    tab.store_file("panels/{index}", saved_triumph(shop).bytes)
  }

  cathedral = read_cathedral(tab)
  expect cathedral.heading == "5 panels. 5 of 8 shops and 0 of 16 days perfectly dressed."
  expect cathedral.captions == [
    "Thimble & Daughters. {flawless} Finished 2 times.",
    "Rung & Rung. {flawless} Finished 3 times.",
    "Pomfret's Outfitters. {flawless}",
    "The Jubilee Stores. {flawless} Finished 2 times.",
    "Castor & Pollux. {flawless}",
  ]
}

test "two tabs that finish just alike at the same moment count twice" {
  set_time_limit(120s)
  tabs = [open_game(rate: 4), open_game(rate: 4)]
  for tab in tabs { tab.key_down("space") }
  wait(500ms)
  for tab in tabs { tab.key_up("space") }
  wait(5s)
  for tab in tabs {
    expect read_cathedral(tab).captions == ["Thimble & Daughters. {woolly} Finished 2 times."]
  }
}

test "the window that was finished last is first, even after the clock has been set back" {
  tab = open_game(rate: 4)
  key = uuid.v7(Clock.now() + 1h, Random.bytes(16))
  tab.store_file("panels/{key}", saved_triumph("twins").bytes)
  for shop in [Shop.thimble, :rung, :thimble] { botch(tab, shop) }
  tab.reload()
  expect read_cathedral(tab).signs == ["Thimble & Daughters", "Rung & Rung", "Castor & Pollux"]
}

test "bare clicks dress a window and go on to the next, where a mouse's click is still a tap" {
  tab = open_game()
  for _ in 0..2 {
    wait(2500ms)
    bare_click(tab)
  }

  wait(2s)
  expect caption(tab) == flawless
  wait_for_panel(tab)
  bare_click(tab)
  expect tab.name_of(css("canvas")) == "The window of The Jubilee Stores"
  expect not is_button_down(tab)
  tab.click(css(".pull"))
  expect not is_button_down(tab)

  // Any pull at all would have finished the window by now.
  wait(2s)
  expect caption(tab) == Shop.jubilee.advice
}

test "every kind of press counts once at every stage, and only a bare click on a ready dresser holds" {
  set_time_limit(120s)
  input = Input.all[each(0..Input.all.size)]
  tab = open_game(rate: 4)
  tab.click("Show me")
  tap(tab, input)
  expect tab.is_visible("Hold to pull") and not is_button_down(tab)

  tap(tab, input)
  expect is_button_down(tab) == (input == :bare_click)
  tap(tab, input)
  expect not is_button_down(tab)

  pull(tab, 0s, 500ms)
  wait(250ms)
  expect caption(tab).starts_with("It spins back")
  expect becomes_true(3s, () => tab.is_visible(hasty))
  for (next_stage, delay) in [("The glass is setting", 250ms), ("Tap for the next shop", 750ms)] {
    tap(tab, input)
    expect not is_button_down(tab)
    wait(delay)
    expect tab.is_visible(next_stage)
  }

  tap(tab, input)
  expect tab.name_of(css("canvas")) == "The window of The Jubilee Stores"
  expect not is_button_down(tab)
}

test "a bare click on the window is one on the button" {
  tab = open_game()
  tab.fire_event(css("canvas"), "click")
  expect is_button_down(tab)
  bare_click(tab)
  expect not is_button_down(tab)
}

type Ending = snap | start_again | other_shop | show_me | cathedral | day_list | other_tab

test "however a bare click's hold ends, the button is up, and the next can begin a pull" {
  set_time_limit(120s)
  tab = open_game(rate: 4)
  ending = Ending.all[each(0..Ending.all.size)]
  if ending == :snap { tab.click("Goosey's Bridal") }
  bare_click(tab)
  expect is_button_down(tab)
  match ending {
    // By then the dresser has got up, and walked to the second mannequin.
    :snap => wait(8s)
    :start_again => tab.press("r")
    :other_shop => tab.click("Rung & Rung")
    :show_me => {
      tab.click("Show me")
      tab.press("space")
    }
    :cathedral | :day_list => {
      tab.click(if ending == :cathedral { "Cathedral" } else { "Spring Sale" })
      tab.press("escape")
    }
    :other_tab => {
      tab.hide()
      tab.show()
    }
  }

  expect not is_button_down(tab)
  bare_click(tab)
  wait(500ms)
  expect is_button_down(tab)
  bare_click(tab)
  wait(1s)
  expect caption(tab).contains("Too little pull")
}

test "a bare click neither ends a key's pull, nor waits for a key that's left over from one" {
  tab = open_game(rate: 4)
  tab.key_down("space")
  wait(500ms)
  bare_click(tab)
  wait(500ms)
  expect caption(tab) == "Hold until the arch and the ring are both green."
  tab.press("r")
  for _ in 0..2 {
    bare_click(tab)
    wait(1s)
  }

  expect caption(tab) == hasty
}

// No two of its panels have the same caption.
fn open_cathedral_of(count: Size) -> BrowserTab {
  panels = List.filled_by(count, index => {
    Panel { shop: Shop.all[index / 7], outfits: [Outfit { wool_rows: 0, patches: index % 7 }] }
  })

  tab = open_game()
  tab.store(:local, "cathedral", old_save_of(panels.map(panel => json.encode(panel))))
  tab.click("Cathedral")
  tab
}

test "the thirteenth panel's Save button gets the focus as it appears" {
  tab = open_cathedral_of(13)
  tab.press_in("Show older panels", "enter")
  expect tab.count(css("figure")) == 13
  expect tab.is_focused(css("figure:nth-child(13) button"))
}

test "the focus is never dropped on the way through the cathedral, and a held key saves nothing" {
  set_time_limit(120s)
  count = each(12, 24, 26)
  tab = open_cathedral_of(count)
  expect tab.is_focused("Back to the street")
  for shown in 12..count by 12 {
    tab.focus("Show older panels")
    tab.key_down("enter")
    tab.key_repeat("enter")
    tab.key_up("enter")
    expect tab.count(css("figure")) == min(shown + 12, count)
    if shown + 12 < count {
      expect tab.is_focused("Show older panels")
    } else {
      expect tab.is_focused(css("figure:nth-child({shown + 1}) button"))
    }
  }

  expect not becomes_true(1s, () => tab.downloads().size > 0)
  tab.press_in("Back to the street", "enter")
  expect tab.is_focused("Cathedral")
}

test "the focus stays with its panel when another tab's repeat changes the order" {
  tab = open_game()
  tab.store(:local, "cathedral", old_save_of(["thimble", "rung", "twins"].map(saved_triumph)))
  tab.click("Cathedral")
  tab.focus("Save The Passing of the Ladder")
  tab.store_file("panels/0", saved_triumph("thimble").bytes)
  expect tab.texts(css("figcaption strong"))[0] == "Thimble & Daughters."
  expect tab.is_focused("Save The Passing of the Ladder")
}

// Frames at 0 and `first_gap`, and then every `gap`, in milliseconds.
type ChosenFrames { first_gap: F64, gap: F64, due: F64 = 0 }

ChosenFrames is Frames {
  fn time_of(edit self, sent_ms: F64) -> F64? {
    if sent_ms < @due { return none }
    next = if @due == 0 { @first_gap } else { @due + @gap }
    replace(edit @due, next)
  }
}

test "a tap that begins between two frames, late in a stall, winds nothing"
    with Frames = ChosenFrames { first_gap: 400, gap: 17 } {
  set_time_limit(120s)
  tab = open_game(rate: 60)
  pull(tab, 350ms, 100ms, input: Input.all[each(0..Input.all.size)])
  wait(50ms)
  expect caption(tab).ends_with("Wait for your partner…")
}

test "a pull that begins and ends between two frames winds as far on any screen"
    with Frames = ChosenFrames { first_gap: 200, gap: 200 } {
  set_time_limit(120s)
  (input, rate) = each(
    (Input.space_on_button, 50),
    (Input.space_on_button, 5),
    (Input.mouse, 5),
    (Input.bare_click, 5),
  )
  Frames.first_gap = 1000 / F64(rate)
  Frames.gap = 1000 / F64(rate)
  tab = open_game(rate: rate)
  pull(tab, 100ms, 1250ms, input: input)
  wait(50ms)

  // The hand has to come back just as it does from that pull, played tick by tick.
  var model = Shop.thimble.open()
  for tick in [84, 96, 108] {
    model.play([Pull { press: 6, release: 81 }], last_tick: tick)
    expect_open_hand(tab, model.mannequins[0])
    wait(200ms)
  }
}

test "three ways to miss the silk each get their own advice, and share a panel that has none" {
  set_time_limit(120s)
  tab = open_game()
  for (delay, hold, advice) in [
    (5000ms, 2500ms, "You pressed 1.4 s too late."),
    (8000ms, 2500ms, "You pressed 2.5 s too early."),
    (3400ms, 2600ms, "You let go 0.3 s too late."),
  ] {
    tab.press("r")
    pull(tab, delay, hold)
    wait(2s)
    expect caption(tab) == "No silk went on. {advice}"
  }

  expect read_cathedral(tab).captions == ["Thimble & Daughters. No silk went on. Finished 3 times."]
}

fn expect_window_of(tab: BrowserTab, venue: Venue) {
  expect tab.name_of(css(".stage canvas")) == "The window of {venue.sign()}"
}

// Makes these pulls with Space, in a window that has just opened, and waits for the panel.
// A twin of the page's session says how long the catches have held the picture still.
fn play_out(tab: BrowserTab, venue: Venue, pulls: [Pull]) {
  expect_window_of(tab, venue)
  var twin = Session(venue)
  var flips = pulls.flat_map(due => [due.press, due.release])
  while not twin.has_panel_set() {
    var waited_ms = 0
    if flips.first() is some(tick) and tick < twin.display.tick + 15 {
      waited_ms = (flips.remove(0) - twin.display.tick) * 1000 / 60
      wait(Duration.from_ms(waited_ms))
      if twin.button.is_held {
        tab.key_up("space")
        _ = twin.release(after_ms: F64(waited_ms))
      } else {
        tab.key_down("space")
        twin.press(after_ms: F64(waited_ms))
      }
    }

    wait(Duration.from_ms(250 - waited_ms))
    twin.advance(250)
  }
}

fn dress_perfectly(tab: BrowserTab, venue: Venue) {
  play_out(tab, venue, master.pulls_for(venue))
  expect caption(tab) == flawless
}

test "Space alone dresses the eight shops and then the sixteen days, with the cathedral after each"
    with Frames = ChosenFrames { first_gap: 250, gap: 250 } {
  // This is seven minutes of play, and every frame of it is painted.
  set_time_limit(20m)
  tab = open_game(rate: 4)
  tab.resize(320, 568)
  var headings = List<Text>()
  for venue in all_venues {
    dress_perfectly(tab, venue)
    tab.press("space")
    if not tab.is_visible("The Cathedral") { continue }
    headings.append(tab.texts(css(".cathedral hgroup p")))
    tab.press("space")
  }

  expect_window_of(tab, :shop(:thimble))
  expect headings == [
    "8 panels. 8 of 8 shops and 0 of 16 days perfectly dressed.",
    "24 panels. 8 of 8 shops and 16 of 16 days perfectly dressed.",
  ]
}

// The candles of each day that can be chosen.
fn open_days(tab: BrowserTab) -> List<Int> {
  tab.click("Spring Sale")
  open = Day.all.filter(day => not tab.is_disabled(Venue.day(day).name()))
  expect open == Day.all[..open.size]
  candles = open.map(day => Int(tab.count(css(".day-list li:nth-child({day.number()}) .lit"))))
  tab.click("Close")
  candles
}

fn choose(tab: BrowserTab, day: Day) {
  tab.click("Spring Sale")
  tab.click(Venue.day(day).name())
}

// Spoils every pull, and skips to the panel.
fn spoil(tab: BrowserTab, venue: Venue) {
  if venue is :day(day) { choose(tab, day) } else { tab.click(venue.name()) }
  while tab.is_visible("Hold to pull") {
    pull(tab, 250ms, 500ms)
    wait(250ms)
  }

  if tab.is_visible("Tap to skip") { tab.press("space") }
  while not tab.is_visible("or hold to try again") { wait(250ms) }
}

test "a perfect day opens one more, once, and a tap never leads to a day that's shut"
    with Frames = ChosenFrames { first_gap: 250, gap: 250 } {
  set_time_limit(5m)
  tab = open_game(rate: 4)
  expect open_days(tab) == [0, 0, 0]
  choose(tab, :first)
  tab.click("Show me")
  while tab.is_visible("Watch the button") { wait(250ms) }
  expect_window_of(tab, :day(:first))
  expect open_days(tab) == [0, 0, 0]
  for _ in 0..2 {
    choose(tab, :second)
    dress_perfectly(tab, :day(:second))
  }

  for _ in 0..2 {
    expect open_days(tab) == [0, 3, 0, 0] and tab.count(css(".shop .lit")) == 0
    cathedral = read_cathedral(tab)
    expect cathedral.heading == "1 panel. 0 of 8 shops and 1 of 16 days perfectly dressed."
    expect cathedral.captions == ["Day 2, The Jubilee Stores. {flawless} Finished 2 times."]

    // A reload starts the frames' clock again.
    Frames.due = 0
    tab.reload()
  }

  for (spoiled, next) in [(Day.second, Day.third), (:fourth, :first)] {
    spoil(tab, :day(spoiled))
    expect tab.is_visible("Tap for Day {next.number()}")
    tab.press("space")
    expect_window_of(tab, :day(next))
  }

  choose(tab, :fourth)
  dress_perfectly(tab, :day(:fourth))
  tab.press("space")
  expect_window_of(tab, :day(:fifth))
}

test "saves from before the Sale keep their shops, and open no more days" {
  tab = open_game(rate: 4)
  for index, shop in Shop.all {
    tab.store_file("panels/{index}", saved_triumph(shop.name).bytes)
  }

  expect read_cathedral(tab).heading == "8 panels. 8 of 8 shops and 0 of 16 days perfectly dressed."
  expect tab.count(css(".shop .lit")) == 24 and open_days(tab) == [0, 0, 0]
}

test "a day is chosen by a fresh key and not a held one, and then the button has the focus" {
  tab = open_game(rate: 4)
  tab.focus("Spring Sale")
  tab.key_down("enter")
  tab.key_repeat("enter")
  tab.key_up("enter")
  expect tab.is_focused("Day 1, Thimble & Daughters")
  for key in ["tab", "tab", each("enter", "space")] { tab.press(key) }
  expect_window_of(tab, :day(:third))
  expect tab.is_focused(css(".pull")) and not is_button_down(tab)
  tab.press("r")
  tab.press_in("Spring Sale", "enter")
  expect tab.is_focused("Day 3, Rung & Rung")
}

test "all sixteen days fit an upright phone, and are large enough for a finger" {
  set_time_limit(120s)
  (width, height) = each((320, 568), (390, 800))
  tab = open_on_phone()
  tab.resize(width, height)
  tab.tap("Spring Sale")
  frame = tab.bounding_box(css("dialog"))
  expect frame.x >= 0 and frame.x + frame.width <= F64(width)
  expect frame.y >= 0 and frame.y + frame.height <= F64(height)
  boxes = tab.bounding_boxes(css(".day"))
  expect boxes.size == 16 and not tab.overflows_horizontally(css("dialog"))
  for box in boxes {
    expect min(box.width, box.height) >= 44 and box.y + box.height <= frame.y + frame.height
  }

  tab.tap("Day 2, The Jubilee Stores")
  expect_window_of(tab, :day(:second))
  expect tab.count(css("dialog")) == 0 and not is_button_down(tab)
}

fn open_every_day(tab: BrowserTab) {
  for day in Day.all {
    panel = Panel { shop: day.host(), day, outfits: [Outfit { wool_rows: 0, patches: 6 }] }
    tab.store_file("panels/{day.name}", json.encode(panel).bytes)
  }
}

test "the longest words, with their advice, fit every screen"
    with Frames = ChosenFrames { first_gap: 250, gap: 250 } {
  set_time_limit(5m)
  tab = open_game(rate: 4)
  open_every_day(tab)
  choose(tab, Day.all.max_by(day => day.hint.size) else panic("no days"))
  for height in [320, 500, 568] { expect_all_to_fit(tab, height) }

  // These pulls make every kind of mistake, and catch everything.
  choose(tab, :sixteenth)
  play_out(tab, :day(:sixteenth), [
    Pull { press: 8, release: 243 },
    Pull { press: 459, release: 579 },
    Pull { press: 857, release: 1057 },
  ])
  expect caption(tab).size == 254
    and caption(tab).ends_with("On pull 1, you pressed 2.2 s too early.")
  for height in [320, 500, 568, 800] { expect_all_to_fit(tab, height) }
}

fn button_words(tab: BrowserTab) -> List<Text> { tab.texts(css(".pull span, .pull small")) }

test "every kind of tap skips to the panel once no pull is left, and that's one finish" {
  set_time_limit(120s)
  tab = open_game()
  pull(tab, 2500ms, 2500ms)
  wait(700ms)
  expect button_words(tab) == ["No pull is left", "Tap to skip"]
  wait(100ms)
  tap(tab, Input.all[each(0..Input.all.size)])
  wait(200ms)
  expect tab.is_visible("The glass is setting")
  wait(800ms)
  expect tab.is_visible("Tap for the next shop") and caption(tab) == flawless
  sky = color_at(tab, 430, 280)
  expect sky.r > 2 * sky.b
  cathedral = read_cathedral(tab)
  expect cathedral.heading == "1 panel. 1 of 8 shops and 0 of 16 days perfectly dressed."
  expect cathedral.captions == ["Thimble & Daughters. {flawless}"]
  expect tab.count(css(".shop:first-child .lit")) == 3
}

test "a window that's skipped and one that's watched get the same words, and share a panel" {
  set_time_limit(120s)
  words = "No silk went on. You pressed 1.4 s too late."
  tab = open_game()
  pull(tab, 5s, 2500ms)
  wait(200ms)
  tab.press("space")
  wait(200ms)
  expect tab.is_visible("The glass is setting") and caption(tab) == words
  tab.press("r")
  pull(tab, 5s, 2500ms)
  wait(2700ms)
  expect tab.is_visible("No pull is left") and caption(tab) == words
  expect read_cathedral(tab).captions == ["Thimble & Daughters. No silk went on. Finished 2 times."]

  // Skipping a window that's already finished doesn't finish it again.
  tab.press("space")
  wait(200ms)
  expect tab.is_visible("The glass is setting")
  expect read_cathedral(tab).captions == ["Thimble & Daughters. No silk went on. Finished 2 times."]
}

test "after a snap, only a fresh press skips" {
  set_time_limit(120s)
  words = "The thread snapped. Too much pull: 1 head went next door. No silk went on. You pressed 1.4 s too late."
  tab = open_game()
  wait(5s)
  tab.key_down("space")
  wait(5s)
  tab.key_repeat("space")
  wait(2500ms)
  expect tab.is_visible("No pull is left") and caption(tab) == words
  tab.key_up("space")
  tab.press("r")
  pull(tab, 5s, 4800ms)
  wait(200ms)
  tab.press("space")
  wait(200ms)
  expect tab.is_visible("The glass is setting") and caption(tab) == words
}

test "a long press skips and does nothing else, and then a tap goes on" {
  set_time_limit(120s)
  tab = open_game()
  pull(tab, 2500ms, 2500ms)
  wait(800ms)
  tab.key_down("space")
  wait(200ms)
  expect tab.is_visible("The glass is setting")
  wait(3s)
  tab.key_up("space")
  wait(500ms)
  expect tab.is_visible("Tap for the next shop") and caption(tab) == flawless
  expect_window_of(tab, :shop(:thimble))
  tab.press("space")
  expect_window_of(tab, :shop(:jubilee))
}

test "a tap between two pulls skips nothing" {
  set_time_limit(120s)
  tab = open_game()
  tab.click("Goosey's Bridal")
  pull(tab, 900ms, 2200ms)
  wait(700ms)
  tab.press("space")
  wait(200ms)
  expect tab.is_visible("Hold to pull")
  pull(tab, 8500ms, 2800ms)
  wait_for_panel(tab)
  expect caption(tab) == flawless
}

test "a day that a bare click skips opens the next, and leaves the button up" {
  set_time_limit(120s)
  tab = open_game(rate: 20)
  choose(tab, :second)
  for delay in [2250ms, 2850ms, 900ms] {
    wait(delay)
    bare_click(tab)
  }

  wait(200ms)
  expect tab.is_visible("The glass is setting") and caption(tab) == flawless
  expect not is_button_down(tab) and open_days(tab) == [0, 3, 0, 0]
  tab.reload()
  expect open_days(tab) == [0, 3, 0, 0]
}

test "a tap after the master's last pull takes over, and earns no panel" {
  tab = open_game()
  tab.click("Show me")
  wait(5800ms)
  expect button_words(tab) == ["Watch the button", "or tap to take over"]
  tab.press("space")
  wait(200ms)
  expect tab.is_visible("Hold to pull") and caption(tab).ends_with("Wait for your partner…")
  cathedral = read_cathedral(tab)
  expect cathedral.heading == "0 panels. 0 of 8 shops and 0 of 16 days perfectly dressed."
  expect cathedral.captions == []
}

test "the key that closes the cathedral or the list of days doesn't skip" {
  (opener, closer) = each(("Cathedral", "Back to the street"), ("Spring Sale", "Close"))
  tab = open_game(rate: 4)
  pull(tab, 0s, 500ms)
  wait(250ms)
  tab.click(opener)
  tab.press_in(closer, "space")
  wait(500ms)
  expect tab.count(css("dialog")) == 0 and tab.is_visible("Tap to skip")
}

test "a bare click that skips leaves the button up, even if the whole pull was in the same frame"
    with Frames = ChosenFrames { first_gap: 250, gap: 250 } {
  tab = open_game(rate: 4)
  for delay in [0ms, 230ms, 15ms] {
    wait(delay)
    bare_click(tab)
  }

  wait(500ms)
  expect tab.is_visible("The glass is setting")
  expect not is_button_down(tab)
}

test "a slow canvas paints the hand at all seven catches of a skip"
    with Frames = ChosenFrames { first_gap: 250, gap: 250 } {
  set_time_limit(120s)
  tab = open_game(rate: 4)
  tab.click("The Grand Emporium")
  pull(tab, 800ms, 2800ms)
  wait(50ms)
  tab.press("space")
  wait(100ms)
  var model = Shop.emporium.open(), shown = 0
  while not model.is_finished() {
    model.play([Pull { press: 48, release: 216 }], last_tick: model.tick + 1)
    for mannequin in model.mannequins {
      if mannequin.catches.last()?.tick != model.tick { continue }
      expect_open_hand(tab, mannequin)
      shown += 1
      wait(250ms)
    }
  }

  expect shown == 7 and tab.is_visible("The glass is setting") and caption(tab) == flawless
}

test "a long press during a skip neither tries again nor opens the cathedral" {
  set_time_limit(120s)
  tab = open_game(rate: 20)
  tab.click("The Grand Emporium")
  pull(tab, 800ms, 2800ms)
  wait(50ms)
  tab.press("space")
  pull(tab, 150ms, 4200ms)
  wait(500ms)
  expect tab.is_visible("Tap for the cathedral") and tab.count(css("dialog")) == 0
  expect read_cathedral(tab).captions == ["The Grand Emporium. {flawless}"]
}

// The spot is measured from the top left corner of the screen.
fn tap_at(tab: BrowserTab, x: F64, y: F64) {
  target = css(if tab.count(css("dialog")) > 0 { "dialog" } else { "main" })
  corner = tab.bounding_box(target)
  tab.finger_down(target, x - corner.x, y - corner.y)
  tab.finger_up()
}

fn tap_for_cathedral(tab: BrowserTab, x: F64, y: F64) {
  tab.tap("The Grand Emporium")
  pull(tab, 800ms, 2800ms)
  wait(100ms)
  tab.press("space")
  expect becomes_true(5s, () => tab.is_visible("Tap for the cathedral"))
  tap_at(tab, x, y)
  wait(1s)
  expect tab.is_visible("The Cathedral")
}

test "the tap that opens the cathedral neither shuts it nor saves a picture, and the next one does" {
  set_time_limit(120s)
  tab = open_on_phone()
  tap_for_cathedral(tab, 102, 316)
  tap_at(tab, 102, 316)
  expect not tab.is_visible("The Cathedral")

  tap_for_cathedral(tab, 321, 576)
  expect not becomes_true(2s, () => tab.downloads().size > 0)
  tap_at(tab, 321, 576)
  expect becomes_true(5s, () => tab.downloads().size > 0)
  wait(1s)
  expect tab.downloads().map(file => file.name) == ["The Triumph of Spring.png"]
}

test "wherever a finger lands, the cathedral opens just as it does for a key" {
  set_time_limit(5m)
  (width, height, last) = each(
    (390, 800, Venue.day(:sixteenth)),
    (844, 390, Venue.shop(:emporium)),
    (1024, 768, Venue.shop(:emporium)),
  )
  tab = open_on_phone()
  tab.set_frame_rate(4)
  tab.resize(width, height)
  if last is :day(_) { open_every_day(tab) }
  spoil(tab, last)
  play = tab.bounding_box(css(".play"))
  tab.press("space")

  // These are the middle of each thing that will appear under the finger, and a spot outside it
  // all.
  spots = (
    tab.bounding_boxes(css("dialog :is(button, canvas, p)"))
        .map(box => (box.x + box.width / 2, box.y + box.height / 2))
      + [(2.0, F64(height) - 2)]
  ).filter(((_, y)) => play.y < y < F64(height))
  expect spots.size >= 3
  for (x, y) in spots {
    tab.press("escape")
    spoil(tab, last)
    expect tab.is_visible("Tap for the cathedral")
    tap_at(tab, x, y)
    wait(1s)
    expect tab.is_visible("The Cathedral") and tab.is_focused("Back to the street")
    expect tab.downloads().is_empty()
  }
}

test "the snow melts under the dress, on the panel and in the cathedral" {
  set_time_limit(120s)
  tab = open_game()
  tab.click("Goosey's Bridal")
  pull(tab, 5s, 500ms)
  pull(tab, 7s, 2800ms)
  wait_for_panel(tab)
  expect caption(tab).contains("The silk melted 50% of the snow.")
  tab.click("Cathedral")
  for canvas in [".stage canvas", "figure canvas"] {
    (snow, grass) =
      (color_at(tab, 553, 615, canvas: canvas), color_at(tab, 753, 615, canvas: canvas))
    expect snow.b > snow.g and grass.g > grass.b
  }
}

const sleeves =
  "Thimble & Daughters. Too little pull: there's wool left. Still, the snow has melted."

fn finish_with_holds(tab: BrowserTab, holds: [Duration]) {
  for hold in holds {
    tab.press("r")
    pull(tab, 3300ms, hold)
    wait(2s)
  }
}

test "two pulls that leave the same woolly sleeves share a panel, through a reload" {
  set_time_limit(120s)
  tab = open_game()
  finish_with_holds(tab, [1400ms, 1700ms])
  for _ in 0..2 {
    expect read_cathedral(tab).captions == ["{sleeves} Finished 2 times."]
    expect tab.count(css(".shop:first-child .lit")) == 2
    tab.reload()
  }
}

test "a pull that leaves more than the sleeves keeps a panel of its own" {
  set_time_limit(120s)
  tab = open_game()
  finish_with_holds(tab, [1400ms, 1200ms, 1700ms])
  tab.click("Cathedral")
  expect ["first", "last"].map(place => tab.name_of(css("figure:{place}-child canvas")))
    == ["Our Lady of the Woolly Sleeves", "The Persistence of Winter"]
  expect tab.texts(css("figcaption p")).map(words => words.contains("Finished")) == [true, false]
  expect tab.has_text(css("figure:first-child"), "Finished 2 times.")
}

test "saved finishes that look alike add up, in either kind of save" {
  saves = [2, 1].map(wool_rows => {
    json.encode(Panel { shop: :thimble, outfits: [Outfit { wool_rows, patches: 6 }] })
  })

  tab = open_game(rate: 4)
  tab.store(:local, "cathedral", old_save_of(saves))
  for index, text in saves { tab.store_file("panels/{index}", text.bytes) }
  expect read_cathedral(tab).captions == ["{sleeves} Finished 4 times."]
  expect tab.count(css(".shop:first-child .lit")) == 2
}
