// What the page tests share. A helper that only one subject needs is in that subject's file.
import json
import test_tabs { BrowserTab, becomes_true, css, open_blank_tab, wait }
import ../display { Pull }
import ../frames { Frames }
import ../mannequin { Mannequin, hand_at }
import ../master
import ../outfit { Outfit }
import ../panel { Panel }
import ../sale { Day }
import ../session { Session }
import ../shops { Shop }
import ../venues { Venue }

// Opening the page.

// Every frame is really painted, so these tests have few of them.
pub fn open_game(rate: Int = 10) -> BrowserTab {
  tab = open_blank_tab()
  tab.resize(900, 520)
  tab.set_frame_rate(rate)
  tab.visit("/")
  tab
}

pub fn open_on_phone() -> BrowserTab {
  tab = open_blank_tab()
  tab.add_touch_screen()
  tab.resize(390, 800)
  tab.set_frame_rate(10)
  tab.visit("/")
  tab
}

// Frames at 0 and `first_gap`, and then every `gap`, in milliseconds.
pub data ChosenFrames { first_gap: F64, gap: F64, due: F64 = 0 }

pub ChosenFrames is Frames {
  fn time_of(edit self, sent_ms: F64) -> F64? {
    if sent_ms < @due { return none }
    next = if @due == 0 { @first_gap } else { @due + @gap }
    replace(edit @due, next)
  }
}

// Working the button.

// Plain `space` is pressed wherever the focus is.
pub type Input =
  | space
  | space_on_button
  | enter
  | mouse
  | finger_on_button
  | finger_on_window
  | bare_click

fn put_down(tab: BrowserTab, input: Input) {
  if input is :space_on_button | :enter { tab.focus(css(".pull")) }
  match input {
    :space | :space_on_button => tab.key_down("space")
    :enter => tab.key_down("enter")
    :mouse => {
      tab.hover(css(".pull"))
      tab.pointer_down()
    }
    :finger_on_button => tab.finger_down(css(".pull"), 40, 20)
    :finger_on_window => tab.finger_down(css("canvas"), 100, 100)
    :bare_click => bare_click(tab)
  }
}

fn lift(tab: BrowserTab, input: Input) {
  match input {
    :space | :space_on_button => tab.key_up("space")
    :enter => tab.key_up("enter")
    :mouse => tab.pointer_up()
    :finger_on_button | :finger_on_window => tab.finger_up()
    :bare_click => bare_click(tab)
  }
}

pub fn bare_click(tab: BrowserTab) { tab.fire_event(css(".pull"), "click") }

pub fn pull(tab: BrowserTab, delay: Duration, hold: Duration, input: Input = :space) {
  wait(delay)
  put_down(tab, input)
  wait(hold)
  lift(tab, input)
}

// One bare click is a whole tap.
pub fn tap(tab: BrowserTab, input: Input) {
  put_down(tab, input)
  if input != :bare_click { lift(tab, input) }
}

// Reading the page.

pub const flawless = "Perfectly dressed, and all the snow has melted."

pub const woolly = "Too little pull: there's wool left. No silk went on."

// The words under the first shop, after a short pull that began at once.
pub const hasty = "{woolly} You pressed 1.5 s too early."

pub fn is_button_down(tab: BrowserTab) -> Bool { tab.count(css(".pull.held")) == 1 }

pub fn caption(tab: BrowserTab) -> Text { tab.texts(css(".play [role=status]")).join("") }

pub fn expect_window_of(tab: BrowserTab, venue: Venue) {
  expect tab.name_of(css(".stage canvas")) == "The window of {venue.sign()}"
}

// The color at a spot that's given in the stage's units.
pub fn color_at(tab: BrowserTab, x: F64, y: F64, canvas: Str = "canvas") -> test_tabs.TestColor {
  scale = tab.bounding_box(css(canvas)).width / 1280
  tab.color_at(css(canvas), x * scale, y * scale)
}

pub fn expect_open_hand(tab: BrowserTab, mannequin: Mannequin) {
  hand = hand_at(mannequin.stand.x, mannequin.spring.angle())
  color = color_at(tab, F64(hand.x), F64(hand.y))
  expect color.r > 240 and color.g > 220 and color.b < 150
}

// What the cathedral says, with the newest panel first. Each caption begins with that panel's sign.
pub data Wording { heading: Text, titles: List<Text>, signs: List<Text>, captions: List<Text> }

pub fn read_cathedral(tab: BrowserTab) -> Wording {
  tab.click("Cathedral")
  wording = Wording {
    heading: tab.texts(css(".cathedral hgroup p")).join(""),
    titles: List.filled_by(tab.count(css("figure")), index => {
      tab.name_of(css("figure:nth-child({index + 1}) canvas"))
    }),
    signs: tab.texts(css("figcaption strong")).map(words => words.replace(".", "")),
    captions: tab.texts(css("figcaption p")),
  }

  tab.press("escape")
  wording
}

// A picture is encoded in real time, while the page's clock races ahead. So on a busy machine, the
// page can see many seconds go by first.
pub fn wait_for_download(tab: BrowserTab) {
  expect becomes_true(2m, () => tab.downloads().size > 0)
}

// The candles of each day that can be chosen.
pub fn open_days(tab: BrowserTab) -> List<Int> {
  tab.click("Spring Sale")
  open = Day.all.filter(day => not tab.is_disabled(Venue.day(day).name()))
  expect open == Day.all[..open.size]
  candles = open.map(day => Int(tab.count(css(".day-list li:nth-child({day.number()}) .lit"))))
  tab.click("Close")
  candles
}

// Playing a window.

pub fn choose(tab: BrowserTab, day: Day) {
  tab.click("Spring Sale")
  tab.click(Venue.day(day).name())
}

pub fn wait_for_panel(tab: BrowserTab) {
  expect becomes_true(15s, () => tab.is_visible("or hold to try again"))
  wait(1s)
}

pub fn botch(tab: BrowserTab, shop: Shop) {
  tab.click(shop.sign)
  pull(tab, 0s, 750ms)
  wait(2s)
}

// Spoils every pull, and skips to the panel.
pub fn spoil(tab: BrowserTab, venue: Venue) {
  if venue is :day(day) { choose(tab, day) } else { tab.click(venue.name()) }
  while tab.is_visible("Hold to pull") {
    pull(tab, 250ms, 500ms)
    wait(250ms)
  }

  if tab.is_visible("Tap to skip") { tab.press("space") }
  while not tab.is_visible("or hold to try again") { wait(250ms) }
}

// Makes these pulls with Space, in a window that has just opened, and waits for the panel.
// A twin of the page's session says how long the catches have held the picture still.
pub fn play_out(tab: BrowserTab, venue: Venue, pulls: [Pull]) {
  expect_window_of(tab, venue)
  var twin = Session(venue)
  var flips = pulls.flat_map(due => [due.press, due.release])
  while twin.stage is not :on_panel(_) {
    var waited_ms = 0
    if flips.first() is some(tick) and tick < twin.display.tick + 15 {
      waited_ms = (flips.remove(0) - twin.display.tick) * 1000 / 60
      wait(Duration.from_ms(waited_ms))
      if twin.button.is_held {
        tab.key_up("space")
        _ = twin.release(after_ms: F64(waited_ms))
      } else {
        tab.key_down("space")
        twin.press(after_ms: F64(waited_ms))
      }
    }

    wait(Duration.from_ms(250 - waited_ms))
    twin.advance(250)
  }
}

pub fn dress_perfectly(tab: BrowserTab, venue: Venue) {
  play_out(tab, venue, master.pulls_for(venue))
  expect caption(tab) == flawless
}

// Making saves.

pub fn saved_triumph(shop: Str) -> Text {
  json.fill(`{"shop":?,"outfits":[{"wool_rows":0,"patches":6}]}`, shop)
}

pub fn old_save_of(panels: [Text]) -> Text { json.object().raw_list("panels", panels).finish() }

pub fn save_as_perfect(tab: BrowserTab, days: [Day]) {
  for day in days {
    panel = Panel { shop: day.host(), day, outfits: [Outfit { wool_rows: 0, patches: 6 }] }
    tab.store_file("panels/{day.name}", json.encode(panel).bytes)
  }
}
