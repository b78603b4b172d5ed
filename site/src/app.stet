// The page: a canvas, a caption and the one button.
import browser
import widgets/shortcuts
import ./cathedral { Cathedral }
import ./coach
import ./day_list { DayList }
import ./frames { EveryFrame, Frames, next_frame }
import ./game
import ./sale { Day }
import ./saves
import ./screen { Screen }
import ./top_bar { TopBar }

with Frames = EveryFrame {}

type Shortcut = start_again

const commands = [shortcuts.Command { id: Shortcut.start_again, label: "Start again", keys: "r" }]

// Words that are longer than this, as an account with advice can be, are set smaller.
const long_caption = 130

var listener = shortcuts.Listener()

fn animate(canvas: HTMLCanvasElement) {
  var opened: Screen? = none
  game.start_clock(await next_frame())
  loop {
    screen.refit(edit opened, canvas, game.session.venue)
    if edit opened is some(ready) { ready.draw(game.session) }
    game.advance_to(await next_frame())
  }
}

// Space is the button wherever the focus is, and Enter is left to work the other controls.
fn page_key_down(event: KeyEvent) {
  hold_on_key(event, " ")
  if @listener.press(event, commands) == Shortcut.start_again { game.start_again() }
}

fn hold_on_key(event: KeyEvent, key: Str) {
  if event.key != key { return }
  event.prevent_default()
  Window.focus("pull")
  if not event.repeat { game.hold(:key(key), event.time_stamp) }
}

fn key_up(event: KeyEvent) {
  if event.key == " " and game.overlay is none { event.prevent_default() }
  game.let_go(:key(event.key), event.time_stamp)
}

// Once a finger has lifted, the browser clicks on whatever is then under it. That mustn't be
// something that has only just opened.
fn touch_end(event: BasicEvent) {
  if game.overlay is not none { event.prevent_default() }
}

// A pointer's own click has already counted, as it went down and up. A key's is prevented.
fn click(event: PointerEvent) {
  is_from_pointer = event.click_count > 0 and browser.event_of(event.handle)?.is_trusted == true
  if is_from_pointer or game.overlay is not none { return }

  // A script's click may or may not bubble, so both the button and the window listen for it.
  event.stop_propagation()
  game.bare_click(event.time_stamp)
}

fn choose_day(day: Day) {
  game.visit(:day(day))
  game.close_overlay()
  Window.focus("pull")
}

view Page() {
  <main class="dark" on.keydown={page_key_down(event)} on.keyup={key_up(event)}>
    <TopBar/>
    // Having on.pointermove makes the pointer report its release even from outside.
    <div
      class="play"
      on.pointerdown={if event.button == 0 { game.hold(:pointer(event.id), event.time_stamp) }}
      on.pointermove={}
      on.pointerup={game.let_go(:pointer(event.id), event.time_stamp)}
      on.pointercancel={game.let_go(:pointer(event.id), event.time_stamp)}
      on.touchend={touch_end(event)}
      on.click={click(event)}
      on.contextmenu.prevent={}
    >
      <div class="stage">
        <canvas
          role="img"
          aria-label="The window of {game.session.venue.sign()}"
          on.mount={await animate(element)}
        ></canvas>
      </div>
      <footer>
        caption = coach.caption(game.session)
        <p role="status" class.long={caption.size > long_caption}>{caption}</p>
        <button
          id="pull"
          class="pull"
          class.held={game.is_held}
          on.keydown={hold_on_key(event, "Enter")}
          on.click={click(event)}
        >
          (label, hint) = coach.button_words(game.session, game.next_venue)
          <span>{label}</span>
          <small>{hint}</small>
        </button>
      </footer>
    </div>
    if game.overlay == :cathedral {
      <Cathedral collection={saves.collection} on.close={game.close_overlay()}/>
    }
    if game.overlay == :day_list {
      <DayList
        collection={saves.collection}
        current={game.current_venue}
        on.choose={choose_day(value)}
        on.close={game.close_overlay()}
      />
    }
  </main>
}
