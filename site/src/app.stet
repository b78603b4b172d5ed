// The page: a canvas, a caption and the one button.
import browser
import widgets/shortcuts
import ./cathedral { Cathedral }
import ./coach
import ./day_list { DayList }
import ./frames { EveryFrame, Frames, next_frame }
import ./game
import ./input
import ./sale { Day }
import ./saves
import ./screen { Screen }
import ./top_bar { TopBar }

with Frames = EveryFrame {}

type Shortcut = start_again

const commands = [shortcuts.Command { id: Shortcut.start_again, label: "Start again", keys: "r" }]

// Words that are longer than this, as an account with advice can be, are set smaller.
const long_caption = 130

var listener = shortcuts.Listener()

fn animate(canvas: HTMLCanvasElement) {
  var opened: Screen? = none
  game.start_clock(await next_frame())
  loop {
    screen.refit(edit opened, canvas, game.session.venue)
    if edit opened is some(ready) { ready.draw(game.session) }
    game.advance_to(await next_frame())
  }
}

// Space is the button wherever the focus is, and Enter is left to work the other controls.
fn page_key_down(event: KeyEvent) {
  input.key_down(event, " ")
  if @listener.press(event, commands) == Shortcut.start_again { game.start_again() }
}

fn choose_day(day: Day) {
  game.visit(:day(day))
  game.close_overlay()
  Window.focus("pull")
}

view Page() {
  <main class="dark" on.keydown={page_key_down(event)} on.keyup={input.key_up(event)}>
    <TopBar/>
    // Having on.pointermove makes the pointer report its release even from outside.
    <div
      class="play"
      on.pointerdown={input.pointer_down(event)}
      on.pointermove={}
      on.pointerup={input.pointer_up(event)}
      on.pointercancel={input.pointer_up(event)}
      on.touchend={input.touch_end(event)}
      on.click={input.click(event)}
      on.contextmenu.prevent={}
    >
      <div class="stage">
        <canvas
          role="img"
          aria-label="The window of {game.session.venue.sign()}"
          on.mount={await animate(element)}
        ></canvas>
      </div>
      <footer>
        caption = coach.caption(game.session)
        <p role="status" class.long={caption.size > long_caption}>{caption}</p>
        <button
          id="pull"
          class="pull"
          class.held={input.is_held}
          on.keydown={input.key_down(event, "Enter")}
          on.click={input.click(event)}
        >
          (label, hint) = coach.button_words(game.session, game.next_venue)
          <span>{label}</span>
          <small>{hint}</small>
        </button>
      </footer>
    </div>
    if game.overlay == :cathedral {
      <Cathedral collection={saves.collection} on.close={game.close_overlay()}/>
    }
    if game.overlay == :day_list {
      <DayList
        collection={saves.collection}
        current={game.current_venue}
        on.choose={choose_day(value)}
        on.close={game.close_overlay()}
      />
    }
  </main>
}
