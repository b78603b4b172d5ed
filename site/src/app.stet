// The page: a canvas, the one button, and the way to each shop.
import browser
import icons { Icon }
import ./cathedral { Cathedral }
import ./coach
import ./game
import ./screen { Screen }
import ./shops { Shop }
import ./speaker

fn animate(canvas: HTMLCanvasElement) {
  var opened: Screen? = none
  var last_frame = await Window.next_frame()
  loop {
    screen.refit(edit opened, canvas, game.session.shop)
    if edit opened is some(ready) { ready.draw(game.session) }
    now = await Window.next_frame()
    game.advance(now - last_frame)
    last_frame = now
  }
}

// Space is the button wherever the focus is, and Enter is left to work the other controls.
fn key_down(event: KeyEvent, key: Str) {
  if event.key != key { return }
  event.prevent_default()
  if not event.repeat { game.hold(:key(key)) }
}

fn key_up(event: KeyEvent) {
  if event.key == " " and not game.is_in_cathedral { event.prevent_default() }
  game.let_go(:key(event.key))
}

view Page() {
  <main class="dark" on.keydown={key_down(event, " ")} on.keyup={key_up(event)}>
    <header>
      <h1>"Unwinding Winter"</h1>
      <Street/>
      <Tools/>
    </header>
    // Having on.pointermove makes the pointer report its release even from outside.
    <div
      class="play"
      on.pointerdown={if event.button == 0 { game.hold(:pointer(event.id)) }}
      on.pointermove={}
      on.pointerup={game.let_go(:pointer(event.id))}
      on.pointercancel={game.let_go(:pointer(event.id))}
      on.contextmenu.prevent={}
    >
      <div class="stage">
        <canvas
          role="img"
          aria-label="The window of {game.session.shop.sign}"
          on.mount={await animate(element)}
        ></canvas>
      </div>
      <footer>
        <p role="status">{coach.caption(game.session)}</p>
        <button class="pull" class.held={game.is_held} on.keydown={key_down(event, "Enter")}>
          (label, hint) = coach.button_words(game.session)
          <span>{label}</span>
          <small>{hint}</small>
        </button>
      </footer>
    </div>
    if game.is_in_cathedral {
      <Cathedral collection={game.collection} on.close={game.leave_cathedral()}/>
    }
  </main>
}

view Street() {
  <nav aria-label="Shops">
    for shop in Shop.all {
      candles = game.collection.most_candles(shop)
      <button
        class="shop plain"
        aria-label={shop.sign}
        aria-description="{candles} of 3 candles"
        aria-current={shop == game.session.shop}
        on.click={game.visit(shop)}
      >
        "{Int(shop) + 1}"
        <span class="candles">
          for candle in 0..3 { <span class.lit={candle < candles}></span> }
        </span>
      </button>
    }
  </nav>
}

view Tools() {
  <div class="tools">
    <button class="ghost" on.click={game.enter_cathedral()}>
      <Icon name={icons.church}/>"Cathedral"
    </button>
    <button
      class="ghost icon"
      aria-label={if speaker.is_on { "Mute" } else { "Unmute" }}
      on.click={speaker.toggle()}
    >
      <Icon name={if speaker.is_on { icons.volume_2 } else { icons.volume_x }}/>
    </button>
  </div>
}
