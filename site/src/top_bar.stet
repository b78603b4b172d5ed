// The controls above the window. The game can be played through without any of them.
import icons { Icon }
import widgets/tooltips
import ./game
import ./saves
import ./shops { Shop }
import ./speaker

pub view TopBar() {
  <header>
    <h1>"Unwinding Winter"</h1>
    <Street/>
    <Tools/>
  </header>
  <tooltips.Tooltips/>
}

view Street() {
  <nav aria-label="Shops">
    for shop in Shop.all {
      candles = saves.collection.most_candles(:shop(shop))
      <button
        class="shop plain"
        aria-label={shop.sign}
        data-tip={shop.sign}
        aria-description="{candles} of 3 candles"
        aria-current={game.current_venue == :shop(shop)}
        on.click={game.visit(:shop(shop))}
      >
        "{Int(shop) + 1}"
        <Candles lit={candles}/>
      </button>
    }
    <button
      class="shop sale plain"
      aria-haspopup="dialog"
      aria-current={game.current_venue is :day(_)}
      on.click={game.open(:day_list)}
    >
      "Spring Sale"
    </button>
  </nav>
}

pub view Candles(lit: Int) {
  <span class="candles">
    for candle in 0..3 { <span class.lit={candle < lit}></span> }
  </span>
}

view Tools() {
  <div class="tools">
    <button
      class="ghost icon"
      aria-label="Start again"
      data-tip="Start again"
      data-tip-keys="R"
      on.click={game.start_again()}
    >
      <Icon name={icons.rotate_ccw}/>
    </button>
    <button class="ghost" on.click={game.demonstrate()}>
      <Icon name={icons.eye}/><span>"Show me"</span>
    </button>
    <button class="ghost" on.click={game.open(:cathedral)}>
      <Icon name={icons.church}/><span>"Cathedral"</span>
    </button>
    <button
      class="ghost icon"
      aria-label={if speaker.is_on { "Mute" } else { "Unmute" }}
      on.click={speaker.toggle()}
    >
      <Icon name={if speaker.is_on { icons.volume_2 } else { icons.volume_x }}/>
    </button>
  </div>
}
