// The gallery of finished windows.
import browser
import icons { Icon }
import widgets/dialog
import ./collection { Collection }
import ./input { ignore_held_key }
import ./painter
import ./panel { Panel }
import ./sale { Day }
import ./screen
import ./shops { Shop }

const thumbnail_pixels = 720
const picture_pixels = 1920

// Each panel takes a moment to paint, so they're shown this many at a time.
const batch = 12

pub view Cathedral(collection: Collection, on.close) {
  var shown = batch

  fn show_older() {
    first_older = @shown
    @shown += batch

    // The button goes away with the last batch, so it has to hand on the focus.
    if @shown >= collection.panels.size { Window.focus_match(".nave button", first_older) }
  }

  <dialog.Dialog class="cathedral" aria-label="The Cathedral" on.close={on.close()}>
    <header>
      <hgroup>
        <h2>"The Cathedral"</h2>
        <p>"{collection.panels.size.with_noun("panel", "panels")}. {tidings(collection)}"</p>
      </hgroup>
      <button on.click={on.close()} on.keydown={ignore_held_key(event)}>
        "Back to the street"
      </button>
    </header>
    if collection.panels.is_empty() {
      <p class="empty">
        "The walls are bare. Finish a window, however badly, and it will be remembered here."
      </p>
    }
    <div class="nave">
      oldest = max(0, collection.panels.size - @shown)
      for panel in reverse collection.panels[oldest..] key panel {
        <Exhibit panel={panel} caption={collection.caption(panel)}/>
      }
    </div>
    if @shown < collection.panels.size {
      <button on.click={show_older()}>"Show older panels"</button>
    }
  </dialog.Dialog>
}

fn tidings(collection: Collection) -> Text {
  shops = "{collection.perfect_shops()} of {Shop.all.size} shops"
  "{shops} and {collection.perfect_days()} of {Day.all.size} days perfectly dressed."
}

view Exhibit(panel: Panel, caption: Str) {
  <figure>
    <canvas role="img" aria-label={panel.title()} on.mount={hang(element, panel)}></canvas>
    <figcaption>
      <p><strong>"{panel.venue().name()}. "</strong>{caption}</p>
      <button
        class="ghost small"
        aria-label="Save {panel.title()}"
        on.click={await save_picture(panel)}
      >
        <Icon name={icons.download}/>"Save"
      </button>
    </figcaption>
  </figure>
}

// A canvas comes back blank after the browser resets its graphics.
fn hang(canvas: HTMLCanvasElement, panel: Panel) {
  paint_thumbnail(canvas, panel)
  canvas.on_contextrestored(_ => paint_thumbnail(canvas, panel))
}

fn paint_thumbnail(canvas: HTMLCanvasElement, panel: Panel) {
  pen = painter.pen_for(canvas, thumbnail_pixels) else return
  if screen.panel_layer(panel, thumbnail_pixels) is some(layer) { painter.stamp(pen, layer) }
}

fn save_picture(panel: Panel) {
  name = "{panel.title()}.png"
  layer = screen.panel_layer(panel, picture_pixels) else return
  if await layer.canvas.blob("image/png") is some(picture) { Files.download(File([picture], name)) }
}
