import browser
import ./screen { Screen }
import ./shops { Shop }

fn show(canvas: HTMLCanvasElement) {
  if Screen.open(canvas, 1280, :thimble) is some(opened) { opened.draw(Shop.thimble.open()) }
}

view Page() {
  <main class="dark">
    <canvas role="img" aria-label="A shop window" on.mount={show(element)}></canvas>
  </main>
}
