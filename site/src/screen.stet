// Draws whole frames. What never moves is painted once, and kept.
import browser
import ./art/glass { Glass }
import ./art/scene
import ./art/shopfront
import ./display { Display }
import ./painter { Pen, paint, spare_pen, stamp }
import ./shops { Shop }

const bloom_pixels = 200

pub type Screen { pen: Pen, backdrop: Pen, facade: Pen, small: Pen }

pub fn Screen.open(canvas: HTMLCanvasElement, pixels: Int, shop: Shop) -> Screen? {
  Screen {
    pen: try painter.pen_for(canvas, pixels),
    backdrop: try layer(shopfront.backdrop(shop), pixels),
    facade: try layer(shopfront.facade(shop), pixels),
    small: try spare_pen(bloom_pixels),
  }
}

fn layer(glass: Glass, pixels: Int) -> Pen? {
  pen = try spare_pen(pixels)
  paint(pen, glass)
  painter.weather(pen)
  pen
}

pub fn Screen.draw(self, display: Display) {
  stamp(@pen, @backdrop)
  paint(@pen, scene.figures(display))
  stamp(@pen, @facade)
  painter.bloom(@pen, @small)
}
