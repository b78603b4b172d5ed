// A whole frame of a window in play. The screen paints this list, and the tests read the same one.
import ../display { Display }
import ../snow { Snow }
import ./glass { Glass }
import ./next_door { next_door }
import ./scene
import ./seasons

// The backdrop and the facade never move, so the screen keeps them ready painted.
pub type Layer = backdrop | facade | moving(Glass)

// From the back to the front.
pub fn layers(display: Display, snow: Snow) -> List<Layer> {
  [
    :backdrop,
    :moving(seasons.sky(snow.thaw(), display.tick)),
    :moving(scene.figures(display)),
    :facade,
    :moving(seasons.street(display, snow)),
    :moving(next_door(display)),
  ]
}
