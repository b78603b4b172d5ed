// Heads, halos and flowers, each centered on the origin.
import ./glass { Glass }
import ./shapes { arc, curve, disc, oval, polar, wedge }
import ./tints { Tint }

pub type Mood = serene | keen | straining | alarmed | departed

// `glance` slides the features sideways, for a head that's turned.
pub fn face(mood: Mood, complexion: Tint, glance: F64 = 0) -> Glass {
  var glass = Glass()
  glass.pane(oval((0, 0), 22, 25), complexion)
  glass.add(features(mood).at((glance, 0)))
  glass
}

pub fn features(mood: Mood) -> Glass {
  var glass = Glass()
  for is_left in [true, false] {
    glass.add(eye(mood).at((8, -2)).mirrored_if(is_left))
    glass.paint(oval((if is_left { -11 } else { 11 }, 8), 4, 2.8), tints.blush)
  }

  glass.line([(1, -2), (3, 6), (0, 7)], 1.4)
  match mood {
    :serene | :keen => glass.line(curve((-5, 12), (0, 17), (5, 12), steps: 4), 1.8)
    :straining => glass.pane(oval((0, 14), 7, 3.5), tints.snow)
    :alarmed => glass.paint(oval((0, 15), 4, 5.5), tints.lead)
    :departed => glass.line([(-4, 14), (4, 14)], 1.8)
  }

  glass
}

fn eye(mood: Mood) -> Glass {
  var glass = Glass()
  match mood {
    :serene => {
      glass.line(arc((0, -2), 4.5, 20, 160), 1.8)
      glass.line(arc((0, 0), 8, 235, 305), 1.2)
    }
    :keen => {
      glass.paint(oval((0, 0), 2.4, 3.2), tints.lead)
      glass.line(arc((0, 0), 8, 235, 305), 1.6)
    }
    :straining => glass.line([(4, -4), (-3, 0), (4, 3)], 2)
    :alarmed => {
      glass.pane(disc((0, -1), 6), tints.snow.lighter(10))
      glass.paint(disc((0, -1), 2), tints.lead)
    }
    :departed => {
      glass.line([(-3, -3), (3, 3)], 2)
      glass.line([(-3, 3), (3, -3)], 2)
    }
  }

  glass
}

pub fn halo() -> Glass {
  var glass = Glass()
  glass.light(disc((0, 0), 54), tints.gold, 0.3)
  for ray in 0..12 {
    from = F64(ray) * 30
    glass.pane(wedge((0, 0), 0, 44, from, from + 30), tints.halo.lighter(F64(ray % 2) * 14))
  }

  glass
}

pub fn flower(radius: F64, tint: Tint) -> Glass {
  var glass = Glass()
  petals = [0.0, 72.0, 144.0, 216.0, 288.0].flat_map(heading => {
    [-80.0, -40.0, 0.0, 40.0, 80.0].map(
      turn => polar(polar((0, 0), radius * 0.6, heading), radius * 0.42, heading + turn)
    )
  })

  glass.pane(petals, tint)
  glass.paint(disc((0, 0), radius * 0.28), tints.ivory.lighter(10))
  glass
}
