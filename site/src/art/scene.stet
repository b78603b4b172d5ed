// Everything that moves inside the window, at one tick.
import ../display { Display }
import ../mannequin { Mannequin }
import ../outfit { Outfit }
import ../stage
import ./dummy { Posture }
import ./gauge
import ./glass { Glass }
import ./shapes { Spot, progress }

pub fn figures(display: Display) -> Glass {
  var glass = Glass()
  for index, mannequin in display.mannequins {
    glass.add(gauge.gauge(mannequin).at(foot(mannequin)))
    glass.add(dummy.dummy(Outfit.worn_by(mannequin), posture(mannequin, index)).at(foot(mannequin)))
  }

  // The hands go on top, so that nothing hides what they touch.
  for mannequin in display.mannequins {
    is_open = mannequin.spring.phase == :spinning_back
    glass.add(dummy.hand(mannequin.spring.angle(), is_open).at(foot(mannequin)))
  }

  glass
}

pub fn foot(mannequin: Mannequin) -> Spot { (F64(mannequin.stand.x), F64(stage.floor)) }

// The head starts to rattle this many degrees before the limit.
const warning_degrees = 130

fn posture(mannequin: Mannequin, colorway: Int) -> Posture {
  spring = mannequin.spring
  past_warning = spring.wound - mannequin.stand.limit + warning_degrees
  Posture {
    angle: spring.angle(),
    colorway,
    flare: progress(spring.angle(), 240),
    strain: if spring.phase == :winding { progress(past_warning, 2 * warning_degrees) } else { 0 },
  }
}
