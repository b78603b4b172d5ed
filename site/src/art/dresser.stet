// The player's figure, and the yarn that runs from each sweater to whoever is pulling it.
import ../display { Display }
import ../mannequin { Mannequin }
import ../outfit { Outfit }
import ../stage
import ./dummy { on_stage }
import ./glass { Glass }
import ./goods
import ./people { Pose }
import ./shapes { Spot, arc, between, curve, disc, polar, progress, sine }
import ./tints
import ./traffic

const size = 0.8
const grip: Spot = (78, -186)

// The dresser stands a little nearer the street than the mannequins do.
const ground = F64(stage.floor) + 14

pub fn dresser(display: Display) -> Glass {
  people.person(:dresser, pose(display)).scaled(size).turned(lean(display)).at(feet(display))
}

// Any further left than this, the window's frame would cover some of the head or its bun.
const leftmost_head = F64(stage.left_edge) + 54

// The heels slide forward as the dresser leans back, and further if the head needs the room.
fn feet(display: Display) -> Spot {
  head_behind = size * people.head_place.1 * sine(lean(display))
  (max(F64(display.dresser_x) - lean(display) * 1.5, leftmost_head + head_behind), ground)
}

fn effort(display: Display) -> F64 {
  mannequin = display.mannequins[display.current]
  progress(mannequin.spring.angle(), mannequin.stand.limit)
}

fn lean(display: Display) -> F64 {
  match display.dresser {
    :pulling(ticks) => -10 * progress(ticks, 10) - effort(display) * (26 + sine(F64(ticks) * 70))
    :watching => -36 * effort(display).powi(4)
    :fallen(tick) => -36 - 42 * progress(display.tick - tick, 9)
    else => 0
  }
}

fn pose(display: Display) -> Pose {
  holding = Pose { near_hand: grip, far_hand: (grip.0 - 14, grip.1 + 2) }
  match display.dresser {
    :ready => holding
    :pulling(_) => Pose { ..holding, mood: :straining }
    :walking => Pose { stride: F64(display.tick) * 14 }
    :fallen(_) => Pose { ..people.flailing, mood: :departed }
    :watching | :finished => {
      outfits = display.outfits()
      is_going_well = outfits.all(outfit => outfit.has_head and outfit.accidents.is_empty())
      if is_going_well { people.praying } else { Pose { ..people.flailing, stride: 30 } }
    }
  }
}

fn hands(display: Display) -> Spot {
  polar(
    feet(display),
    size * grip.0.hypot(grip.1),
    grip.1.atan2(grip.0).to_degrees() + lean(display),
  )
}

pub fn yarn(display: Display, index: Int) -> Glass {
  mannequin = display.mannequins[index]
  hem = on_stage(mannequin, dummy.unraveling_place(Outfit.worn_by(mannequin)))
  var glass = heap(mannequin)
  if mannequin.spring.is_released() { return glass }
  if index == display.current and display.dresser != :walking {
    is_taut = display.dresser != :ready
    glass.cord(
      if is_taut { taut(hem, hands(display), display.tick) } else { slack(hem, hands(display)) },
      3,
      tints.wool,
    )
  } else if mannequin.spring.phase == :winding {
    neighbor = display.mannequins[index - 1]
    glass.cord(taut(hem, dummy.hand_spot(neighbor), display.tick), 3, tints.wool)
  } else {
    end = traffic.place_of(mannequin.stand.loose_thread(), display.tick)
    glass.cord(slack(hem, end), 3, tints.wool)
    glass.add(goods.picture(:thread, display.tick).at(end))
  }

  glass
}

fn slack(from: Spot, to: Spot) -> List<Spot> { curve(from, (to.0 + 10, from.1 + 36), to) }

// Unraveled yarn keeps the kinks of its stitches.
fn taut(from: Spot, to: Spot, tick: Int) -> List<Spot> {
  List.filled_by(21, step => {
    (x, y) = between(from, to, progress(step, 20))
    (x, y + 5 * sine(F64(step) * 9) * sine(F64(step * 80 - tick * 50)))
  })
}

// The wool that has come off so far, in a ball on the floor.
fn heap(mannequin: Mannequin) -> Glass {
  if mannequin.spring.wound == 0 { return Glass() }
  fullness = progress(mannequin.spring.wound, mannequin.stand.wool).sqrt()
  ball()
    .scaled(fullness)
    .turned(-F64(mannequin.spring.wound))
    .at(on_stage(mannequin, (-80, 14 - 24 * fullness)))
}

fn ball() -> Glass {
  var glass = Glass()
  glass.pane(disc((0, 0), 24), tints.wool)
  for radius in [20.0, 29.0, 38.0] {
    glass.line(arc((-26, 0), radius, -34, 34), 2, tint: tints.slate)
  }

  glass.line(arc((0, 0), 16, 130, 230), 2, tint: tints.slate)
  glass
}
