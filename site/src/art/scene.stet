// Everything that moves inside the window, at one tick.
import ../display { Display }
import ../mannequin { Mannequin, arm_length, hand_dip, hand_radius }
import ../outfit { Outfit, dress_patches }
import ./dresser
import ./dummy { Posture, hand_spot, on_stage }
import ./gauge
import ./glass { Glass }
import ./goods
import ./shapes { Spot, cosine, curve, disc, limb, polar, progress, sine, star }
import ./tangles
import ./tints { Tint }
import ./traffic

pub fn figures(display: Display) -> Glass {
  var glass = Glass()
  for index, mannequin in display.mannequins { glass.add(dressed(mannequin, index, display.tick)) }
  for index, mannequin in display.mannequins {
    glass.add(dresser.yarn(display, index))
    glass.add(ribbon(mannequin, index, display.tick))
  }

  glass.add(traffic.traffic(display))
  glass.add(dresser.dresser(display))
  for mannequin in display.mannequins {
    glass.add(gauge.gauge(mannequin).at(foot(mannequin)))
    glass.add(reach(display, mannequin))
  }

  // A touch and the hand that made it go on top, so that nothing can hide them.
  for mannequin in display.mannequins { glass.add(touches(mannequin, display.tick)) }
  for mannequin in display.mannequins {
    is_open = mannequin.spring.phase == :spinning_back
    glass.add(dummy.hand(mannequin.spring.angle(), is_open).at(foot(mannequin)))
  }

  glass
}

fn foot(mannequin: Mannequin) -> Spot { on_stage(mannequin, (0, 0)) }

fn dressed(mannequin: Mannequin, colorway: Int, tick: Int) -> Glass {
  var glass = Glass(), in_front = Glass()
  (x, y) = foot(mannequin)
  for caught in mannequin.catches {
    kind = caught.prop.kind
    if not kind.is_accident() or caught.tick == tick { continue }
    from = traffic.place_of(caught.prop, caught.tick)
    part = progress(tick - caught.tick, 10)
    tangle = tangles.reeled_in(kind, (from.0 - x, from.1 - y), part, mannequin.spring.angle(), tick)
    if tangles.is_worn_behind(kind) { glass.add(tangle) } else { in_front.add(tangle) }
  }

  glass.add(dummy.dummy(Outfit.worn_by(mannequin), posture(mannequin, colorway)))
  glass.add(in_front)
  glass.at((x, y))
}

// The head starts to rattle this many degrees before the limit.
const warning_degrees = 130

fn posture(mannequin: Mannequin, colorway: Int) -> Posture {
  spring = mannequin.spring
  past_warning = spring.wound - mannequin.stand.limit + warning_degrees
  Posture {
    angle: spring.angle(),
    colorway,
    flare: progress(spring.angle(), 240),
    strain: if spring.phase == :winding { progress(past_warning, 2 * warning_degrees) } else { 0 },
  }
}

// The length of silk that runs from the bolt to the dress while it's being wound on.
fn ribbon(mannequin: Mannequin, colorway: Int, tick: Int) -> Glass {
  var glass = Glass()
  silk = mannequin.first_silk() else return glass
  from = traffic.place_of(silk.prop, tick)
  patch = min(Outfit.worn_by(mannequin).patches, dress_patches - 1)
  to = on_stage(mannequin, dummy.patch_place(patch))
  has_left = (from.0 - to.0).abs() > 500
  if has_left or not mannequin.spring.is_moving() { return glass }
  path = curve(from, (from.0, to.1 + 20 * sine(F64(tick) * 30)), to, steps: 7)
  for step in 1..path.size {
    glass.pane(
      limb(path[step - 1], path[step], 12, 12),
      dummy.patch_tint(colorway, step - tick / 2),
    )
  }

  glass
}

// A ring at the fingertips' reach, whose color says what's within it.
fn reach(display: Display, mannequin: Mannequin) -> Glass {
  var glass = Glass()
  if mannequin.spring.phase == :spent { return glass }
  (x, y) = on_stage(mannequin, (0, dummy.hand_place(0).1))
  (across, down) = (F64(arm_length), F64(hand_dip))
  edge = List.filled_by(61, step => {
    degrees = F64(step) * 5 - 60
    hand = (x + across * cosine(degrees), y + down * sine(degrees))
    outward = (across * sine(degrees)).atan2(down * cosine(degrees)).to_degrees()
    polar(hand, F64(hand_radius), outward)
  })

  match display.ring(mannequin.stand) {
    :empty => glass.cord(edge, 1.5, tints.ice)
    :red => glass.cord(edge, 5, tints.ruby.lighter(10))
    // It's dashed, for those who can't tell the colors apart.
    :amber => for step in 1..60 by 5 { glass.cord(edge[step..step + 4], 5, tints.amber) }
    :green => glass.cord(edge, 5, tints.shoot)
  }

  glass
}

// The radius of a flash, without its rays.
pub const flash_core = 26.0

// Where each hand is that's catching something at this very tick.
pub fn flashes(display: Display) -> List<Spot> {
  display.mannequins
    .filter(mannequin => not mannequin.catches_at(display.tick).is_empty())
    .map(hand_spot)
}

// Each thing that's being caught at this very tick, with a flash behind it.
fn touches(mannequin: Mannequin, tick: Int) -> Glass {
  var glass = Glass()
  fresh = mannequin.catches_at(tick)
  if fresh.is_empty() { return glass }
  hand = hand_spot(mannequin)
  is_accident = fresh.any(caught => caught.prop.kind.is_accident())
  glass.pane(star(hand, flash_core, 56, 10), if is_accident { tints.coral } else { tints.ivory })
  for caught in fresh {
    glass.add(traffic.on_route(goods.picture(caught.prop.kind, tick), caught.prop, tick))
  }

  glass
}
