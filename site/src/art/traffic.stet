// The props on their way across the window, and the people who bring them.
import ../display { Display }
import ../props { Kind, Prop, chain_length }
import ../stage
import ./glass { Glass }
import ./goods
import ./people { Pose }
import ./shapes { Spot, progress, sine }
import ./tints

const porter_size = 0.62

pub fn place_of(prop: Prop, tick: Int) -> Spot {
  center = prop.center(tick)
  (F64(center.x), F64(center.y))
}

// A prop is still drawn on its route at the tick when it's caught, so that the touch can be seen.
pub fn traffic(display: Display) -> Glass {
  var glass = Glass()
  is_partner_caught =
    display.props.any(prop => prop.kind == :partner and lost_at(display, prop) is not none)
  for prop in display.props {
    if lost_at(display, prop) is some(tick) {
      glass.add(on_route(toppling(prop.kind, display.tick - tick), prop, tick))
      continue
    }

    glass.add(rigging(prop, display.tick))
    var group = carried(prop.kind, display.tick)
    if prop.kind.is_silk() and is_partner_caught { group.add(stand_in(prop.kind, display.tick)) }
    glass.add(on_route(group, prop, display.tick))
  }

  glass
}

fn lost_at(display: Display, prop: Prop) -> Int? {
  (_, caught) = try display.captor_of(prop)
  if prop.kind.is_silk() or caught.tick == display.tick { none } else { caught.tick }
}

pub fn on_route(take glass: Glass, prop: Prop, tick: Int) -> Glass {
  glass.mirrored_if(prop.is_heading_left()).at(place_of(prop, tick))
}

fn carried(kind: Kind, tick: Int) -> Glass {
  stride = goods.stride_at(tick)
  if kind == :trousers {
    return people.manager(Pose { mood: :serene, stride, near_hand: (-52, -170) }, true)
      .at(goods.ground)
  }

  var glass = Glass()
  if kind.has_porter() {
    lifting = Pose {
      mood: :straining,
      stride: stride * 1.5,
      near_hand: (40, -300),
      far_hand: (-40, -300),
    }

    glass.add(people.person(:porter, lifting).scaled(porter_size).at(goods.ground))
  }

  glass.add(goods.picture(kind, tick))
  glass
}

// A bird takes over the silk from a partner who has been wound in.
fn stand_in(silk: Kind, tick: Int) -> Glass {
  goods.goose(tick).scaled(0.6).at((F64(silk.half_width) + 12, -42 + 2 * sine(F64(tick) * 14)))
}

fn rigging(prop: Prop, tick: Int) -> Glass {
  var glass = Glass()
  (x, y) = place_of(prop, tick)
  match prop.route {
    :hoisted(_) => for side in [-1.0, 1.0] {
      glass.cord([(x + side * 62, y - 13), (x + side * 190, 20)], 2, tints.ivory)
    }
    :swinging(pivot) =>
      glass.cord([(x, y - 52), (F64(pivot), F64(stage.hand_level - chain_length))], 3, tints.gold)
    else => return glass
  }

  glass
}

// Whoever is left behind when this is caught, standing on the origin.
pub fn bereaved(kind: Kind, pose: Pose) -> Glass? {
  if kind == :trousers { return people.manager(pose, false) }
  if kind.has_porter() { people.person(:porter, pose).scaled(porter_size) } else { none }
}

fn toppling(kind: Kind, ticks: Int) -> Glass {
  // There's a moment of disbelief before the fall.
  fall = progress(ticks - 24, 22).powi(2)
  pose = Pose { ..people.flailing, stride: 40, mood: if fall < 1 { :alarmed } else { :departed } }
  figure = bereaved(kind, pose) else return Glass()
  figure.turned(-86 * fall).at((0, goods.ground.1 - 12 * fall))
}
