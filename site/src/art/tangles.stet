// How a mannequin wears what it should never have caught. It stands on the origin.
import ../props { Kind }
import ./faces
import ./glass { Glass }
import ./goods
import ./people { Pose }
import ./shapes { Spot, between, cosine, curve, mix }
import ./tints

type Hang { place: Spot, tilt: F64, size: F64 = 1 }

fn hang(kind: Kind) -> Hang {
  match kind {
    :partner => Hang { place: (62, -146), tilt: 80, size: 0.82 }
    :bunting => Hang { place: (2, -190), tilt: 32, size: 0.85 }
    :ladder => Hang { place: (-12, -180), tilt: 52, size: 1.35 }
    :trousers => Hang { place: (-8, -218), tilt: 104, size: 0.62 }
    :cake => Hang { place: (-46, -236), tilt: -28 }
    :goose => Hang { place: (30, -134), tilt: 14 }
    :tuba => Hang { place: (-22, -112), tilt: -30 }
    :chandelier => Hang { place: (0, -74), tilt: -7, size: 1.5 }
    :cat => Hang { place: (-44, -92), tilt: -10 }
    :beehive => Hang { place: (52, -226), tilt: 24, size: 0.9 }
    :silk | :remnant | :thread => Hang { place: (0, -200), tilt: 0 }
  }
}

// In its usual place, the chandelier would hide the cat on a panel.
const beside_cat = Hang { place: (64, -46), tilt: -14 }

pub fn is_worn_behind(kind: Kind) -> Bool { kind is :ladder | :partner }

// A prop that's `part` of the way from where it was caught to where it will hang.
pub fn reeled_in(kind: Kind, from: Spot, part: F64, angle: Int, tick: Int) -> Glass {
  Hang { place, tilt, size } = hang(kind)
  kicking = Pose { ..people.flailing, stride: F64(tick) * 13 }
  picture = if kind == :partner { goods.partner(kicking) } else { goods.picture(kind, tick) }
  turn = cosine(F64(angle))
  bound(picture)
    .scaled(mix(1, size, part))
    .turned(tilt * part)
    .mirrored_if(turn < 0)
    .at(between(from, (place.0 * turn, place.1), part))
}

// The prop as a cathedral panel shows it, where whatever was alive has a halo.
pub fn enshrined(kind: Kind, accidents: [Kind]) -> Glass {
  Hang { place, tilt, size } = if kind == :chandelier and accidents.has(:cat) {
    beside_cat
  } else {
    hang(kind)
  }

  var glass = Glass()
  if kind == :goose { glass.add(faces.halo().scaled(0.55).at(goods.goose_head)) }
  if kind == :cat { glass.add(faces.halo().scaled(0.72).at(goods.cat_head)) }
  martyr = Pose { ..people.praying, stride: 70, has_halo: true }
  glass.add(if kind == :partner { goods.partner(martyr) } else { goods.picture(kind, 12) })
  bound(glass).scaled(size).turned(tilt).at(place)
}

fn bound(take glass: Glass) -> Glass {
  for y in [-4.0, 8.0] {
    glass.cord(curve((-27, y), (0, y + 14), (27, y - 6), steps: 4), 3, tints.rose)
  }

  glass
}
