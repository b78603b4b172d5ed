// A picture of each thing that can be caught. Each faces right, and has the middle of the part
// that can be caught on the origin. goods.tests checks that there's glass all over that part.
import ../props { Kind }
import ../stage
import ./glass { Glass }
import ./people { Pose }
import ./shapes { Spot, arc, box, curve, disc, leaf, limb, oval, polar, sine, star }
import ./tints { Tint }

// Where the feet are, of someone whose chest is on the origin.
pub const ground: Spot = (0, F64(stage.floor - stage.hand_level))

pub fn stride_at(tick: Int) -> F64 { F64(tick) * 7 }

pub fn picture(kind: Kind, tick: Int) -> Glass {
  match kind {
    :silk | :remnant => silk(F64(kind.half_width), tick)
    :thread => pompom()
    :partner =>
      partner(Pose { stride: stride_at(tick), near_hand: (44, -168), far_hand: (-40, -166) })
    :bunting => bunting(tick)
    :ladder => ladder()
    :trousers => people.trousers(stride_at(tick)).at(ground)
    :cake => cake()
    :goose => goose(tick)
    :tuba => tuba()
    :chandelier => chandelier(tick)
    :cat => cat(tick)
    :beehive => beehive(tick)
  }
}

pub fn partner(pose: Pose) -> Glass { people.person(:partner, pose).at(ground) }

fn silk(half_length: F64, tick: Int) -> Glass {
  var glass = Glass()
  stripes = (half_length / 12).to_int_clamped(1, 20)
  width = 2 * half_length / F64(stripes)
  for stripe in 0..stripes {
    spine = [0.0, 0.5, 1.0].map(part => {
      behind = (F64(stripe) + part) * width
      (half_length - behind, min(11, behind / 6) * sine(behind * 2.6 - F64(tick) * 7))
    })

    edges = spine.map(((x, y)) => (x, y - 21)) + spine.reversed().map(((x, y)) => (x, y + 21))
    glass.pane(edges, tints.spring(stripe))
    glass.paint(disc(spine[1], 3.5), tints.ivory.lighter(12))
  }

  glass.pane(limb((half_length + 4, -34), (half_length + 4, 50), 3, 3), tints.wood)
  glass.pane(limb((half_length + 4, -19), (half_length + 4, 19), 10, 10), tints.rose)
  glass
}

fn pompom() -> Glass {
  var glass = Glass()
  glass.pane(star((0, 0), 15, 18, 10), tints.wool)
  for radius in [5.0, 10.0] {
    glass.line(arc((0, 0), radius, radius * 30, radius * 30 + 260), 1.6, tint: tints.slate)
  }

  glass
}

fn bunting(tick: Int) -> Glass {
  var glass = Glass()
  for flag, tint in [tints.ruby, tints.ivory, tints.gold, tints.ivory, tints.ruby] {
    x = F64(flag) * 24 - 60
    tip = (x + 12 + 4 * sine(F64(tick * 6 + flag * 70)), 30.0)
    glass.pane([(x, -12), (x + 24, -12), (x + 24, 5), tip, (x, 5)], tint)
  }

  glass.cord([(-62, -13), (62, -13)], 3, tints.ivory)
  glass
}

fn ladder() -> Glass {
  var glass = Glass()
  glass.pane(box(-81, -14, 81, 14), tints.sapphire.darker(16))
  for x in -72..=72 by 24 {
    glass.pane(box(F64(x) - 4, -14, F64(x) + 4, 14), tints.wood.lighter(16))
  }

  for y in [-16.0, 16.0] {
    glass.pane(limb((-84, y), (84, y), 5, 5), tints.wood.lighter(8))
  }

  glass
}

fn cake() -> Glass {
  var glass = Glass()
  glass.pane(disc((0, -66), 7), tints.ruby)
  for tier in reverse 0..3 {
    (half, top) = (32 - F64(tier) * 8, -15 - F64(tier) * 23)
    glass.pane(box(-half, top, half, top + 30), tints.ivory.lighter(6))
    for swag in 0..4 - tier {
      glass.pane(arc((F64(swag) * 16 + 8 - half, top), 8, 0, 180), tints.rose)
    }
  }

  glass.pane(limb((-38, 18), (38, 18), 4, 4), tints.ice)
  glass
}

pub const goose_head: Spot = (42, -32)

pub fn goose(tick: Int) -> Glass {
  flap = 42 * sine(F64(tick) * 14)
  feathers = tints.snow.lighter(4)
  var glass = Glass()
  glass.pane(leaf((4, -6), 54, 262 + flap / 2), feathers.darker(14))
  glass.pane(leaf((-18, 12), 28, 165), tints.coral)
  glass.pane(leaf((-22, 0), 28, 200), feathers)
  glass.pane(limb((24, -2), goose_head, 9, 6), feathers)
  glass.pane(oval((0, 0), 34, 17), feathers)
  glass.pane(leaf((46, -32), 22, 8), tints.coral)
  glass.pane(disc(goose_head, 10), feathers)
  glass.paint(disc((44, -34), 2.2), tints.lead)
  glass.pane(leaf((8, -2), 58, 215 + flap), feathers.darker(5))
  glass
}

fn tuba() -> Glass {
  var glass = Glass()
  glass.pane(
    curve((4, -4), (8, -44), (-14, -62)) + curve((54, -62), (30, -44), (32, -4)),
    tints.gold,
  )
  glass.pane(oval((20, -62), 35, 9), tints.wood)
  glass.pane(oval((0, 0), 36, 24), tints.gold)
  glass.pane(oval((0, 0), 22, 11), tints.wood)
  for x in [-12.0, -2.0, 8.0] { glass.pane(limb((x, -26), (x, 10), 3.5, 3.5), tints.ivory) }
  glass.cord(curve((-32, -8), (-36, -30), (-48, -30)), 4, tints.gold)
  glass
}

fn chandelier(tick: Int) -> Glass {
  var glass = Glass()
  glass.cord([(-30, -4), (0, -52), (30, -4)], 2, tints.gold)
  for x in [-39.0, -13.0, 13.0, 39.0] {
    glass.add(candle(22, tick + x.to_int_clamped()).at((x, -6)))
    glass.pane(leaf((x, 34 - x.abs() / 4), 26, 270), tints.ice.lighter(12))
  }

  glass.pane(limb((-44, 0), (44, 0), 7, 7), tints.gold)
  for x in [-26.0, 0.0, 26.0] { glass.pane(disc((x, 0), 5), tints.ruby) }
  glass
}

pub const cat_head: Spot = (38, -10)

// The shop's cat, who has got into the Sale's balloons.
fn cat(tick: Int) -> Glass {
  fur = tints.coral
  var glass = Glass()
  for index, tint in [tints.ruby, tints.lilac, tints.ivory] {
    balloon =
      polar((0, -12), 62, [246.0, 294.0, 270.0][index] + 5 * sine(F64(tick * 4 + index * 90)))
    glass.line([(0, -12), balloon], 1.6, tint: tints.ivory)
    glass.pane(oval(balloon, 16, 20), tint)
  }

  glass.cord(curve((-30, -2), (-56, 2), (-48 + 6 * sine(F64(tick) * 9), -30)), 6, fur)
  for index, x in [-24.0, 22.0, -13.0, 11.0] {
    paw = (x + 8 * sine(F64(tick * 12 + index * 90)), 36.0)
    glass.pane(limb((x, 6), paw, 6, 5), if index < 2 { fur.darker(10) } else { fur })
  }

  glass.pane(oval((0, 0), 36, 17), fur)
  for x in [-20.0, -8.0, 4.0, 16.0] {
    glass.paint([(x - 4, -13), (x + 4, -13), (x, 4)], fur.darker(28))
  }

  glass.add(cat_face(fur).at(cat_head))
  glass
}

fn cat_face(fur: Tint) -> Glass {
  var glass = Glass()
  for side in [-1.0, 1.0] {
    glass.pane([(side * 2, -12), (side * 15, -27), (side * 17, -4)], fur)
  }

  glass.pane(oval((0, 0), 18, 16), fur.lighter(8))
  for side in [-1.0, 1.0] {
    glass.pane(disc((side * 7, -3), 5), tints.ivory)
    glass.paint(oval((side * 7, -3), 1.5, 3.5), tints.lead)
    for droop in [3.0, 11.0] {
      glass.line([(side * 8, 7), (side * 27, droop)], 1.2, tint: tints.ivory)
    }
  }

  glass.paint([(-3, 4), (3, 4), (0, 9)], tints.lead)
  glass
}

// A straw skep, which hangs from its top.
fn beehive(tick: Int) -> Glass {
  var glass = Glass()
  for coil, half in [4.0, 17.0, 25.0, 28.0, 28.0, 26.0] {
    y = F64(coil) * 12 - 46
    glass.pane(limb((-half, y), (half, y), 7, 7), tints.gold.darker(F64(coil % 2) * 14))
  }

  glass.paint(arc((0, 20), 10, 180, 360), tints.lead)
  for index in 0..4 {
    heading = F64(tick * 5 + index * 90)
    glass.add(bee().turned(heading + 90).at(polar((0, -30), 36, heading)))
  }

  glass
}

fn bee() -> Glass {
  var glass = Glass()
  glass.pane(oval((-1, -7), 4, 6), tints.snow)
  glass.pane(oval((0, 0), 9, 6), tints.gold.lighter(8))
  for x in [-3.0, 2.0] { glass.line([(x, -5), (x, 5)], 2.2) }
  glass
}

// A lit candle, which stands on the origin.
pub fn candle(height: F64, tick: Int) -> Glass {
  var glass = Glass()
  glass.light(disc((0, -height - 8), 14), tints.gold, 0.25)
  glass.pane(box(-4.5, -height, 4.5, 0), tints.ivory)
  glass.pane(leaf((0, -height), 19, 270 + 9 * sine(F64(tick) * 11)), tints.daffodil)
  glass
}
