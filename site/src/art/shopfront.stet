// The parts of the street that never move: the glass behind the figures, and the wall before them.
import ../shops { Shop }
import ../stage
import ../venues { Venue }
import ./glass { Glass }
import ./shapes {
  Spot, between, box, curve, disc, leaf, limb, polar, rounded, scatter, sine, star, wedge,
}
import ./tints { Tint, hsl }

const left = F64(stage.left_edge)
const right = F64(stage.right_edge)
pub const street_width = F64(stage.width)
pub const street_height = F64(stage.height)
pub const middle = street_width / 2
pub const sun: Spot = (middle, 122)
pub const sill = 622.0
pub const pavement = 664.0

table sky_hue(shop: Shop) -> F64 {
  :thimble  => 224
  :jubilee  => 244
  :rung     => 200
  :pomfret  => 258
  :twins    => 214
  :bridal   => 276
  :oompah   => 188
  :emporium => 236
}

pub fn backdrop(shop: Shop) -> Glass {
  var glass = radiance(sun, hsl(sky_hue(shop), 76, 31))
  for side in [-1.0, 1.0] {
    for bough in boughs(side) {
      glass.pane(limb(bough.0, bough.1, bough.2, bough.2 * 0.7), hsl(20, 34, 22))
    }
  }

  glass.add(hills(hsl(sky_hue(shop) - 12, 44, 30)))
  glass.add(tiled_floor())
  glass
}

// Rays of glass that fan out from a center, and darken as they go.
pub fn radiance(center: Spot, tint: Tint) -> Glass {
  var glass = Glass()
  for ray in 0..40 {
    for ring in 0..9 {
      seed = ray * 31 + ring
      inner = if ring == 0 { 0.0 } else { 90 * F64(ring) + 60 * scatter(seed) }
      outer = 90 * F64(ring + 1) + 60 * scatter(seed + 1)
      shade = F64(ray % 2) * 7 + scatter(seed * 3) * 7 - F64(ring) * 2.6
      cut = Tint { ..tint.lighter(shade), hue: tint.hue + 18 * scatter(seed * 7) - 9 }
      glass.pane(wedge(center, inner, outer, F64(ray) * 9 + 4.5, F64(ray) * 9 + 13.5), cut)
    }
  }

  glass
}

// The two ends and the thickness of each bough of the tree on one side, which is -1 or 1.
pub fn boughs(side: F64) -> List<(Spot, Spot, F64)> {
  branch((middle + side * 455, 570), -90 - side * 3, 190, side)
}

fn branch(from: Spot, heading: F64, length: F64, side: F64) -> List<(Spot, Spot, F64)> {
  if length < 30 { return [] }
  to = polar(from, length, heading)
  branch(to, heading - side * 30, length * 0.66, side)
    + branch(to, heading + side * 19, length * 0.56, side)
    + [(from, to, 2 + length / 18)]
}

fn hills(tint: Tint) -> Glass {
  var glass = Glass()
  for range in 0..2 {
    for column in 0..13 {
      x = left + F64(column) * 85 - F64(range) * 40
      crest = [x, x + 28, x + 56, x + 85].map(at => {
        (at, 490 + F64(range) * 42 + 18 * sine(at * 0.7 + F64(range) * 150))
      })

      glass.pane(
        crest + [(x + 85, 580), (x, 580)],
        tint.lighter(F64(range) * 8 + scatter(column + range * 20) * 8),
      )
    }
  }

  glass
}

fn tiled_floor() -> Glass {
  var glass = Glass()
  vanishing: Spot = (middle, 250)
  for row, depth in [(0.86, 0.92), (0.92, 1.0)] {
    for column in 0..22 {
      near: Spot = (F64(column) * 60 - 20, sill)
      next: Spot = (near.0 + 60, sill)
      corners = [(near, depth.0), (next, depth.0), (next, depth.1), (near, depth.1)]
      tint = if (row + column) % 2 == 0 { hsl(348, 62, 27) } else { hsl(36, 56, 42) }
      glass.pane(corners.map(((spot, part)) => between(vanishing, spot, part)), tint)
    }
  }

  glass
}

// The wall hides whatever is waiting in the wings.
pub fn facade(venue: Venue) -> Glass {
  var glass = Glass()
  arch = pointed_arch(left, right, 16, 250, sill)
  glass.paint(wall_round(arch), tints.stone)
  glass.add(masonry(0, left))
  glass.add(masonry(right, street_width))
  for x in [88.0, street_width - 88] { glass.add(rose_window().at((x, 78))) }
  glass.add(jeweled_border(arch))
  glass.add(side_window(16, hsl(206, 60, 30)))
  glass.add(side_window(street_width - 106, hsl(340, 56, 27)))
  glass.add(cobbles())
  glass.pane(box(-5, sill, street_width + 5, pavement), tints.stone.lighter(5))
  glass.add(scroll(venue.sign(), if venue is :day(_) { 440 } else { 210 }, 25).at((middle, 642)))
  glass
}

// Runs from the bottom left, over the point, to the bottom right.
pub fn pointed_arch(from: F64, to: F64, top: F64, shoulder: F64, bottom: F64) -> List<Spot> {
  point: Spot = ((from + to) / 2, top)
  bend = top + (shoulder - top) * 0.26
  jamb = curve((from, bottom), (from, (bottom + shoulder) / 2), (from, shoulder), steps: 8)
  half = jamb[..8] + curve((from, shoulder), (from, bend), point, steps: 13)[..13]
  half + [point] + half.reversed().map(((x, y)) => (from + to - x, y))
}

pub fn wall_round(arch: [Spot]) -> List<Spot> {
  bottom = arch[0].1
  arch + [(street_width, bottom), (street_width, 0), (0, 0), (0, bottom)]
}

fn masonry(from: F64, to: F64) -> Glass {
  var glass = Glass()
  for course in 0..18 {
    top = F64(course) * 44
    var x = from - F64(course % 2) * 40
    while x < to {
      shade = scatter(course * 50 + x.to_int_clamped()) * 4 - 3
      glass.pane(box(max(x, from), top, min(x + 80, to), top + 44), tints.stone.lighter(shade))
      x += 80
    }
  }

  glass
}

pub fn jeweled_border(arch: [Spot]) -> Glass {
  var glass = Glass()
  glass.cord(arch, 30, tints.stone.lighter(9))
  for index in 1..arch.size {
    tint = if min(index, arch.size - index) % 2 == 0 { tints.emerald } else { tints.ruby }
    glass.pane(limb(arch[index - 1], arch[index], 8, 8), tint.darker(4))
  }

  for spot in arch { glass.pane(star(spot, 7, 12, 4), tints.gold) }
  glass
}

pub fn rose_window() -> Glass {
  var glass = Glass()
  glass.pane(disc((0, 0), 58), tints.stone.lighter(12))
  for petal in 0..8 {
    heading = F64(petal) * 45
    glass.pane(wedge((0, 0), 0, 50, heading, heading + 45), tints.sapphire.darker(16))
  }

  for petal in 0..8 {
    tint = if petal % 2 == 0 { tints.ruby } else { tints.plum }
    glass.pane(leaf((0, 0), 50, F64(petal) * 45), tint.darker(6))
  }

  glass.pane(disc((0, 0), 11), tints.gold)
  glass
}

fn side_window(x: F64, tint: Tint) -> Glass {
  var glass = Glass()
  arch = pointed_arch(x, x + 90, 290, 370, sill)
  glass.pane(arch, tint)
  for row in 0..6 {
    for column in 0..2 {
      center = (x + 22.5 + F64(column) * 45, 375 + F64(row) * 45)
      glass.pane(star(center, 16, 22.5, 4), tint.lighter(scatter(row * 2 + column) * 14))
    }
  }

  glass.pane(disc((x + 45, 332), 13), tints.gold)
  glass.cord(arch, 6, tints.stone.lighter(12))
  glass
}

fn cobbles() -> Glass {
  var glass = Glass()
  glass.paint(box(0, pavement, street_width, street_height), tints.lead)
  for row in 0..4 {
    size = 52 + F64(row) * 10
    top = pavement + F64(row) * 29
    for column in -13..13 {
      x = middle + (F64(column) + F64(row % 2) / 2) * size
      tint = hsl(250 + 40 * scatter(column + row * 40), 14, 20 + 9 * scatter(column * 3 + row))
      glass.pane(rounded(box(x - 2, top - 1, x + size + 2, top + 31)), tint)
    }
  }

  glass
}

// A ribbon with words on it, centered on the origin.
pub fn scroll(words: Str, half_width: F64, size: F64) -> Glass {
  var glass = Glass()
  half = size * 0.78
  for side in [-1.0, 1.0] {
    (root, tip) = (side * (half_width - 10), side * (half_width + 46))
    glass.pane(
      [(root, 5 - half), (tip, 5 - half), (tip - side * 16, 2), (tip, half), (root, half)],
      tints.ruby,
    )
  }

  glass.pane(box(-half_width, -half, half_width, half), tints.ivory.darker(6))
  glass.letter(box(14 - half_width, -half, half_width - 14, half), words, size)
  glass
}
