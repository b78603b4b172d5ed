// How the street answers the window. `thaw` goes from 0, for winter, to 1.
import ../display { Display }
import ../outfit { dress_patches }
import ../snow { Snow, full_depth, is_lit }
import ./dummy { on_stage }
import ./faces { Mood }
import ./glass { Glass }
import ./scene
import ./shapes { Spot, between, box, disc, leaf, limb, mix, oval, polar, progress, scatter, sine }
import ./shopfront { middle, pavement, sill, street_height, street_width }
import ./tints { hsl }

// The sun and the blossom, which are behind the figures.
pub fn sky(thaw: F64, tick: Int) -> Glass {
  var glass = sun(thaw, F64(tick) / 8).at(shopfront.sun)
  if thaw == 0 { return glass }
  for index, place in blossom_places {
    growth = (thaw * 3 - scatter(index) * 2).clamp(0, 1)
    if growth < 0.2 { continue }
    glass.pane(leaf(place, 30 * growth, scatter(index + 90) * 360), tints.shoot.darker(8))
    glass.add(faces.flower(16 * growth, tints.rose.lighter(scatter(index + 7) * 16)).at(place))
  }

  glass
}

const blossom_places: List<Spot> =
  (shopfront.boughs(-1) + shopfront.boughs(1)).map(bough => bough.1)

pub fn sun(thaw: F64, turn: F64) -> Glass {
  is_up = thaw > 0.3
  (flame, glow) = if is_up { (tints.coral, tints.gold) } else { (tints.slate, tints.ice) }
  var glass = Glass()
  for ray in 0..16 {
    heading = F64(ray) * 22.5 + turn
    length = mix(30, 50, thaw) - F64(ray % 2) * 10
    glass.pane(
      leaf(polar((0, 0), 34, heading), length, heading),
      if ray % 2 == 0 { glow } else { flame },
    )
  }

  glass.pane(disc((0, 0), 41), glow.lighter(10))
  glass.add(faces.features(if is_up { :keen } else { :serene }).scaled(1.7).at((0, -4)))
  glass
}

// Everything that's out on the pavement.
pub fn street(display: Display, snow: Snow) -> Glass {
  var glass = snowman(snow.thaw()).at((61, sill - 4))
  glass.add(drifts(snow))
  glass.add(beams(display))
  glass.add(crocuses(snow, display.tick))
  glass.add(snowfall(snow.thaw(), display.tick, scene.flashes(display)))
  glass
}

// A spot on the pavement, which goes from 0 to 1 along the street and out from the wall.
fn paving(along: F64, out: F64) -> Spot {
  (middle + (along - 0.5) * street_width * mix(0.98, 1.12, out), mix(pavement, street_height, out))
}

fn drifts(snow: Snow) -> Glass {
  var glass = Glass()
  mounds_in_drift = 18.ceil_div(snow.drifts.size)
  mounds = mounds_in_drift * snow.drifts.size
  for row in 0..3 {
    for mound in 0..mounds {
      depth = progress(snow.drifts[mound / mounds_in_drift], full_depth)
      if depth == 0 { continue }
      seed = row * 40 + mound
      along = (F64(mound) + 0.25 + F64(row % 2) / 2) / F64(mounds)
      center = paving(along, 0.22 + F64(row) * 0.33 + scatter(seed) * 0.08)
      tint = hsl(205 + scatter(seed + 3) * 30, 62, 66 + F64(row) * 4 + scatter(seed + 9) * 8)
      glass.pane(oval(center, depth * 0.8 * street_width / F64(mounds), depth * 31), tint)
    }
  }

  glass
}

fn beams(display: Display) -> Glass {
  var glass = Glass()
  outfits = display.outfits()
  count = outfits.size * dress_patches
  for drift in 0..count {
    if not is_lit(drift, outfits) { continue }
    (wearer, patch) = (drift / dress_patches, drift % dress_patches)
    (from, to) = (progress(drift, count), progress(drift + 1, count))
    source = on_stage(display.mannequins[wearer], dummy.patch_place(patch))
    tint = dummy.patch_tint(wearer, patch).darker(8)
    shimmer = 0.04 * sine(F64(display.tick * 3 + drift * 70))
    glass.light([source, paving(from, 0), paving(to, 0)], tint, 0.3 + shimmer)
    pool = [paving(from, 0), paving(to, 0), paving(to, 1), paving(from, 1)]
    glass.gleam(pool, tint, 0.5 + shimmer)
    glass.light(pool, tint, 0.16)
  }

  glass
}

fn crocuses(snow: Snow, tick: Int) -> Glass {
  var glass = Glass()
  for seed in 0..24 {
    along = (F64(seed) + 0.5) / 24
    growth =
      progress(full_depth / 2 - snow.drifts[(2 * seed + 1) * snow.drifts.size / 48], full_depth / 2)
    if growth == 0 { continue }
    root = paving(along, 0.45 + scatter(seed) * 0.5)
    top = polar(root, 36 * growth, 270 + 8 * sine(F64(tick * 2 + seed * 50)))
    glass.cord([root, top], 2, tints.shoot)
    for heading in [228.0, 312.0] { glass.pane(leaf(root, 25 * growth, heading), tints.shoot) }
    glass.add(
      faces.flower(14 * growth, if seed % 2 == 0 { tints.daffodil } else { tints.lilac }).at(top)
    )
  }

  glass
}

// The flakes turn to petals as spring comes. They're lost in the flash of a catch, since one petal
// is large enough to hide a touch.
fn snowfall(thaw: F64, tick: Int, flashes: [Spot]) -> Glass {
  var glass = Glass()
  for flake in 0..60 {
    speed = 0.5 + scatter(flake)
    x = scatter(flake + 100) * street_width + 24 * sine(F64(tick + flake * 40) * speed)
    y = (scatter(flake + 200) * street_height + F64(tick) * speed).floor_mod(street_height)
    if flashes.any(flash => (flash.0 - x).hypot(flash.1 - y) < scene.flash_core) { continue }
    if progress(flake, 60) < thaw {
      glass.paint(leaf((x, y), 5 + 4 * speed, F64(tick * 2 + flake * 70)), tints.rose.lighter(14))
    } else {
      glass.light(disc((x, y), 1 + 1.4 * speed), tints.snow, 0.7)
    }
  }

  glass
}

// The display next door on the left, who has the most to lose.
fn snowman(thaw: F64) -> Glass {
  var glass = Glass()
  height = mix(1, 0.22, thaw)
  glass.pane(oval((0, -33 * height), mix(35, 41, thaw), 35 * height), tints.snow)
  glass.pane(oval((0, -84 * height), 28, 28 * height), tints.snow)
  neck = (0.0, -106 * height)
  glass.pane(limb(between(neck, (24, 0), 0.35), (12, neck.1), 6, 5), tints.ruby)
  glass.pane(limb((-20, neck.1), (20, neck.1), 6, 6), tints.ruby)
  mood = if thaw == 0 { Mood.keen } else if thaw < 1 { :alarmed } else { :serene }
  var head = faces.face(mood, tints.snow, glance: 3)
  head.pane([(4, 0), (28, 6), (4, 9)], tints.coral)
  head.pane([(-19, -17), (-14, -42), (14, -42), (19, -17)], tints.slate)
  glass.add(head.turned(-22 * thaw).at((0, neck.1 - 25)))
  glass
}
