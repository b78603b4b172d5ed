// A finished window, as the cathedral's glaziers tell it.
import ../outfit { Outfit, dress_patches, sleeve_rows }
import ../panel { Panel, Virtue }
import ./dummy { Posture }
import ./faces
import ./glass { Glass }
import ./goods
import ./people { Pose }
import ./seasons
import ./shapes { Spot, box, curve, disc, leaf, limb, oval, progress, scatter, star }
import ./shopfront { middle, street_height, street_width }
import ./tangles
import ./tints { Tint, hsl }
import ./traffic

const ground = 596.0
const base = 668.0
const spacing = 182.0

const at_rest = Pose { ..people.praying, has_halo: true }

pub fn shrine(panel: Panel) -> Glass {
  // The fewer the mannequins, the narrower the window and the larger its figures.
  count = F64(panel.outfits.size)
  half_width = min(260 + 80 * count, 580)
  size = half_width / (count * spacing / 2 + 190)
  arch = shopfront.pointed_arch(middle - half_width, middle + half_width, 16, 330, base)

  var glass = heavens(panel)
  plot_width = if count == 1 { 2 * half_width } else { spacing * size }
  glass.add(meadow(panel.outfits, half_width, plot_width))
  glass.add(tableau(panel).scaled(size).at((middle, ground)))
  glass.paint(shopfront.wall_round(arch), tints.stone.darker(5))
  for side in [-1.0, 1.0] {
    glass.add(aisle(half_width + 34).mirrored_if(side < 0).at((middle, 0)))
  }

  glass.add(shopfront.jeweled_border(arch))
  glass.add(shopfront.scroll(panel.venue().name(), 270, 32).at((middle, 30)))
  glass.add(altar(panel))
  glass
}

// The flash of frost in which a window becomes a panel, when it's `part` of the way through.
pub fn frost(part: F64) -> Glass {
  var glass = Glass()
  for size in [900.0, 1500.0, 2300.0] {
    glass.light(
      star((middle, 390), size * part * 0.55, size * part, 12),
      tints.ice,
      0.5 * (1 - part),
    )
  }

  glass
}

table heaven_tint(candles: Int) -> Tint {
  3    => hsl(36, 96, 50)
  2    => hsl(278, 66, 32)
  1    => hsl(340, 78, 30)
  else => hsl(6, 80, 27)
}

fn heavens(panel: Panel) -> Glass {
  sun: Spot = (middle, 122)
  var glass = shopfront.radiance(sun, heaven_tint(panel.candles()))
  glass.add(seasons.sun(F64(panel.percent_thawed()) / 100, 0).scaled(0.8).at(sun))
  glass
}

// Each mannequin stands in the middle of a plot, which is green from the left by its share of the
// patches. The ground at either end of a row repeats the nearest plot.
fn meadow(outfits: [Outfit], half_width: F64, plot_width: F64) -> Glass {
  var glass = Glass()
  for row in 0..3 {
    for tuft in 0..25 {
      foot = (F64(tuft) * 50 + 28 + F64(row % 2) * 25, ground + 40 + F64(row) * 30)

      // A tuft that only peeps out from behind the wall goes with the ground that's in view.
      x = (foot.0 - middle).clamp(1 - half_width, half_width - 1)
      plots = x / plot_width + F64(outfits.size) / 2
      nearest = outfits[plots.floor().to_int_clamped(0, outfits.size - 1)]
      is_thawed = plots.floor_mod(1) < progress(nearest.patches, dress_patches)
      tint = if is_thawed { tints.emerald } else { tints.ice.darker(12) }
      glass.pane(oval(foot, 31, 62), tint.lighter(scatter(tuft + row * 30) * 10 - 6))
      if is_thawed and (tuft + row) % 2 == 0 {
        glass.add(faces.flower(10, tints.spring(tuft)).at((foot.0, foot.1 - 42)))
      }
    }
  }

  glass
}

fn tableau(panel: Panel) -> Glass {
  var glass = Glass()
  first = -spacing * F64(panel.outfits.size - 1) / 2
  for index in 0..panel.outfits.size { glass.add(mandorla().at((first + spacing * F64(index), 0))) }
  for index, outfit in panel.outfits {
    glass.add(saint(outfit, index).at((first + spacing * F64(index), 0)))
  }

  glass.add(attendants(panel, 190 - first))
  glass
}

// The almond of light that a holy figure stands in.
fn mandorla() -> Glass {
  var glass = Glass()
  (top, bottom, center): (Spot, Spot, Spot) = ((0, -350), (0, 10), (0, -170))
  rim = curve(top, (176, -190), bottom, steps: 8) + curve(bottom, (-176, -190), top, steps: 8)[1..]
  for index in 1..rim.size {
    glass.pane([center, rim[index - 1], rim[index]], tints.sapphire.darker(12 + F64(index % 2) * 9))
  }

  glass.cord(rim, 5, tints.gold)
  glass
}

fn saint(outfit: Outfit, colorway: Int) -> Glass {
  var glass = Glass()
  for kind in outfit.accidents.filter(tangles.is_worn_behind) {
    glass.add(tangles.enshrined(kind, outfit.accidents))
  }

  glass.add(dummy.dummy(outfit, Posture { colorway }))
  glass.add(dummy.hand(0, false))
  if outfit.patches == 0 and outfit.wool_rows <= sleeve_rows { glass.add(fig_leaf().at((0, -138))) }
  if not outfit.has_head { glass.add(cherub().at((0, -306))) }
  for kind in outfit.accidents {
    if not tangles.is_worn_behind(kind) { glass.add(tangles.enshrined(kind, outfit.accidents)) }
  }

  glass
}

fn fig_leaf() -> Glass {
  var glass = Glass()
  for turn in [-84.0, 84.0, -42.0, 42.0, 0.0] {
    glass.pane(leaf((0, 0), 42 - turn.abs() / 6, 90 + turn), tints.shoot.darker(10))
  }

  glass
}

fn cherub() -> Glass {
  var glass = Glass()
  for feather in [(58.0, 22.0), (74.0, 2.0), (88.0, -18.0)] {
    for heading in [feather.1, 180 - feather.1] {
      glass.pane(leaf((0, 16), feather.0, heading), tints.snow)
    }
  }

  glass.add(faces.halo())
  glass.add(dummy.head(:serene).turned(14))
  glass
}

// The dresser is on the left and the partner on the right. The fallen lie in front, like effigies.
fn attendants(panel: Panel, aside: F64) -> Glass {
  var glass = Glass()
  if not panel.accidents().has(:partner) {
    partner = people.person(:partner, people.praying).scaled(0.8)
    standing = if panel.accidents().has(:trousers) { on_plinth(partner) } else { partner }
    glass.add(standing.at((-aside, 6)).mirrored_if(true))
  }

  if panel.has_dresser_fallen {
    glass.add(laid_out(people.person(:dresser, at_rest).scaled(0.74), aside))
  } else {
    glass.add(people.person(:dresser, people.praying).scaled(0.8).at((-aside, 6)))
  }

  for kind in panel.accidents() {
    fallen = traffic.bereaved(kind, at_rest) else continue
    glass.add(
      laid_out(fallen.scaled(if kind == :trousers { 0.66 } else { 1.15 }), aside).mirrored_if(true)
    )
  }

  glass
}

// The narrowest panel has no room for the manager to lie beside the partner, who stands above him.
fn on_plinth(take figure: Glass) -> Glass {
  var glass = Glass()
  glass.pane(box(-28, -36, 34, 20), tints.slate)
  glass.pane(box(-36, -48, 42, -36), tints.ice)
  glass.add(figure.at((0, -54)))
  glass
}

fn laid_out(take figure: Glass, aside: F64) -> Glass { figure.turned(-82).at((160 - aside, 34)) }

// Slim lancets fill the wall on one side, from `from` outward.
fn aisle(from: F64) -> Glass {
  var glass = Glass(), x = from, top = 230.0
  glass.add(shopfront.rose_window().at((min(from + 110, middle - 76), 84)))
  while x + 96 < middle {
    glass.add(lancet(x, top))
    x += 120
    top += 90
  }

  glass
}

fn lancet(x: F64, top: F64) -> Glass {
  var glass = Glass()
  arch = shopfront.pointed_arch(x, x + 90, top, top + 90, base)
  glass.pane(arch, tints.sapphire.darker(28))
  var y = base - 45, seed = 0
  while y > top + 70 {
    glass.pane(
      star((x + 45, y), 31, 44, 4),
      (if seed % 2 == 0 { tints.plum } else { tints.emerald }).darker(10),
    )
    glass.add(faces.flower(21, tints.spring(seed).darker(16)).at((x + 45, y)))
    y -= 88
    seed += 1
  }

  glass.pane(disc((x + 45, top + 48), 15), tints.gold.darker(10))
  glass.cord(arch, 7, tints.stone.lighter(10))
  glass
}

fn altar(panel: Panel) -> Glass {
  var glass = Glass()
  glass.pane(box(-5, base, street_width + 5, street_height + 5), tints.stone.darker(2))
  glass.add(shopfront.scroll(panel.title(), 330, 34).at((middle, base + 8)))
  for index, virtue in Virtue.all {
    glass.add(votive(virtue, panel.has(virtue)).at((middle - 380 + F64(index) * 280, 766)))
  }

  glass
}

fn votive(virtue: Virtue, is_lit: Bool) -> Glass {
  var glass = Glass()
  if is_lit {
    glass.add(goods.candle(16, 0).scaled(1.6))
  } else {
    glass.pane(box(-7, -20, 7, 0), tints.slate.darker(14))
    glass.line(curve((0, -23), (12, -34), (-2, -48)), 1.5, tint: tints.slate)
  }

  glass.pane(limb((-14, 2), (14, 2), 3.5, 3.5), tints.wood)
  words = box(20, -30, 40 + 12 * F64(virtue.label.size), 0)
  glass.letter(words, virtue.label, 23, tint: if is_lit { tints.gold } else { tints.slate })
  if not is_lit {
    glass.line([(24, -14), (words[1].0 - 4, -14)], 1.5, tint: tints.slate)
  }

  glass
}
