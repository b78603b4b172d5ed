// The china shop on the right, and the heads that arrive there.
import ../display { Display }
import ../mannequin { head_flight_ticks }
import ./dummy { on_stage }
import ./glass { Glass }
import ./shapes { Spot, arc, between, disc, limb, oval, polar, progress, scatter, star }
import ./shopfront { sill, street_width }
import ./tints

const shelf: Spot = (street_width - 61, sill - 6)

pub fn next_door(display: Display) -> Glass {
  var heads = Glass(), landed = List<Int>(), launched = 0
  for mannequin in display.mannequins {
    ticks = display.tick - (mannequin.beheaded_at() else continue)
    heads.add(flying_head(on_stage(mannequin, dummy.head_place), resting_place(launched), ticks))
    if ticks >= head_flight_ticks { landed.push(ticks - head_flight_ticks) }
    launched += 1
  }

  var glass = (if landed.is_empty() { tea_service() } else { wreckage() }).at(shelf)
  glass.add(heads)
  for ticks in landed { glass.add(splinters(ticks, open_hands(display)).at(shelf)) }
  glass
}

fn open_hands(display: Display) -> List<Spot> {
  display.mannequins
    .filter(mannequin => mannequin.spring.phase == :spinning_back)
    .map(dummy.hand_spot)
}

// Each head lands on top of the one before.
fn resting_place(index: Int) -> Spot {
  (shelf.0 + F64(index % 2) * 12 - 6, shelf.1 - 38 - F64(index) * 50)
}

fn flying_head(from: Spot, to: Spot, ticks: Int) -> Glass {
  part = progress(ticks, head_flight_ticks)
  (x, y) = between(from, to, part)
  dummy.head(if part < 1 { :alarmed } else { :departed })
    .turned(part * 1100)
    .at((x, y - 1400 * part * (1 - part)))
}

fn tea_service() -> Glass {
  var glass = Glass()
  glass.cord(arc((-24, -28), 13, 80, 280), 3, tints.gold)
  glass.pane(limb((18, -20), (36, -44), 7, 3), tints.ivory)
  glass.pane(oval((0, -26), 27, 25), tints.ivory)
  glass.pane(star((0, -26), 7, 14, 6), tints.sapphire)
  for level in 0..5 {
    lean = F64(level % 2) * 2 - 1
    glass.add(teacup().turned(lean * 7).at((lean * 3, -54 - F64(level) * 29)))
  }

  glass
}

fn teacup() -> Glass {
  var glass = Glass()
  glass.cord(arc((19, -15), 6, -90, 130), 2, tints.gold)
  glass.pane(arc((0, -24), 20, 0, 180), tints.ivory)
  glass.paint(disc((0, -15), 4), tints.sapphire)
  glass.pane(limb((-22, -1), (22, -1), 3, 3), tints.ice)
  glass
}

fn wreckage() -> Glass {
  var glass = Glass()
  glass.pane(star((0, -226), 14, 38, 7), tints.lead)
  for index in 0..9 {
    glass.add(shard(index).at((F64(index) * 8 - 32, -6 - 10 * scatter(index))))
  }

  glass
}

// A teacup that was any nearer to an open hand than this could hide a catch, so it isn't drawn.
const hand_clearance = 50.0

fn splinters(ticks: Int, hands: [Spot]) -> Glass {
  var glass = Glass()
  if ticks > 70 { return glass }
  time = F64(ticks)
  for index in 0..22 {
    (x, y) = polar((0, -110), time * (4 + 8 * scatter(index)), 190 + 110 * scatter(index + 30))
    place = (x, y + 0.22 * time * time)
    gaps = hands.map(hand => (shelf.0 + place.0 - hand.0).hypot(shelf.1 + place.1 - hand.1))
    if gaps.any(gap => gap < hand_clearance) { continue }
    piece = if index < 3 { teacup() } else { shard(index) }
    glass.add(piece.turned(time * 15).at(place))
  }

  glass
}

fn shard(seed: Int) -> Glass {
  var glass = Glass()
  glass.pane([(-9, 6), (10, 5), (2, -12)], if seed % 3 == 0 { tints.ice } else { tints.ivory })
  glass.turned(scatter(seed) * 360)
}
