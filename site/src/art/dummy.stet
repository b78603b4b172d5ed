// The picture of a mannequin, which stands on the origin.
import ../mannequin { Mannequin, hand_at, hand_radius }
import ../outfit { Outfit, sleeve_rows }
import ../stage
import ./faces { Mood }
import ./glass { Glass }
import ./shapes { Spot, arc, between, box, cosine, disc, limb, mix, oval, rounded, sine }
import ./tints { Tint }

pub const head_place: Spot = (0, -258)

// The half width and the height of each seam, from the shoulders down.
const body_seams: List<Spot> = [
  (25, -226), (33, -206), (29, -186), (22, -167), (28, -148), (34, -129), (31, -110),
]

// These go from the hem up.
const dress_seams: List<Spot> = [
  (68, -60), (59, -87), (49, -114), (38, -141), (24, -167), (31, -190), (34, -212),
]

// `colorway` sets which spring color the dress begins with, `flare` is how far the spin lifts the
// skirt, and `strain` is how near the head is to coming off. Those two go from 0 to 1.
pub data Posture { angle: Int = 0, colorway: Int = 0, flare: F64 = 0, strain: F64 = 0 }

pub fn dummy(outfit: Outfit, posture: Posture) -> Glass {
  angle = F64(posture.angle)
  var glass = sprung_stand(angle)
  (akimbo, outstretched) = (arm_on_hip(outfit, angle), reaching_arm(outfit, posture.angle))
  (behind, before) = if sine(angle) < 0 { (outstretched, akimbo) } else { (akimbo, outstretched) }
  glass.add(behind)
  glass.add(neck_and_head(outfit, posture))
  glass.add(bare_body(angle))
  glass.add(dress(outfit, posture))
  glass.add(sweater(outfit.wool_rows - sleeve_rows, angle))
  glass.add(before)
  glass
}

// Where a spot of this picture is in the window.
pub fn on_stage(mannequin: Mannequin, spot: Spot) -> Spot {
  (F64(mannequin.stand.x) + spot.0, F64(stage.floor) + spot.1)
}

// This asks the rules, so that the hand is drawn just where it catches things.
pub fn hand_place(angle: Int) -> Spot {
  point = hand_at(0, angle)
  (F64(point.x), F64(point.y - stage.floor))
}

// Where a mannequin's hand is in the window.
pub fn hand_spot(mannequin: Mannequin) -> Spot {
  on_stage(mannequin, hand_place(mannequin.spring.angle()))
}

pub fn hand(angle: Int, is_open: Bool) -> Glass {
  var glass = Glass()
  glass.pane(disc((0, 0), F64(hand_radius)), if is_open { tints.daffodil } else { tints.plaster })
  for finger in [-4.5, 0.0, 4.5] { glass.line([(4, finger * 0.8), (11, finger)], 1.3) }
  glass.mirrored_if(cosine(F64(angle)) < 0).at(hand_place(angle))
}

// Where the yarn leaves what's left of the sweater.
pub fn unraveling_place(outfit: Outfit) -> Spot {
  seam = body_seams[max(1, outfit.wool_rows - sleeve_rows)]
  (-seam.0, seam.1)
}

// The middle of one patch of the dress.
pub fn patch_place(patch: Int) -> Spot {
  (0, (dress_seams[patch].1 + dress_seams[patch + 1].1) / 2)
}

pub fn patch_tint(colorway: Int, patch: Int) -> Tint { tints.spring(colorway * 2 + patch) }

fn sprung_stand(angle: F64) -> Glass {
  var glass = Glass()
  glass.pane(rounded([(-50, 6), (-34, -14), (34, -14), (50, 6)]), tints.wood.darker(10))
  glass.pane(box(-5, -112, 5, -8), tints.wood)

  // The coil tightens and heats up as it's wound.
  tension = min(1, angle / 1800)
  coils = mix(3.5, 7, tension)
  coil = List.filled_by(57, step => {
    part = F64(step) / 56
    (
      mix(22, 13, tension) * sine(part * coils * 360),
      mix(-14, -74, part) + 3 * cosine(part * coils * 360),
    )
  })

  glass.cord(coil, 4, Tint { ..tints.gold, hue: mix(46, 8, tension) })
  glass
}

fn bare_body(angle: F64) -> Glass {
  var glass = Glass()
  for gore in gores(angle) {
    outline = body_seams.map(seam => on_seam(seam, gore.from))
      + body_seams.reversed().map(seam => on_seam(seam, gore.to))
    glass.pane(outline, tints.plaster.darker(if gore.is_odd { 7 } else { 0 }))
  }

  glass
}

fn sweater(rows: Int, angle: F64) -> Glass {
  var glass = Glass()
  seams = body_seams.map(((width, y)) => (max(width + 6, 35), y))
  for row in reverse 0..max(0, rows) {
    (ground, stitch) = if row % 2 == 0 {
      (tints.wool, tints.slate)
    } else {
      (tints.slate, tints.wool)
    }

    for gore in gores(angle) {
      glass.pane(
        gore.panel(seams[row], seams[row + 1]),
        ground.darker(if gore.is_odd { 7 } else { 0 }),
      )
      zigzag = [0.12, 0.31, 0.5, 0.69, 0.88]
      glass.line(
        List.filled_by(5, at => {
          on_seam(
            between(seams[row], seams[row + 1], 0.3 + F64(at % 2) * 0.4),
            mix(gore.from, gore.to, zigzag[at]),
          )
        }),
        2.2,
        tint: stitch,
      )
    }
  }

  glass
}

fn dress(outfit: Outfit, posture: Posture) -> Glass {
  var glass = Glass()
  waist = dress_seams[4].1
  seams = dress_seams.map(((width, y)) => {
    lift = max(0, y - waist) * posture.flare
    (width + lift * 0.26, y - lift * 0.2)
  })

  for patch in 0..outfit.patches {
    tint = patch_tint(posture.colorway, patch)
    for gore in gores(F64(posture.angle + patch * 45)) {
      glass.pane(
        gore.panel(seams[patch + 1], seams[patch]),
        tint.lighter(if gore.is_odd { 9 } else { 0 }),
      )
      if gore.is_odd or gore.to - gore.from < 30 { continue }
      longitude = (gore.from + gore.to) / 2
      dot = on_seam(between(seams[patch], seams[patch + 1], 0.5), longitude)
      glass.paint(oval(dot, 4 * sine(longitude), 4), tints.ivory.lighter(12))
    }
  }

  if outfit.is_dressed() {
    for side in [-1.0, 1.0] {
      x = side * 17 * cosine(F64(posture.angle))
      glass.pane(limb((x, -225), (x, -208), 4, 4), patch_tint(posture.colorway, 0))
    }
  }

  glass
}

// One of the upright strips that a turning body is cut into. It's given by its longitudes, and
// those from 0 to 180 face the street.
type Gore { from: F64, to: F64, is_odd: Bool }

fn gores(angle: F64) -> List<Gore> {
  all = List.filled_by(6, index => {
    from = angle.floor_mod(90) + F64(index - 2) * 45
    Gore { from: max(from, 0), to: min(from + 45, 180), is_odd: index % 2 == 1 }
  })

  all.filter(gore => gore.from < gore.to)
}

fn Gore.panel(self, upper: Spot, lower: Spot) -> List<Spot> {
  longitudes = [@from, (@from + @to) / 2, @to]
  longitudes.map(at => on_seam(upper, at)) + longitudes.reversed().map(at => on_seam(lower, at))
}

fn on_seam(seam: Spot, longitude: F64) -> Spot {
  (seam.0 * cosine(longitude), seam.1 + seam.0 * 0.14 * sine(longitude))
}

fn reaching_arm(outfit: Outfit, angle: Int) -> Glass {
  shoulder = (28 * cosine(F64(angle)), -213.0)
  wrist = hand_place(angle)
  arm(outfit, shoulder, (mix(shoulder.0, wrist.0, 0.5), -203), wrist)
}

fn arm_on_hip(outfit: Outfit, angle: F64) -> Glass {
  out = -cosine(angle)
  arm(outfit, (28 * out, -213), (58 * out, -182), (30 * out, -156))
}

fn arm(outfit: Outfit, shoulder: Spot, elbow: Spot, wrist: Spot) -> Glass {
  var glass = Glass()
  glass.pane(limb(elbow, wrist, 7, 5), tints.plaster)
  glass.pane(limb(shoulder, elbow, 9, 7), tints.plaster)
  if outfit.wool_rows == 0 { return glass }
  for joints in [(elbow, between(elbow, wrist, 0.7)), (shoulder, elbow)] {
    glass.pane(limb(between(joints.0, joints.1, 0.5), joints.1, 12, 12), tints.slate)
    glass.pane(limb(joints.0, between(joints.0, joints.1, 0.4), 13, 13), tints.wool)
  }

  glass
}

fn neck_and_head(outfit: Outfit, posture: Posture) -> Glass {
  var glass = Glass()
  rise = if outfit.has_head { 22 * posture.strain } else { 14 }
  glass.cord(
    List.filled_by(8, turn => (F64(turn % 2) * 14 - 7, -234 - F64(turn) * (2 + rise / 7))),
    2,
    tints.gold,
  )
  glass.pane(box(-8, -238, 8, -218), tints.plaster)
  if not outfit.has_head { return glass }
  mood = if posture.strain > 0.3 { Mood.alarmed } else { :serene }
  rattle = 14 * posture.strain * sine(F64(posture.angle) * 9)
  var top = head(mood, angle: F64(posture.angle))
  top.add(headwear(outfit, posture.colorway))
  glass.add(top.turned(rattle).at((0, head_place.1 - rise)))
  glass
}

pub fn head(mood: Mood, angle: F64 = 0) -> Glass {
  var glass = Glass()
  glass.pane(rounded([(-26, -34), (26, -34), (33, 22), (-33, 22)]), tints.wood.darker(12))
  if cosine(angle) < -0.2 { return glass }
  glass.add(
    faces.face(mood, tints.plaster.lighter(6), glance: -7 * sine(angle)).at((-5 * sine(angle), 0))
  )
  glass.pane(arc((0, -4), 27, 200, 340) + [(8, -13), (0, -19), (-8, -13)], tints.wood.darker(4))
  glass
}

fn headwear(outfit: Outfit, colorway: Int) -> Glass {
  var glass = Glass()
  if outfit.wool_rows > sleeve_rows {
    glass.pane(disc((0, -46), 8), tints.wool)
    glass.pane(arc((0, -16), 26, 180, 360), tints.slate)
    glass.pane(limb((-23, -18), (23, -18), 6, 6), tints.wool)
  } else if outfit.is_dressed() {
    for index, x in [-22.0, 22.0, -11.0, 11.0, 0.0] {
      glass.add(faces.flower(10, patch_tint(colorway, index)).at((x, x * x / 50 - 29)))
    }
  }

  glass
}
