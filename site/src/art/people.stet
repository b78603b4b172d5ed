// The staff. Each stands on the origin and faces right.
import ./faces { Mood }
import ./glass { Glass }
import ./shapes { Spot, arc, between, box, cosine, disc, leaf, limb, oval, rounded, sine }
import ./tints { Tint }

pub type Role = dresser | partner | porter

// `stride` goes through 360 for each two steps.
pub data Pose {
  mood: Mood = :keen,
  stride: F64 = 30,
  near_hand: Spot = (26, -140),
  far_hand: Spot = (-26, -140),
  has_halo: Bool = false,
}

pub const praying = Pose { mood: :serene, stride: 14, near_hand: (40, -205), far_hand: (44, -210) }

pub const flailing = Pose {
  mood: :alarmed,
  stride: 80,
  near_hand: (56, -286),
  far_hand: (-52, -290),
}

type Costume { coat: Tint, trim: Tint, hose: Tint, hair: Tint, complexion: Tint }

fn Role.costume(self) -> Costume {
  (coat, trim, hose, hair, complexion) = match self {
    :dresser => (tints.ruby, tints.gold, tints.emerald, tints.coral.darker(14), tints.skin)
    :partner => (tints.emerald, tints.ivory, tints.gold, tints.plum.darker(22), tints.tan)
    :porter => (tints.wood, tints.ice, tints.plum, tints.wool, tints.skin)
  }

  Costume { coat, trim, hose, hair, complexion }
}

pub const head_place: Spot = (2, -254)

pub fn person(role: Role, pose: Pose) -> Glass {
  costume = role.costume()
  var glass = Glass()
  if pose.has_halo { glass.add(faces.halo().at(head_place)) }
  glass.add(arm((-12, -214), pose.far_hand, costume.coat.darker(8), costume.complexion))
  glass.add(leg(-122, pose.stride + 180, costume.hose.darker(8)))
  glass.add(leg(-122, pose.stride, costume.hose))
  glass.add(tunic(costume))
  glass.add(head(role, pose.mood).at(head_place))
  glass.add(arm((8, -214), pose.near_hand, costume.coat.lighter(5), costume.complexion))
  glass
}

fn tunic(costume: Costume) -> Glass {
  var glass = Glass()
  for fold in 0..3 {
    (waist, hem) = (F64(fold) * 13 - 19.5, F64(fold) * 25 - 37.5)
    cloth = costume.coat.darker(F64(fold % 2) * 8)
    glass.pane([(waist, -165), (waist + 13, -165), (hem + 25, -104), (hem, -104)], cloth)
    glass.pane(box(hem, -104, hem + 25, -93), costume.trim)
  }

  glass.pane(
    [(-22, -227), (22, -227), (25, -200), (19, -165), (-19, -165), (-25, -200)],
    costume.coat,
  )
  glass.pane(box(-21, -170, 21, -160), costume.trim)
  glass.pane(arc((0, -228), 17, 0, 180), costume.trim)
  glass
}

fn head(role: Role, mood: Mood) -> Glass {
  costume = role.costume()
  var glass = Glass()
  if role == :dresser { glass.pane(disc((-20, -25), 13), costume.hair) }
  glass.pane(oval((-5, -4), 26, 26), costume.hair)
  glass.add(faces.face(mood, costume.complexion, glance: 4))
  match role {
    :dresser => glass.pane(arc((0, -3), 26, 170, 330) + [(6, -15), (-12, -10)], costume.hair)
    :partner => {
      glass.pane(leaf((-6, -26), 42, 222), tints.rose)
      glass.pane(oval((-1, -23), 28, 11), costume.coat)
    }
    :porter => glass.pane(arc((0, -12), 24, 180, 350) + [(38, -12)], tints.slate)
  }

  glass
}

fn arm(shoulder: Spot, hand: Spot, sleeve: Tint, complexion: Tint) -> Glass {
  // The nearer the hand, the more the elbow droops.
  slack = max(0, 84 - (hand.0 - shoulder.0).hypot(hand.1 - shoulder.1))
  halfway = between(shoulder, hand, 0.5)
  elbow = (halfway.0 - slack * 0.2, halfway.1 + slack * 0.62)
  var glass = Glass()
  glass.pane(limb(shoulder, elbow, 10, 9), sleeve)
  glass.pane(limb(elbow, hand, 9, 7), sleeve)
  glass.pane(disc(hand, 9), complexion)
  glass
}

fn knee_and_ankle(hip_height: F64, stride: F64) -> (Spot, Spot) {
  lift = max(0, cosine(stride))
  ankle = (38 * sine(stride), -8 - 8 * lift)
  ((ankle.0 * 0.6 + 10 * lift, (hip_height + ankle.1) / 2), ankle)
}

fn leg(hip_height: F64, stride: F64, hose: Tint) -> Glass {
  (knee, ankle) = knee_and_ankle(hip_height, stride)
  var glass = Glass()
  glass.pane(limb(knee, ankle, 10, 6), hose)
  glass.pane(limb((0, hip_height), knee, 13, 10), hose)
  shoe: List<Spot> = [(-9, -6), (7, -6), (17, 1), (31, -3), (21, 9), (-10, 9)]
  glass.pane(shoe.map(((x, y)) => (ankle.0 + x, ankle.1 + y)), tints.wood.darker(16))
  glass
}

const manager_hip = -170.0

// As in any church window, the most important person is the tallest.
pub fn manager(pose: Pose, has_trousers: Bool) -> Glass {
  coat = tints.plum
  var glass = Glass()
  if pose.has_halo { glass.add(faces.halo().at((2, -298))) }
  glass.pane([(-28, -262), (-20, -200), (-52, -104), (-58, -150)], coat.darker(8))
  for stride in [pose.stride + 180, pose.stride] { glass.add(leg(manager_hip, stride, tints.skin)) }
  glass.pane([(-26, -274), (26, -274), (36, -226), (-33, -226)], coat)
  glass.pane([(-4, -274), (20, -274), (12, -236)], tints.ivory)
  glass.add(if has_trousers { trousers(pose.stride) } else { drawers() })
  glass.add(
    arm((-14, -260), (pose.near_hand.0, pose.near_hand.1 - 46), coat.lighter(6), tints.skin)
  )
  glass.add(manager_head(pose).at((2, -298)))
  glass
}

fn manager_head(pose: Pose) -> Glass {
  var glass = faces.face(pose.mood, tints.skin, glance: 4)
  for heading in [12.0, 168.0] { glass.pane(leaf((6, 8), 25, heading), tints.wool) }
  glass.line(arc((12, -2), 7.5, 0, 360), 2, tint: tints.wood)
  if pose.has_halo { return glass }
  glass.pane([(-21, -62), (21, -62), (17, -20), (-17, -20)], tints.plum.darker(14))
  glass.pane(box(-18, -33, 18, -22), tints.gold)
  glass.pane(limb((-28, -20), (28, -20), 4, 4), tints.plum.darker(14))
  glass
}

pub fn trousers(stride: F64) -> Glass {
  var glass = Glass()
  for step, hip in [(-13.0, manager_hip), (15.0, manager_hip)] {
    (knee, ankle) = knee_and_ankle(manager_hip, stride + 180 * F64(1 - step))
    cuff = (ankle.0, ankle.1 - 14)
    glass.pane(limb(knee, cuff, 17, 12), tints.tweed.darker(6))
    glass.pane(limb(hip, knee, 22, 17), tints.tweed)
    glass.line([hip, knee, cuff], 4, tint: tints.ruby)
  }

  glass.pane(
    [(-33, -232), (36, -232), (43, -196), (37, -160), (-35, -160), (-38, -196)],
    tints.tweed,
  )
  for x in [-20.0, 2.0, 24.0] {
    glass.line([(x * 0.9, -220), (x * 1.1, -196), (x, -164)], 4, tint: tints.ruby)
  }

  glass.pane(box(-34, -234, 37, -223), tints.wood.darker(14))
  glass
}

fn drawers() -> Glass {
  var glass = Glass()
  glass.pane(
    [(-33, -230), (36, -230), (42, -136), (6, -132), (1, -160), (-4, -132), (-40, -136)],
    tints.ivory.lighter(8),
  )
  for spot in [(-18.0, -208.0), (18.0, -210.0), (0.0, -184.0), (-22.0, -158.0), (24.0, -158.0)] {
    lobes = arc((spot.0 - 4, spot.1), 4.5, 140, 340) + arc((spot.0 + 4, spot.1), 4.5, 200, 400)
    glass.paint(lobes + [(spot.0, spot.1 + 11)], tints.ruby)
  }

  glass
}
