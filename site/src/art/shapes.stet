// Outlines to cut glass to. Angles are in degrees, clockwise from the right.

pub type Spot = (F64, F64)

pub fn sine(degrees: F64) -> F64 { degrees.floor_mod(360).to_radians().sin() }

pub fn cosine(degrees: F64) -> F64 { sine(degrees + 90) }

pub fn mix(from: F64, to: F64, part: F64) -> F64 { from + (to - from) * part }

pub fn between(from: Spot, to: Spot, part: F64) -> Spot {
  (mix(from.0, to.0, part), mix(from.1, to.1, part))
}

// Goes from 0 to 1 as `done` goes from 0 to `whole`, and stays there.
pub fn progress(done: Int, whole: Int) -> F64 { (F64(done) / F64(whole)).clamp(0, 1) }

// A number from 0 to 1 that looks random, and is always the same for one seed.
pub fn scatter(seed: Int) -> F64 { (sine(F64(seed) * 744.26 + 17) * 43758.5453).floor_mod(1) }

pub fn polar(center: Spot, radius: F64, degrees: F64) -> Spot {
  (center.0 + radius * cosine(degrees), center.1 + radius * sine(degrees))
}

pub fn box(left: F64, top: F64, right: F64, bottom: F64) -> List<Spot> {
  [(left, top), (right, top), (right, bottom), (left, bottom)]
}

pub fn oval(center: Spot, across: F64, down: F64) -> List<Spot> {
  corners = if max(across, down) < 7 { 10 } else { 24 }
  List.filled_by(corners, corner => {
    degrees = 360 * progress(corner, corners)
    (center.0 + across * cosine(degrees), center.1 + down * sine(degrees))
  })
}

pub fn disc(center: Spot, radius: F64) -> List<Spot> { oval(center, radius, radius) }

pub fn arc(center: Spot, radius: F64, from: F64, to: F64) -> List<Spot> {
  steps = ((to - from).abs() / 12).ceil().to_int_clamped(1, 30)
  List.filled_by(steps + 1, step => polar(center, radius, mix(from, to, progress(step, steps))))
}

// A piece of a ring.
pub fn wedge(center: Spot, inner: F64, outer: F64, from: F64, to: F64) -> List<Spot> {
  arc(center, outer, from, to) + arc(center, inner, to, from)
}

// A tapering bar with round ends.
pub fn limb(from: Spot, to: Spot, from_radius: F64, to_radius: F64) -> List<Spot> {
  heading = (to.1 - from.1).atan2(to.0 - from.0).to_degrees()
  List.filled_by(5, step => polar(from, from_radius, heading + 90 + 45 * F64(step)))
    + List.filled_by(5, step => polar(to, to_radius, heading - 90 + 45 * F64(step)))
}

pub fn leaf(base: Spot, length: F64, degrees: F64) -> List<Spot> {
  [
    base,
    polar(base, length * 0.4, degrees - 34),
    polar(base, length * 0.72, degrees - 17),
    polar(base, length, degrees),
    polar(base, length * 0.72, degrees + 17),
    polar(base, length * 0.4, degrees + 34),
  ]
}

pub fn star(center: Spot, inner: F64, outer: F64, points: Int) -> List<Spot> {
  List.filled_by(points * 2, corner => {
    polar(
      center,
      if corner % 2 == 0 { outer } else { inner },
      360 * progress(corner, points * 2) - 90,
    )
  })
}

// A curve from one spot to another, which bends toward a third.
pub fn curve(from: Spot, toward: Spot, to: Spot, steps: Size = 10) -> List<Spot> {
  List.filled_by(steps + 1, step => {
    part = progress(step, steps)
    between(between(from, toward, part), between(toward, to, part), part)
  })
}

pub fn rounded(corners: [Spot]) -> List<Spot> { cut_corners(cut_corners(corners)) }

fn cut_corners(corners: [Spot]) -> List<Spot> {
  var cut = List<Spot>()
  for index, corner in corners {
    next = corners[(index + 1) % corners.size]
    cut.push(between(corner, next, 0.25))
    cut.push(between(corner, next, 0.75))
  }

  cut
}

// The top left and bottom right corners of the smallest box round an outline.
pub fn bounds(outline: [Spot]) -> (Spot, Spot) {
  var low = outline[0], high = outline[0]
  for spot in outline {
    low = (min(low.0, spot.0), min(low.1, spot.1))
    high = (max(high.0, spot.0), max(high.1, spot.1))
  }

  (low, high)
}
