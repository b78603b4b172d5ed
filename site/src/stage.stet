// The shop window's measurements. The rules and the picture share these units, with y downward.

pub const ticks_per_second = 60

pub const width = 1280
pub const height = 780
pub const left_edge = 130
pub const right_edge = 1150
pub const floor = 600

// Every mannequin's hand circles at this height, so it's where a prop is in danger.
pub const hand_level = 390

pub data Point { x: Int, y: Int }
pub data Area { left: Int, top: Int, right: Int, bottom: Int } where left <= right and top <= bottom

const sines: List<Int> = List.filled_by(
  360,
  degrees => (F64(degrees).to_radians().sin() * 1000.0).round().to_int_clamped(-1000, 1000),
)

// This uses a table, so that a window plays the same in every browser.
pub fn times_sine(length: Int, degrees: Int) -> Int {
  length * sines[degrees.floor_mod(360)] / 1000
}

pub fn times_cosine(length: Int, degrees: Int) -> Int { times_sine(length, degrees + 90) }

pub fn Area.nearest_to(self, point: Point) -> Point {
  Point { x: point.x.clamp(@left, @right), y: point.y.clamp(@top, @bottom) }
}

pub fn Area.touches_disc(self, center: Point, radius: Int) -> Bool {
  nearest = @nearest_to(center)
  (across, down) = (nearest.x - center.x, nearest.y - center.y)
  across * across + down * down <= radius * radius
}

// To touch is to have a point in common, with no allowance either way.
pub proof fn touching_is_sharing_a_point(area: Area, center: Point, radius: Int, other: Point) {
  claim if area.touches_disc(center, radius) {
    is_in_area(area.nearest_to(center), area)
      and is_in_disc(area.nearest_to(center), center, radius)
  } else {
    not (is_in_area(other, area) and is_in_disc(other, center, radius))
  }
}

spec fn is_in_area(point: Point, area: Area) -> Bool {
  area.left <= point.x <= area.right and area.top <= point.y <= area.bottom
}

spec fn is_in_disc(point: Point, center: Point, radius: Int) -> Bool {
  (across, down) = (point.x - center.x, point.y - center.y)
  across * across + down * down <= radius * radius
}
