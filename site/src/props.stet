// Everything that a hand can catch, and where it is at each tick.
import json { Json }
import ./stage { Area, Point, hand_level, times_cosine, times_sine }

// The sizes are those of the part that can be caught. Each prop's picture covers that part.
// The accidents are listed from the slightest to the gravest.
pub table Kind | label: Str               | half_width: u8 | half_height: u8 {
  silk         | "the silk"               | 110            | 8
  remnant      | "the silk"               | 65             | 8
  thread       | "a neighbor's thread"    | 10             | 10
  partner      | "your partner"           | 16             | 14
  bunting      | "the bunting"            | 56             | 4
  ladder       | "the ladder"             | 80             | 14
  trousers     | "the manager's trousers" | 26             | 18
  cake         | "the wedding cake"       | 28             | 14
  goose        | "the goose"              | 24             | 9
  tuba         | "the tuba"               | 24             | 16
  chandelier   | "the chandelier"         | 44             | 6
  cat          | "the cat"                | 26             | 10
  beehive      | "the beehive"            | 24             | 14
}

Kind is Json

pub fn Kind.is_silk(self) -> Bool { self is :silk | :remnant }

pub fn Kind.is_accident(self) -> Bool { not @is_silk() and self != :thread }

// Other claims lean on those two, so this says just which kinds they mean.
claim every kind: Kind {
  kind.is_silk() == (kind == :silk or kind == :remnant)
    and kind.is_accident() == (kind is not :silk | :remnant | :thread)
}

// A panel is named for the accident that has the most of this.
pub fn Kind.gravity(self) -> Int { Int(self) }

pub fn Kind.has_porter(self) -> Bool { self is :ladder | :cake | :tuba }

pub type Route = fixed(x: Int) | crossing(from: Int, to: Int) | hoisted(x: Int) | swinging(x: Int)

pub type Lap = Int where it >= 1

// The ticks between one crossing of the silk and the next.
pub const usual_lap = 540

const hoist_height = 170
const swing_degrees = 52
pub const chain_length = 330

// A prop goes round its route once in each lap, and is `head_start` ticks along it at first.
pub data Prop { kind: Kind, route: Route, lap: Lap = usual_lap, head_start: Int = 0 }

pub fn Prop.center(self, tick: Int) -> Point {
  along = (tick + @head_start).floor_mod(@lap)
  degrees = along * 360 / @lap
  match @route {
    :fixed(x) => Point { x, y: hand_level }
    :crossing(from, to) => Point { x: from + (to - from) * along / @lap, y: hand_level }
    :hoisted(x) => Point {
      x,
      y: hand_level - (hoist_height + times_cosine(hoist_height, degrees)) / 2,
    }
    :swinging(x) => {
      sideways = times_sine(times_sine(chain_length, swing_degrees), degrees)
      Point { x: x + sideways, y: hand_level - sideways * sideways / (2 * chain_length) }
    }
  }
}

pub fn Prop.area(self, tick: Int) -> Area {
  Point { x, y } = @center(tick)
  (across, down) = (Int(@kind.half_width), Int(@kind.half_height))
  Area { left: x - across, top: y - down, right: x + across, bottom: y + down }
}

pub fn Prop.is_heading_left(self) -> Bool { @route is :crossing(from, to) and to < from }
