// One mannequin: its spring, its outstretched hand, and what the hand has caught.
import ./props { Lap, Prop, usual_lap }
import ./spring { Spring }
import ./stage { Point, hand_level, times_cosine, times_sine }

pub const arm_length = 78
pub const hand_radius = 12

// The hand's circle is seen from a little above, so it's drawn as an ellipse this deep.
pub const hand_dip = 10

// How far to a mannequin's left the end of its loose thread sticks out.
const thread_length = 110

pub const head_flight_ticks = 60

// The ticks of each lap at which only silk is in reach, and letting go anywhere from `wool` to
// `limit` perfectly dresses the mannequin and every one that it goes on to spin. They may run on
// into the next lap.
pub data Chance { from: Int, until: Int, lap: Lap = usual_lap }

pub fn Chance.length(self) -> Int { @until - @from }

pub fn Chance.is_open(self, tick: Int) -> Bool { (tick - @from).floor_mod(@lap) < @length() }

// The woollens are gone after `wool` degrees, and the head comes off beyond `limit`. A stand that
// its neighbor spins has no `chance` of its own.
pub data Stand { x: Int, wool: Int, limit: Int, chance: Chance? = none } where 720 <= wool <= limit

pub fn Stand.needs_pull(self) -> Bool { @chance is not none }

// `angle` is where the hand was, and so also how far the prop will be wound on.
pub data Catch { prop: Prop, tick: Int, angle: Int }

pub type Mannequin {
  pub readonly stand: Stand,
  pub readonly spring: Spring = Spring(),
  pub readonly catches: List<Catch> = [],
  pub readonly released_at: Int? = none,
}
  // The hand was touching each thing that it holds, at the tick when it caught it.
  claim every caught in @catches { is_touching(@stand, caught.angle, caught.prop, caught.tick) }

pub fn Mannequin.new(stand: Stand) -> Mannequin { Mannequin { stand } }

// The middle of the hand, for a mannequin that stands at x.
pub fn hand_at(x: Int, angle: Int) -> Point {
  Point { x: x + times_cosine(arm_length, angle), y: hand_level + times_sine(hand_dip, angle) }
}

pub fn is_touching(stand: Stand, angle: Int, prop: Prop, tick: Int) -> Bool {
  prop.area(tick).touches_disc(hand_at(stand.x, angle), hand_radius)
}

pub fn Stand.can_reach(self, prop: Prop, tick: Int) -> Bool {
  for angle in 0..360 by 15 {
    if is_touching(self, angle, prop, tick) { return true }
  }

  false
}

pub fn Stand.loose_thread(self) -> Prop {
  Prop { kind: :thread, route: :fixed(@x - thread_length) }
}

pub fn Mannequin.catch_of(self, prop: Prop) -> Catch? {
  @catches.first_where(caught => caught.prop == prop)
}

pub fn Mannequin.catches_at(self, tick: Int) -> List<Catch> {
  @catches.filter(caught => caught.tick == tick)
}

// The dress is wound from this one.
pub fn Mannequin.first_silk(self) -> Catch? {
  @catches.first_where(caught => caught.prop.kind.is_silk())
}

pub fn Mannequin.has_head(self) -> Bool {
  not @spring.is_released() or @spring.wound <= @stand.limit
}

pub fn Mannequin.beheaded_at(self) -> Int? {
  if @has_head() { none } else { @released_at }
}

pub fn Mannequin.wind(edit self, degrees: Int) { @spring.wind(degrees) }

pub fn Mannequin.release(edit self, tick: Int) {
  if @spring.phase != :winding { return }
  @spring.release()
  @released_at = tick
}

pub fn Mannequin.spin_back(edit self) -> Int { @spring.spin_back() }

// The hand is open only while the mannequin spins back. It takes one thing at a tick, since of two
// at once, one could hide the other.
pub fn Mannequin.grab(edit self, loose: [Prop], tick: Int) {
  spec before = old @catches
  spec touches_any = loose.any(prop => is_touching(old @stand, (old @spring).angle(), prop, tick))
  claim identical(self, Mannequin { ..old self, catches: @catches })
  claim if @spring.phase == :spinning_back and touches_any {
    any prop in loose {
      @catches == before + [Catch { prop, tick, angle: @spring.angle() }]
    }
  } else {
    @catches == before
  }

  if @spring.phase != :spinning_back { return }
  angle = @spring.angle()
  touched = loose.first_where(prop => is_touching(@stand, angle, prop, tick)) else return
  @catches.push(Catch { prop: touched, tick, angle })
}
