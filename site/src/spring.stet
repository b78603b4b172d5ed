// The sprung stand under a mannequin. It counts in whole degrees, so nothing is lost to rounding.

pub const full_turn = 360

// In degrees a tick. It's slow enough that a hand can't jump over the narrowest prop.
const top_speed = 28

pub type Phase = untouched | winding | spinning_back | spent

pub type Spring {
  pub readonly phase: Phase = :untouched,
  pub readonly wound: Int = 0,
  pub readonly spun_back: Int = 0,
}
  // It never spins back further than it was wound, and it doesn't stop short.
  claim 0 <= @spun_back <= @wound
  claim match @phase {
    :untouched => @wound == 0
    :winding => @wound > 0 and @spun_back == 0
    :spinning_back => @spun_back < @wound
    :spent => @spun_back == @wound
  }

pub fn Spring.new() -> Spring { Spring {} }

// How far the mannequin is turned from where it stood at first.
pub fn Spring.angle(self) -> Int {
  claim (result == 0) == not @is_moving()

  @wound - @spun_back
}

pub fn Spring.is_moving(self) -> Bool { @phase is :winding | :spinning_back }

pub fn Spring.is_released(self) -> Bool {
  // The claims about a spring that has been let go would say nothing if this were never true.
  claim result == (@phase != :untouched and @phase != :winding)

  @phase is :spinning_back | :spent
}

// A spring is wound only once, so this does nothing after it has been let go.
pub fn Spring.wind(edit self, degrees: Int) {
  claim @spun_back == old @spun_back
  claim @wound == old @wound + (if old @is_released() { 0 } else { max(degrees, 0) })

  if @is_released() or degrees <= 0 { return }
  @wound += degrees
  @phase = :winding
}

pub fn Spring.release(edit self) {
  claim @wound == old @wound and @spun_back == old @spun_back
  claim @phase == (if old @phase == :winding { Phase.spinning_back } else { old @phase })

  if @phase == :winding { @phase = :spinning_back }
}

// Spins back for one tick, and returns how many degrees that was.
pub fn Spring.spin_back(edit self) -> Int {
  claim @wound == old @wound and @spun_back == old @spun_back + result

  // It gains ground on every tick, so it always gets home.
  claim if old @phase == :spinning_back { 1 <= result <= top_speed } else { result == 0 }

  if @phase != :spinning_back { return 0 }
  left = @wound - @spun_back
  speeding_up = 6 + @spun_back / 5
  slowing_down = 2 + left / 8
  degrees = min(min(speeding_up, slowing_down), min(top_speed, left))
  @spun_back += degrees
  if degrees == left { @phase = :spent }
  degrees
}
