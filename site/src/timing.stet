// When one pull has two greens, and how far a press or a release was from them. It's all in ticks.
import ./display { Pull }
import ./mannequin { Chance }
import ./stage { ticks_per_second }

const tenth = ticks_per_second / 10

// Holding on from a good press keeps the arch and the ring green together for this long.
const good_ticks = 3 * tenth

// The arch is green for a hold from `shortest` to `longest`. It's too brief to meet the ring twice.
pub data Timing { shortest: Int, longest: Int, ring: Chance }
  where longest - shortest >= good_ticks + tenth
    and ring.length() >= good_ticks
    and longest - shortest + ring.length() < ring.lap

// In tenths of a second too late, which are negative if it was too early.
pub type Miss = press(tenths: Int) | release(tenths: Int)

spec fn has_two_greens(timing: Timing, press: Int, tick: Int) -> Bool {
  timing.shortest <= tick - press <= timing.longest
    and (tick - timing.ring.from).floor_mod(timing.ring.lap) < timing.ring.until - timing.ring.from
}

spec fn is_good(timing: Timing, press: Int) -> Bool {
  any hold in timing.shortest..=timing.longest {
    every more in 0..18 { has_two_greens(timing, press, press + hold + more) }
  }
}

proof fn moves_round_the_lap(tick: Int, other: Int, lap: Int) {
  require lap >= 1

  spec moved = tick.floor_mod(lap) + other - tick
  claim if -lap <= moved < 0 { other.floor_mod(lap) == moved + lap }
  claim if 0 <= moved < lap { other.floor_mod(lap) == moved }
  claim if lap <= moved < 2 * lap { other.floor_mod(lap) == moved - lap }
}

proof fn good_presses_are_one_stretch(timing: Timing, press: Int) {
  spec ring = timing.ring
  spec last_start = press + timing.longest - 17 - ring.from
  spec along = last_start.floor_mod(ring.lap)
  claim is_good(timing, press) == (along <= ring.length() + timing.longest - timing.shortest - 35)

  spec first = max(timing.shortest, timing.longest - 17 - along)
  if along <= ring.length() + timing.longest - timing.shortest - 35 {
    prove every more in 0..18 { has_two_greens(timing, press, press + first + more) }
  }
}

// What was wrong with a pull, by a dresser who had been ready for it since `ready_at`.
pub fn Timing.miss(self, pull: Pull, ready_at: Int) -> Miss? {
  require ready_at <= pull.press

  // It blames the press just when that wasn't good, and following it mends what it blames. A button
  // that's already down counts as pressed once the dresser is ready.
  claim match result {
    some(:press(tenths)) =>
      not is_good(self, pull.press) and is_good(self, max(pull.press - 6 * tenths, ready_at))
    some(:release(tenths)) => is_good(self, pull.press)
      and not has_two_greens(self, pull.press, pull.release)
      and has_two_greens(self, pull.press, pull.release - 6 * tenths)
    none => is_good(self, pull.press) and has_two_greens(self, pull.press, pull.release)
  }

  // It never sends anyone a whole tenth further than they had to go, in either direction.
  claim if result is some(:press(tenths)) {
    every other: Int {
      other < ready_at
        or (other - pull.press).abs() > 6 * (tenths.abs() - 1)
        or not is_good(self, other)
    }
  }

  claim if result is some(:release(tenths)) {
    every other: Int {
      (other - pull.release).abs() > 6 * (tenths.abs() - 1)
        or not has_two_greens(self, pull.press, other)
    }
  }

  // Good presses come in one stretch a lap. From the first, the arch's green only just lasts.
  first_good = @ring.from + good_ticks - 1 - @longest
  last_good = @ring.until - good_ticks - @shortest
  along = (pull.press - first_good).floor_mod(@ring.lap)
  (late, early) = (along - (last_good - first_good), @ring.lap - along)
  prove every other: Int {
    moved = along + other - pull.press
    not (0 <= moved < @ring.lap + tenth)
      or is_good(self, other) == (moved <= last_good - first_good or moved >= @ring.lap)
  } by {
    good_presses_are_one_stretch(self, other)
    moves_round_the_lap(pull.press - first_good, other - first_good, @ring.lap)
  }

  if late > 0 {
    is_late = late < early and pull.press - late >= ready_at
    return :press(if is_late { late.ceil_div(tenth) } else { -early.ceil_div(tenth) })
  }

  ring_opens = pull.press - along + @ring.from - first_good
  first_green = max(pull.press + @shortest, ring_opens)
  last_green = min(pull.press + @longest, ring_opens + @ring.length() - 1)
  if pull.release < first_green {
    return :release(-(first_green - pull.release).ceil_div(tenth))
  }

  if pull.release > last_green { return :release((pull.release - last_green).ceil_div(tenth)) }
  none
}
