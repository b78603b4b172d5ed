// The sentence that says how to do better, after a window has been spoiled.
import ./display { Display, hold_to_wind }
import ./mannequin { Stand }
import ./timing { Timing }

// It's about the first pull that spoiled a mannequin, and so there's none for a perfect window.
pub fn advice(display: Display) -> Text? {
  require display.is_finished()

  spoiled = try display.outfits().find_where(outfit => not outfit.is_perfect())
  number = display.past_pulls.count(past => past.index <= spoiled)
  past = display.past_pulls[number - 1]
  miss = timing_of(display.mannequins[past.index].stand).miss(past.pull, past.ready_at)
  (deed, tenths) = match miss else panic("two greens spoiled a mannequin") {
    :press(tenths) => ("pressed", tenths)
    :release(tenths) => ("let go", tenths)
  }

  has_several_pulls = display.mannequins.count(mannequin => mannequin.stand.needs_pull()) > 1
  who = if has_several_pulls { "On pull {number}, you" } else { "You" }
  direction = if tenths > 0 { "late" } else { "early" }
  "{who} {deed} {tenths.abs() / 10}.{tenths.abs() % 10} s too {direction}."
}

fn timing_of(stand: Stand) -> Timing {
  Timing {
    shortest: hold_to_wind(stand, stand.wool),
    longest: hold_to_wind(stand, stand.limit + 1) - 1,
    ring: stand.chance else panic("the dresser pulled a mannequin in the middle of a row"),
  }
}
