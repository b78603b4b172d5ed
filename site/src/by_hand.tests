// A slow model of good presses, which finds them by holding the button and watching the window.
import ./display { Display }
import ./master
import ./venues { Venue, all_venues }

// The window as the dresser is ready for each pull, when the master has made those before it.
pub fn before_each_pull(venue: Venue) -> List<Display> {
  var display = venue.open(), found = List<Display>()
  for pull in master.pulls_for(venue) {
    found.push(display)
    display.play([pull], last_tick: pull.release)
    while display.dresser is not :ready | :finished { display.step(false) }
  }

  found
}

// The ticks at which pressing now and holding on has the arch and the ring both green.
fn two_greens(take display: Display) -> List<Int> {
  var ticks = List<Int>()
  loop {
    display.step(true)
    mannequin = display.mannequins[display.current]
    if mannequin.spring.wound > mannequin.stand.limit { return ticks }
    if mannequin.spring.wound >= mannequin.stand.wool and display.ring(mannequin.stand) == :green {
      ticks.push(display.tick)
    }
  }
}

pub data Press { tick: Int, greens: List<Int>, is_good: Bool }

// What would come of a press at each of the next `count` ticks.
pub fn presses(take waiting: Display, count: Int) -> List<Press> {
  var found = List<Press>()
  for _ in 0..count {
    greens = two_greens(waiting)
    var is_good = false
    for at in 17..greens.size { is_good = is_good or greens[at] - greens[at - 17] == 17 }
    found.push(Press { tick: waiting.tick, greens, is_good })
    waiting.step(false)
  }

  found
}
