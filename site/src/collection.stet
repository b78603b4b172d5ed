// The panels that the cathedral keeps.
import ./panel { Panel }
import ./sale { Day }
import ./shops { Shop }
import ./venues { Venue }

// Windows that look and read alike share a panel. The one that was finished last is at the end.
pub type Collection {
  pub readonly panels: List<Panel> = [],
  // Every finish, with repeats, as `Panel.as_shown` gives it and not as it was saved.
  shown_finishes: List<Panel> = [],
}
  claim @panels.last() == @shown_finishes.last()
  // Every finish has a panel, and no panel hangs twice.
  claim every panel: Panel {
    @panels.count(other => other == panel) == if @shown_finishes.has(panel) { 1 } else { 0 }
  }

// The oldest finish comes first.
pub fn Collection.of(finishes: [Panel]) -> Collection {
  spec shown = finishes.map(finish => finish.as_shown())
  claim every panel: Panel { result.panels.has(panel) == shown.has(panel) }
  claim result.panels.last() == shown.last()

  // Each finish is counted exactly once.
  claim every panel: Panel {
    result.times_finished(panel) == shown.count(other => other == panel)
  }

  // Sharing a panel neither earns nor loses a perfect window, and so opens and shuts no day.
  claim every venue: Venue {
    result.has_perfect(venue)
      == any finish in finishes { finish.venue() == venue and finish.is_perfect() }
  }

  var whole = Collection {}
  for at, finish in finishes {
    invariant whole.shown_finishes == shown[..at]

    whole.add(finish.as_shown())
  }

  whole
}

fn Collection.add(edit self, panel: Panel) {
  // No finish, however bad, shuts a day.
  claim every day: Day { @is_open(day) or not (old self).is_open(day) }

  // The window that was finished last has the newest panel, and the others keep their order.
  claim @panels == (old @panels).filter(other => other != panel) + [panel]

  @panels.retain(other => other != panel)
  @panels.push(panel)
  @shown_finishes.push(panel)
  prove every day: Day {
    @has_perfect(:day(day)) or not (old self).has_perfect(:day(day))
  }

  prove @perfect_days() >= (old self).perfect_days()
}

fn Collection.times_finished(self, panel: Panel) -> Int {
  @shown_finishes.count(other => other == panel)
}

pub fn Collection.caption(self, panel: Panel) -> Text {
  times = @times_finished(panel)
  if times > 1 { "{panel.account()} Finished {times} times." } else { panel.account() }
}

pub fn Collection.most_candles(self, venue: Venue) -> Int {
  // A shop or a day shows the candles of its own best panel.
  claim every panel in @panels { panel.venue() != venue or panel.candles() <= result }
  claim result == 0 or any panel in @panels { panel.venue() == venue and panel.candles() == result }

  @panels.filter(panel => panel.venue() == venue).map(panel => panel.candles()).max() else 0
}

fn Collection.has_perfect(self, venue: Venue) -> Bool {
  claim result == any panel in @shown_finishes { panel.venue() == venue and panel.is_perfect() }

  @panels.any(panel => panel.venue() == venue and panel.is_perfect())
}

pub fn Collection.perfect_shops(self) -> Int { Shop.all.count(shop => @has_perfect(:shop(shop))) }

pub fn Collection.perfect_days(self) -> Int { Day.all.count(day => @has_perfect(:day(day))) }

const days_open_at_first = 3

pub fn Collection.is_open(self, day: Day) -> Bool {
  claim result == (Int(day) < 3 + Day.all.count(other => @has_perfect(:day(other))))

  // Nobody who has dressed every earlier day is shut out.
  claim result
    or any earlier in Day.all { Int(earlier) < Int(day) and not @has_perfect(:day(earlier)) }

  day.number() <= days_open_at_first + @perfect_days()
}

// Where a tap on a panel leads.
pub fn Collection.venue_after(self, venue: Venue) -> Venue {
  claim if result is :day(day) { @is_open(day) }

  // A day leads to the next if that's open, and otherwise to the first that isn't yet perfect.
  claim if venue is :day(day) and day.next() is some(next) {
    result is :day(chosen)
      and if @is_open(next) {
        Int(chosen) == Int(day) + 1
      } else {
        not @has_perfect(result)
          and every other in Day.all { Int(other) >= Int(chosen) or @has_perfect(:day(other)) }
      }
  }

  match venue {
    :shop(shop) => if shop.next() is some(next) { :shop(next) } else { :day(:first) }
    :day(day) => {
      next = day.next() else return :shop(:thimble)
      if @is_open(next) { return :day(next) }
      unfinished = Day.all.first_where(other => not @has_perfect(:day(other)))
      :day(unfinished else panic("a day is shut, though all are perfect"))
    }
  }
}
