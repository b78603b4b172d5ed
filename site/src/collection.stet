// The panels that the cathedral keeps.
import ./panel { Panel }
import ./shops { Shop }
import ./venues { Venue }

// Windows that turn out just alike share a panel. The one that was finished last is at the end.
pub type Collection { pub readonly panels: List<Panel> = [], finishes: List<Panel> = [] }
  claim @panels.last() == @finishes.last()
  // Every finish has a panel, and no panel hangs twice.
  claim every panel: Panel {
    @panels.count(other => other == panel) == if @finishes.has(panel) { 1 } else { 0 }
  }

// The oldest finish comes first.
pub fn Collection.of(finishes: [Panel]) -> Collection {
  claim every panel: Panel { result.panels.has(panel) == finishes.has(panel) }
  claim result.panels.last() == finishes.last()

  // Each finish is counted exactly once.
  claim every panel: Panel {
    result.times_finished(panel) == finishes.count(other => other == panel)
  }

  var whole = Collection {}
  for panel in finishes { whole.add(panel) }
  whole
}

fn Collection.add(edit self, panel: Panel) {
  // The window that was finished last always has the newest panel.
  claim @panels.last() == panel
  claim @panels.has(panel)
  claim every earlier in old @panels { @panels.has(earlier) }

  // The others keep their order.
  claim @panels == (old @panels).filter(other => other != panel) + [panel]

  @panels.retain(other => other != panel)
  @panels.push(panel)
  @finishes.push(panel)
}

fn Collection.times_finished(self, panel: Panel) -> Int { @finishes.count(other => other == panel) }

pub fn Collection.caption(self, panel: Panel) -> Text {
  times = @times_finished(panel)
  if times > 1 { "{panel.account()} Finished {times} times." } else { panel.account() }
}

pub fn Collection.most_candles(self, venue: Venue) -> Int {
  // A shop or a day shows the candles of its own best panel.
  claim every panel in @panels { panel.venue() != venue or panel.candles() <= result }
  claim result == 0 or any panel in @panels { panel.venue() == venue and panel.candles() == result }

  @panels.filter(panel => panel.venue() == venue).map(panel => panel.candles()).max() else 0
}

pub fn Collection.perfect_shops(self) -> Int {
  Shop.all.count(shop => @panels.any(panel => panel.venue() == :shop(shop) and panel.is_perfect()))
}
