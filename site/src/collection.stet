// The panels that the cathedral keeps.
import json { Json }
import ./panel { Panel }
import ./shops { Shop }

// The oldest is first. A window that turns out just as an earlier one did shares its panel.
pub data Collection { panels: List<Panel> = [] }

Collection is Json { is_saved = true }

pub fn Collection.add(edit self, panel: Panel) {
  // The window that was finished last always has the newest panel.
  claim @panels.last() == panel
  claim @panels.has(panel)
  claim every earlier in old @panels { @panels.has(earlier) }
  claim if (old @panels).has(panel) {
    @panels == old @panels
  } else {
    @panels == old @panels + [panel]
  }

  if not @panels.has(panel) { @panels.push(panel) }
}

pub fn Collection.followed_by(self, later: [Panel]) -> Collection {
  claim every panel: Panel {
    result.panels.has(panel) == (@panels.has(panel) or later.has(panel))
  }

  var whole = self
  for panel in later { whole.add(panel) }
  whole
}

pub fn Collection.most_candles(self, shop: Shop) -> Int {
  // A shop shows the candles of its own best panel.
  claim every panel in @panels { panel.shop != shop or panel.candles() <= result }
  claim result == 0 or any panel in @panels { panel.shop == shop and panel.candles() == result }

  @panels.filter(panel => panel.shop == shop).map(panel => panel.candles()).max() else 0
}

pub fn Collection.perfect_shops(self) -> Int {
  Shop.all.count(shop => @panels.any(panel => panel.shop == shop and panel.is_perfect()))
}
