// Keeps the cathedral's panels in the browser.
import json { Json }
import storage
import uuid
import ./collection { Collection }
import ./panel { Panel }

// Each finished window is a record of its own, so neither a crash nor another tab's save can undo
// it. The keys sort in the order that they were made, even if the clock is set back.
live finished = storage.records<Panel>("panels")

data OldSave { panels: List<Panel> = [] }

OldSave is Json { is_saved = true }

// Earlier versions of the page kept their panels here. It's only read, and each is one finish.
live old_save = storage.slot("cathedral", OldSave {}, from_text: readable_panels)

pub live collection = Collection.of(@old_save.value.panels + oldest_first(@finished.all))

pub fn keep(panel: Panel) {
  latest = @finished.all.keys().filter_map(key => uuid.parse(key)).max()
  @finished.set("{uuid.v7_after(latest, Clock.now(), Random.bytes(16))}", panel)
}

fn oldest_first(panels: Map<Text, Panel>) -> List<Panel> {
  panels.keys().sorted().filter_map(key => panels.get(key))
}

data Unread is Json { panels: List<json.RawJson> }

// A damaged save is read a panel at a time, so that one bad panel doesn't take the rest with it.
fn readable_panels(text: Str) -> OldSave? {
  if json.try_decode<OldSave>(text) is some(whole) { return whole }
  unread = try json.try_decode<Unread>(text)
  OldSave { panels: unread.panels.filter_map(panel => json.try_decode<Panel>(panel.text())) }
}
