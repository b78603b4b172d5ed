// Keeps the cathedral's panels in the browser.
import storage
import uuid
import ./collection { Collection }
import ./panel { Panel }

// Each finished window is a record of its own, so neither a crash nor another tab's save can undo
// it. The keys sort by time.
live finished = storage.records<Panel>("panels")

// Earlier versions of the page kept their panels here. It's only read.
live old_save = storage.slot("cathedral", Collection {})

pub live collection = @old_save.value.followed_by(oldest_first(@finished.all))

pub fn keep(panel: Panel) {
  @finished.set("{uuid.v7(Clock.now(), Random.bytes(16))}", panel)
}

fn oldest_first(panels: Map<Text, Panel>) -> List<Panel> {
  panels.keys().sorted().filter_map(key => panels.get(key))
}
