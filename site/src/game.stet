// The page's state: which window is being dressed, and what's holding the button down.
import ./session { Session }
import ./shops { Shop }

pub type Holder = key(Text) | pointer(Int)

pub var session = Session(:thimble)

// The button stays down until the last key or finger has left it.
var holders = Set<Holder>()

pub live is_held = not @holders.is_empty()

pub fn hold(holder: Holder) {
  if @holders.is_empty() { @session.press() }
  @holders.add(holder)
}

pub fn let_go(holder: Holder) {
  if not @holders.has(holder) { return }
  @holders.swap_remove(holder)
  if @holders.is_empty() and @session.release() { move_on() }
}

// A key that's let go in another window is never reported.
task let_go_on_leaving {
  loop {
    await Window.wait_for(["blur"])
    @holders = Set<Holder>()
    _ = @session.release()
  }
}

fn move_on() { visit(@session.shop.next() else :thimble) }

pub fn visit(shop: Shop) { @session = Session(shop) }

pub fn advance(elapsed_ms: F64) { @session.advance(elapsed_ms) }
