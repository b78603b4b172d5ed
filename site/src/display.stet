// A window in play: a row of mannequins, the props that pass them, and the dresser who pulls. It
// moves in whole ticks, and its only input is whether the button is held.
import ./mannequin { Catch, Mannequin, Stand, is_touching }
import ./outfit { Outfit }
import ./props { Kind, Prop }
import ./spring { full_turn }

// The thread has some slack, so a stray tap doesn't use up a mannequin.
const slack_ticks = 12

// How far past a mannequin's limit the thread snaps, which ends a pull that's never let go.
pub const snap_margin = full_turn

const walking_speed = 6
const standing_distance = 165

pub type Dresser = ready | pulling(ticks: Int) | watching | fallen(tick: Int) | walking | finished

// A pull that has been made on the mannequin at `index`, where the dresser was ready at `ready_at`.
pub data PastPull { index: Int, ready_at: Int, pull: Pull }

pub type Display {
  pub readonly mannequins: List<Mannequin>,
  pub readonly props: List<Prop>,
  pub readonly tick: Int = 0,
  pub readonly dresser: Dresser = :ready,
  pub readonly dresser_x: Int,
  pub readonly has_dresser_fallen: Bool = false,
  // The mannequin whose thread the dresser has, or is walking to.
  pub readonly current: Int = 0,
  // The tick at which the dresser last got to a mannequin.
  ready_at: Int = 0,
  // A tap that only takes up the slack isn't one of these.
  pub readonly past_pulls: List<PastPull> = [],
}
  // No window is finished until each mannequin has spun back as far as it was wound.
  claim if @dresser == :finished {
    every mannequin in @mannequins {
      mannequin.spring.phase == :spent and mannequin.spring.spun_back == mannequin.spring.wound
    }
  }
  // A fall is never forgotten, since it earns a halo.
  claim if @dresser is :fallen(_) { @has_dresser_fallen }

pub fn Display.new(stands: [Stand], props: [Prop]) -> Display {
  require not stands.is_empty()

  Display {
    mannequins: stands.map(stand => Mannequin(stand)),
    props,
    dresser_x: stands[0].x - standing_distance,
  }
}

pub fn Display.is_finished(self) -> Bool { @dresser == :finished }

// Even the shortest pull runs down the whole of its row, so only the first of each row counts.
pub fn Display.has_pull_left(self) -> Bool {
  @mannequins.any(mannequin => mannequin.stand.needs_pull() and not mannequin.spring.is_released())
}

pub fn Display.outfits(self) -> List<Outfit> {
  @mannequins.map(mannequin => Outfit.worn_by(mannequin))
}

pub fn Display.is_perfect(self) -> Bool {
  claim result
    == (@dresser == :finished and every mannequin in @mannequins {
      Outfit.worn_by(mannequin)
        == Outfit { wool_rows: 0, patches: 6, has_head: true, accidents: [] }
    })

  @is_finished() and @outfits().all(outfit => outfit.is_perfect())
}

// Which mannequin has this prop, and how it caught it.
pub fn Display.captor_of(self, prop: Prop) -> (Int, Catch)? {
  for index, mannequin in @mannequins {
    if mannequin.catch_of(prop) is some(caught) { return (index, caught) }
  }

  none
}

pub fn Display.fresh_catches(self) -> List<Catch> {
  claim result.is_empty() == every mannequin in @mannequins {
    every caught in mannequin.catches { caught.tick != @tick }
  }

  @mannequins.flat_map(mannequin => mannequin.catches_at(@tick))
}

// Silk pays out from a bolt, so it goes on passing, and each mannequin can have a length of it.
fn Display.passing(self) -> List<Prop> {
  @props.filter(prop => prop.kind.is_silk() or @captor_of(prop) is none)
}

pub fn Display.within_reach(self, stand: Stand) -> List<Kind> {
  @passing().filter(prop => stand.can_reach(prop, @tick)).map(prop => prop.kind)
}

pub type Ring = empty | red | amber | green

// It doesn't depend on the dresser or the spring, so letting go doesn't change it.
pub fn Display.ring(self, stand: Stand) -> Ring {
  near = @within_reach(stand)
  if near.is_empty() { return :empty }
  if near.any(kind => kind.is_accident()) { return :red }
  if stand.chance is some(chance) and not chance.is_open(@tick) { :amber } else { :green }
}

// What one mannequin could still catch. The thread comes first, since the hand only brushes it.
fn Display.loose_props(self, index: Int) -> List<Prop> {
  var loose = @passing()
  if @mannequins.get(index + 1) is some(neighbor) { loose.insert(0, neighbor.stand.loose_thread()) }
  loose.filter(prop => @mannequins[index].catch_of(prop) is none)
}

pub fn Display.is_snagged(self, index: Int) -> Bool {
  @captor_of(@mannequins[index].stand.loose_thread()) is not none
}

// Whatever has just been caught is touching the hand, where the two of them are at this tick. It's
// marked with this tick too, which is how the picture knows to show the touch.
spec fn are_new_catches_in_hand(before: [Mannequin], after: [Mannequin], tick: Int) -> Bool {
  after.size == before.size and every index, mannequin in after {
    every caught in mannequin.catches {
      before[index].catches.has(caught)
        or (caught.tick == tick
          and is_touching(mannequin.stand, mannequin.spring.angle(), caught.prop, tick))
    }
  }
}

// No turn and no catch is forgotten, and a spring that has been let go is wound no further.
spec fn carries_on(before: Mannequin, after: Mannequin) -> Bool {
  after.stand == before.stand
    and after.spring.wound >= before.spring.wound
    and after.spring.spun_back >= before.spring.spun_back
    and (not before.spring.is_released()
      or (after.spring.is_released() and after.spring.wound == before.spring.wound))
    and every caught in before.catches { after.catches.has(caught) }
}

// One that's spinning back neither stalls nor jumps home.
spec fn keeps_spinning(before: Mannequin, after: Mannequin) -> Bool {
  before.spring.phase != :spinning_back
    or 1 <= after.spring.spun_back - before.spring.spun_back <= 28
}

pub fn Display.step(edit self, is_held: Bool) {
  claim @tick == old @tick + 1 and @props == old @props
  claim are_new_catches_in_hand(old @mannequins, @mannequins, @tick)
  claim every index, before in old @mannequins {
    carries_on(before, @mannequins[index]) and keeps_spinning(before, @mannequins[index])
  }

  claim @has_dresser_fallen == (old @has_dresser_fallen or @dresser is :fallen(_))

  @tick += 1
  @move_dresser(is_held)
  for index in 0..@mannequins.size {
    invariant every other, before in old @mannequins { carries_on(before, @mannequins[other]) }

    // Those to the left have had their spin, and none of them has disturbed one that's still due.
    invariant every done in 0..index { keeps_spinning((old @mannequins)[done], @mannequins[done]) }
    invariant every later in index..@mannequins.size {
      (old @mannequins)[later].spring.phase != :spinning_back
        or @mannequins[later].spring == (old @mannequins)[later].spring
    }

    invariant are_new_catches_in_hand(old @mannequins, @mannequins, @tick)
    invariant every later in index..@mannequins.size {
      @mannequins[later].catches == (old @mannequins)[later].catches
    }

    @spin(index)
  }
}

fn Display.move_dresser(edit self, is_held: Bool) {
  match @dresser {
    :ready => if is_held { @dresser = :pulling(1) }
    :pulling(ticks) => if is_held { @pull(ticks + 1) } else { @let_go(ticks) }
    :watching | :fallen(_) => @look_for_work()
    :walking => @walk()
    :finished => return
  }
}

fn Display.pull(edit self, ticks: Int) {
  @dresser = :pulling(ticks)
  if ticks <= slack_ticks { return }
  edit mannequin = @mannequins[@current]
  mannequin.wind(winding_speed(mannequin.stand, mannequin.spring.wound))
  if mannequin.spring.wound >= mannequin.stand.limit + snap_margin {
    mannequin.release(@tick)
    @dresser = :fallen(@tick)
    @has_dresser_fallen = true
    @remember_pull(ticks, @tick)
  }
}

// The spring stiffens as the wool runs out, which gives the player time to let go.
fn winding_speed(stand: Stand, wound: Int) -> Int { max(5, 17 - 11 * wound / stand.wool) }

// The shortest hold that winds a stand this far, in ticks.
pub fn hold_to_wind(stand: Stand, degrees: Int) -> Int {
  var ticks = slack_ticks, wound = 0
  while wound < degrees {
    wound += winding_speed(stand, wound)
    ticks += 1
  }

  ticks
}

fn Display.let_go(edit self, ticks: Int) {
  edit mannequin = @mannequins[@current]
  mannequin.release(@tick)
  @dresser = if mannequin.spring.is_released() { :watching } else { :ready }
  if @dresser == :watching { @remember_pull(ticks, @tick - 1) }
}

fn Display.remember_pull(edit self, ticks: Int, release: Int) {
  pull = Pull { press: release - ticks, release }
  @past_pulls.push(PastPull { index: @current, ready_at: @ready_at, pull })
}

fn Display.look_for_work(edit self) {
  if @mannequins.any(mannequin => mannequin.spring.is_moving()) { return }
  if @mannequins.find_where(mannequin => mannequin.spring.phase == :untouched) is some(next) {
    @current = next
    @dresser = :walking
  } else {
    @dresser = :finished
  }
}

fn Display.walk(edit self) {
  goal = @mannequins[@current].stand.x - standing_distance
  @dresser_x = min(@dresser_x + walking_speed, goal)
  if @dresser_x < goal { return }
  @dresser = :ready
  @ready_at = @tick
}

// A mannequin that has snagged its neighbor's thread winds that neighbor, degree for degree, and
// lets it go on coming to rest. So one pull can run down a whole row.
fn Display.spin(edit self, index: Int) {
  degrees = @mannequins[index].spin_back()
  if degrees == 0 { return }
  next = index + 1
  if next < @mannequins.size and @is_snagged(next) {
    @mannequins[next].wind(degrees)
    if @mannequins[index].spring.phase == :spent { @mannequins[next].release(@tick) }
  }

  loose = @loose_props(index)
  @mannequins[index].grab(loose, @tick)
}

// The button is held on each tick after `press`, up to and including `release`.
pub data Pull { press: Int, release: Int }

pub fn is_held_after(pulls: [Pull], tick: Int) -> Bool {
  pulls.any(pull => pull.press <= tick < pull.release)
}

// Plays these pulls until the window is finished, or until `last_tick` if that's sooner.
pub fn Display.play(edit self, pulls: [Pull], last_tick: Int = 6000) {
  while @tick < last_tick and not @is_finished() { @step(is_held_after(pulls, @tick)) }
}
