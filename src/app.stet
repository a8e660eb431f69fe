// What the owner is looking at, and what they can do. There are no ports here, so the caller says
// what time it is.
import ./diary { Care, Diary, Replay, left_alone, next }
import ./geometry { Cell }
import ./messages { Entry, Message, Messages, Occasion }
import ./plant { Plant }
import ./pot { Pot }
import ./room { Stake }
import ./shears { Motion, Shears, Stage }
import ./ticks { day, week }

pub type Mode =
  | watching
  | pinching(tip: Int)
  // The stake stays where it was until it's put down.
  | carrying(index: Size, stake: Stake)
  | pruning(Shears)
  | replaying(Showing)

// How long a replay of a whole week takes.
const replay_length = 60s

// A replay runs from tick `first` to tick `last`, and had been playing for `played` when the
// program had been running for `as_of`.
pub data Showing {
  replay: Replay,
  first: Int,
  last: Int,
  as_of: Duration,
  played: Duration = 0s,
  is_paused: Bool = false,
}

pub type App {
  pub readonly pot: Pot,
  pub readonly mode: Mode = :watching,
  // Where the owner has scrolled to, on a screen that's smaller than the room.
  pub looking_at: Cell? = none,
  pub messages: Messages = Messages(),
  // How many ticks the vine is behind the clock. It's negative if the clock has been put back.
  pub readonly lag: Int = 0,
  // The tick that was last saved, or none if there's something to save that wouldn't grow again by
  // itself.
  saved_tick: Int? = none,
  pub readonly save_failed: Bool = false,
}
  // Looking, choosing, carrying and replaying leave the vine alone.
  claim every method except [keep_up, get_ready, tend, confirm, cut, take_back] {
    @pot.diary == old @pot.diary
  }
  // The vine keeps the clock that it was planted by.
  claim every method { @pot.utc_offset == old @pot.utc_offset }
  // There's always the last week to replay.
  claim every method {
    @pot.diary.start.tick <= max(old @pot.diary.start.tick, @pot.diary.now.tick - week)
  }
  // What the owner did waits to be saved until it has been.
  claim every method except [mark_saved] {
    if old @saved_tick is none { @saved_tick is none }
  }

pub fn App.new(take pot: Pot, take notice: Message? = none) -> App {
  claim result.pot == old pot and result.needs_saving()

  var app = App { pot }
  app.finish(notice)
  app
}

// The plant as it is now.
pub fn App.plant(self) -> read Plant { @pot.diary.now }

// The plant to draw. The real one goes on growing behind a replay.
pub fn App.shown(self) -> read Plant {
  if @mode is :replaying(showing) { showing.replay.plant } else { @plant() }
}

// Grows the vine toward this tick. A long absence is made up a week at a time, so that the screen
// and the keys keep working.
pub fn App.keep_up(edit self, tick: Int) {
  claim kept_up(old @pot.diary.now, tick) == @pot.diary.now and @lag == tick - @pot.diary.now.tick
  claim if old @mode is not :pinching(_) | :pruning(_) { @mode == old @mode }

  before = @pot.diary.now
  @pot.diary.catch_up(min(tick, @plant().tick + week))
  @lag = tick - @plant().tick
  if @mode is :pinching(_) and @chosen_cell() is none { @finish(:tip_stopped) }
  if @mode is :pruning(held) {
    @mode = :pruning(held.following(before, @plant()) else return @finish(:stem_died_back))
  }
}

// The plant after one call of `keep_up`.
spec fn kept_up(plant: Plant, tick: Int) -> Plant? {
  left_alone(plant, min(tick, plant.tick + week))
}

// Whenever the program looks at the clock, and whichever way that has moved, a vine that's the one
// that would have grown unwatched is still that one afterward.
pub proof fn keeping_up_changes_nothing(planted: Plant, seen: Plant, tick: Int) {
  require left_alone(planted, seen.tick) == seen
  claim if kept_up(seen, tick) is some(now) { left_alone(planted, now.tick) == now }

  if kept_up(seen, tick) is some(now) {
    diary.looking_in_changes_nothing(planted, seen.tick, now.tick)
  }
}

// Growth is saved daily, which only shortens the next catching up.
pub fn App.needs_saving(self) -> Bool {
  saved = @saved_tick else return true
  @lag <= 0 and @plant().tick - saved >= day
}

pub fn App.mark_saved(edit self) { (@saved_tick, @save_failed) = (@plant().tick, false) }

pub fn App.mark_save_failed(edit self) { @save_failed = true }

// A notice is about what the owner was doing, so it goes when they do something else.
fn App.set_mode(edit self, take mode: Mode) {
  @mode = mode
  @messages.clear_notice()
}

pub fn App.finish(edit self, take notice: Message? = none) {
  @set_mode(:watching)
  if take notice is some(message) { @messages.add(message) }
}

pub fn App.shown_messages(self) -> List<Entry> { @messages.shown(@occasion()) }

fn App.occasion(self) -> Occasion {
  if @save_failed or @lag > 0 { return :trouble }
  if @mode is :watching or (@mode is :pruning(held) and held.piece is none) { :idle } else { :busy }
}

// Where the tip, the stake or the shears are.
pub fn App.chosen_cell(self) -> Cell? {
  match @mode {
    :watching | :replaying(_) => none
    :pinching(id) =>
      @plant().vine.nodes[(try @plant().tips.first_where(tip => tip.id == id)).node].at.cell()
    :carrying(_, stake) => stake.foot.moved(0, -stake.height / 2)
    :pruning(held) => held.cell
  }
}

// Chooses the most promising tip, or else the one that's `step` places to the right of the chosen
// one.
pub fn App.choose_tip(edit self, step: Int) {
  plant = @pot.diary.now
  best = plant.tips.first() else return @finish(:no_tip)
  ids = plant.tips.sorted_by(tip => (plant.vine.nodes[tip.node].at.x, tip.id)).map(tip => tip.id)
  next = if @mode is :pinching(id) and ids.find(id) is some(at) {
    ids[(at + step).floor_mod(ids.size)]
  } else {
    best.id
  }

  @set_mode(:pinching(next))
}

// Picks up the first stake, or else swaps the one in hand for the next.
pub fn App.choose_stake(edit self) {
  stakes = @plant().stakes
  if stakes.is_empty() { return @finish(:no_stakes) }
  next = if @mode is :carrying(index, _) { (index + 1) % stakes.size } else { 0 }
  @set_mode(:carrying(next, stakes[next]))
}

// A stake can be carried past shelves, but not out of the room.
pub fn App.carry(edit self, columns: Int, rows: Int) {
  :carrying(index, stake) = @mode else return
  foot = stake.foot.moved(columns, rows)
  if @plant().vine.room.has(foot) and foot.row + 1 >= stake.height {
    @set_mode(:carrying(index, Stake { ..stake, foot }))
  }
}

// The shears start at the most promising tip, or else at the root.
pub fn App.take_up_shears(edit self) {
  plant = @pot.diary.now
  node = plant.tips.first()?.node else 0
  @set_mode(:pruning(Shears(plant.vine, plant.vine.nodes[node].at.cell())))
}

pub fn App.move_shears(edit self, motion: Motion) {
  :pruning(held) = @mode else return
  @set_mode(:pruning(held.after(@plant().vine, motion)))
}

// Care is given at the clock's tick and no earlier, so the vine has to have caught up. This is
// when.
type Deadline =
  // A chosen tip or a stake's place means the same however the vine has grown, so the key itself
  // may finish a long catching up.
  | with_the_key
  // What a cut or `u` does depends on the whole vine. While that's behind, the status line says
  // "Catching up" in place of any counts, so a key that's pressed then only helps it along.
  | before_the_key

// Looks at the clock, since the machine may have slept. Returns whether care can be given now.
fn App.get_ready(edit self, tick: Int, caught_up: Deadline) -> Bool {
  claim kept_up(old @pot.diary.now, tick) == @pot.diary.now

  was_behind = @lag > 0
  @keep_up(tick)
  @lag <= 0 and (caught_up is :with_the_key or not was_behind)
}

// Records the care, marks it to be saved, and lets go of what it was done to. Only the shears stay
// in hand.
fn App.tend(edit self, care: Care) {
  @pot.diary.record(:care(care))
  @saved_tick = none
  @set_mode(
    if @mode is :pruning(held) {
      :pruning(Shears { cell: held.cell, piece: none })
    } else {
      :watching
    }
  )
}

// Pinches the chosen tip or puts the stake down.
pub fn App.confirm(edit self, tick: Int) {
  claim kept_up(old @pot.diary.now, tick) is some(present)
    and if present.tick >= tick and care_asked(old @mode, present) is some(care) {
      next(present, :care(care)) == @pot.diary.now and @needs_saving()
    } else {
      @pot.diary.now == present
    }

  if not @get_ready(tick, caught_up: :with_the_key) { return }
  match @mode {
    :watching | :pruning(_) | :replaying(_) => {}
    :pinching(id) => {
      is_bud = @plant().tips.any(tip => tip.id == id and tip.length == 0)
      @tend(:pinch(id))
      @messages.add(if is_bud { :bud_rubbed_out } else { :pinched })
    }
    :carrying(index, stake) => if @plant().vine.room.fits(stake) {
      @tend(:move_stake(index, stake.foot))
      @messages.add(:stake_placed)
    } else {
      @messages.add(:stake_blocked)
    }
  }
}

// What Enter does to this plant, if anything.
spec fn care_asked(mode: Mode, plant: Plant) -> Care? {
  match mode {
    :pinching(id) if plant.tips.any(tip => tip.id == id) => :pinch(id)
    :carrying(index, stake) if plant.vine.room.fits(stake) => :move_stake(index, stake.foot)
    else => none
  }
}

// Cuts the chosen piece, or asks first if that's a large cut and it hasn't asked yet. It's done at
// this tick, and only if the owner has seen what would fall now.
pub fn App.cut(edit self, tick: Int) {
  claim kept_up(old @pot.diary.now, tick) is some(present)
    and if old @lag <= 0
        and present.tick >= tick
        and cut_asked(old @mode, old @pot.diary.now, present) is some(piece) {
          next(present, :care(:cut(piece))) == @pot.diary.now
            and @needs_saving()
            and @mode is :pruning(held)
            and held.piece is none
        } else {
          @pot.diary.now == present
        }

  if not @get_ready(tick, caught_up: :before_the_key) { return }
  :pruning(held) = @mode else return
  piece = held.piece else return

  // A notice would hide the question, or why nothing is cut.
  @messages.clear_notice()
  if held.stage is :unseen { return @set_stage(:held_back) }

  fall = shears.fall(@plant(), piece)
  if not fall.is_allowed { return }
  if fall.is_large(@plant().vine) and held.stage is not :asking { return @set_stage(:asking) }
  @tend(:cut(piece))
  @messages.add(:fell(fall.counts()))
}

// The piece that's to be cut, if the shears were on it in `shown`, and it would take just the same
// now.
spec fn cut_asked(mode: Mode, shown: Plant, now: Plant) -> Size? {
  :pruning(held) = mode else return none
  chosen = try held.piece
  piece = try now.vine.find_again(shown.vine, chosen)
  fall = shears.fall(now, piece)
  is_confirmed =
    held.stage is :asking and shears.marks(shown.vine, chosen) == shears.marks(now.vine, piece)
  is_meant = is_confirmed or (held.stage is :ready | :held_back and not fall.is_large(now.vine))
  if fall == shears.fall(shown, chosen) and fall.is_allowed and is_meant { piece } else { none }
}

// Takes back the last cut, or says why it can't. It's done at this tick, which may be too late.
pub fn App.take_back(edit self, tick: Int) {
  claim kept_up(old @pot.diary.now, tick) is some(present)
    and if old @lag <= 0 and present.tick >= tick and present.can_take_back() {
      next(present, :care(:take_back)) == @pot.diary.now
        and @needs_saving()
        and if @mode is :pruning(held) { held.piece is none }
    } else {
      @pot.diary.now == present
    }

  if not @get_ready(tick, caught_up: :before_the_key) { return }
  if not @plant().can_take_back() { return @messages.add(why_not_taken_back(@pot.diary)) }

  before = @pot.diary.now
  @tend(:take_back)
  @messages.add(:came_back(gains(before, @plant())))
}

fn why_not_taken_back(past: Diary) -> Message {
  if past.now.fresh_cut is not none { return :branch_blocked }
  last = past.events.last_where(event => event is :care(:cut(_) | :take_back))
  if last is some(:care(:cut(_))) { :too_late } else { :no_cut }
}

fn gains(before: Plant, now: Plant) -> Text {
  shears.counts(
    now.vine.nodes.size - before.vine.nodes.size,
    now.vine.leaf_count() - before.vine.leaf_count(),
    now.tips.count(tip => not before.tips.any(had => had.id == tip.id)),
  )
}

// Withdraws a large cut's question, or notes that new marks have been on the screen for long
// enough.
pub fn App.ready_shears(edit self) { @set_stage(:ready) }

fn App.set_stage(edit self, stage: Stage) {
  if edit @mode is :pruning(held) { held.stage = stage }
}

// In these three, `elapsed` is how long the program has been running.
pub fn App.start_replay(edit self, elapsed: Duration) {
  claim if @lag > 0 {
    @mode == old @mode
  } else {
    @mode is :replaying(showing) and showing.replay == @pot.diary.replay()
  }

  if @lag > 0 { return }
  showing = Showing {
    replay: @pot.diary.replay(),
    first: @pot.diary.start.tick,
    last: @plant().tick,
    as_of: elapsed,
  }

  @set_mode(:replaying(showing))
}

pub fn App.play(edit self, elapsed: Duration) {
  claim if old @mode is :replaying(before) and @mode is :replaying(now) {
    now.replay.ending == before.replay.ending
  }

  if edit @mode is :replaying(showing) {
    (showing.played, showing.as_of) = (showing.played + (elapsed - showing.as_of), elapsed)
    showing.replay.play_until(showing.first + showing.played.ms() * week / replay_length.ms())
    if showing.replay.is_over() { @finish(:replay_over) }
  }
}

pub fn App.toggle_pause(edit self, elapsed: Duration) {
  if edit @mode is :replaying(showing) {
    (showing.is_paused, showing.as_of) = (not showing.is_paused, elapsed)
  }
}
