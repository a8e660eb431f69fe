// The plant as it is now, and the last week of its life. Every change to the plant is an event, and
// `after` is the only way to apply one. So it doesn't matter when the program runs: the same events
// give the same plant, whether they're lived, caught up on or replayed.
import ./geometry { Cell }
import ./plant { Plant }
import ./ticks { week }
import ./vine { cost_of_growth, has_regained, is_cut, leaves_on }

pub type Care = pinch(tip: Int) | move_stake(stake: Size, foot: Cell) | cut(piece: Size) | take_back
pub type Event = tick | care(Care)

pub fn after(take before: Plant, event: Event) -> Plant {
  claim result.tick == old before.tick + if event is :tick { 1 } else { 0 }
  claim is_same_plant(old before, result)

  // Only a tick brings in energy, and no more than its leaves could make in full sun. Taking a cut
  // back just returns what that took.
  claim event is :care(:take_back)
    or cost_of_growth(old before.vine.nodes, result.vine.nodes) + result.vine.stored
      <= old before.vine.stored
        + if event is :tick { 200 * leaves_on(old before.vine.nodes) } else { 0 }

  claim if event is :care(:cut(piece)) and old before.vine.can_cut(piece) {
    is_cut(old before.vine, piece, result.vine)
  }

  claim if event is :care(:take_back) {
    result == old before
      or (old before.fresh_cut is some(cut)
        and has_regained(old before.vine, cut.offcut, result.vine)
        and result.fresh_cut is none)
  }

  var plant = before
  match event {
    :tick => plant.live_one_tick()
    :care(:pinch(tip)) => plant.pinch(tip)
    :care(:move_stake(stake, foot)) => plant.move_stake(stake, foot)
    :care(:cut(piece)) => plant.cut(piece)
    :care(:take_back) => plant.take_back()
  }

  plant
}

// It's in the same room, has the same weather, and hasn't lost its last two leaves.
pub spec fn is_same_plant(before: Plant, now: Plant) -> Bool {
  now.vine.room == before.vine.room
    and now.seed == before.seed
    and now.planted == before.planted
    and leaves_on(now.vine.nodes) >= min(leaves_on(before.vine.nodes), 2)
}

// `events` are what has happened since `start`, which is a week ago, or the planting if that's
// later.
pub type Diary {
  pub readonly start: Plant,
  pub readonly events: List<Event>,
  pub readonly now: Plant,
}
  claim lived(@start, @events) == @now
  claim every method { is_same_plant(old @now, @now) }
  // Nothing from the last week is forgotten.
  claim every method { @start.tick <= max(old @start.tick, @now.tick - week) }

// The plant that these events lead to.
pub spec fn lived(start: Plant, events: [Event]) -> Plant? {
  last = events.last() else return start
  next(try lived(start, events[..events.size - 1]), last)
}

// To a proof, this is none if `after` panics.
pub fn next(plant: Plant, event: Event) -> Plant? { after(plant, event) }

// Any run of events can be lived in two parts.
proof fn lived_in_parts(start: Plant, first: [Event], second: [Event]) {
  claim lived(start, first + second)
    == if lived(start, first) is some(middle) { lived(middle, second) } else { none }

  if second.size > 0 { lived_in_parts(start, first, second[..second.size - 1]) }
}

// The plant at this tick, if it's left alone.
pub spec fn left_alone(plant: Plant, tick: Int) -> Plant? {
  claim if result is some(later) {
    later.tick == max(tick, plant.tick) and is_same_plant(plant, later)
  }

  decreases max(tick - plant.tick, 0)

  if tick <= plant.tick { return plant }
  next(try left_alone(plant, tick - 1), :tick)
}

pub fn Diary.new(take plant: Plant) -> Diary { Diary { start: plant, events: [], now: plant } }

pub fn Diary.record(edit self, event: Event) {
  claim next(old @now, event) == @now

  // The past isn't rewritten. What's over a week old is forgotten, and nothing newer.
  spec all = old @events + [event]
  claim @events.size <= all.size and @events == all[all.size - @events.size..]
  claim lived(old @start, all[..all.size - @events.size]) == @start
  claim @start.tick == max(old @start.tick, @now.tick - week)

  @now = after(@now, event)
  @events.push(event)
  while @now.tick - @start.tick > week {
    invariant @events.size <= all.size and @events == all[all.size - @events.size..]
    invariant lived(old @start, all[..all.size - @events.size]) == @start

    proof lived_in_parts(@start, @events[..1], @events[1..])
    @start = after(@start, @events.remove(0))
  }
}

// Lives until this tick. If the plant is already past it, because the clock was put back, it waits.
pub fn Diary.catch_up(edit self, tick: Int) {
  claim left_alone(old @now, tick) == @now
  claim if tick <= old @now.tick { self == old self }

  while @now.tick < tick {
    invariant left_alone(old @now, @now.tick) == @now

    @record(:tick)
  }
}

// The vine is the same if the program also looks in on it at some time along the way. That can be
// done any number of times, so it's the same if the program stays open.
pub proof fn looking_in_changes_nothing(plant: Plant, visit: Int, tick: Int) {
  require visit <= tick
  claim if left_alone(plant, visit) is some(seen) {
    left_alone(seen, tick) == left_alone(plant, tick)
  }

  decreases tick - visit

  if visit < tick { looking_in_changes_nothing(plant, visit, tick - 1) }
}

// A showing of the week, which has its own copy of everything.
pub type Replay {
  pub readonly plant: Plant,
  events: List<Event>,
  shown: Size = 0,
  pub readonly ending: ProofOnly<Plant>,
}
  // What's still to be shown leads to the plant as it was when the replay began.
  claim @shown <= @events.size and lived(@plant, @events[@shown..]) == @ending
  claim every method { @ending == old @ending and @events == old @events }

pub fn Diary.replay(self) -> Replay {
  claim result.plant == @start
    and result.events == @events
    and result.shown == 0
    and result.ending == @now

  Replay { plant: @start, events: @events, ending: proof_only(@now) }
}

pub fn Replay.is_over(self) -> Bool {
  claim if result { @plant == @ending }

  @shown >= @events.size
}

// Shows all that happened up to this tick, including what the owner did during it.
pub fn Replay.play_until(edit self, tick: Int) {
  claim old @shown <= @shown and lived(old @plant, @events[old @shown..@shown]) == @plant
  claim @plant.tick <= max(old @plant.tick, tick)
  claim @is_over() or (@plant.tick >= tick and @events[@shown] is :tick)

  while @events.get(@shown) is some(event) and (@plant.tick < tick or event is :care(_)) {
    invariant old @shown <= @shown <= @events.size
      and lived(old @plant, @events[old @shown..@shown]) == @plant

    proof lived_in_parts(@plant, [event], @events[@shown + 1..])
    @plant = after(@plant, event)
    @shown += 1
  }
}
