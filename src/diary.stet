// The plant as it is now, and the last week of its life. Every change to the plant is an event, and
// `after` is the only way to apply one. So it doesn't matter when the program runs: the same events
// give the same plant, whether they're lived, caught up on or replayed.
import ./geometry { Cell }
import ./plant { Plant }
import ./ticks { week }

pub type Care = pinch(tip: Int) | move_stake(stake: Size, foot: Cell)
pub type Event = tick | care(Care)

pub fn after(take before: Plant, event: Event) -> Plant {
  var plant = before
  match event {
    :tick => plant.live_one_tick()
    :care(:pinch(tip)) => plant.pinch(tip)
    :care(:move_stake(stake, foot)) => plant.move_stake(stake, foot)
  }

  plant
}

// `events` are what has happened since `start`, which is a week ago, or the planting if that's
// later.
pub type Diary {
  pub readonly start: Plant,
  pub readonly events: List<Event>,
  pub readonly now: Plant,
}

pub fn Diary.new(take plant: Plant) -> Diary { Diary { start: plant, events: [], now: plant } }

pub fn Diary.record(edit self, event: Event) {
  @now = after(@now, event)
  @events.push(event)
  while @now.tick - @start.tick > week { @start = after(@start, @events.remove(0)) }
}

// Lives until this tick. If the plant is already past it, because the clock was put back, it waits.
pub fn Diary.catch_up(edit self, tick: Int) {
  while @now.tick < tick { @record(:tick) }
}

// A showing of the week, which has its own copy of everything.
pub type Replay { pub readonly plant: Plant, events: List<Event>, pub readonly shown: Size = 0 }

pub fn Diary.replay(self) -> Replay { Replay { plant: @start, events: @events } }

pub fn Replay.is_over(self) -> Bool { @shown >= @events.size }

// Shows all that happened up to this tick, including what the owner did during it.
pub fn Replay.play_until(edit self, tick: Int) {
  while @events.get(@shown) is some(event) and (@plant.tick < tick or event is :care(_)) {
    @plant = after(@plant, event)
    @shown += 1
  }
}
