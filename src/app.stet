// What the owner is looking at, and what they can do. There are no ports here, so the caller says
// what time it is.
import ./diary { Diary }
import ./ticks { week }

pub type App {
  pub readonly diary: Diary,
  // How many ticks the vine is behind the clock. It's negative if the clock has been put back.
  pub readonly lag: Int = 0,
}

pub fn App.new(take diary: Diary) -> App { App { diary } }

// Grows the vine toward this tick. A long absence is made up a week at a time, so that the screen
// and the keys keep working.
pub fn App.keep_up(edit self, tick: Int) {
  @diary.catch_up(min(tick, @diary.now.tick + week))
  @lag = tick - @diary.now.tick
}
