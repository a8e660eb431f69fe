// What the owner is looking at, and what they can do. There are no ports here, so the caller says
// what time it is.
import ./diary { Diary }
import ./ticks { day, week }

pub type App {
  pub readonly diary: Diary,
  // How many ticks the vine is behind the clock. It's negative if the clock has been put back.
  pub readonly lag: Int = 0,
  // The tick that was last saved, or none if there's something to save that wouldn't grow again by
  // itself.
  saved_tick: Int? = none,
  pub readonly save_failed: Bool = false,
}

pub fn App.new(take diary: Diary) -> App { App { diary } }

// Grows the vine toward this tick. A long absence is made up a week at a time, so that the screen
// and the keys keep working.
pub fn App.keep_up(edit self, tick: Int) {
  @diary.catch_up(min(tick, @diary.now.tick + week))
  @lag = tick - @diary.now.tick
}

// Growth is saved daily, which only shortens the next catching up.
pub fn App.needs_saving(self) -> Bool {
  saved = @saved_tick else return true
  @lag <= 0 and @diary.now.tick - saved >= day
}

pub fn App.mark_saved(edit self) { (@saved_tick, @save_failed) = (@diary.now.tick, false) }

pub fn App.mark_save_failed(edit self) { @save_failed = true }
