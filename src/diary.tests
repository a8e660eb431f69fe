import ./ticks { day }
import ./room

type Few = Size where it < 6
type Column = Int where -2 <= it <= 82
type Row = Int where -2 <= it <= 24

type Step =
  | wait(length: u8)
  | pinch(tip: Few)
  | move(stake: Few, column: Column, row: Row)
  | cut(u16)
  | cut_and_take_back(u16, quarters: Few)

fn planted(seed: Int) -> Diary { Diary.new(Plant.new(room.parse(room.study), seed, 0)) }

// Takes an owner's step. `is_open` says whether the program watches each tick of a wait go by.
fn Diary.take_step(edit self, step: Step, is_open: Bool) {
  match step {
    :wait(length) => {
      end = @now.tick + Int(length) * 5
      if is_open {
        for tick in @now.tick..end { @catch_up(tick) }
      }

      @catch_up(end)
    }
    :pinch(which) => if @now.tips.get(which) is some(tip) { @record(:care(:pinch(tip.id))) }
    :move(stake, column, row) => @record(:care(:move_stake(stake % 3, Cell { column, row })))
    :cut(piece) => @record(:care(:cut(piece % @now.vine.nodes.size)))
    :cut_and_take_back(piece, quarters) => {
      @take_step(:cut(piece), is_open)
      @catch_up(@now.tick + 3 * quarters)
      @record(:care(:take_back))
    }
  }
}

test "it's the same vine whether it's watched, caught up on or replayed" (
  seed: u32,
  steps: [Step; 8],
) {
  set_time_limit(120s)
  var open = planted(seed), closed = planted(seed)
  for step in steps {
    open.take_step(step, true)
    closed.take_step(step, false)
  }

  expect open == closed
  var replay = open.replay()
  replay.play_until(open.now.tick)
  expect replay.is_over() and replay.plant == open.now
}

test "a replay starts a week ago, and shows each day as it was" {
  var diary = planted(1), evenings = List<Plant>()
  for days in 1..=10 {
    diary.catch_up(days * day)
    diary.take_step(if days % 2 == 0 { :pinch(0) } else { :move(0, 20 + days, 11) }, false)
    evenings.push(diary.now)
  }

  var replay = diary.replay()
  expect replay.plant.tick == 3 * day
  for evening in evenings[2..] {
    replay.play_until(evening.tick)
    expect replay.plant == evening
  }
}

test "the vine waits if the clock is put back" {
  var diary = planted(1)
  diary.catch_up(day)
  before = diary
  diary.catch_up(each(day, day - 1, -day))
  expect diary == before
}
