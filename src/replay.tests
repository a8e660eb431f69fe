// Watching the week again.
import ./diary
import ./fake_screen { first_noon, older_screen, screen_with, young_screen }
import ./helpers { forked, shelved }
import ./plant { Plant }
import ./ticks { day, hour, week }

test "r replays the week in a minute, and changes nothing" {
  var screen = older_screen()
  before = screen.app.pot.diary
  expect screen.press("r").contains("Replay ┄") and screen.app.shown().tick == screen.tick - week
  expect screen.wait(30s).contains("Day 11, night")
    and screen.app.shown().tick == screen.tick - week / 2
  expect screen.wait(29s).contains("Replay ━")
  expect screen.wait(1s).contains("that's today") and screen.app.pot.diary == before
}

test "a replay runs right up to the present before it ends" {
  var screen = older_screen()
  _ = screen.press("r")
  expect screen.wait(59_999ms).contains("Replay") and screen.app.shown().tick == screen.tick - 1
  expect screen.wait(33ms).contains("that's today")
}

test "a younger vine has a shorter replay, at the same speed" {
  var screen = young_screen()
  screen.tick += week / 2
  _ = screen.wait(1s)
  _ = screen.press("r")
  expect screen.wait(15s).contains("Replay") and screen.app.shown().tick == first_noon + week / 4
  expect screen.wait(15s).contains("that's today")
}

test "a replay can be paused or left, and the vine grows on behind it" {
  var screen = older_screen()
  _ = screen.press("r")
  _ = screen.wait(10s)
  paused = screen.press(" ")
  screen.tick += hour
  expect screen.wait(1h) == paused and screen.plant().tick == screen.tick
  _ = screen.press(" ")
  expect screen.wait(1s).contains("Replay")
  expect screen.press(each("\x1b", "r")).contains("Day 14")
}

test "a replay doesn't start until the vine has caught up" {
  var screen = young_screen()
  screen.tick += 3 * week
  _ = screen.wait(1s)
  expect screen.press("r").contains("Catching up") and screen.app.mode is :watching
  for _ in 0..2 { _ = screen.wait(40ms) }
  expect screen.press("r").contains("Replay ┄") and screen.app.shown().tick == screen.tick - week
}

test "a replay that's asked for just as the machine wakes doesn't show a week long gone" {
  var screen = young_screen()
  screen.tick += 3 * week
  expect screen.press("r").contains("Catching up") and screen.app.mode is :watching
}

test "a replay shows the branch until the moment of the cut, and ends at today" {
  var screen = screen_with(forked().plant())
  screen.pass(day)
  screen.choose(21)
  before = screen.plant()
  expect screen.press("\r").contains(" fell.")
  after = screen.plant()
  screen.pass(2 * day)

  var replay = screen.app.pot.diary.replay()
  replay.play_until(day - 1)
  expect diary.after(replay.plant, :tick) == before
  replay.play_until(day)
  expect replay.plant == after
  replay.play_until(screen.tick)
  expect replay.is_over() and replay.plant == screen.plant()
}

test "a replay shows the gap for as long as it was there" {
  var screen = screen_with(shelved().plant()), seen = List<Plant>()
  screen.cut_at(21)
  for step in 0..8 {
    if step == 5 { expect screen.press("u").contains("came back") }
    seen.push(screen.plant())
    screen.pass(1)
  }

  var replay = screen.app.pot.diary.replay()
  for plant in seen {
    replay.play_until(plant.tick)
    expect replay.plant == plant
  }
}
