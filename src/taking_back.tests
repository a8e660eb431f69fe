// Taking a cut back with u.
import ./fake_screen { screen_with }
import ./geometry { Cell }
import ./helpers { Sketch, buds, live, shelved, spanning, tally }
import ./room
import ./shears { Shears }
import ./ticks { day, hour, week }

test "u brings the branch back, once, and leaves the shears with nothing chosen" {
  var screen = screen_with(shelved().plant()), uncut = shelved().plant()
  screen.cut_at(15)
  cell = screen.shears().cell
  screen.app.mark_saved()
  expect screen.press("u").contains("6 pieces, 2 leaves and 1 tip came back.")
    and screen.app.needs_saving()
  expect tally(screen.plant()) == (28, 8, 10_001) and screen.tips() == [20, 28]
  expect screen.shears() == Shears { cell, piece: none }
  expect screen.press("\ru").contains("There's no cut to take back.")
  expect screen.app.pot.diary.events == [:care(:cut(15)), :care(:take_back)]

  for _ in 0..2 { screen.pass(week) }
  live(edit uncut, 2 * week)
  expect screen.plant() == uncut
}

test "u lets go of a piece that was chosen after the cut" {
  var screen = screen_with(shelved().plant())
  screen.cut_at(15)
  screen.choose(18)
  cell = screen.shears().cell
  _ = screen.press("u\r")
  expect screen.shears() == Shears { cell, piece: none } and screen.plant() == shelved().plant()
}

test "only the last cut can be taken back" {
  var screen = screen_with(shelved().plant())
  for piece in [21, 11] { screen.cut_at(piece) }
  expect screen.plant().vine.stored == 3750
  _ = screen.press("u")
  expect tally(screen.plant()) == (20, 6, 7500) and screen.tips() == [20]
  before = screen.app.pot.diary
  expect screen.press("u").contains("no cut to take back") and screen.app.pot.diary == before
}

test "u only withdraws a large cut's question, and doesn't ask before it takes one back" {
  var screen = screen_with(shelved().plant())
  screen.cut_at(21)
  screen.choose(7)
  before = screen.text()
  expect screen.press("\r").lines()[23] == "y cut it  escape keep it  q quit"
  expect screen.press("u") == before and tally(screen.plant()) == (20, 6, 7500)
  _ = screen.press("\ry")
  expect tally(screen.plant()) == (6, 2, 2500)
  _ = screen.press("\x1bu")
  expect tally(screen.plant()) == (20, 6, 7500) and screen.app.mode is :watching
}

test "a pinch stands when the cut before it is taken back" {
  var screen = screen_with(shelved().plant())
  screen.cut_at(15)
  expect screen.press("\x1bp\r").contains("Pinched")
    and screen.press("u").contains("1 tip came back")
  expect tally(screen.plant()) == (28, 8, 10_001)
  expect screen.tips() == [20, 27, 24] and buds(screen.plant()) == [27, 24]
}

test "u works for an hour, and the help line has it for that long, within 80 columns" {
  var screen = screen_with(shelved().plant())
  (keys, help) = each(
    ("", "arrows move  c next  b to fork  enter cut  u undo cut  escape put away  q quit"),
    ("\x1b", "p pinch a tip  s move a stake  c cut it back  u undo cut  r replay  q quit"),
  )
  screen.cut_at(21)
  expect screen.press(keys).lines()[23] == help
  screen.pass(hour - 1)
  expect screen.text().lines()[23] == help
  if each(true, false) {
    stored = screen.plant().vine.stored
    expect screen.press("u").contains("8 pieces, 2 leaves and 1 tip came back.")
    expect screen.plant().vine.stored == stored + 2501
  } else {
    screen.pass(1)
    before = screen.app.pot.diary
    expect screen.press("u").contains("too late") and screen.app.pot.diary == before
  }

  expect not screen.text().contains("undo")
}

test "a u that wakes the machine goes by the time that it is now" {
  var screen = screen_with(shelved().plant())
  screen.cut_at(21)
  (slept, notice) = each((hour - 1, "came back"), (hour, "too late"), (-day, "came back"))
  screen.tick += slept
  expect screen.press("u").contains(notice)
}

test "on a vine that has never been cut, u says so, and that doesn't hide the next question" {
  var screen = screen_with(shelved().plant())
  expect screen.press("u").contains("There's no cut to take back.")
  screen.choose(7)
  held = screen.shears()
  expect screen.press("u").contains("There's no cut to take back.") and screen.shears() == held
  expect screen.press("\r").contains("(y/n)") and screen.app.pot.diary.events.is_empty()
}

test "u does nothing during a replay, or with a tip chosen or a stake in hand" {
  stake = room.Stake { foot: Cell { column: 30, row: 10 }, height: 3 }
  var screen = screen_with(Sketch { ..shelved(), stakes: [stake] }.plant())
  screen.pass(hour)
  screen.cut_at(15)
  busy = screen.press("\x1b" + each("r", "p", "s"))
  before = screen.app.pot.diary
  expect not busy.contains("undo") and screen.press("u") == busy and screen.app.pot.diary == before
  expect screen.press("\x1bu").contains("came back")
}

test "u does nothing during a long catching up, and by then the cut is forgotten" {
  var screen = screen_with(shelved().plant())
  screen.cut_at(15)
  screen.tick += week + 1
  expect screen.press("u").contains("Catching up") and not screen.text().contains("undo")
  expect not screen.press("u").contains("no cut")
  expect screen.press("u").contains("There's no cut to take back.")
}

test "u says so if a shelf has come between the stump and the branch" {
  var screen = screen_with(spanning(15).plant())
  screen.cut_at(15)
  screen.pass(hour - 1)
  before = screen.app.pot.diary
  expect screen.press("u").contains("the stump has sagged, and something is in the way.")
  expect screen.app.pot.diary == before
}
