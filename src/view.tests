import ./diary { Diary }
import ./fake_screen { Screen, first_noon, older_screen, screen_with, young_screen }
import ./geometry
import ./helpers { Sketch, buds, forked, grown, live, shelved, spanning, tally }
import ./room
import ./ticks { week }

test "the screen shows the whole room, the day and the keys" {
  var screen = young_screen()
  lines = screen.text().lines().map(line => copy line)
  expect lines[21] == "═".repeat(80)
  expect lines[22].starts_with("Day 4, ") and lines[22].contains(" afternoon · ")
  expect lines[23].contains("quit")
}

test "the wall is painted out to the room's edge" {
  var screen = young_screen()
  frame = screen.frame()
  for runs in frame.runs()[..22] {
    expect runs.sum(run => if run.style.background is :usual { 0 } else { run.text.char_count() })
      == 80
  }
}

test "tendrils circle between ticks" {
  var screen = young_screen()
  while screen.plant().tips.all(tip => tip.grip is not :searching) {
    screen.tick += 1
    _ = screen.wait(1s)
  }

  before = screen.text()
  screen.progress = 50
  expect screen.text() != before
}

test "a long absence is made up while the screen keeps drawing" {
  var screen = young_screen()
  screen.tick += 3 * week
  expect screen.wait(1s).contains("Catching up: 14 days to go")
  expect screen.wait(40ms).contains("Catching up: 7 days to go")
  expect screen.wait(40ms).contains("Day 25, ")
}

test "news of a rescue outlasts a long catching up" {
  var screen = young_screen()
  screen.app = App.new(screen.app.diary, "Its spare was used.")
  screen.tick += 8 * week
  screen.app.keep_up(screen.tick)

  // On this slow machine, each week takes a second.
  while screen.text().contains("Catching up") { _ = screen.wait(1s) }
  expect screen.text().contains("Its spare was used.")
}

type Trouble = no_trouble | long_absence | failed_save | clock_back

test "whatever else there is to say, a notice is seen for five seconds before it goes" (
  troubles: [Trouble; 8],
) {
  var screen = Screen(App.new(Diary.new(grown("@:", 1, 0)), "Look!"), 80, 4), seconds_seen = 0
  for second in 0..20 {
    screen.app.mark_saved()
    screen.tick = screen.plant().tick
    match troubles.get(second) else :no_trouble {
      :no_trouble => {}
      :long_absence => screen.tick += 2 * week + 1
      :failed_save => screen.app.mark_save_failed()
      :clock_back => screen.tick -= hour
    }

    screen.app.keep_up(screen.tick)
    if screen.text().contains("Look!") { seconds_seen += 1 }
    _ = screen.wait(1s)
  }

  expect seconds_seen >= 5 and not screen.text().contains("Look!")
}

test "it says so if the clock goes back" {
  var screen = young_screen()
  screen.tick -= hour
  expect screen.wait(1s).contains("The clock has gone back")
}

test "a small screen shows the part with the vine" {
  var screen = young_screen(30, 14)
  expect screen.text().contains("♠") and not screen.text().contains("┌")
}

test "the arrow keys look around a room that's too large, and stop at its edge" {
  var screen = young_screen(30, 14)
  corner = screen.press("lk".repeat(20))
  expect corner.contains("┌") and corner.contains("┐") and screen.press("l") == corner
  expect screen.press("h") != corner
}

test "a screen of any size can be drawn" {
  var screen = young_screen(each(0, 1, 79, 300), each(0, 1, 3, 100))
  expect screen.wait(1s).lines().size <= 100
}

test "p marks a tip, the arrows go round the tips, and Enter pinches the marked one" {
  var screen = young_screen()
  count = screen.plant().tips.size
  first = screen.press("p")
  expect count >= 2 and first.contains("✂") and screen.press("\x1b[C") != first
  expect screen.press("l".repeat(count - 1)) == first

  :pinching(id) = screen.app.mode else panic("no tip is chosen")
  expect screen.press("\r").contains("Pinched") and screen.app.diary.events == [:care(:pinch(id))]
  expect screen.app.needs_saving() and screen.wait(6s).contains("Day 4")
}

test "s picks up a stake, and it can only be put down where it fits" {
  var screen = young_screen()
  expect screen.press("ssj").contains("×") and screen.press("\r").contains("doesn't fit")
  expect screen.press("kkkll\r").contains("in place")
  expect screen.plant().stakes[1].foot == Cell { column: 48, row: 20 }
}

test "a stake can't be carried out of the room" {
  var screen = young_screen()
  _ = screen.press("s" + "hk".repeat(30))
  expect screen.app.mode is :carrying(_, stake) and stake.foot == Cell { column: 0, row: 6 }
}

test "Esc leaves the vine as it was" {
  var screen = young_screen()
  before = screen.text()
  _ = screen.press(each("pl", "sllk", "cHbc"))
  expect screen.press("\x1b") == before and screen.app.diary.events.is_empty()
}

test "nothing is done to the vine in its past" {
  var screen = young_screen()
  _ = screen.press("s")
  screen.tick += 3 * week
  expect screen.press("\r").contains("Catching up")
    and screen.app.diary.events.all(event => event is :tick)
}

test "a replay doesn't start until the vine has caught up" {
  var screen = young_screen()
  screen.tick += 3 * week
  _ = screen.wait(1s)
  expect screen.press("r").contains("Catching up") and screen.app.mode is :watching
  for _ in 0..2 { _ = screen.wait(40ms) }
  expect screen.press("r").contains("Replay ┄") and screen.app.shown().tick == screen.tick - week
}

test "a replay that's asked for just as the machine wakes doesn't show a week long gone" {
  var screen = young_screen()
  screen.tick += 3 * week
  expect screen.press("r").contains("Catching up") and screen.app.mode is :watching
}

test "while the clock is behind the vine, what the owner does still takes effect" {
  var screen = young_screen()
  screen.tick -= hour
  _ = screen.wait(1s)
  (keys, notice) = each(("p\r", "Pinched"), ("sk\r", "in place"), ("r", "Replay"))
  expect screen.press(keys).contains(notice) and screen.plant().tick == first_noon
}

test "the stake that's put down is the one that was picked up" {
  var screen = young_screen()
  (keys, index) = each(("sl\r", 0), ("ssl\r", 1), ("sssl\r", 0))
  var expected = copy screen.plant().stakes
  expected[index].foot.column += 1
  _ = screen.press(keys)
  expect screen.plant().stakes == expected
}

test "the right arrow takes the tips from left to right" {
  var screen = older_screen(), places = List<Int>()
  _ = screen.press("p")
  for _ in screen.plant().tips.map(tip => tip.id) {
    places.push(screen.app.chosen_cell()?.column else panic("no tip is chosen"))
    _ = screen.press("l")
  }

  // Going once around, there's just one step back to the left.
  steps = List.filled_by(places.size, at => places[(at + 1) % places.size] - places[at])
  expect steps.count(step => step > 0) >= 2 and steps.count(step => step < 0) == 1
}

test "whatever is pressed, the thing in hand is in the room" (choices: [u8; 30]) {
  set_time_limit(120s)
  var screen = young_screen(40, 12)
  for choice in choices {
    events = screen.session.active_events()
    screen.session.send_event(events[choice % events.size])
    screen.tick += choice / 4
    _ = screen.wait(1s)
    expect screen.app.mode is :watching | :replaying(_)
      or (screen.app.chosen_cell() is some(cell) and screen.plant().vine.room.has(cell))
  }
}

test "r replays the week in a minute, and changes nothing" {
  var screen = older_screen()
  before = screen.app.diary
  expect screen.press("r").contains("Replay ┄") and screen.app.shown().tick == screen.tick - week
  expect screen.wait(30s).contains("Day 11, night")
    and screen.app.shown().tick == screen.tick - week / 2
  expect screen.wait(29s).contains("Replay ━")
  expect screen.wait(1s).contains("that's today") and screen.app.diary == before
}

test "a replay runs right up to the present before it ends" {
  var screen = older_screen()
  _ = screen.press("r")
  expect screen.wait(59_999ms).contains("Replay") and screen.app.shown().tick == screen.tick - 1
  expect screen.wait(frame_time).contains("that's today")
}

test "a younger vine has a shorter replay, at the same speed" {
  var screen = young_screen()
  screen.tick += week / 2
  _ = screen.wait(1s)
  _ = screen.press("r")
  expect screen.wait(15s).contains("Replay") and screen.app.shown().tick == first_noon + week / 4
  expect screen.wait(15s).contains("that's today")
}

test "a replay can be paused or left, and the vine grows on behind it" {
  var screen = older_screen()
  _ = screen.press("r")
  _ = screen.wait(10s)
  paused = screen.press(" ")
  screen.tick += hour
  expect screen.wait(1h) == paused and screen.plant().tick == screen.tick
  _ = screen.press(" ")
  expect screen.wait(1s).contains("Replay")
  expect screen.press(each("\x1b", "r")).contains("Day 14")
}

test "c takes up the shears at the tip that p offers first, or else at the root" {
  var screen = young_screen()
  _ = screen.press("p")
  offered = screen.app.chosen_cell()
  expect screen.press("\x1bc").contains("✂") and screen.app.chosen_cell() == offered

  var bare = screen_with(Sketch { ..forked(), tips: [] }.plant())
  _ = bare.press("c")
  expect bare.shears().cell == Cell { column: 2, row: 10 }
}

test "the shears move by one cell or five, past shelves but not out of the room" {
  var screen = young_screen()
  screen.go_to(Cell { column: 30, row: 15 })
  (keys, column, row) = each(
    ("hk", 29, 14),
    ("lj", 31, 16),
    ("\x1b[D\x1b[A", 29, 14),
    ("\x1b[C\x1b[B", 31, 16),
    ("HK", 25, 10),
    ("LJ", 35, 20),
    ("kk", 30, 13),
    ("hHHHHHHKKKKk", 0, 0),
    ("LLLLLLLLLLlJJj", 79, 21),
  )
  _ = screen.press(keys)
  expect screen.shears().cell == Cell { column, row }
}

test "the view follows the shears" {
  var screen = young_screen(30, 14)
  corner = screen.press("c" + "LK".repeat(16))
  expect corner.contains("✂") and corner.contains("┐")
}

test "what would fall is marked with glyphs of its own, and counted" {
  var screen = screen_with(forked().plant())
  screen.choose(15)
  expect screen.status() == "6 pieces, 2 leaves and 1 tip would fall."
  expect screen.text().lines()[7..13].map(line => copy line[12..]) == [
    "         ⢀⢤",
    "         ⠁⢸•",
    "          ⢸",
    "          ⢸•",
    "⠠⠤⠤⠤⠤⠤⠤⠤⠤⠤⠼⠤⠤⠤⠤✂×××××~~",
    "   •  •  •  •  ♤  ♤",
  ]
}

test "b goes back a fork at a time, and stops at the piece that starts at the root" {
  var screen = screen_with(forked().plant())
  (start, stops) = each((15, [11, 1, 1]), (25, [21, 1, 1]), (10, [1, 1, 1]))
  screen.choose(start)
  for stop in stops {
    _ = screen.press("b")
    expect screen.shears().piece == stop
    expect screen.shears().cell == screen.plant().vine.nodes[stop].at.cell()
  }
}

test "a leaf chooses its piece, but the root's leaf chooses nothing" {
  var sketch = forked()
  sketch.add_leaves([0])
  var screen = screen_with(sketch.plant())
  screen.go_to(Cell { column: 17, row: 11 })
  expect screen.shears().piece == 15
  screen.go_to(Cell { column: 2, row: 11 })
  expect screen.status() == "There's no stem here."
}

// A stem runs to the right, and has 40 pieces from column 10 on. Another slants down across it
// there, and has 5.
fn crossed() -> Sketch {
  var sketch = Sketch()
  sketch.add_stem(0, geometry.right, 47)
  sketch.add_stem(3, geometry.up, 3)
  sketch.add_stem(50, 30 * geometry.degree, 10)
  sketch.add_leaves([1, 2])
  sketch
}

test "where stems cross, the smaller cut comes first, and c goes round them" {
  var screen = screen_with(crossed().plant())
  screen.go_to(Cell { column: 10, row: 10 })
  smaller = screen.text()
  expect screen.status() == "5 pieces, 0 leaves and 0 tips would fall." and smaller.count("×") == 4
  expect screen.press("c").count("×") == 39 and screen.status().starts_with("40 pieces")
  expect screen.press("c") == smaller
}

test "the help line has all of the keys at 80 columns" {
  var screen = young_screen()
  expect screen.text().lines()[23]
    == "p pinch a tip  s move a stake  c cut it back  r replay the week  q quit"
  expect screen.press("c").lines()[23]
    == "arrows move  c next stem  b back to fork  enter cut  escape put away  q quit"
}

// A bare stem, 1 to 5, which dies back by a piece an hour, and a younger shoot, 6 to 11, that's
// growing.
fn dying_and_growing() -> Sketch {
  var sketch = Sketch()
  sketch.add_stem(0, geometry.down, 5)
  sketch.add_stem(0, geometry.right, 6)
  for edit node in sketch.vine.nodes[1..=5] { node.born = -day }
  sketch.add_leaves([6, 7, 10])
  sketch.add_tip(11)
  (sketch.vine.stored, sketch.tick) = (9000, 8 * hour)
  sketch
}

test "the shears stay on their piece as another stem dies back, and the counts rise" {
  var screen = screen_with(dying_and_growing().plant())
  screen.choose(9)
  cell = screen.shears().cell
  expect screen.status() == "3 pieces, 1 leaf and 1 tip would fall."
  screen.pass(3 * hour)
  expect screen.shears().piece == 6 and screen.shears().cell == cell

  // The second tip is a bud that has woken on the shoot.
  expect buds(screen.plant()).any(node => node >= 6)
  expect screen.status() == "6 pieces, 2 leaves and 2 tips would fall."
}

test "if their piece dies back, the shears are put away" {
  var screen = screen_with(dying_and_growing().plant())
  screen.choose(4)
  screen.pass(hour)
  expect screen.shears().piece == 4
  screen.pass(hour)
  expect screen.app.mode is :watching and screen.status() == "That stem has died back."
}

test "the shears go with their piece as it sags" {
  var screen = screen_with(forked().plant())
  screen.choose(20)
  screen.pass(hour)
  expect screen.shears().piece == 20 and screen.shears().cell.row > 10
  expect picture.cells_of(screen.plant().vine, 20).has(screen.shears().cell)
}

test "a stem that grows into the shears' cell isn't chosen until c is pressed" {
  var screen = screen_with(dying_and_growing().plant()), later = dying_and_growing().plant()
  live(edit later, 3 * hour)
  screen.go_to(later.vine.nodes[later.tips[0].node].at.cell())
  expect screen.status() == "There's no stem here."
  screen.pass(3 * hour)
  expect screen.status().starts_with("Nothing is chosen")
    and screen.press("c").contains("would fall")
}

test "Enter cuts what's marked, says what fell, and then has nothing to cut" {
  var screen = screen_with(forked().plant())
  screen.choose(15)
  screen.app.mark_saved()
  cell = screen.shears().cell
  cut = screen.press("\r")
  expect screen.status() == "6 pieces, 2 leaves and 1 tip fell. Press u to take that back."
  expect screen.app.needs_saving()
  expect tally(screen.plant()) == (22, 6, 7500) and buds(screen.plant()) == [14, 11]
  expect screen.shears() == Shears { cell, piece: none } and not cut.contains("×")
  expect screen.press("\r\r") == cut and screen.cuts() == 1
}

test "after a cut where stems cross, the other isn't chosen until the shears move or c is pressed" {
  var screen = screen_with(crossed().plant())
  screen.go_to(Cell { column: 10, row: 10 })
  _ = screen.press("\r\rb\r")
  expect screen.cuts() == 1 and screen.status().starts_with("Nothing is chosen")
  expect screen.press(each("c", "jk")).contains("40 pieces")
}

test "a cut of just half doesn't ask" {
  var screen = screen_with(forked().plant())
  screen.choose(25)
  expect screen.press("b\r").contains("8 pieces, 2 leaves and 1 tip fell.")
  expect tally(screen.plant()) == (20, 6, 7500) and buds(screen.plant()).is_empty()
  screen.choose(11)
  expect screen.press("\r").contains("10 pieces, 3 leaves and 1 tip fell.")
  expect tally(screen.plant()) == (10, 3, 3750) and buds(screen.plant()) == [10, 7]
}

test "a cut that would leave under two leaves is refused, and so is one where there's no stem" {
  var screen = screen_with(forked().plant())
  if each(1, 6, none) is some(piece) {
    screen.choose(piece)
    expect screen.status().ends_with(": too few leaves would be left.")
  } else {
    screen.go_to(Cell { column: 40, row: 3 })
    expect screen.status() == "There's no stem here."
  }

  before = screen.text()
  expect screen.press("\r") == before and screen.press("y") == before and screen.cuts() == 0
}

test "a cut of over half asks first, and y goes ahead" {
  var screen = screen_with(forked().plant())
  screen.choose(7)
  expect screen.press("y").contains("22 pieces, 6 leaves and 2 tips would fall.")
  expect screen.press("\r").lines()[23] == "y cut it  escape keep it  q quit" and screen.cuts() == 0
  expect screen.status() == "Cut over half of the vine: 22 pieces, 6 leaves and 2 tips? (y/n)"
  _ = screen.press("y")
  expect tally(screen.plant()) == (6, 2, 2500) and buds(screen.plant()) == [6, 3]
}

test "any other key withdraws the question, and does nothing else" {
  var screen = screen_with(forked().plant())
  screen.choose(7)
  before = screen.text()
  _ = screen.press("\r")
  key = each(
    "\r",
    "\x1b",
    "n",
    "Y",
    "c",
    "b",
    "l",
    "L",
    "r",
    "u",
    " ",
    "\t",
    "\x1b[C",
    "\x01",
    "\x0c",
    "\x1b[200~y\x1b[201~",
  )
  expect screen.press(key) == before and screen.press("y") == before and screen.cuts() == 0
}

test "q quits at the question, and cuts nothing" {
  var screen = screen_with(forked().plant())
  screen.choose(7)
  _ = screen.press("\rq")
  expect screen.session.has_quit() and screen.cuts() == 0
}

test "the counts and the question are shown even while the vine can't be saved" {
  var screen = screen_with(forked().plant())
  screen.choose(7)
  screen.app.mark_save_failed()
  expect screen.status() == "Can't save. 22 pieces, 6 leaves and 2 tips would fall."
  expect screen.press("\r").contains("Can't save. Cut over half")
    and screen.status().ends_with("(y/n)")
}

test "an Enter that wakes the machine cuts nothing that has grown unseen, and the next one does" {
  // A tall stem keeps the shoot under half of the vine.
  var sketch = dying_and_growing()
  sketch.add_stem(6, geometry.up, 16)
  sketch.add_leaves([27])
  var screen = screen_with(sketch.plant())
  screen.choose(9)
  screen.pass(hour)
  _ = screen.wait(1s)
  before = screen.status()
  screen.tick += 6 * hour

  // The timers may have run on while it slept, and then they're handled before the key.
  screen.session.advance(each(0s, 6h))
  expect screen.press("\r").contains("Not cut") and screen.cuts() == 0
  fall = shears.fall(screen.plant(), screen.shears().piece else panic("nothing is chosen"))
  expect before.starts_with("4 pieces")
    and fall.pieces.size > 4
    and screen.status().contains(fall.counts())

  pieces = screen.plant().vine.nodes.size
  expect screen.press("\r").contains("{fall.counts()} fell.")
  expect screen.plant().vine.nodes.size == pieces - fall.pieces.size
}

test "marks that changed while the owner watched are cut at the first Enter" {
  var screen = screen_with(dying_and_growing().plant())
  screen.choose(10)
  screen.pass(hour)
  _ = screen.wait(time_to_see)
  expect screen.press("\r").contains("3 pieces, 1 leaf and 1 tip fell.")
}

test "Enter still cuts if catching up only moves the marks, or changes the rest of the vine" {
  var screen = screen_with(each(forked(), Sketch { ..forked(), tick: hour - 1 }).plant())
  screen.choose(15)
  before = screen.plant()
  screen.tick += 2
  expect screen.press("\r").contains("6 pieces, 2 leaves and 1 tip fell.")
  expect screen.plant().vine.nodes[14].at != before.vine.nodes[14].at
}

test "a change in the marks withdraws the question, whether y or the beat finds it" {
  // The first sags, and the second stays where it is and grows.
  var sketch = forked()
  if each(true, false) {
    for end in [20, 28] { sketch.vine.nodes[end].hold = sketch.vine.nodes[end].at }
    sketch.tick = 2 * hour
  }

  var screen = screen_with(sketch.plant())
  screen.choose(7)
  _ = screen.press("\r")
  screen.tick += 10
  if each(true, false) { _ = screen.wait(1s) }
  expect screen.press("y").contains("would fall") and screen.press("y").contains("would fall")
  expect screen.cuts() == 0
}

test "the question stands while the marks stay as they are" {
  var screen = screen_with(crossed().plant())
  screen.choose(4)
  _ = screen.press("\r")
  _ = screen.wait(1h)
  expect screen.press("y").contains("44 pieces, 0 leaves and 0 tips fell.")
}

test "nothing is cut during a replay or a long catching up" {
  var screen = older_screen()
  if each(true, false) {
    expect screen.press("rc\r").contains("Replay")
  } else {
    screen.tick += week + 1
    expect screen.wait(1s).contains("Catching up")
    expect screen.press("c\r").contains("would fall")
  }

  expect screen.cuts() == 0
}

test "a replay shows the branch until the moment of the cut, and ends at today" {
  var screen = screen_with(forked().plant())
  screen.pass(day)
  screen.choose(21)
  before = screen.plant()
  expect screen.press("\r").contains(" fell.")
  after = screen.plant()
  screen.pass(2 * day)

  var replay = screen.app.diary.replay()
  replay.play_until(day - 1)
  expect diary.after(replay.plant, :tick) == before
  replay.play_until(day)
  expect replay.plant == after
  replay.play_until(screen.tick)
  expect replay.is_over() and replay.plant == screen.plant()
}

// The cells that differ between two screens, above the status line.
fn differences(before: Text, now: Text) -> List<Cell> {
  var cells = List<Cell>()
  for row in 0..22 {
    (was, is_now) =
      (before.lines()[row].pad_end(80).char_list(), now.lines()[row].pad_end(80).char_list())
    for column in 0..80 {
      if was[column] != is_now[column] { cells.push(Cell { column, row }) }
    }
  }

  cells
}

test "on the screen, a cut changes only what was marked, and takes as much as was counted" (
  places: [u16; 4],
  backs: [Bool; 4],
) {
  set_time_limit(120s)
  var screen = older_screen()
  for round, place in places {
    before = screen.plant()
    _ = screen.press("\x1b")
    unmarked = screen.text()
    screen.go_to(before.vine.nodes[place % before.vine.nodes.size].at.cell())
    marked = screen.press(if backs[round] { "b" } else { "c" })
    promised = screen.status()
    _ = screen.press("\ry")
    now = screen.plant()
    if not promised.ends_with("would fall.") {
      expect now == before
      continue
    }

    counts = promised.words().filter_map(word => word.to_int())
    expect counts == [
      before.vine.nodes.size - now.vine.nodes.size,
      before.vine.leaf_count() - now.vine.leaf_count(),
      before.tips.count(tip => not now.tips.any(kept => kept.id == tip.id)),
    ]

    // The buds that wake have tendrils of their own.
    woken = now.tips
      .filter(tip => not before.tips.any(old_tip => old_tip.id == tip.id))
      .map(tip => now.vine.nodes[tip.node].at.cell())
    marks = differences(unmarked, marked)
    for cell in differences(unmarked, screen.press("\x1b")) {
      expect marks.has(cell)
        or woken.any(
          bud => (bud.column - cell.column).abs() <= 2 and (bud.row - cell.row).abs() <= 1
        )
    }

    screen.pass(place % day)
  }
}

test "u brings the branch back, once, and leaves the shears with nothing chosen" {
  var screen = screen_with(shelved().plant()), uncut = shelved().plant()
  screen.cut_at(15)
  cell = screen.shears().cell
  screen.app.mark_saved()
  expect screen.press("u").contains("6 pieces, 2 leaves and 1 tip came back.")
    and screen.app.needs_saving()
  expect tally(screen.plant()) == (28, 8, 10_001) and screen.tips() == [20, 28]
  expect screen.shears() == Shears { cell, piece: none }
  expect screen.press("\ru").contains("There's no cut to take back.")
  expect screen.app.diary.events == [:care(:cut(15)), :care(:take_back)]

  for _ in 0..2 { screen.pass(week) }
  live(edit uncut, 2 * week)
  expect screen.plant() == uncut
}

test "u lets go of a piece that was chosen after the cut" {
  var screen = screen_with(shelved().plant())
  screen.cut_at(15)
  screen.choose(18)
  cell = screen.shears().cell
  _ = screen.press("u\r")
  expect screen.shears() == Shears { cell, piece: none } and screen.plant() == shelved().plant()
}

test "only the last cut can be taken back" {
  var screen = screen_with(shelved().plant())
  for piece in [21, 11] { screen.cut_at(piece) }
  expect screen.plant().vine.stored == 3750
  _ = screen.press("u")
  expect tally(screen.plant()) == (20, 6, 7500) and screen.tips() == [20]
  before = screen.app.diary
  expect screen.press("u").contains("no cut to take back") and screen.app.diary == before
}

test "u only withdraws a large cut's question, and doesn't ask before it takes one back" {
  var screen = screen_with(shelved().plant())
  screen.cut_at(21)
  screen.choose(7)
  before = screen.text()
  expect screen.press("\r").lines()[23] == "y cut it  escape keep it  q quit"
  expect screen.press("u") == before and tally(screen.plant()) == (20, 6, 7500)
  _ = screen.press("\ry")
  expect tally(screen.plant()) == (6, 2, 2500)
  _ = screen.press("\x1bu")
  expect tally(screen.plant()) == (20, 6, 7500) and screen.app.mode is :watching
}

test "a pinch stands when the cut before it is taken back" {
  var screen = screen_with(shelved().plant())
  screen.cut_at(15)
  expect screen.press("\x1bp\r").contains("Pinched")
    and screen.press("u").contains("1 tip came back")
  expect tally(screen.plant()) == (28, 8, 10_001)
  expect screen.tips() == [20, 27, 24] and buds(screen.plant()) == [27, 24]
}

test "u works for an hour, and the help line has it for that long, within 80 columns" {
  var screen = screen_with(shelved().plant())
  (keys, help) = each(
    ("", "arrows move  c next  b to fork  enter cut  u undo cut  escape put away  q quit"),
    ("\x1b", "p pinch a tip  s move a stake  c cut it back  u undo cut  r replay  q quit"),
  )
  screen.cut_at(21)
  expect screen.press(keys).lines()[23] == help
  screen.pass(hour - 1)
  expect screen.text().lines()[23] == help
  if each(true, false) {
    stored = screen.plant().vine.stored
    expect screen.press("u").contains("8 pieces, 2 leaves and 1 tip came back.")
    expect screen.plant().vine.stored == stored + 2501
  } else {
    screen.pass(1)
    before = screen.app.diary
    expect screen.press("u").contains("too late") and screen.app.diary == before
  }

  expect not screen.text().contains("undo")
}

test "a u that wakes the machine goes by the time that it is now" {
  var screen = screen_with(shelved().plant())
  screen.cut_at(21)
  (slept, notice) = each((hour - 1, "came back"), (hour, "too late"), (-day, "came back"))
  screen.tick += slept
  expect screen.press("u").contains(notice)
}

test "on a vine that has never been cut, u says so, and that doesn't hide the next question" {
  var screen = screen_with(shelved().plant())
  expect screen.press("u").contains("There's no cut to take back.")
  screen.choose(7)
  held = screen.shears()
  expect screen.press("u").contains("There's no cut to take back.") and screen.shears() == held
  expect screen.press("\r").contains("(y/n)") and screen.app.diary.events.is_empty()
}

test "u does nothing during a replay, or with a tip chosen or a stake in hand" {
  stake = room.Stake { foot: Cell { column: 30, row: 10 }, height: 3 }
  var screen = screen_with(Sketch { ..shelved(), stakes: [stake] }.plant())
  screen.pass(hour)
  screen.cut_at(15)
  busy = screen.press("\x1b" + each("r", "p", "s"))
  before = screen.app.diary
  expect not busy.contains("undo") and screen.press("u") == busy and screen.app.diary == before
  expect screen.press("\x1bu").contains("came back")
}

test "u does nothing during a long catching up, and by then the cut is forgotten" {
  var screen = screen_with(shelved().plant())
  screen.cut_at(15)
  screen.tick += week + 1
  expect screen.press("u").contains("Catching up") and not screen.text().contains("undo")
  expect not screen.press("u").contains("no cut")
  expect screen.press("u").contains("There's no cut to take back.")
}

test "u says so if a shelf has come between the stump and the branch" {
  var screen = screen_with(spanning(15).plant())
  screen.cut_at(15)
  screen.pass(hour - 1)
  before = screen.app.diary
  expect screen.press("u").contains("the stump has sagged, and something is in the way.")
  expect screen.app.diary == before
}

test "a replay shows the gap for as long as it was there" {
  var screen = screen_with(shelved().plant()), seen = List<Plant>()
  screen.cut_at(21)
  for step in 0..8 {
    if step == 5 { expect screen.press("u").contains("came back") }
    seen.push(screen.plant())
    screen.pass(1)
  }

  var replay = screen.app.diary.replay()
  for plant in seen {
    replay.play_until(plant.tick)
    expect replay.plant == plant
  }
}

test "news of a kept save hides neither a notice nor the shears' counts, and no key loses it" {
  var screen = screen_with(shelved().plant())
  screen.choose(7)
  screen.app.ledger.news = ["One was kept.", "So was another."]
  expect screen.wait(1m).contains("would fall") and screen.press("\r").contains("(y/n)")
  _ = screen.press("yu\x1bu")
  expect screen.status() == "There's no cut to take back. One was kept."
  for line in ["One was kept.", "So was another."] {
    _ = screen.wait(5s)
    expect screen.status() == line
  }

  expect screen.wait(5s).contains("energy") and screen.app.ledger.news.is_empty()
}

test "a notice that's repeated has five seconds from the second key" {
  var screen = young_screen()
  _ = screen.press("u")
  _ = screen.wait(4500ms)
  _ = screen.press("u")
  expect screen.wait(4500ms).contains("There's no cut to take back.")
  expect not screen.wait(1s).contains("There's no cut")
}

// With no tip, and a stake that stands on the shelf, many keys have only a notice for an
// answer, and give it again and again.
fn cramped() -> Plant {
  stake = room.Stake { foot: Cell { column: 30, row: 10 }, height: 3 }
  Sketch { ..shelved(), tips: [], stakes: [stake] }.plant()
}

const gestures: List<Text> = ["u", "p", "sj\r", "\r", "s\r", "cLLL\r", "\x1b"]

test "whatever was showing, a key's notice stays for five seconds from that key" {
  set_time_limit(120s)
  var screen = screen_with(cramped())
  for pause in [1s, each(100ms, 4900ms)] {
    _ = screen.press(each(gestures))
    _ = screen.wait(pause)
  }

  last = each(gestures)

  // What the keys bring about is seen on a second screen, which has no notice to begin with.
  var cleared = copy screen.app
  cleared.clear_notice()
  var blank = Screen(cleared)
  _ = blank.press(last)
  notice = copy blank.app.notice
  if notice.is_empty() { return }

  _ = screen.press(last)
  expect screen.wait(4999ms).contains(notice) and not screen.wait(1ms).contains(notice)
}
