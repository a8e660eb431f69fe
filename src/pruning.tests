// Choosing a piece with the shears, and cutting it.
import ./fake_screen { older_screen, screen_with, young_screen }
import ./geometry { Cell }
import ./helpers { Sketch, buds, forked, live, tally }
import ./picture
import ./shears { Shears }
import ./ticks { day, hour, week }

// A stem runs to the right, and has 40 pieces from column 10 on. Another slants down across it
// there, and has 5.
fn crossed() -> Sketch {
  var sketch = Sketch()
  sketch.add_stem(0, geometry.right, 47)
  sketch.add_stem(3, geometry.up, 3)
  sketch.add_stem(50, 30 * geometry.degree, 10)
  sketch.add_leaves([1, 2])
  sketch
}

// A bare stem, 1 to 5, which dies back by a piece an hour, and a younger shoot, 6 to 11, that's
// growing.
fn dying_and_growing() -> Sketch {
  var sketch = Sketch()
  sketch.add_stem(0, geometry.down, 5)
  sketch.add_stem(0, geometry.right, 6)
  for edit node in sketch.vine.nodes[1..=5] { node.born = -day }
  sketch.add_leaves([6, 7, 10])
  sketch.add_tip(11)
  (sketch.vine.stored, sketch.tick) = (9000, 8 * hour)
  sketch
}

// The cells that differ between two screens, above the status line.
fn differences(before: Text, now: Text) -> List<Cell> {
  var cells = List<Cell>()
  for row in 0..22 {
    (was, is_now) =
      (before.lines()[row].pad_end(80).char_list(), now.lines()[row].pad_end(80).char_list())
    for column in 0..80 {
      if was[column] != is_now[column] { cells.push(Cell { column, row }) }
    }
  }

  cells
}

test "c takes up the shears at the tip that p offers first, or else at the root" {
  var screen = young_screen()
  _ = screen.press("p")
  offered = screen.app.chosen_cell()
  expect screen.press("\x1bc").contains("✂") and screen.app.chosen_cell() == offered

  var bare = screen_with(Sketch { ..forked(), tips: [] }.plant())
  _ = bare.press("c")
  expect bare.shears().cell == Cell { column: 2, row: 10 }
}

test "the shears move by one cell or five, past shelves but not out of the room" {
  var screen = young_screen()
  screen.go_to(Cell { column: 30, row: 15 })
  (keys, column, row) = each(
    ("hk", 29, 14),
    ("lj", 31, 16),
    ("\x1b[D\x1b[A", 29, 14),
    ("\x1b[C\x1b[B", 31, 16),
    ("HK", 25, 10),
    ("LJ", 35, 20),
    ("kk", 30, 13),
    ("hHHHHHHKKKKk", 0, 0),
    ("LLLLLLLLLLlJJj", 79, 21),
  )
  _ = screen.press(keys)
  expect screen.shears().cell == Cell { column, row }
}

test "the view follows the shears" {
  var screen = young_screen(30, 14)
  corner = screen.press("c" + "LK".repeat(16))
  expect corner.contains("✂") and corner.contains("┐")
}

test "what would fall is marked with glyphs of its own, and counted" {
  var screen = screen_with(forked().plant())
  screen.choose(15)
  expect screen.status() == "6 pieces, 2 leaves and 1 tip would fall."
  expect screen.text().lines()[7..13].map(line => copy line[12..]) == [
    "         ⢀⢤",
    "         ⠁⢸•",
    "          ⢸",
    "          ⢸•",
    "⠠⠤⠤⠤⠤⠤⠤⠤⠤⠤⠼⠤⠤⠤⠤✂×××××~~",
    "   •  •  •  •  ♤  ♤",
  ]
}

test "b goes back a fork at a time, and stops at the piece that starts at the root" {
  var screen = screen_with(forked().plant())
  (start, stops) = each((15, [11, 1, 1]), (25, [21, 1, 1]), (10, [1, 1, 1]))
  screen.choose(start)
  for stop in stops {
    _ = screen.press("b")
    expect screen.shears().piece == stop
    expect screen.shears().cell == screen.plant().vine.nodes[stop].at.cell()
  }
}

test "a leaf chooses its piece, but the root's leaf chooses nothing" {
  var sketch = forked()
  sketch.add_leaves([0])
  var screen = screen_with(sketch.plant())
  screen.go_to(Cell { column: 17, row: 11 })
  expect screen.shears().piece == 15
  screen.go_to(Cell { column: 2, row: 11 })
  expect screen.status() == "There's no stem here."
}

test "where stems cross, the smaller cut comes first, and c goes round them" {
  var screen = screen_with(crossed().plant())
  screen.go_to(Cell { column: 10, row: 10 })
  smaller = screen.text()
  expect screen.status() == "5 pieces, 0 leaves and 0 tips would fall." and smaller.count("×") == 4
  expect screen.press("c").count("×") == 39 and screen.status().starts_with("40 pieces")
  expect screen.press("c") == smaller
}

test "the shears stay on their piece as another stem dies back, and the counts rise" {
  var screen = screen_with(dying_and_growing().plant())
  screen.choose(9)
  cell = screen.shears().cell
  expect screen.status() == "3 pieces, 1 leaf and 1 tip would fall."
  screen.pass(3 * hour)
  expect screen.shears().piece == 6 and screen.shears().cell == cell

  // The second tip is a bud that has woken on the shoot.
  expect buds(screen.plant()).any(node => node >= 6)
  expect screen.status() == "6 pieces, 2 leaves and 2 tips would fall."
}

test "if their piece dies back, the shears are put away" {
  var screen = screen_with(dying_and_growing().plant())
  screen.choose(4)
  screen.pass(hour)
  expect screen.shears().piece == 4
  screen.pass(hour)
  expect screen.app.mode is :watching and screen.status() == "That stem has died back."
}

test "the shears go with their piece as it sags" {
  var screen = screen_with(forked().plant())
  screen.choose(20)
  screen.pass(hour)
  expect screen.shears().piece == 20 and screen.shears().cell.row > 10
  expect picture.cells_of(screen.plant().vine, 20).has(screen.shears().cell)
}

test "a stem that grows into the shears' cell isn't chosen until c is pressed" {
  var screen = screen_with(dying_and_growing().plant()), later = dying_and_growing().plant()
  live(edit later, 3 * hour)
  screen.go_to(later.vine.nodes[later.tips[0].node].at.cell())
  expect screen.status() == "There's no stem here."
  screen.pass(3 * hour)
  expect screen.status().starts_with("Nothing is chosen")
    and screen.press("c").contains("would fall")
}

test "Enter cuts what's marked, says what fell, and then has nothing to cut" {
  var screen = screen_with(forked().plant())
  screen.choose(15)
  screen.app.mark_saved()
  cell = screen.shears().cell
  cut = screen.press("\r")
  expect screen.status() == "6 pieces, 2 leaves and 1 tip fell. Press u to take that back."
  expect screen.app.needs_saving()
  expect tally(screen.plant()) == (22, 6, 7500) and buds(screen.plant()) == [14, 11]
  expect screen.shears() == Shears { cell, piece: none } and not cut.contains("×")
  expect screen.press("\r\r") == cut and screen.cuts() == 1
}

test "after a cut where stems cross, the other isn't chosen until the shears move or c is pressed" {
  var screen = screen_with(crossed().plant())
  screen.go_to(Cell { column: 10, row: 10 })
  _ = screen.press("\r\rb\r")
  expect screen.cuts() == 1 and screen.status().starts_with("Nothing is chosen")
  expect screen.press(each("c", "jk")).contains("40 pieces")
}

test "a cut of just half doesn't ask" {
  var screen = screen_with(forked().plant())
  screen.choose(25)
  expect screen.press("b\r").contains("8 pieces, 2 leaves and 1 tip fell.")
  expect tally(screen.plant()) == (20, 6, 7500) and buds(screen.plant()).is_empty()
  screen.choose(11)
  expect screen.press("\r").contains("10 pieces, 3 leaves and 1 tip fell.")
  expect tally(screen.plant()) == (10, 3, 3750) and buds(screen.plant()) == [10, 7]
}

test "a cut that would leave under two leaves is refused, and so is one where there's no stem" {
  var screen = screen_with(forked().plant())
  if each(1, 6, none) is some(piece) {
    screen.choose(piece)
    expect screen.status().ends_with(": too few leaves would be left.")
  } else {
    screen.go_to(Cell { column: 40, row: 3 })
    expect screen.status() == "There's no stem here."
  }

  before = screen.text()
  expect screen.press("\r") == before and screen.press("y") == before and screen.cuts() == 0
}

test "a cut of over half asks first, and y goes ahead" {
  var screen = screen_with(forked().plant())
  screen.choose(7)
  expect screen.press("y").contains("22 pieces, 6 leaves and 2 tips would fall.")
  expect screen.press("\r").lines()[23] == "y cut it  escape keep it  q quit" and screen.cuts() == 0
  expect screen.status() == "Cut over half of the vine: 22 pieces, 6 leaves and 2 tips? (y/n)"
  _ = screen.press("y")
  expect tally(screen.plant()) == (6, 2, 2500) and buds(screen.plant()) == [6, 3]
}

test "any other key withdraws the question, and does nothing else" {
  var screen = screen_with(forked().plant())
  screen.choose(7)
  before = screen.text()
  _ = screen.press("\r")
  key = each(
    "\r",
    "\x1b",
    "n",
    "Y",
    "c",
    "b",
    "l",
    "L",
    "r",
    "u",
    " ",
    "\t",
    "\x1b[C",
    "\x01",
    "\x0c",
    "\x1b[200~y\x1b[201~",
  )
  expect screen.press(key) == before and screen.press("y") == before and screen.cuts() == 0
}

test "q quits at the question, and cuts nothing" {
  var screen = screen_with(forked().plant())
  screen.choose(7)
  _ = screen.press("\rq")
  expect screen.session.has_quit() and screen.cuts() == 0
}

test "the counts and the question are shown even while the vine can't be saved" {
  var screen = screen_with(forked().plant())
  screen.choose(7)
  screen.app.mark_save_failed()
  expect screen.status() == "Can't save. 22 pieces, 6 leaves and 2 tips would fall."
  expect screen.press("\r").contains("Can't save. Cut over half")
    and screen.status().ends_with("(y/n)")
}

test "an Enter that wakes the machine cuts nothing that has grown unseen, and the next one does" {
  // A tall stem keeps the shoot under half of the vine.
  var sketch = dying_and_growing()
  sketch.add_stem(6, geometry.up, 16)
  sketch.add_leaves([27])
  var screen = screen_with(sketch.plant())
  screen.choose(9)
  screen.pass(hour)
  _ = screen.wait(1s)
  before = screen.status()
  screen.tick += 6 * hour

  // The timers may have run on while it slept, and then they're handled before the key.
  screen.session.advance(each(0s, 6h))
  expect screen.press("\r").contains("Not cut") and screen.cuts() == 0
  fall = shears.fall(screen.plant(), screen.shears().piece else panic("nothing is chosen"))
  expect before.starts_with("4 pieces")
    and fall.pieces.size > 4
    and screen.status().contains(fall.counts())

  pieces = screen.plant().vine.nodes.size
  expect screen.press("\r").contains("{fall.counts()} fell.")
  expect screen.plant().vine.nodes.size == pieces - fall.pieces.size
}

test "marks that changed while the owner watched are cut at the first Enter" {
  var screen = screen_with(dying_and_growing().plant())
  screen.choose(10)
  screen.pass(hour)
  _ = screen.wait(200ms)
  expect screen.press("\r").contains("3 pieces, 1 leaf and 1 tip fell.")
}

test "Enter still cuts if catching up only moves the marks, or changes the rest of the vine" {
  var screen = screen_with(each(forked(), Sketch { ..forked(), tick: hour - 1 }).plant())
  screen.choose(15)
  before = screen.plant()
  screen.tick += 2
  expect screen.press("\r").contains("6 pieces, 2 leaves and 1 tip fell.")
  expect screen.plant().vine.nodes[14].at != before.vine.nodes[14].at
}

test "a change in the marks withdraws the question, whether y or the beat finds it" {
  // The first sags, and the second stays where it is and grows.
  var sketch = forked()
  if each(true, false) {
    for end in [20, 28] { sketch.vine.nodes[end].hold = sketch.vine.nodes[end].at }
    sketch.tick = 2 * hour
  }

  var screen = screen_with(sketch.plant())
  screen.choose(7)
  _ = screen.press("\r")
  screen.tick += 10
  if each(true, false) { _ = screen.wait(1s) }
  expect screen.press("y").contains("would fall") and screen.press("y").contains("would fall")
  expect screen.cuts() == 0
}

test "the question stands while the marks stay as they are" {
  var screen = screen_with(crossed().plant())
  screen.choose(4)
  _ = screen.press("\r")
  _ = screen.wait(1h)
  expect screen.press("y").contains("44 pieces, 0 leaves and 0 tips fell.")
}

test "nothing is cut during a replay or a long catching up" {
  var screen = older_screen()
  if each(true, false) {
    expect screen.press("rc\r").contains("Replay")
  } else {
    screen.tick += week + 1
    expect screen.wait(1s).contains("Catching up")
    expect screen.press("c\r").contains("would fall")
  }

  expect screen.cuts() == 0
}

test "on the screen, a cut changes only what was marked, and takes as much as was counted" (
  places: [u16; 4],
  backs: [Bool; 4],
) {
  set_time_limit(120s)
  var screen = older_screen()
  for round, place in places {
    before = screen.plant()
    _ = screen.press("\x1b")
    unmarked = screen.text()
    screen.go_to(before.vine.nodes[place % before.vine.nodes.size].at.cell())
    marked = screen.press(if backs[round] { "b" } else { "c" })
    promised = screen.status()
    _ = screen.press("\ry")
    now = screen.plant()
    if not promised.ends_with("would fall.") {
      expect now == before
      continue
    }

    counts = promised.words().filter_map(word => word.to_int())
    expect counts == [
      before.vine.nodes.size - now.vine.nodes.size,
      before.vine.leaf_count() - now.vine.leaf_count(),
      before.tips.count(tip => not now.tips.any(kept => kept.id == tip.id)),
    ]

    // The buds that wake have tendrils of their own.
    woken = now.tips
      .filter(tip => not before.tips.any(old_tip => old_tip.id == tip.id))
      .map(tip => now.vine.nodes[tip.node].at.cell())
    marks = differences(unmarked, marked)
    for cell in differences(unmarked, screen.press("\x1b")) {
      expect marks.has(cell)
        or woken.any(
          bud => (bud.column - cell.column).abs() <= 2 and (bud.row - cell.row).abs() <= 1
        )
    }

    screen.pass(place % day)
  }
}
