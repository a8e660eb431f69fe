// A Session runs the view with no terminal.
import ./diary { Diary }
import ./geometry
import ./helpers { Sketch, buds, forked, grown, live, shelved, spanning, tally }
import ./room
import ./ticks { week }

// The program on a screen, and the time on its clock.
type Desk { app: App, session: ui.Session, tick: Int, progress: Int = 0 }

const first_noon = 3 * day + 12 * hour

fn Desk.new(columns: Int = 80, rows: Int = 24) -> Desk {
  app = App.new(Diary.new(grown(room.study, 1, first_noon)))
  var desk = Desk { app, session: ui.Session.new((columns, rows)), tick: first_noon }
  _ = desk.screen()
  desk
}

fn Desk.screen(edit self) -> Text {
  @session
    .render((edit provider) => with ui.View = edit provider { show(edit @app, @tick, @progress) })
    .text()
}

fn Desk.press(edit self, keys: Str) -> Text {
  @session.send_keys(keys, uses_alt: false)
  @screen()
}

fn Desk.wait(edit self, time: Duration) -> Text {
  @session.advance(time)
  @screen()
}

test "the screen shows the whole room, the day and the keys" {
  var desk = Desk()
  lines = desk.screen().lines().map(line => copy line)
  expect lines[21] == "═".repeat(80)
  expect lines[22].starts_with("Day 4, ") and lines[22].contains(" afternoon · ")
  expect lines[23].contains("quit")
}

test "the wall is painted out to the room's edge" {
  var desk = Desk()
  frame = desk.session.render((edit provider) => with ui.View = edit provider {
    show(edit desk.app, desk.tick, 0)
  })

  for runs in frame.runs()[..22] {
    expect runs.sum(run => if run.style.background is :usual { 0 } else { run.text.char_count() })
      == 80
  }
}

test "tendrils circle between ticks" {
  var desk = Desk()
  while desk.app.diary.now.tips.all(tip => tip.grip is not :searching) {
    desk.tick += 1
    _ = desk.wait(1s)
  }

  before = desk.screen()
  desk.progress = 50
  expect desk.screen() != before
}

test "a long absence is made up while the screen keeps drawing" {
  var desk = Desk()
  desk.tick += 3 * week
  expect desk.wait(1s).contains("Catching up: 14 days to go")
  expect desk.wait(40ms).contains("Catching up: 7 days to go")
  expect desk.wait(40ms).contains("Day 25, ")
}

test "news of a rescue outlasts a long catching up" {
  var desk = Desk()
  desk.app = App.new(desk.app.diary, "Its spare was used.")
  desk.tick += 8 * week
  desk.app.keep_up(desk.tick)

  // On this slow machine, each week takes a second.
  while desk.screen().contains("Catching up") { _ = desk.wait(1s) }
  expect desk.screen().contains("Its spare was used.")
}

type Trouble = no_trouble | long_absence | failed_save | clock_back

test "whatever else there is to say, a notice is seen for five seconds before it goes" (
  troubles: [Trouble; 8],
) {
  app = App.new(Diary.new(grown("@:", 1, 0)), "Look!")
  var desk = Desk { app, session: ui.Session.new((80, 4)), tick: 0 }, seconds_seen = 0
  for second in 0..20 {
    desk.app.mark_saved()
    desk.tick = desk.app.diary.now.tick
    match troubles.get(second) else :no_trouble {
      :no_trouble => {}
      :long_absence => desk.tick += 2 * week + 1
      :failed_save => desk.app.mark_save_failed()
      :clock_back => desk.tick -= hour
    }

    desk.app.keep_up(desk.tick)
    if desk.screen().contains("Look!") { seconds_seen += 1 }
    _ = desk.wait(1s)
  }

  expect seconds_seen >= 5 and not desk.screen().contains("Look!")
}

test "it says so if the clock goes back" {
  var desk = Desk()
  desk.tick -= hour
  expect desk.wait(1s).contains("The clock has gone back")
}

test "a small screen shows the part with the vine" {
  var desk = Desk(30, 14)
  expect desk.screen().contains("♠") and not desk.screen().contains("┌")
}

test "the arrow keys look around a room that's too large, and stop at its edge" {
  var desk = Desk(30, 14)
  corner = desk.press("lk".repeat(20))
  expect corner.contains("┌") and corner.contains("┐") and desk.press("l") == corner
  expect desk.press("h") != corner
}

test "a screen of any size can be drawn" {
  var desk = Desk(each(0, 1, 79, 300), each(0, 1, 3, 100))
  expect desk.wait(1s).lines().size <= 100
}

test "p marks a tip, the arrows go round the tips, and Enter pinches the marked one" {
  var desk = Desk()
  count = desk.app.diary.now.tips.size
  first = desk.press("p")
  expect count >= 2 and first.contains("✂") and desk.press("\x1b[C") != first
  expect desk.press("l".repeat(count - 1)) == first

  :pinching(id) = desk.app.mode else panic("no tip is chosen")
  expect desk.press("\r").contains("Pinched") and desk.app.diary.events == [:care(:pinch(id))]
  expect desk.app.needs_saving() and desk.wait(6s).contains("Day 4")
}

test "s picks up a stake, and it can only be put down where it fits" {
  var desk = Desk()
  expect desk.press("ssj").contains("×") and desk.press("\r").contains("doesn't fit")
  expect desk.press("kkkll\r").contains("in place")
  expect desk.app.diary.now.stakes[1].foot == Cell { column: 48, row: 20 }
}

test "a stake can't be carried out of the room" {
  var desk = Desk()
  _ = desk.press("s" + "hk".repeat(30))
  expect desk.app.mode is :carrying(_, stake) and stake.foot == Cell { column: 0, row: 6 }
}

test "Esc leaves the vine as it was" {
  var desk = Desk()
  before = desk.screen()
  _ = desk.press(each("pl", "sllk", "cHbc"))
  expect desk.press("\x1b") == before and desk.app.diary.events.is_empty()
}

test "nothing is done to the vine in its past" {
  var desk = Desk()
  _ = desk.press("s")
  desk.tick += 3 * week
  expect desk.press("\r").contains("Catching up")
    and desk.app.diary.events.all(event => event is :tick)
}

test "a replay doesn't start until the vine has caught up" {
  var desk = Desk()
  desk.tick += 3 * week
  _ = desk.wait(1s)
  expect desk.press("r").contains("Catching up") and desk.app.mode is :watching
  for _ in 0..2 { _ = desk.wait(40ms) }
  expect desk.press("r").contains("Replay ┄") and desk.app.shown().tick == desk.tick - week
}

test "a replay that's asked for just as the machine wakes doesn't show a week long gone" {
  var desk = Desk()
  desk.tick += 3 * week
  expect desk.press("r").contains("Catching up") and desk.app.mode is :watching
}

test "while the clock is behind the vine, what the owner does still takes effect" {
  var desk = Desk()
  desk.tick -= hour
  _ = desk.wait(1s)
  (keys, notice) = each(("p\r", "Pinched"), ("sk\r", "in place"), ("r", "Replay"))
  expect desk.press(keys).contains(notice) and desk.app.diary.now.tick == first_noon
}

test "the stake that's put down is the one that was picked up" {
  var desk = Desk()
  (keys, index) = each(("sl\r", 0), ("ssl\r", 1), ("sssl\r", 0))
  var expected = copy desk.app.diary.now.stakes
  expected[index].foot.column += 1
  _ = desk.press(keys)
  expect desk.app.diary.now.stakes == expected
}

test "the right arrow takes the tips from left to right" {
  var desk = older_desk(), places = List<Int>()
  _ = desk.press("p")
  for _ in desk.app.diary.now.tips.map(tip => tip.id) {
    places.push(desk.app.chosen_cell()?.column else panic("no tip is chosen"))
    _ = desk.press("l")
  }

  // Going once around, there's just one step back to the left.
  steps = List.filled_by(places.size, at => places[(at + 1) % places.size] - places[at])
  expect steps.count(step => step > 0) >= 2 and steps.count(step => step < 0) == 1
}

test "whatever is pressed, the thing in hand is in the room" (choices: [u8; 30]) {
  set_time_limit(120s)
  var desk = Desk(40, 12)
  for choice in choices {
    events = desk.session.active_events()
    desk.session.send_event(events[choice % events.size])
    desk.tick += choice / 4
    _ = desk.wait(1s)
    expect desk.app.mode is :watching | :replaying(_)
      or (desk.app.chosen_cell() is some(cell) and desk.app.diary.now.vine.room.has(cell))
  }
}

// A desk whose vine has been growing for ten days.
fn older_desk() -> Desk {
  var desk = Desk()
  for _ in 0..10 {
    desk.tick += day
    _ = desk.wait(1s)
  }

  desk
}

test "r replays the week in a minute, and changes nothing" {
  var desk = older_desk()
  before = desk.app.diary
  expect desk.press("r").contains("Replay ┄") and desk.app.shown().tick == desk.tick - week
  expect desk.wait(30s).contains("Day 11, night") and desk.app.shown().tick == desk.tick - week / 2
  expect desk.wait(29s).contains("Replay ━")
  expect desk.wait(1s).contains("that's today") and desk.app.diary == before
}

test "a replay runs right up to the present before it ends" {
  var desk = older_desk()
  _ = desk.press("r")
  expect desk.wait(59_999ms).contains("Replay") and desk.app.shown().tick == desk.tick - 1
  expect desk.wait(frame_time).contains("that's today")
}

test "a younger vine has a shorter replay, at the same speed" {
  var desk = Desk()
  desk.tick += week / 2
  _ = desk.wait(1s)
  _ = desk.press("r")
  expect desk.wait(15s).contains("Replay") and desk.app.shown().tick == first_noon + week / 4
  expect desk.wait(15s).contains("that's today")
}

test "a replay can be paused or left, and the vine grows on behind it" {
  var desk = older_desk()
  _ = desk.press("r")
  _ = desk.wait(10s)
  paused = desk.press(" ")
  desk.tick += hour
  expect desk.wait(1h) == paused and desk.app.diary.now.tick == desk.tick
  _ = desk.press(" ")
  expect desk.wait(1s).contains("Replay")
  expect desk.press(each("\x1b", "r")).contains("Day 14")
}

fn desk_with(plant: Plant) -> Desk {
  var desk = Desk {
    app: App.new(Diary.new(plant)),
    session: ui.Session.new((80, 24)),
    tick: plant.tick,
  }

  _ = desk.screen()
  desk
}

fn Desk.status(edit self) -> Text { copy @screen().lines()[22] }

fn Desk.shears(self) -> Shears {
  :pruning(held) = @app.mode else panic("the shears aren't in hand")
  held
}

// Takes up the shears if need be, and walks them to a cell.
fn Desk.go_to(edit self, cell: Cell) {
  if @app.mode is :watching { _ = @press("c") }
  (columns, rows) = (cell.column - @shears().cell.column, cell.row - @shears().cell.row)
  across = (if columns < 0 { "h" } else { "l" }).repeat(columns.abs())
  _ = @press(across + (if rows < 0 { "k" } else { "j" }).repeat(rows.abs()))
}

fn Desk.choose(edit self, piece: Size) {
  @go_to(@app.diary.now.vine.nodes[piece].at.cell())
  for _ in 0..20 {
    if @shears().piece == piece { return }
    _ = @press("c")
  }

  panic("it was never offered")
}

test "c takes up the shears at the tip that p offers first, or else at the root" {
  var desk = Desk()
  _ = desk.press("p")
  offered = desk.app.chosen_cell()
  expect desk.press("\x1bc").contains("✂") and desk.app.chosen_cell() == offered

  var bare = desk_with(Sketch { ..forked(), tips: [] }.plant())
  _ = bare.press("c")
  expect bare.shears().cell == Cell { column: 2, row: 10 }
}

test "the shears move by one cell or five, past shelves but not out of the room" {
  var desk = Desk()
  desk.go_to(Cell { column: 30, row: 15 })
  (keys, column, row) = each(
    ("hk", 29, 14),
    ("lj", 31, 16),
    ("\x1b[D\x1b[A", 29, 14),
    ("\x1b[C\x1b[B", 31, 16),
    ("HK", 25, 10),
    ("LJ", 35, 20),
    ("kk", 30, 13),
    ("hHHHHHHKKKKk", 0, 0),
    ("LLLLLLLLLLlJJj", 79, 21),
  )
  _ = desk.press(keys)
  expect desk.shears().cell == Cell { column, row }
}

test "the view follows the shears" {
  var desk = Desk(30, 14)
  corner = desk.press("c" + "LK".repeat(16))
  expect corner.contains("✂") and corner.contains("┐")
}

test "what would fall is marked with glyphs of its own, and counted" {
  var desk = desk_with(forked().plant())
  desk.choose(15)
  expect desk.status() == "6 pieces, 2 leaves and 1 tip would fall."
  expect desk.screen().lines()[7..13].map(line => copy line[12..]) == [
    "         ⢀⢤",
    "         ⠁⢸•",
    "          ⢸",
    "          ⢸•",
    "⠠⠤⠤⠤⠤⠤⠤⠤⠤⠤⠼⠤⠤⠤⠤✂×××××~~",
    "   •  •  •  •  ♤  ♤",
  ]
}

test "b goes back a fork at a time, and stops at the piece that starts at the root" {
  var desk = desk_with(forked().plant())
  (start, stops) = each((15, [11, 1, 1]), (25, [21, 1, 1]), (10, [1, 1, 1]))
  desk.choose(start)
  for stop in stops {
    _ = desk.press("b")
    expect desk.shears().piece == stop
    expect desk.shears().cell == desk.app.diary.now.vine.nodes[stop].at.cell()
  }
}

test "a leaf chooses its piece, but the root's leaf chooses nothing" {
  var sketch = forked()
  sketch.add_leaves([0])
  var desk = desk_with(sketch.plant())
  desk.go_to(Cell { column: 17, row: 11 })
  expect desk.shears().piece == 15
  desk.go_to(Cell { column: 2, row: 11 })
  expect desk.status() == "There's no stem here."
}

// A stem runs to the right, and has 40 pieces from column 10 on. Another slants down across it
// there, and has 5.
fn crossed() -> Sketch {
  var sketch = Sketch()
  sketch.add_stem(0, geometry.right, 47)
  sketch.add_stem(3, geometry.up, 3)
  sketch.add_stem(50, 30 * geometry.degree, 10)
  sketch.add_leaves([1, 2])
  sketch
}

test "where stems cross, the smaller cut comes first, and c goes round them" {
  var desk = desk_with(crossed().plant())
  desk.go_to(Cell { column: 10, row: 10 })
  smaller = desk.screen()
  expect desk.status() == "5 pieces, 0 leaves and 0 tips would fall." and smaller.count("×") == 4
  expect desk.press("c").count("×") == 39 and desk.status().starts_with("40 pieces")
  expect desk.press("c") == smaller
}

test "the help line has all of the keys at 80 columns" {
  var desk = Desk()
  expect desk.screen().lines()[23]
    == "p pinch a tip  s move a stake  c cut it back  r replay the week  q quit"
  expect desk.press("c").lines()[23]
    == "arrows move  c next stem  b back to fork  enter cut  escape put away  q quit"
}

fn Desk.pass(edit self, ticks: Int) {
  @tick += ticks
  _ = @wait(1s)
}

// A bare stem, 1 to 5, which dies back by a piece an hour, and a younger shoot, 6 to 11, that's
// growing.
fn dying_and_growing() -> Sketch {
  var sketch = Sketch()
  sketch.add_stem(0, geometry.down, 5)
  sketch.add_stem(0, geometry.right, 6)
  for edit node in sketch.vine.nodes[1..=5] { node.born = -day }
  sketch.add_leaves([6, 7, 10])
  sketch.add_tip(11)
  (sketch.vine.stored, sketch.tick) = (9000, 8 * hour)
  sketch
}

test "the shears stay on their piece as another stem dies back, and the counts rise" {
  var desk = desk_with(dying_and_growing().plant())
  desk.choose(9)
  cell = desk.shears().cell
  expect desk.status() == "3 pieces, 1 leaf and 1 tip would fall."
  desk.pass(3 * hour)
  expect desk.shears().piece == 6 and desk.shears().cell == cell

  // The second tip is a bud that has woken on the shoot.
  expect buds(desk.app.diary.now).any(node => node >= 6)
  expect desk.status() == "6 pieces, 2 leaves and 2 tips would fall."
}

test "if their piece dies back, the shears are put away" {
  var desk = desk_with(dying_and_growing().plant())
  desk.choose(4)
  desk.pass(hour)
  expect desk.shears().piece == 4
  desk.pass(hour)
  expect desk.app.mode is :watching and desk.status() == "That stem has died back."
}

test "the shears go with their piece as it sags" {
  var desk = desk_with(forked().plant())
  desk.choose(20)
  desk.pass(hour)
  expect desk.shears().piece == 20 and desk.shears().cell.row > 10
  expect picture.cells_of(desk.app.diary.now.vine, 20).has(desk.shears().cell)
}

test "a stem that grows into the shears' cell isn't chosen until c is pressed" {
  var desk = desk_with(dying_and_growing().plant()), later = dying_and_growing().plant()
  live(edit later, 3 * hour)
  desk.go_to(later.vine.nodes[later.tips[0].node].at.cell())
  expect desk.status() == "There's no stem here."
  desk.pass(3 * hour)
  expect desk.status().starts_with("Nothing is chosen") and desk.press("c").contains("would fall")
}

fn Desk.cuts(self) -> Int { @app.diary.events.count(event => event is :care(:cut(_))) }

test "Enter cuts what's marked, says what fell, and then has nothing to cut" {
  var desk = desk_with(forked().plant())
  desk.choose(15)
  desk.app.mark_saved()
  cell = desk.shears().cell
  cut = desk.press("\r")
  expect desk.status() == "6 pieces, 2 leaves and 1 tip fell. Press u to take that back."
  expect desk.app.needs_saving()
  expect tally(desk.app.diary.now) == (22, 6, 7500) and buds(desk.app.diary.now) == [14, 11]
  expect desk.shears() == Shears { cell, piece: none } and not cut.contains("×")
  expect desk.press("\r\r") == cut and desk.cuts() == 1
}

test "after a cut where stems cross, the other isn't chosen until the shears move or c is pressed" {
  var desk = desk_with(crossed().plant())
  desk.go_to(Cell { column: 10, row: 10 })
  _ = desk.press("\r\rb\r")
  expect desk.cuts() == 1 and desk.status().starts_with("Nothing is chosen")
  expect desk.press(each("c", "jk")).contains("40 pieces")
}

test "a cut of just half doesn't ask" {
  var desk = desk_with(forked().plant())
  desk.choose(25)
  expect desk.press("b\r").contains("8 pieces, 2 leaves and 1 tip fell.")
  expect tally(desk.app.diary.now) == (20, 6, 7500) and buds(desk.app.diary.now).is_empty()
  desk.choose(11)
  expect desk.press("\r").contains("10 pieces, 3 leaves and 1 tip fell.")
  expect tally(desk.app.diary.now) == (10, 3, 3750) and buds(desk.app.diary.now) == [10, 7]
}

test "a cut that would leave under two leaves is refused, and so is one where there's no stem" {
  var desk = desk_with(forked().plant())
  if each(1, 6, none) is some(piece) {
    desk.choose(piece)
    expect desk.status().ends_with(": too few leaves would be left.")
  } else {
    desk.go_to(Cell { column: 40, row: 3 })
    expect desk.status() == "There's no stem here."
  }

  before = desk.screen()
  expect desk.press("\r") == before and desk.press("y") == before and desk.cuts() == 0
}

test "a cut of over half asks first, and y goes ahead" {
  var desk = desk_with(forked().plant())
  desk.choose(7)
  expect desk.press("y").contains("22 pieces, 6 leaves and 2 tips would fall.")
  expect desk.press("\r").lines()[23] == "y cut it  escape keep it  q quit" and desk.cuts() == 0
  expect desk.status() == "Cut over half of the vine: 22 pieces, 6 leaves and 2 tips? (y/n)"
  _ = desk.press("y")
  expect tally(desk.app.diary.now) == (6, 2, 2500) and buds(desk.app.diary.now) == [6, 3]
}

test "any other key withdraws the question, and does nothing else" {
  var desk = desk_with(forked().plant())
  desk.choose(7)
  before = desk.screen()
  _ = desk.press("\r")
  key = each(
    "\r",
    "\x1b",
    "n",
    "Y",
    "c",
    "b",
    "l",
    "L",
    "r",
    "u",
    " ",
    "\t",
    "\x1b[C",
    "\x01",
    "\x0c",
    "\x1b[200~y\x1b[201~",
  )
  expect desk.press(key) == before and desk.press("y") == before and desk.cuts() == 0
}

test "q quits at the question, and cuts nothing" {
  var desk = desk_with(forked().plant())
  desk.choose(7)
  _ = desk.press("\rq")
  expect desk.session.has_quit() and desk.cuts() == 0
}

test "the counts and the question are shown even while the vine can't be saved" {
  var desk = desk_with(forked().plant())
  desk.choose(7)
  desk.app.mark_save_failed()
  expect desk.status() == "Can't save. 22 pieces, 6 leaves and 2 tips would fall."
  expect desk.press("\r").contains("Can't save. Cut over half") and desk.status().ends_with("(y/n)")
}

test "an Enter that wakes the machine cuts nothing that has grown unseen, and the next one does" {
  // A tall stem keeps the shoot under half of the vine.
  var sketch = dying_and_growing()
  sketch.add_stem(6, geometry.up, 16)
  sketch.add_leaves([27])
  var desk = desk_with(sketch.plant())
  desk.choose(9)
  desk.pass(hour)
  _ = desk.wait(1s)
  before = desk.status()
  desk.tick += 6 * hour

  // The timers may have run on while it slept, and then they're handled before the key.
  desk.session.advance(each(0s, 6h))
  expect desk.press("\r").contains("Not cut") and desk.cuts() == 0
  fall = shears.fall(desk.app.diary.now, desk.shears().piece else panic("nothing is chosen"))
  expect before.starts_with("4 pieces")
    and fall.pieces.size > 4
    and desk.status().contains(fall.counts())

  pieces = desk.app.diary.now.vine.nodes.size
  expect desk.press("\r").contains("{fall.counts()} fell.")
  expect desk.app.diary.now.vine.nodes.size == pieces - fall.pieces.size
}

test "marks that changed while the owner watched are cut at the first Enter" {
  var desk = desk_with(dying_and_growing().plant())
  desk.choose(10)
  desk.pass(hour)
  _ = desk.wait(time_to_see)
  expect desk.press("\r").contains("3 pieces, 1 leaf and 1 tip fell.")
}

test "Enter still cuts if catching up only moves the marks, or changes the rest of the vine" {
  var desk = desk_with(each(forked(), Sketch { ..forked(), tick: hour - 1 }).plant())
  desk.choose(15)
  before = desk.app.diary.now
  desk.tick += 2
  expect desk.press("\r").contains("6 pieces, 2 leaves and 1 tip fell.")
  expect desk.app.diary.now.vine.nodes[14].at != before.vine.nodes[14].at
}

test "a change in the marks withdraws the question, whether y or the beat finds it" {
  // The first sags, and the second stays where it is and grows.
  var sketch = forked()
  if each(true, false) {
    for end in [20, 28] { sketch.vine.nodes[end].hold = sketch.vine.nodes[end].at }
    sketch.tick = 2 * hour
  }

  var desk = desk_with(sketch.plant())
  desk.choose(7)
  _ = desk.press("\r")
  desk.tick += 10
  if each(true, false) { _ = desk.wait(1s) }
  expect desk.press("y").contains("would fall") and desk.press("y").contains("would fall")
  expect desk.cuts() == 0
}

test "the question stands while the marks stay as they are" {
  var desk = desk_with(crossed().plant())
  desk.choose(4)
  _ = desk.press("\r")
  _ = desk.wait(1h)
  expect desk.press("y").contains("44 pieces, 0 leaves and 0 tips fell.")
}

test "nothing is cut during a replay or a long catching up" {
  var desk = older_desk()
  if each(true, false) {
    expect desk.press("rc\r").contains("Replay")
  } else {
    desk.tick += week + 1
    expect desk.wait(1s).contains("Catching up")
    expect desk.press("c\r").contains("would fall")
  }

  expect desk.cuts() == 0
}

test "a replay shows the branch until the moment of the cut, and ends at today" {
  var desk = desk_with(forked().plant())
  desk.pass(day)
  desk.choose(21)
  before = desk.app.diary.now
  expect desk.press("\r").contains(" fell.")
  after = desk.app.diary.now
  desk.pass(2 * day)

  var replay = desk.app.diary.replay()
  replay.play_until(day - 1)
  expect diary.after(replay.plant, :tick) == before
  replay.play_until(day)
  expect replay.plant == after
  replay.play_until(desk.tick)
  expect replay.is_over() and replay.plant == desk.app.diary.now
}

// The cells that differ between two screens, above the status line.
fn differences(before: Text, now: Text) -> List<Cell> {
  var cells = List<Cell>()
  for row in 0..22 {
    (was, is_now) =
      (before.lines()[row].pad_end(80).char_list(), now.lines()[row].pad_end(80).char_list())
    for column in 0..80 {
      if was[column] != is_now[column] { cells.push(Cell { column, row }) }
    }
  }

  cells
}

test "on the screen, a cut changes only what was marked, and takes as much as was counted" (
  places: [u16; 4],
  backs: [Bool; 4],
) {
  set_time_limit(120s)
  var desk = older_desk()
  for round, place in places {
    before = desk.app.diary.now
    _ = desk.press("\x1b")
    unmarked = desk.screen()
    desk.go_to(before.vine.nodes[place % before.vine.nodes.size].at.cell())
    marked = desk.press(if backs[round] { "b" } else { "c" })
    promised = desk.status()
    _ = desk.press("\ry")
    now = desk.app.diary.now
    if not promised.ends_with("would fall.") {
      expect now == before
      continue
    }

    counts = promised.words().filter_map(word => word.to_int())
    expect counts == [
      before.vine.nodes.size - now.vine.nodes.size,
      before.vine.leaf_count() - now.vine.leaf_count(),
      before.tips.count(tip => not now.tips.any(kept => kept.id == tip.id)),
    ]

    // The buds that wake have tendrils of their own.
    woken = now.tips
      .filter(tip => not before.tips.any(old_tip => old_tip.id == tip.id))
      .map(tip => now.vine.nodes[tip.node].at.cell())
    marks = differences(unmarked, marked)
    for cell in differences(unmarked, desk.press("\x1b")) {
      expect marks.has(cell)
        or woken.any(
          bud => (bud.column - cell.column).abs() <= 2 and (bud.row - cell.row).abs() <= 1
        )
    }

    desk.pass(place % day)
  }
}

fn Desk.cut_at(edit self, piece: Size) {
  @choose(piece)
  expect @press("\r").contains(" fell.")
}

fn Desk.tips(self) -> List<Size> { @app.diary.now.tips.map(tip => tip.node) }

test "u brings the branch back, once, and leaves the shears with nothing chosen" {
  var desk = desk_with(shelved().plant()), uncut = shelved().plant()
  desk.cut_at(15)
  cell = desk.shears().cell
  desk.app.mark_saved()
  expect desk.press("u").contains("6 pieces, 2 leaves and 1 tip came back.")
    and desk.app.needs_saving()
  expect tally(desk.app.diary.now) == (28, 8, 10_001) and desk.tips() == [20, 28]
  expect desk.shears() == Shears { cell, piece: none }
  expect desk.press("\ru").contains("There's no cut to take back.")
  expect desk.app.diary.events == [:care(:cut(15)), :care(:take_back)]

  for _ in 0..2 { desk.pass(week) }
  live(edit uncut, 2 * week)
  expect desk.app.diary.now == uncut
}

test "u lets go of a piece that was chosen after the cut" {
  var desk = desk_with(shelved().plant())
  desk.cut_at(15)
  desk.choose(18)
  cell = desk.shears().cell
  _ = desk.press("u\r")
  expect desk.shears() == Shears { cell, piece: none } and desk.app.diary.now == shelved().plant()
}

test "only the last cut can be taken back" {
  var desk = desk_with(shelved().plant())
  for piece in [21, 11] { desk.cut_at(piece) }
  expect desk.app.diary.now.vine.stored == 3750
  _ = desk.press("u")
  expect tally(desk.app.diary.now) == (20, 6, 7500) and desk.tips() == [20]
  before = desk.app.diary
  expect desk.press("u").contains("no cut to take back") and desk.app.diary == before
}

test "u only withdraws a large cut's question, and doesn't ask before it takes one back" {
  var desk = desk_with(shelved().plant())
  desk.cut_at(21)
  desk.choose(7)
  before = desk.screen()
  expect desk.press("\r").lines()[23] == "y cut it  escape keep it  q quit"
  expect desk.press("u") == before and tally(desk.app.diary.now) == (20, 6, 7500)
  _ = desk.press("\ry")
  expect tally(desk.app.diary.now) == (6, 2, 2500)
  _ = desk.press("\x1bu")
  expect tally(desk.app.diary.now) == (20, 6, 7500) and desk.app.mode is :watching
}

test "a pinch stands when the cut before it is taken back" {
  var desk = desk_with(shelved().plant())
  desk.cut_at(15)
  expect desk.press("\x1bp\r").contains("Pinched") and desk.press("u").contains("1 tip came back")
  expect tally(desk.app.diary.now) == (28, 8, 10_001)
  expect desk.tips() == [20, 27, 24] and buds(desk.app.diary.now) == [27, 24]
}

test "u works for an hour, and the help line has it for that long, within 80 columns" {
  var desk = desk_with(shelved().plant())
  (keys, help) = each(
    ("", "arrows move  c next  b to fork  enter cut  u undo cut  escape put away  q quit"),
    ("\x1b", "p pinch a tip  s move a stake  c cut it back  u undo cut  r replay  q quit"),
  )
  desk.cut_at(21)
  expect desk.press(keys).lines()[23] == help
  desk.pass(hour - 1)
  expect desk.screen().lines()[23] == help
  if each(true, false) {
    stored = desk.app.diary.now.vine.stored
    expect desk.press("u").contains("8 pieces, 2 leaves and 1 tip came back.")
    expect desk.app.diary.now.vine.stored == stored + 2501
  } else {
    desk.pass(1)
    before = desk.app.diary
    expect desk.press("u").contains("too late") and desk.app.diary == before
  }

  expect not desk.screen().contains("undo")
}

test "a u that wakes the machine goes by the time that it is now" {
  var desk = desk_with(shelved().plant())
  desk.cut_at(21)
  (slept, notice) = each((hour - 1, "came back"), (hour, "too late"), (-day, "came back"))
  desk.tick += slept
  expect desk.press("u").contains(notice)
}

test "on a vine that has never been cut, u says so, and that doesn't hide the next question" {
  var desk = desk_with(shelved().plant())
  expect desk.press("u").contains("There's no cut to take back.")
  desk.choose(7)
  held = desk.shears()
  expect desk.press("u").contains("There's no cut to take back.") and desk.shears() == held
  expect desk.press("\r").contains("(y/n)") and desk.app.diary.events.is_empty()
}

test "u does nothing during a replay, or with a tip chosen or a stake in hand" {
  stake = room.Stake { foot: Cell { column: 30, row: 10 }, height: 3 }
  var desk = desk_with(Sketch { ..shelved(), stakes: [stake] }.plant())
  desk.pass(hour)
  desk.cut_at(15)
  busy = desk.press("\x1b" + each("r", "p", "s"))
  before = desk.app.diary
  expect not busy.contains("undo") and desk.press("u") == busy and desk.app.diary == before
  expect desk.press("\x1bu").contains("came back")
}

test "u does nothing during a long catching up, and by then the cut is forgotten" {
  var desk = desk_with(shelved().plant())
  desk.cut_at(15)
  desk.tick += week + 1
  expect desk.press("u").contains("Catching up") and not desk.screen().contains("undo")
  expect not desk.press("u").contains("no cut")
  expect desk.press("u").contains("There's no cut to take back.")
}

test "u says so if a shelf has come between the stump and the branch" {
  var desk = desk_with(spanning(15).plant())
  desk.cut_at(15)
  desk.pass(hour - 1)
  before = desk.app.diary
  expect desk.press("u").contains("the stump has sagged, and something is in the way.")
  expect desk.app.diary == before
}

test "a replay shows the gap for as long as it was there" {
  var desk = desk_with(shelved().plant()), seen = List<Plant>()
  desk.cut_at(21)
  for step in 0..8 {
    if step == 5 { expect desk.press("u").contains("came back") }
    seen.push(desk.app.diary.now)
    desk.pass(1)
  }

  var replay = desk.app.diary.replay()
  for plant in seen {
    replay.play_until(plant.tick)
    expect replay.plant == plant
  }
}

test "news of a kept save hides neither a notice nor the shears' counts, and no key loses it" {
  var desk = desk_with(shelved().plant())
  desk.choose(7)
  desk.app.ledger.news = ["One was kept.", "So was another."]
  expect desk.wait(1m).contains("would fall") and desk.press("\r").contains("(y/n)")
  _ = desk.press("yu\x1bu")
  expect desk.status() == "There's no cut to take back. One was kept."
  for line in ["One was kept.", "So was another."] {
    _ = desk.wait(5s)
    expect desk.status() == line
  }

  expect desk.wait(5s).contains("energy") and desk.app.ledger.news.is_empty()
}

test "a notice that's repeated has five seconds from the second key" {
  var desk = Desk()
  _ = desk.press("u")
  _ = desk.wait(4500ms)
  _ = desk.press("u")
  expect desk.wait(4500ms).contains("There's no cut to take back.")
  expect not desk.wait(1s).contains("There's no cut")
}

// With no tip, and a stake that stands on the shelf, many keys have only a notice for an
// answer, and give it again and again.
fn cramped() -> Plant {
  stake = room.Stake { foot: Cell { column: 30, row: 10 }, height: 3 }
  Sketch { ..shelved(), tips: [], stakes: [stake] }.plant()
}

const gestures: List<Text> = ["u", "p", "sj\r", "\r", "s\r", "cLLL\r", "\x1b"]

test "whatever was showing, a key's notice stays for five seconds from that key" {
  set_time_limit(120s)
  var desk = desk_with(cramped())
  for pause in [1s, each(100ms, 4900ms)] {
    _ = desk.press(each(gestures))
    _ = desk.wait(pause)
  }

  last = each(gestures)

  // What the keys bring about is seen on a second desk, which has no notice to begin with.
  var blank = Desk { app: copy desk.app, session: ui.Session.new((80, 24)), tick: desk.tick }
  blank.app.clear_notice()
  _ = blank.screen()
  _ = blank.press(last)
  notice = copy blank.app.notice
  if notice.is_empty() { return }

  _ = desk.press(last)
  expect desk.wait(4999ms).contains(notice) and not desk.wait(1ms).contains(notice)
}
