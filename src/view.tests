// The screen as a whole, and what holds whichever key is pressed.
import ./fake_screen { first_noon, young_screen }
import ./ticks { week }

test "the screen shows the whole room, the day and the keys" {
  var screen = young_screen()
  lines = screen.text().lines().map(line => copy line)
  expect lines[21] == "═".repeat(80)
  expect lines[22].starts_with("Day 4, ") and lines[22].contains(" afternoon · ")
  expect lines[23].contains("quit")
}

test "the help line has all of the keys at 80 columns" {
  var screen = young_screen()
  expect screen.text().lines()[23]
    == "p pinch a tip  s move a stake  c cut it back  r replay the week  q quit"
  expect screen.press("c").lines()[23]
    == "arrows move  c next stem  b back to fork  enter cut  escape put away  q quit"
}

test "the wall is painted out to the room's edge" {
  var screen = young_screen()
  frame = screen.frame()
  for runs in frame.runs()[..22] {
    expect runs.sum(run => if run.style.background is :usual { 0 } else { run.text.char_count() })
      == 80
  }
}

test "tendrils circle between ticks" {
  var screen = young_screen()
  while screen.plant().tips.all(tip => tip.grip is not :searching) {
    screen.tick += 1
    _ = screen.wait(1s)
  }

  before = screen.text()
  screen.progress = 50
  expect screen.text() != before
}

test "a small screen shows the part with the vine" {
  var screen = young_screen(30, 14)
  expect screen.text().contains("♠") and not screen.text().contains("┌")
}

test "the arrow keys look around a room that's too large, and stop at its edge" {
  var screen = young_screen(30, 14)
  corner = screen.press("lk".repeat(20))
  expect corner.contains("┌") and corner.contains("┐") and screen.press("l") == corner
  expect screen.press("h") != corner
}

test "a screen of any size can be drawn" {
  var screen = young_screen(each(0, 1, 79, 300), each(0, 1, 3, 100))
  expect screen.wait(1s).lines().size <= 100
}

test "a long absence is made up while the screen keeps drawing" {
  var screen = young_screen()
  screen.tick += 3 * week
  expect screen.wait(1s).contains("Catching up: 14 days to go")
  expect screen.wait(40ms).contains("Catching up: 7 days to go")
  expect screen.wait(40ms).contains("Day 25, ")
}

test "nothing is done to the vine in its past" {
  var screen = young_screen()
  _ = screen.press("s")
  screen.tick += 3 * week
  expect screen.press("\r").contains("Catching up")
    and screen.app.pot.diary.events.all(event => event is :tick)
}

test "the key that ends a long catching up can pinch or move a stake, but not cut or take back" {
  var screen = young_screen()
  screen.pass(week + 1)
  (choice, key, care) = each(("p", "\r", 1), ("s", "\r", 1), ("c", "\r", 0), ("", "u", 0))
  expect screen.press(choice).contains("Catching up")
  _ = screen.press(key)
  expect screen.plant().tick == screen.tick and not screen.status().contains("no cut")
  expect screen.app.pot.diary.events.count(event => event is :care(_)) == care
}

test "it says so if the clock goes back" {
  var screen = young_screen()
  screen.tick -= hour
  expect screen.wait(1s).contains("The clock has gone back")
}

test "while the clock is behind the vine, what the owner does still takes effect" {
  var screen = young_screen()
  screen.tick -= hour
  _ = screen.wait(1s)
  (keys, notice) = each(("p\r", "Pinched"), ("sk\r", "in place"), ("r", "Replay"))
  expect screen.press(keys).contains(notice) and screen.plant().tick == first_noon
}

test "Esc leaves the vine as it was" {
  var screen = young_screen()
  before = screen.text()
  _ = screen.press(each("pl", "sllk", "cHbc"))
  expect screen.press("\x1b") == before and screen.app.pot.diary.events.is_empty()
}

test "whatever is pressed, the thing in hand is in the room" (choices: [u8; 30]) {
  set_time_limit(120s)
  var screen = young_screen(40, 12)
  for choice in choices {
    events = screen.session.active_events()
    screen.session.send_event(events[choice % events.size])
    screen.tick += choice / 4
    _ = screen.wait(1s)
    expect screen.app.mode is :watching | :replaying(_)
      or (screen.app.chosen_cell() is some(cell) and screen.plant().vine.room.has(cell))
  }
}
