// When a message is on the status line, and for how long.
import ./app { App }
import ./fake_screen { Screen, screen_with, young_screen }
import ./geometry { Cell }
import ./helpers { Sketch, grown, potted, shelved }
import ./plant { Plant }
import ./room
import ./ticks { hour, week }

type Trouble = no_trouble | long_absence | failed_save | clock_back

// With no tip, and a stake that stands on the shelf, many keys have only a notice for an
// answer, and give it again and again.
fn cramped() -> Plant {
  stake = room.Stake { foot: Cell { column: 30, row: 10 }, height: 3 }
  Sketch { ..shelved(), tips: [], stakes: [stake] }.plant()
}

const gestures: List<Text> = ["u", "p", "sj\r", "\r", "s\r", "cLLL\r", "\x1b"]

test "a notice that's repeated has five seconds from the second key" {
  var screen = young_screen()
  _ = screen.press("u")
  _ = screen.wait(4500ms)
  _ = screen.press("u")
  expect screen.wait(4500ms).contains("There's no cut to take back.")
  expect not screen.wait(1s).contains("There's no cut")
}

test "whatever was showing, a key's notice stays for five seconds from that key" {
  set_time_limit(120s)
  var screen = screen_with(cramped())
  for pause in [1s, each(100ms, 4900ms)] {
    _ = screen.press(each(gestures))
    _ = screen.wait(pause)
  }

  last = each(gestures)

  // What the keys bring about is seen on a second screen, which has no notice to begin with.
  var cleared = copy screen.app
  cleared.messages.clear_notice()
  var blank = Screen(cleared)
  _ = blank.press(last)
  notice = blank.app.messages.notice?.message.words() else return

  _ = screen.press(last)
  expect screen.wait(4999ms).contains(notice) and not screen.wait(1ms).contains(notice)
}

test "whatever else there is to say, a notice is seen for five seconds before it goes" (
  troubles: [Trouble; 8],
) {
  var screen = Screen(App.new(potted(grown("@:", 1, 0)), :spare_used), 80, 4), seconds_seen = 0
  for second in 0..20 {
    screen.app.mark_saved()
    screen.tick = screen.plant().tick
    match troubles.get(second) else :no_trouble {
      :no_trouble => {}
      :long_absence => screen.tick += 2 * week + 1
      :failed_save => screen.app.mark_save_failed()
      :clock_back => screen.tick -= hour
    }

    screen.app.keep_up(screen.tick)
    if screen.text().contains("spare was used") { seconds_seen += 1 }
    _ = screen.wait(1s)
  }

  expect seconds_seen >= 5 and not screen.text().contains("spare was used")
}

test "news of a rescue outlasts a long catching up" {
  var screen = young_screen()
  screen.app = App.new(screen.app.pot, :spare_used)
  screen.tick += 8 * week
  screen.app.keep_up(screen.tick)

  // On this slow machine, each week takes a second.
  while screen.text().contains("Catching up") { _ = screen.wait(1s) }
  expect screen.text().contains("its spare was used.")
}

test "news of a kept save hides neither a notice nor the shears' counts, and no key loses it" {
  var screen = screen_with(shelved().plant())
  screen.choose(7)
  for file in ["one", "two"] { screen.app.messages.add(:other_save_kept(file)) }
  expect screen.wait(1m).contains("would fall") and screen.press("\r").contains("(y/n)")
  _ = screen.press("yu\x1bu")
  expect screen.status() == "There's no cut to take back. Another save was kept as one."
  for file in ["one", "two"] {
    _ = screen.wait(5s)
    expect screen.status() == "Another save was kept as {file}."
  }

  expect screen.wait(5s).contains("energy") and screen.app.messages.news.is_empty()
}
