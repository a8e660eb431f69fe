// A Session runs the view with no terminal.
import ./diary { Diary }
import ./helpers { grown }
import ./room
import ./ticks { week }

// The program on a screen, and the time on its clock.
type Desk { app: App, session: ui.Session, tick: Int, progress: Int = 0 }

const first_noon = 3 * day + 12 * hour

fn Desk.new(columns: Int = 80, rows: Int = 24) -> Desk {
  app = App.new(Diary.new(grown(room.study, 1, first_noon)))
  var desk = Desk { app, session: ui.Session.new((columns, rows)), tick: first_noon }
  _ = desk.screen()
  desk
}

fn Desk.screen(edit self) -> Text {
  @session
    .render((edit provider) => with ui.View = edit provider { show(edit @app, @tick, @progress) })
    .text()
}

fn Desk.wait(edit self, time: Duration) -> Text {
  @session.advance(time)
  @screen()
}

test "the screen shows the whole room, the day and the keys" {
  var desk = Desk()
  lines = desk.screen().lines().map(line => copy line)
  expect lines[21] == "═".repeat(80)
  expect lines[22].starts_with("Day 4, ") and lines[22].contains(" afternoon · ")
  expect lines[23].contains("quit")
}

test "tendrils circle between ticks" {
  var desk = Desk()
  while desk.app.diary.now.tips.all(tip => tip.grip is not :searching) {
    desk.tick += 1
    _ = desk.wait(1s)
  }

  before = desk.screen()
  desk.progress = 50
  expect desk.screen() != before
}

test "a long absence is made up while the screen keeps drawing" {
  var desk = Desk()
  desk.tick += 3 * week
  expect desk.wait(1s).contains("Catching up: 14 days to go")
  expect desk.wait(40ms).contains("Catching up: 7 days to go")
  expect desk.wait(40ms).contains("Day 25, ")
}

test "it says so if the clock goes back" {
  var desk = Desk()
  desk.tick -= hour
  expect desk.wait(1s).contains("The clock has gone back")
}

test "a small screen shows the part with the vine" {
  var desk = Desk(30, 14)
  expect desk.screen().contains("♠") and not desk.screen().contains("┌")
}

test "a screen of any size can be drawn" {
  var desk = Desk(each(0, 1, 79, 300), each(0, 1, 3, 100))
  expect desk.wait(1s).lines().size <= 100
}
