// Helpers for the tests that press keys and read the screen. A Session runs the view with no
// terminal.
import extra/term_ui as ui
import extra/tui
import ./app { App }
import ./geometry { Cell }
import ./helpers { grown, potted }
import ./plant { Plant }
import ./room
import ./shears { Shears }
import ./ticks { day, hour }
import ./view

// The program on a screen, and the time on its clock.
pub data Screen { app: App, session: ui.Session, tick: Int, progress: Int = 0 }

// The clock starts at the vine's own time.
pub fn Screen.new(take app: App, columns: Int = 80, rows: Int = 24) -> Screen {
  tick = app.pot.diary.now.tick
  var screen = Screen { app, session: ui.Session.new((columns, rows)), tick }
  _ = screen.frame()
  screen
}

pub fn screen_with(plant: Plant, columns: Int = 80, rows: Int = 24) -> Screen {
  Screen(App.new(potted(plant)), columns, rows)
}

pub const first_noon = 3 * day + 12 * hour

// A new vine in the built-in room.
pub fn young_screen(columns: Int = 80, rows: Int = 24) -> Screen {
  screen_with(grown(room.study, 1, first_noon), columns, rows)
}

// The same vine, after it has been watched for ten days.
pub fn older_screen() -> Screen {
  var screen = young_screen()
  for _ in 0..10 { screen.pass(day) }
  screen
}

pub fn Screen.plant(self) -> Plant { @app.pot.diary.now }

pub fn Screen.frame(edit self) -> tui.Frame {
  @session.render((edit provider) => with ui.View = edit provider {
    view.show(edit @app, @tick, @progress)
  })
}

pub fn Screen.text(edit self) -> Text { @frame().text() }

pub fn Screen.status(edit self) -> Text { copy @text().lines()[22] }

pub fn Screen.press(edit self, keys: Str) -> Text {
  @session.send_keys(keys, uses_alt: false)
  @text()
}

pub fn Screen.wait(edit self, time: Duration) -> Text {
  @session.advance(time)
  @text()
}

// Puts the clock on, and waits for the beat that notices.
pub fn Screen.pass(edit self, ticks: Int) {
  @tick += ticks
  _ = @wait(1s)
}

pub fn Screen.shears(self) -> Shears {
  :pruning(held) = @app.mode else panic("the shears aren't in hand")
  held
}

// Takes up the shears if need be, and walks them to a cell.
pub fn Screen.go_to(edit self, cell: Cell) {
  if @app.mode is :watching { _ = @press("c") }
  (columns, rows) = (cell.column - @shears().cell.column, cell.row - @shears().cell.row)
  across = (if columns < 0 { "h" } else { "l" }).repeat(columns.abs())
  _ = @press(across + (if rows < 0 { "k" } else { "j" }).repeat(rows.abs()))
}

pub fn Screen.choose(edit self, piece: Size) {
  @go_to(@plant().vine.nodes[piece].at.cell())
  for _ in 0..20 {
    if @shears().piece == piece { return }
    _ = @press("c")
  }

  panic("it was never offered")
}

pub fn Screen.cut_at(edit self, piece: Size) {
  @choose(piece)
  expect @press("\r").contains(" fell.")
}

pub fn Screen.cuts(self) -> Int {
  @app.pot.diary.events.count(event => event is :care(:cut(_)))
}

pub fn Screen.tips(self) -> List<Size> { @plant().tips.map(tip => tip.node) }
