// vine
//
// Grows a houseplant in the terminal.
import cli
import io
import screen_io { ScreenIo }
import terminal
import extra/term_ui as ui
import extra/tui
import ./app { App }
import ./picture
import ./plant { Plant }
import ./room { Room }
import ./ticks
import ./view

// Grows a vine through a drawing of your shelves, as the real day passes.
data Options {
  room: cli.File?,  // plant the vine in your own drawing
  preview: u16?,    // print how a new vine might look after DAYS, and save nothing
}

Options is cli.Cli { room as "--room FILE", preview as "--preview DAYS" }

type Failure { message: LogLine }

fn read_room(file: cli.File?) -> Room {
  drawing = if file is some(named) {
    io.read_text(named.path()) catch e { fail Failure { message: "can't read the room: {e}" } }
  } else {
    copy room.study
  }

  room.parse(drawing) catch e { fail Failure { message: "can't use that room: {e}" } }
}

fn new_seed() -> Int { Random.below(1 << 40) }

fn preview(take drawn: Room, days: Int) {
  var plant = Plant.new(drawn, new_seed(), 11 * ticks.hour)
  for _ in 0..days * ticks.day { plant.live_one_tick() }
  colors = terminal.palette(:output)
  for row in picture.draw(plant).runs() { Console.print(tui.format_runs(row, colors)) }
}

// How long the program has to finish after a signal such as SIGTERM.
const time_to_stop = 5s

// Takes over the terminal, runs the view until it ends, and then puts the terminal back.
fn run_on_screen(edit app: App) -> ui.Ending {
  (ending, received) = terminal.full_screen(time_to_stop, screen => with ScreenIo = screen.io() {
    ui.run(edit app, (edit draft, edit provider) => with ui.View = edit provider {
      view.show(edit draft)
    })
  })

  // If a signal stopped the program, it exits by that signal once main has returned.
  if received is some(signal) { Signals.exit_with_signal(signal) }
  ending
}

fn main() -> u8 {
  options = cli.read<Options>("vine") catch e { return cli.report(e) }
  if options.preview is some(days) {
    preview(read_room(options.room), days) catch e { return io.report(1, "vine: {e.message}") }
    return 0
  }

  var app = App.new()
  ending = run_on_screen(edit app) catch e {
    return io.report(1, "vine: can't use the terminal: {e}")
  }

  // Save the user's work however it ended, but act on what they chose only after a quit.
  match ending {
    :quit => 0
    :interrupted => 130  // as a shell reports Ctrl-C
  }
}
