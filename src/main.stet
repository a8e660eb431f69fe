// vine
//
// Grows a houseplant in the terminal.
import cli
import io
import screen_io { ScreenIo }
import system
import terminal
import zone
import extra/term_ui as ui
import extra/tui
import ./app { App }
import ./diary { Diary }
import ./picture
import ./plant { Plant }
import ./room { Room }
import ./ticks
import ./view

// Grows a vine through a drawing of your shelves, as the real day passes.
data Options {
  room: cli.File?,  // plant the vine in your own drawing
  preview: u16?,    // print how a new vine might look after DAYS, and save nothing
}

Options is cli.Cli { room as "--room FILE", preview as "--preview DAYS" }

type Failure { message: LogLine }

fn read_room(file: cli.File?) -> Room {
  drawing = if file is some(named) {
    io.read_text(named.path()) catch e { fail Failure { message: "can't read the room: {e}" } }
  } else {
    copy room.study
  }

  room.parse(drawing) catch e { fail Failure { message: "can't use that room: {e}" } }
}

fn new_seed() -> Int { Random.below(1 << 40) }

fn preview(take drawn: Room, days: Int) {
  var plant = Plant.new(drawn, new_seed(), 11 * ticks.hour)
  for _ in 0..days * ticks.day { plant.live_one_tick() }
  colors = terminal.palette(:output)
  for row in picture.draw(plant).runs() { Console.print(tui.format_runs(row, colors)) }
}

// A new vine has had this long to root, so that there's something to see on the first day.
const head_start = 3 * ticks.day

// How long the program has to finish after a signal such as SIGTERM.
const time_to_stop = 5s

fn local_utc_offset() -> Int {
  here = zone.local(system.time_zone()) catch e {
    fail Failure { message: "can't tell the time of day: {e}" }
  }

  here.offset_at(Clock.now()).seconds
}

// Takes over the terminal, runs the view until it ends, and then puts the terminal back.
fn run_on_screen(edit app: App, utc_offset: Int) -> ui.Ending {
  (ending, received) = terminal.full_screen(time_to_stop, screen => with ScreenIo = screen.io() {
    options = ui.Options { uses_mouse: false, uses_alt: false }
    ui.run(edit app, options, (edit draft, edit provider) => with ui.View = edit provider {
      now = Clock.now()
      view.show(edit draft, ticks.at(now, utc_offset), ticks.progress(now, utc_offset))
    })
  }) catch e {
    fail Failure { message: "can't use the terminal: {e}" }
  }

  // If a signal stopped the program, it exits by that signal once main has returned.
  if received is some(signal) { Signals.exit_with_signal(signal) }
  ending
}

fn run(options: Options) -> ui.Ending {
  if options.preview is some(days) {
    preview(read_room(options.room), days)
    return :quit
  }

  utc_offset = local_utc_offset()
  tick = ticks.at(Clock.now(), utc_offset)
  var app = App.new(Diary.new(Plant.new(read_room(options.room), new_seed(), tick - head_start)))
  app.keep_up(tick)
  run_on_screen(edit app, utc_offset)
}

fn main() -> u8 {
  options = cli.read<Options>("vine") catch e { return cli.report(e) }
  ending = run(options) catch e { return io.report(1, "vine: {e.message}") }
  match ending {
    :quit => 0
    :interrupted => 130  // as a shell reports Ctrl-C
  }
}
