// vine
//
// Grows a houseplant in the terminal.
import cli
import io
import screen_io { ScreenIo }
import settings
import system
import terminal
import zone
import extra/term_ui as ui
import extra/tui
import ./app { App }
import ./diary { Diary }
import ./lock { Lock }
import ./messages { Message }
import ./picture
import ./plant { Plant }
import ./pot { Ledger, Pot }
import ./room { Room }
import ./ticks
import ./view

// Grows a vine through a drawing of your shelves, as the real day passes.
data Options {
  room: cli.File?,  // plant the vine in your own drawing
  home: cli.File?,  // keep the vine in this folder, and not in ~/.local/state/vine
  preview: u16?,    // print how a new vine might look after DAYS, and save nothing
}

Options is cli.Cli {
  room as "--room FILE", home as "--home FOLDER", preview as "--preview DAYS"
}

type Failure { message: LogLine }

fn read_room(file: cli.File?) -> Room {
  drawing = if file is some(named) {
    io.read_text(named.path()) catch e { fail Failure { message: "can't read the room: {e}" } }
  } else {
    copy room.study
  }

  room.parse(drawing) catch e { fail Failure { message: "can't use that room: {e}" } }
}

fn new_seed() -> Int { Random.below(1 << 40) }

fn preview(take drawn: Room, days: Int) {
  var plant = Plant.new(drawn, new_seed(), 11 * ticks.hour)
  for _ in 0..days * ticks.day { plant.live_one_tick() }
  colors = terminal.palette(:output)
  for row in picture.draw(plant).runs() { Console.print(tui.format_runs(row, colors)) }
}

// A new vine has had this long to root, so that there's something to see on the first day.
const head_start = 3 * ticks.day

// How long the program has to finish after a signal such as SIGTERM.
const time_to_stop = 5s

fn local_utc_offset() -> Int {
  here = zone.local(system.time_zone()) catch e {
    fail Failure { message: "can't tell the time of day: {e}" }
  }

  here.offset_at(Clock.now()).seconds
}

fn home_folder(chosen: cli.File?) -> Path {
  if chosen is some(folder) { return folder.path() }
  (settings.path("XDG_STATE_HOME/vine") else settings.path("HOME/.local/state/vine")) catch e {
    fail Failure { message: "can't find a home for the vine: {e}" }
  } else fail Failure { message: "HOME isn't set, so say where to keep the vine with --home" }
}

fn lock_home(home: Path) {
  claim if succeeds { lock.hold(home) returned true }

  is_held = lock.hold(home) catch e {
    fail Failure { message: "can't open the vine's folder: {e}" }
  }

  if not is_held {
    fail Failure { message: "this vine is already open in another terminal" }
  }
}

// Also returns what to tell the owner.
fn find_or_plant(home: Path, room_file: cli.File?, edit ledger: Ledger) -> (Pot, Message?) {
  // A saved vine is taken just as it was, with its own clock, and is never planted over.
  claim if succeeds {
    any pot.load(folder, _) returned found {
      folder == home
        and (found is :nothing or found == :sound(result.0) or found == :rescued(result.0))
    }
  }

  claim before plant_cutting(_) { last pot.load returned :nothing }

  drawn = read_room(room_file)
  found = pot.load(home, edit ledger) catch e {
    fail Failure {
      message: match e {
        pot.Damaged(_) => "{pot.file_in(home).display()} is damaged, or is from a later version, and has no good spare. It's been left alone"
        io.Error(reason) => "can't open the vine: {reason}"
      },
    }
  }

  notice: Message? = if found is :rescued(_) { :spare_used } else { none }
  planted = match take found {
    :nothing => return (plant_cutting(drawn), none)
    :sound(saved) | :rescued(saved) => saved
  }

  if room_file is not none and planted.diary.now.vine.room != drawn {
    fail Failure {
      message: "the vine is growing in another room. To plant a second one, add --home FOLDER",
    }
  }

  (planted, notice)
}

fn plant_cutting(take drawn: Room) -> Pot {
  utc_offset = local_utc_offset()
  cutting = Plant.new(drawn, new_seed(), ticks.at(Clock.now(), utc_offset) - head_start)
  Pot { utc_offset, diary: Diary.new(cutting) }
}

fn save(home: Path, edit app: App) {
  // The vine's files are replaced only if this copy has just found that it has their folder locked.
  claim before pot.save(folder, _, _, _) { last lock.hold(folder) returned true }

  {
    if lock.hold(home) {
      pot.save(home, app.pot, edit app.ledger, edit app.messages)
    } else {
      pot.save_aside(home, app.pot, edit app.ledger, edit app.messages)
    }
  } catch e {
    fail Failure { message: "can't save the vine: {e}" }
  }

  app.mark_saved()
}

// The vine goes on growing after a failure, and the save is tried again.
fn autosave(home: Path, edit app: App) {
  if app.needs_saving() and ui.every("save", if app.save_failed { 5s } else { 1ms }) {
    save(home, edit app) catch _ { app.mark_save_failed() }
  }
}

// The screen has gone, so any news goes to the terminal. Even a save that fails may have some.
fn save_and_report(home: Path, edit app: App) {
  var failure: Failure? = none
  save(home, edit app) catch e { failure = e }
  for entry in app.messages.news { io.print_error("vine: {entry.message.words()}") }
  if take failure is some(e) { fail e }
}

// Takes over the terminal, runs the view until it ends, and then puts the terminal back.
fn run_on_screen(home: Path, edit app: App) -> ui.Ending {
  (ending, received) = terminal.full_screen(time_to_stop, screen => with ScreenIo = screen.io() {
    options = ui.Options { uses_mouse: false, uses_alt: false }
    ui.run(edit app, options, (edit draft, edit provider) => with ui.View = edit provider {
      now = Clock.now()
      (tick, progress) = (draft.pot.tick_at(now), draft.pot.progress_at(now))
      view.show(edit draft, tick, progress)
      autosave(home, edit draft)
    })
  }) catch e {
    fail Failure { message: "can't use the terminal: {e}" }
  }

  // If a signal stopped the program, it exits by that signal once main has returned.
  if received is some(signal) { Signals.exit_with_signal(signal) }
  ending
}

fn run(options: Options) -> ui.Ending {
  // The vine is read only after its folder has been locked. It's the one that the app starts with,
  // and it runs by the clock that it came with.
  claim before pot.load(folder, _) { lock_home(folder) returned _ }
  claim before App.new(opened, _) {
    any find_or_plant returned found { found.0 == opened }
  }

  claim before run_on_screen(folder, shown) {
    any find_or_plant(from, _, _) returned found {
      from == folder and found.0.utc_offset == shown.pot.utc_offset
    }
  }

  if options.preview is some(days) {
    preview(read_room(options.room), days)
    return :quit
  }

  home = home_folder(options.home)
  lock_home(home)
  var ledger = Ledger()
  (planted, notice) = find_or_plant(home, options.room, edit ledger)
  var app = App.new(planted, notice)
  app.ledger = ledger
  app.keep_up(app.pot.tick_at(Clock.now()))
  ending = run_on_screen(home, edit app)
  save_and_report(home, edit app)
  ending
}

fn main() -> u8 {
  options = cli.read<Options>("vine") catch e { return cli.report(e) }
  ending = with Lock = lock.Holder() {
    run(options) catch e { return io.report(1, "vine: {e.message}") }
  }

  match ending {
    :quit => 0
    :interrupted => 130  // as a shell reports Ctrl-C
  }
}
