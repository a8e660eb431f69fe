// vine
//
// Grows a houseplant in the terminal.
import cli
import io
import screen_io { ScreenIo }
import settings
import system
import terminal
import zone
import extra/term_ui as ui
import extra/tui
import ./app { App }
import ./diary { Diary }
import ./home { Damaged, Home }
import ./lock { Lock }
import ./messages { Message }
import ./picture
import ./plant { Plant }
import ./pot { Pot }
import ./room { Room }
import ./ticks
import ./view

// Grows a vine through a drawing of your shelves, as the real day passes.
data Options {
  room: cli.File?,  // plant the vine in your own drawing
  home: cli.File?,  // keep the vine in this folder, and not in ~/.local/state/vine
  preview: u16?,    // print how a new vine might look after DAYS, and save nothing
}

Options is cli.Cli {
  room as "--room FILE", home as "--home FOLDER", preview as "--preview DAYS"
}

type Failure { message: LogLine }

fn read_room(file: cli.File?) -> Room {
  drawing = if file is some(named) {
    io.read_text(named.path()) catch e { fail Failure { message: "can't read the room: {e}" } }
  } else {
    copy room.study
  }

  room.parse(drawing) catch e { fail Failure { message: "can't use that room: {e}" } }
}

fn new_seed() -> Int { Random.below(1 << 40) }

fn preview(take drawn: Room, days: Int) {
  var plant = Plant.new(drawn, new_seed(), 11 * ticks.hour)
  for _ in 0..days * ticks.day { plant.live_one_tick() }
  colors = terminal.palette(:output)
  for row in picture.draw(plant).runs() { Console.print(tui.format_runs(row, colors)) }
}

// A new vine has had this long to root, so that there's something to see on the first day.
const head_start = 3 * ticks.day

// How long the program has to finish after a signal such as SIGTERM.
const time_to_stop = 5s

fn local_utc_offset() -> Int {
  here = zone.local(system.time_zone()) catch e {
    fail Failure { message: "can't tell the time of day: {e}" }
  }

  here.offset_at(Clock.now()).seconds
}

fn home_folder(chosen: cli.File?) -> Path {
  if chosen is some(folder) { return folder.path() }
  (settings.path("XDG_STATE_HOME/vine") else settings.path("HOME/.local/state/vine")) catch e {
    fail Failure { message: "can't find a home for the vine: {e}" }
  } else fail Failure { message: "HOME isn't set, so say where to keep the vine with --home" }
}

fn lock_home(folder: Path) {
  claim if succeeds { lock.hold(folder) returned true }

  is_held = lock.hold(folder) catch e {
    fail Failure { message: "can't open the vine's folder: {e}" }
  }

  if not is_held {
    fail Failure { message: "this vine is already open in another terminal" }
  }
}

// Also returns what to tell the owner.
fn find_or_plant(edit home: Home, room_file: cli.File?) -> (Pot, Message?) {
  // A saved vine is taken just as it was, with its own clock, and is never planted over.
  claim if succeeds {
    any Home.load(from) returned found {
      from.folder == home.folder
        and (found is :nothing or found == :sound(result.0) or found == :rescued(result.0))
    }
  }

  claim before plant_cutting(_) { last Home.load returned :nothing }

  drawn = read_room(room_file)
  found = home.load() catch e {
    fail Failure {
      message: match e {
        Damaged(_) => "{home.file().display()} is damaged, or is from a later version, and has no good spare. It's been left alone"
        io.Error(reason) => "can't open the vine: {reason}"
      },
    }
  }

  notice: Message? = if found is :rescued(_) { :spare_used } else { none }
  planted = match take found {
    :nothing => return (plant_cutting(drawn), none)
    :sound(saved) | :rescued(saved) => saved
  }

  if room_file is not none and planted.diary.now.vine.room != drawn {
    fail Failure {
      message: "the vine is growing in another room. To plant a second one, add --home FOLDER",
    }
  }

  (planted, notice)
}

fn plant_cutting(take drawn: Room) -> Pot {
  utc_offset = local_utc_offset()
  cutting = Plant.new(drawn, new_seed(), ticks.at(Clock.now(), utc_offset) - head_start)
  Pot { utc_offset, diary: Diary.new(cutting) }
}

// The vine while the program is open, and where it's saved.
data Visit { app: App, home: Home }

fn Visit.save(edit self) {
  @home.save(@app.pot, edit @app.messages) catch e {
    fail Failure { message: "can't save the vine: {e}" }
  }

  @app.mark_saved()
}

// The vine goes on growing after a failure, and the save is tried again.
fn Visit.autosave(edit self) {
  if @app.needs_saving() and ui.every("save", if @app.save_failed { 5s } else { 1ms }) {
    @save() catch _ { @app.mark_save_failed() }
  }
}

// The screen has gone, so any news goes to the terminal. Even a save that fails may have some.
fn Visit.save_and_report(edit self) {
  var failure: Failure? = none
  @save() catch e { failure = e }
  for entry in @app.messages.news { io.print_error("vine: {entry.message.words()}") }
  if take failure is some(e) { fail e }
}

// Takes over the terminal, runs the view until it ends, and then puts the terminal back.
fn run_on_screen(edit visit: Visit) -> ui.Ending {
  (ending, received) = terminal.full_screen(time_to_stop, screen => with ScreenIo = screen.io() {
    options = ui.Options { uses_mouse: false, uses_alt: false }
    ui.run(edit visit, options, (edit draft, edit provider) => with ui.View = edit provider {
      now = Clock.now()
      (tick, progress) = (draft.app.pot.tick_at(now), draft.app.pot.progress_at(now))
      view.show(edit draft.app, tick, progress)
      draft.autosave()
    })
  }) catch e {
    fail Failure { message: "can't use the terminal: {e}" }
  }

  // If a signal stopped the program, it exits by that signal once main has returned.
  if received is some(signal) { Signals.exit_with_signal(signal) }
  ending
}

fn run(options: Options) -> ui.Ending {
  // The vine is read only after its folder has been locked. It's the one that the app starts with,
  // and it runs by the clock that it came with.
  claim before Home.load(from) { lock_home(from.folder) returned _ }
  claim before App.new(opened, _) {
    any find_or_plant returned found { found.0 == opened }
  }

  claim before run_on_screen(started) {
    any find_or_plant(from, _) returned found {
      from.folder == started.home.folder and found.0.utc_offset == started.app.pot.utc_offset
    }
  }

  if options.preview is some(days) {
    preview(read_room(options.room), days)
    return :quit
  }

  var home = Home(home_folder(options.home))
  lock_home(home.folder)
  (planted, notice) = find_or_plant(edit home, options.room)
  now = planted.tick_at(Clock.now())
  var visit = Visit { app: App.new(planted, notice), home }
  visit.app.keep_up(now)
  ending = run_on_screen(edit visit)
  visit.save_and_report()
  ending
}

fn main() -> u8 {
  options = cli.read<Options>("vine") catch e { return cli.report(e) }
  ending = with Lock = lock.Holder() {
    run(options) catch e { return io.report(1, "vine: {e.message}") }
  }

  match ending {
    :quit => 0
    :interrupted => 130  // as a shell reports Ctrl-C
  }
}
