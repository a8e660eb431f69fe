// Helpers for the tests that run the real main on a simulated machine, where waiting takes no time.
// The vine is in the folder "pot", unless a test names another.
import io
import extra/tui
import server/scenarios {
  HostProcess, becomes_true, read_file_bytes, run_command, start_command, write_file,
}
import ./diary { Care }
import ./home { Home }

pub fn start(arguments: Str = "--home pot") -> HostProcess {
  start_command(arguments, has_terminal: true)
}

// Starts the program, and waits until it has nothing to say but how the vine is.
pub fn open(arguments: Str = "--home pot") -> HostProcess {
  vine = start(arguments)
  expect shows(vine, "energy")
  vine
}

pub fn quit(vine: HostProcess) {
  vine.type_text("q")
  expect vine.wait_for_exit(10s) == 0
}

pub fn refuses(arguments: Str, reason: Str) -> Bool {
  result = run_command(arguments, has_terminal: true)
  result.exit_code == 1 and (result.stdout + result.stderr).contains(reason)
}

pub fn screen(vine: HostProcess) -> Text {
  var pane = tui.Pane.new(80, 24, 0)
  _ = pane.push(vine.terminal_output().bytes)
  pane.frame(0).text()
}

pub fn shows(vine: HostProcess, text: Str) -> Bool {
  becomes_true(10s, () => screen(vine).contains(text))
}

// Types the keys, waits for the answer, and leaves a moment for the save that follows.
pub fn press(vine: HostProcess, keys: Str, answer: Str) {
  vine.type_text(keys)
  expect shows(vine, answer)
  scenarios.wait(100ms)
}

pub fn pinch(vine: HostProcess) { press(vine, "p\r", "Pinched") }

// Makes the smallest cut at the most promising tip.
pub fn make_a_cut(vine: HostProcess) {
  press(vine, "c", "would fall")
  press(vine, "\r", " fell.")
}

// Plants a vine, moves its second stake and quits. Returns what was saved.
pub fn tend_a_vine() -> List<u8> {
  vine = open()
  press(vine, "sskll\r", "in place")
  quit(vine)
  saved_vine()
}

pub fn stake_has_moved(vine: HostProcess) -> Bool {
  screen(vine).lines()[20].char_list()[46..49] == [' ', ' ', '┃']
}

pub fn saved_vine() -> List<u8> {
  read_file_bytes("pot/vine.pot") else panic("it wasn't saved")
}

// The contents of the files in the vine's folder whose names start this way.
pub fn files_named(prefix: Str) -> List<List<u8>> {
  scenarios.main_host()
    .edit_disk(
      (edit disk) => disk.files.filter_map((path, contents) => if path.contains("pot/{prefix}") {
        copy contents
      } else {
        none
      })
    )
}

// What the owner has done to the vine in this save, which is opened as README.md says.
pub fn care_in(contents: [u8]) -> List<Care> {
  write_file("elsewhere/vine.pot", contents)
  var elsewhere = Home("elsewhere")
  :sound(found) = elsewhere.load() else panic("it doesn't open")
  found.diary.events.filter_map(event => if event is :care(care) { care } else { none })
}

pub fn has_pinch(contents: [u8]) -> Bool { care_in(contents).any(care => care is :pinch(_)) }

// Whether the screen or the terminal has named every earlier vine in the folder.
pub fn has_named_all_kept(vines: [HostProcess]) -> Bool {
  said = vines.map(vine => screen(vine) + vine.terminal_output() + vine.stderr()).join("\n")
  io.list_names("pot").all(name => not name.starts_with("earlier-") or said.contains(name))
}
