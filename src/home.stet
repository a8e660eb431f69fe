// The folder that the vine is kept in. It has the vine's file, a spare that holds the same in case
// that's damaged, and whatever a save would otherwise have destroyed.
import crc
import io
import sha256
import ./lock
import ./messages { Messages }
import ./pot { Pot, decode, encode, seed_in }

// The folder, as one copy of the program knows it.
pub type Home {
  pub readonly folder: Path,
  // The digests of the saves that this copy opened or wrote. Its vine has grown from those, so
  // they're the only ones that it can replace without losing anything.
  own: Set<[u8; 32]> = Set(),
}
  claim every method { @folder == old @folder }

pub fn Home.new(take folder: Path) -> Home { Home { folder } }

pub fn Home.file(self) -> Path { "{@folder}/vine.pot" }

fn Home.spare(self) -> Path { "{@folder}/vine.spare" }

fn Home.note_own(edit self, contents: [u8]) { @own.add(sha256.sha256(contents)) }

fn Home.is_own(self, contents: [u8]) -> Bool { @own.has(sha256.sha256(contents)) }

// A vine is `rescued` if its file was damaged, and it came from the spare.
pub type Found = nothing | sound(Pot) | rescued(Pot)

pub data Damaged {}

// Deleting the file is how the owner starts again, so the spare doesn't stand in for a missing one.
pub fn Home.load(edit self) -> Found {
  // A file that's there is never taken for an empty pot, whatever is in it.
  claim if succeeds and result is :nothing {
    any read_if_there(path) returned read_back { path == @file() and read_back is none }
  }

  contents = read_if_there(@file()) else return :nothing
  if @open(contents) is some(pot) { return :sound(pot) }

  spare = read_if_there(@spare()) else fail Damaged {}
  :rescued(@open(spare) else fail Damaged {})
}

fn Home.open(edit self, contents: [u8]) -> Pot? {
  pot = try decode(contents)
  @note_own(contents)
  pot
}

// A file that a failing disk can't give back counts as one that has lost its contents.
fn read_if_there(path: Path) -> List<u8>? {
  io.read(path) catch e {
    match e.reason {
      :missing => return none
      :other => List<u8>()
      else => fail e
    }
  }
}

// Adds news of what it keeps to `messages`, even if it then fails.
pub fn Home.save(edit self, pot: Pot, edit messages: Messages) {
  // The vine's files are replaced only if this copy has just found that it has their folder locked.
  claim before Home.replace_files(home, _, _) { last lock.hold(home.folder) returned true }

  if lock.hold(@folder) {
    @replace_files(pot, edit messages)
  } else {
    @save_aside(pot, edit messages)
  }
}

// The spare is written first, so that it's never older than the file that it stands in for.
fn Home.replace_files(edit self, pot: Pot, edit messages: Messages) {
  contents = encode(pot)

  // A save that fails may still have written either file.
  @note_own(contents)
  for path in [@spare(), @file()] {
    // The owner may have put something else there at any time, even since the last save.
    if read_if_there(path) is some(present) and not @is_own(present) {
      seed = seed_in(present)
      name = @keep(if seed is none { "damaged" } else { "earlier" }, present)
      if seed == pot.diary.now.seed { messages.add(:other_save_kept(name)) }
    }

    io.save(path, contents)
  }
}

// Saves the vine as an earlier one, and leaves the two files to the copy that has the folder.
fn Home.save_aside(edit self, pot: Pot, edit messages: Messages) {
  contents = encode(pot)
  @note_own(contents)
  messages.add(:saved_aside(@keep("earlier", contents)))
}

// Saves the contents under a name that comes from them, so keeping them twice makes one file. It
// passes over a name that has something else, and returns the one that it used.
fn Home.keep(self, label: Str, contents: [u8]) -> Text {
  var number = crc.crc32(0, contents)
  loop {
    name = "{label}-{number.hex(8)}.pot"
    path: Path = "{@folder}/{name}"
    if not io.exists(path) or (read_if_there(path) is some(present) and present == contents) {
      io.save(path, contents)
      return name
    }

    number +%= 1
  }
}
