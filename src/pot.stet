// The file that keeps the vine between runs. It holds the plant as it was a week ago and the events
// since, from which the present is grown again. So only planting and the owner's care have to be
// saved at once. A spare file holds the same, in case the first is damaged.
import bytes { Bytes }
import crc
import io
import sha256
import ./diary { Diary, Event }
import ./messages { Messages }
import ./plant { Plant }
import ./ticks

// The sun keeps to the clock that the vine was planted by, which is `utc_offset` seconds ahead of
// UTC.
pub data Pot { utc_offset: Int, diary: Diary }

pub fn Pot.tick_at(self, time: Moment) -> Int { ticks.at(time, @utc_offset) }

pub fn Pot.progress_at(self, time: Moment) -> Int { ticks.progress(time, @utc_offset) }

data Saved { utc_offset: Int, start: Plant, events: List<Event> }
Saved is Bytes { is_saved = true }

pub data Damaged {}

// The bytes start with a checksum, since a damaged number could otherwise pass for a different
// vine.
fn encode(pot: Pot) -> List<u8> {
  body = bytes.encode(Saved {
    utc_offset: pot.utc_offset,
    start: pot.diary.start,
    events: pot.diary.events,
  })

  concat([crc.crc32(0, body).be_bytes(), body])
}

fn unpack(contents: [u8]) -> Saved? {
  checksum = try contents.be32(0)
  if checksum != crc.crc32(0, contents[4..]) { return none }
  bytes.try_decode<Saved>(contents[4..])
}

fn decode(contents: [u8]) -> Pot? {
  saved = try unpack(contents)
  var diary = Diary.new(saved.start)
  for event in saved.events { diary.record(event) }
  Pot { utc_offset: saved.utc_offset, diary }
}

pub fn file_in(folder: Path) -> Path { "{folder}/vine.pot" }

fn spare_in(folder: Path) -> Path { "{folder}/vine.spare" }

// What one copy of the program knows of the files.
pub type Ledger {
  // The digests of the saves that it opened or wrote. Its vine has grown from those, so they're the
  // only ones that it can replace without losing anything.
  own: Set<[u8; 32]> = Set(),
}

pub fn Ledger.new() -> Ledger { Ledger {} }

fn Ledger.note_own(edit self, contents: [u8]) { @own.add(sha256.sha256(contents)) }

fn Ledger.is_own(self, contents: [u8]) -> Bool { @own.has(sha256.sha256(contents)) }

// A vine is `rescued` if its file was damaged, and it came from the spare.
pub type Found = nothing | sound(Pot) | rescued(Pot)

// Deleting the file is how the owner starts again, so the spare doesn't stand in for a missing one.
pub fn load(folder: Path, edit ledger: Ledger) -> Found {
  // A file that's there is never taken for an empty pot, whatever is in it.
  claim if succeeds and result is :nothing {
    any read_if_there(path) returned read_back { path == file_in(folder) and read_back is none }
  }

  contents = read_if_there(file_in(folder)) else return :nothing
  if open(contents, edit ledger) is some(pot) { return :sound(pot) }

  spare = read_if_there(spare_in(folder)) else fail Damaged {}
  :rescued(open(spare, edit ledger) else fail Damaged {})
}

fn open(contents: [u8], edit ledger: Ledger) -> Pot? {
  pot = try decode(contents)
  ledger.note_own(contents)
  pot
}

// A file that a failing disk can't give back counts as one that has lost its contents.
fn read_if_there(path: Path) -> List<u8>? {
  io.read(path) catch e {
    match e.reason {
      :missing => return none
      :other => List<u8>()
      else => fail e
    }
  }
}

// The spare is written first, so that it's never older than the file that it stands in for.
pub fn save(folder: Path, pot: Pot, edit ledger: Ledger, edit messages: Messages) {
  contents = encode(pot)

  // A save that fails may still have written either file.
  ledger.note_own(contents)
  for path in [spare_in(folder), file_in(folder)] {
    // The owner may have put something else there at any time, even since the last save.
    if read_if_there(path) is some(present) and not ledger.is_own(present) {
      seed = unpack(present)?.start.seed
      name = keep(folder, if seed is none { "damaged" } else { "earlier" }, present)
      if seed == pot.diary.now.seed { messages.add(:other_save_kept(name)) }
    }

    io.save(path, contents)
  }
}

// Saves the vine as an earlier one, and leaves the two files to the copy that has the folder.
pub fn save_aside(folder: Path, pot: Pot, edit ledger: Ledger, edit messages: Messages) {
  contents = encode(pot)
  ledger.note_own(contents)
  messages.add(:saved_aside(keep(folder, "earlier", contents)))
}

// Saves the contents under a name that comes from them, so keeping them twice makes one file. It
// passes over a name that has something else, and returns the one that it used.
fn keep(folder: Path, label: Str, contents: [u8]) -> Text {
  var number = crc.crc32(0, contents)
  loop {
    name = "{label}-{number.hex(8)}.pot"
    path: Path = "{folder}/{name}"
    if not io.exists(path) or (read_if_there(path) is some(present) and present == contents) {
      io.save(path, contents)
      return name
    }

    number +%= 1
  }
}
