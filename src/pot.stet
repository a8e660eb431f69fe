// The file that keeps the vine between runs. It holds the plant as it was a week ago and the events
// since, from which the present is grown again. So only planting and the owner's care have to be
// saved at once.
import bytes { Bytes }
import crc
import io
import ./diary { Diary, Event }
import ./plant { Plant }

// The sun keeps to the clock that the vine was planted by, which is `utc_offset` seconds ahead of
// UTC.
pub data Pot { utc_offset: Int, diary: Diary }

data Saved { utc_offset: Int, start: Plant, events: List<Event> }
Saved is Bytes { is_saved = true }

pub data Damaged {}

// The bytes start with a checksum, since a damaged number could otherwise pass for a different
// vine.
fn encode(utc_offset: Int, diary: Diary) -> List<u8> {
  body = bytes.encode(Saved { utc_offset, start: diary.start, events: diary.events })
  concat([crc.crc32(0, body).be_bytes(), body])
}

fn decode(contents: [u8]) -> Pot? {
  checksum = try contents.be32(0)
  if checksum != crc.crc32(0, contents[4..]) { return none }
  saved = try bytes.try_decode<Saved>(contents[4..])
  var diary = Diary.new(saved.start)
  for event in saved.events { diary.record(event) }
  Pot { utc_offset: saved.utc_offset, diary }
}

pub fn file_in(folder: Path) -> Path { "{folder}/vine.pot" }

// Returns none if nothing has been planted there.
pub fn load(folder: Path) -> Pot? {
  contents = io.read(file_in(folder)) catch io.Error { reason: :missing, .. } { return none }
  decode(contents) else fail Damaged {}
}

pub fn save(folder: Path, utc_offset: Int, diary: Diary) {
  io.save(file_in(folder), encode(utc_offset, diary))
}
