// What's kept of the vine between runs, and its bytes. They hold the plant as it was a week ago and
// the events since, from which the present is grown again. So only planting and the owner's care
// have to be saved at once.
import bytes { Bytes }
import crc
import ./diary { Diary, Event }
import ./plant { Plant }
import ./ticks

// The sun keeps to the clock that the vine was planted by, which is `utc_offset` seconds ahead of
// UTC.
pub data Pot { utc_offset: Int, diary: Diary }

pub fn Pot.tick_at(self, time: Moment) -> Int { ticks.at(time, @utc_offset) }

pub fn Pot.progress_at(self, time: Moment) -> Int { ticks.progress(time, @utc_offset) }

data Saved { utc_offset: Int, start: Plant, events: List<Event> }
Saved is Bytes { is_saved = true }

// The bytes start with a checksum, since a damaged number could otherwise pass for a different
// vine.
pub fn encode(pot: Pot) -> List<u8> {
  body = bytes.encode(Saved {
    utc_offset: pot.utc_offset,
    start: pot.diary.start,
    events: pot.diary.events,
  })

  concat([crc.crc32(0, body).be_bytes(), body])
}

fn unpack(contents: [u8]) -> Saved? {
  checksum = try contents.be32(0)
  if checksum != crc.crc32(0, contents[4..]) { return none }
  bytes.try_decode<Saved>(contents[4..])
}

pub fn decode(contents: [u8]) -> Pot? {
  saved = try unpack(contents)
  var diary = Diary.new(saved.start)
  for event in saved.events { diary.record(event) }
  Pot { utc_offset: saved.utc_offset, diary }
}

// A vine is known by its seed. This is much quicker than `decode`, which grows a week.
pub fn seed_in(contents: [u8]) -> Int? { unpack(contents)?.start.seed }
