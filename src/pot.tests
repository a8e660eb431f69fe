import ./geometry { Cell }
import ./helpers { grown }
import ./room
import ./ticks { day }

fn tended(days: Int) -> Diary {
  var diary = Diary.new(grown(room.study, 1, 0))
  for today in 1..=days {
    diary.catch_up(today * day)
    diary.record(:care(:pinch(diary.now.tips[0].id)))
    diary.record(:care(:move_stake(1, Cell { column: 46 + today % 4, row: 20 })))
  }

  diary
}

test "a saved vine comes back exactly, with its week" {
  diary = tended(each(0, 2, 20))
  expect decode(encode(-3600, diary)) == Pot { utc_offset: -3600, diary }
}

test "a file that's changed or cut short is refused" (at: u16, flip: u8) {
  var contents = encode(0, tended(0))
  place = at % contents.size
  expect decode(contents[..place]) is none
  contents[place] ^= flip
  expect (decode(contents) is none) == (flip != 0)
}
