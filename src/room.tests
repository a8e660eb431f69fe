fn at(column: Int, row: Int) -> Cell { Cell { column, row } }

test "the built-in room fits an 80 by 24 terminal, with two rows to spare" {
  room = parse(study)
  expect (room.columns, room.rows) == (80, 22) and room.root == at(15, 16)
  expect room.stakes
    == [Stake { foot: at(18, 16), height: 7 }, Stake { foot: at(46, 20), height: 6 }]
}

test "lines are a frame beside glass, and solid anywhere else" {
  room = parse("@ -- |:=\n ")
  tiles = List.filled_by(8, column => room.square(at(column, 0)).tile)
  expect tiles == [:air, :air, :solid, :solid, :air, :frame, :glass, :solid]
}

test "short lines are filled with air, and the edges are solid" {
  room = parse("\u{feff}@  :\r\n=\r\n")
  expect room.is_open(at(3, 1)) and not room.is_open(at(0, 1))
  expect not room.is_open(each(at(-1, 0), at(4, 0), at(0, -1), at(1, 2)))
}

test "light goes around a shelf" {
  room = parse("@=:\n   ")
  expect room.square(room.root).distance == 6 and room.square(at(1, 0)).distance is none
}

test "a drawing that a vine can't live in is refused" {
  expect parse("") fails :no_window
  expect parse("::") fails :no_root
  expect parse("@:\n @") fails :second_root(Cell { column: 1, row: 1 })
  expect parse("@=:") fails :walled_in
  expect parse("@:{each("\t", "\x1b", "猫", "\u{301}")}") fails :bad_character(Cell {
    column: 2,
    row: 0,
  })
}

test "any text is read or refused" (text: Text) {
  room = parse("@:{text}") catch _ { return }
  expect room.is_open(room.root)
}
