// The owner's drawing of their shelves and window. It never changes once a vine is planted in it.
import extra/tui
import ./geometry { Cell, Point, cell_height, cell_width }

pub const study: Str = embed "../rooms/study.txt"

// A vine can grow in front of glass, and twine around a window's frame.
pub type Tile = air | glass | frame | solid

// An upright stick, which the owner can move.
pub data Stake { foot: Cell, height: Int }

pub fn Stake.covers(self, cell: Cell) -> Bool {
  cell.column == @foot.column and @foot.row - @height < cell.row <= @foot.row
}

// `distance` is how far light travels from the glass to get here, around whatever is in its way.
// It's in cell widths, and is none where light can't reach.
pub data Square { tile: Tile, glyph: Char, distance: Int? = none }

pub type Room {
  pub readonly drawing: Text,
  pub readonly columns: Size,
  pub readonly rows: Size,
  pub readonly root: Cell,
  // Where the drawing has its stakes.
  pub readonly stakes: List<Stake>,
  // The glass, from left to right.
  pub readonly panes: List<Cell>,
  squares: List<Square>,
}
  where squares.size == columns * rows
    and panes.size > 0
    and 0 <= root.column < columns
    and 0 <= root.row < rows

// A room is saved as its drawing.
pub Room is StandIn {
  fn stand_in(self) -> Text { copy @drawing }
  fn from_stand_in(take drawing: Text) -> Room? {
    parse(drawing) catch _ { none }
  }
}

pub type BadDrawing = no_window | no_root | second_root(Cell) | bad_character(Cell) | walled_in

pub BadDrawing is Shown {
  fn text(self) -> LogLine {
    match self {
      :no_window => "it has no window: draw the glass with colons"
      :no_root => "it has no @ to say where the vine is planted"
      :second_root(cell) => "line {cell.row + 1} has a second @"
      :bad_character(cell) =>
        "character {cell.column + 1} of line {cell.row + 1} isn't one column wide"
      :walled_in => "there's no way from the @ to the window"
    }
  }
}

pub fn Room.has(self, cell: Cell) -> Bool { 0 <= cell.column < @columns and 0 <= cell.row < @rows }

// Where a cell is in a list that has an item for each, row by row.
pub fn Room.index(self, cell: Cell) -> Int { cell.row * @columns + cell.column }

// All that's beyond the drawing's edges counts as solid.
pub fn Room.square(self, cell: Cell) -> Square {
  if @has(cell) { @squares[@index(cell)] } else { Square { tile: :solid, glyph: ' ' } }
}

pub fn Room.is_open(self, cell: Cell) -> Bool { @square(cell).tile is not :solid }

// Whether a stake would be clear of everything solid.
pub fn Room.fits(self, stake: Stake) -> Bool {
  every up in 0..stake.height { @is_open(stake.foot.moved(0, -up)) }
}

// Where a stake comes to stand if it's let go, or none if it doesn't fit where it is.
pub fn Room.landing(self, stake: Stake) -> Stake? {
  claim (result is not none) == @fits(stake)
  claim if result is some(landed) {
    landed.height == stake.height
      and landed.foot.column == stake.foot.column
      and landed.foot.row >= stake.foot.row
      and not @is_open(landed.foot.moved(0, 1))
      and every row in stake.foot.row - stake.height + 1..=landed.foot.row {
        @is_open(Cell { column: stake.foot.column, row })
      }
  }

  if not @fits(stake) { return none }
  var foot = stake.foot
  while @is_open(foot.moved(0, 1)) { foot.row += 1 }
  Stake { ..stake, foot }
}

pub fn parse(drawing: Str) -> Room {
  lines = drawing.trim_prefix("\u{feff}").lines().map(line => line.char_list())
  columns = lines.map(line => line.size).max() else 0
  var squares = List<Square>(), root: Cell? = none
  for row in 0..lines.size {
    for column in 0..columns {
      cell = Cell { column, row }
      glyph = glyph_at(lines, cell)
      if glyph.is_unsafe_to_print() or glyph == '\t' or tui.display_width("{glyph}") != 1 {
        fail BadDrawing.bad_character(cell)
      }

      if glyph == '@' {
        if root is not none { fail BadDrawing.second_root(cell) }
        root = cell
      }

      squares.push(Square { tile: tile_at(lines, cell), glyph })
    }
  }

  panes = find_all(lines, ':').sorted_by(cell => cell.column)
  if panes.is_empty() { fail BadDrawing.no_window }
  var room = Room {
    drawing,
    columns,
    rows: lines.size,
    root: root else fail BadDrawing.no_root,
    stakes: find_stakes(lines),
    panes,
    squares,
  }

  room.measure_distances()
  if room.square(room.root).distance is none { fail BadDrawing.walled_in }
  room
}

// Lines may be short, and what's missing from them is air.
fn glyph_at(lines: [List<Char>], cell: Cell) -> Char {
  line = lines.get(cell.row) else return ' '
  line.get(cell.column) else ' '
}

fn tile_at(lines: [List<Char>], cell: Cell) -> Tile {
  match glyph_at(lines, cell) {
    ' ' | '@' | '!' => :air
    ':' => :glass
    '|' | '-' | '+' if is_beside_glass(lines, cell) => :frame
    else => :solid
  }
}

fn is_beside_glass(lines: [List<Char>], cell: Cell) -> Bool {
  [-1, 0, 1].any(rows => [-1, 0, 1].any(columns => {
    glyph_at(lines, cell.moved(columns, rows)) == ':'
  }))
}

fn find_all(lines: [List<Char>], wanted: Char) -> List<Cell> {
  var cells = List<Cell>()
  for row, line in lines {
    for column, glyph in line {
      if glyph == wanted { cells.push(Cell { column, row }) }
    }
  }

  cells
}

fn find_stakes(lines: [List<Char>]) -> List<Stake> {
  feet = find_all(lines, '!').filter(cell => glyph_at(lines, cell.moved(0, 1)) != '!')
  feet.map(foot => {
    var height = 1
    while glyph_at(lines, foot.moved(0, -height)) == '!' { height += 1 }
    Stake { foot, height }
  })
}

// Spreads out from the glass. A row is twice as far as a column.
fn Room.measure_distances(edit self) {
  var waiting = Deque<(Cell, Int)>()
  for pane in @panes { waiting.push_back((pane, 0)) }
  while waiting.pop_front() is some((cell, distance)) {
    if not @is_open(cell) { continue }
    if @square(cell).distance is some(known) and known <= distance { continue }
    @squares[@index(cell)].distance = distance
    for side in [-1, 1] {
      waiting.push_back((cell.moved(side, 0), distance + 1))
      waiting.push_back((cell.moved(0, side), distance + 2))
    }
  }
}
