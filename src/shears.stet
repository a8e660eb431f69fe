// The shears: where they are, which piece of stem they've chosen, and what a cut there would take.
// A piece is known by the place of its end in the vine's list of nodes.
import ./geometry { Cell }
import ./picture
import ./plant { Plant }
import ./vine { Vine }

pub data Shears { cell: Cell, piece: Size?, stage: Stage = :ready }

pub type Stage =
  | ready
  // A large cut is waiting for a yes.
  | asking
  // The marks have just changed by themselves, so the owner can't have seen them yet.
  | unseen
  // The owner tried to cut just then, and has been shown the new marks instead.
  | held_back

// Shears in this cell, on the piece whose cut would take the least.
pub fn Shears.new(vine: Vine, cell: Cell) -> Shears {
  Shears { cell, piece: choices(vine, cell).first() }
}

// The pieces that are drawn in a cell, or whose leaves are, from the smallest cut to the largest.
pub fn choices(vine: Vine, cell: Cell) -> List<Size> {
  var pieces = List<Size>()
  for piece in 1..vine.nodes.size {
    if picture.cells_of(vine, piece).has(cell) { pieces.push(piece) }
  }

  pieces.sorted_by(piece => vine.branch(piece).size)
}

pub type Motion = shift(columns: Int, rows: Int) | next_piece | toward_root

pub fn Shears.after(self, vine: Vine, motion: Motion) -> Shears {
  match motion {
    :shift(columns, rows) => {
      cell = Cell {
        column: (@cell.column + columns).clamp(0, vine.room.columns - 1),
        row: (@cell.row + rows).clamp(0, vine.room.rows - 1),
      }

      if cell == @cell { self } else { Shears(vine, cell) }
    }
    :next_piece => {
      chosen = @piece else return Shears(vine, @cell)
      pieces = choices(vine, @cell)
      at = pieces.find(chosen) else panic("the chosen piece is in their cell")
      @on(vine, pieces[(at + 1) % pieces.size])
    }
    :toward_root => @on(vine, previous_fork(vine, @piece else return self))
  }
}

// The same shears after the plant has lived on from `before`, or none if their piece has died back.
pub fn Shears.following(self, before: Plant, now: Plant) -> Shears? {
  piece = @piece else return self
  found = try now.vine.find_again(before.vine, piece)
  has_changed = fall(before, piece) != fall(now, found)
    or (@stage is :asking and marks(before.vine, piece) != marks(now.vine, found))
  Shears { ..@on(now.vine, found), stage: if has_changed { :unseen } else { @stage } }
}

pub fn marks(vine: Vine, piece: Size) -> Set<Cell> {
  Set.of(vine.branch(piece).flat_map(index => picture.cells_of(vine, index)))
}

// Chooses a piece, and goes to its end unless it's in this cell already.
fn Shears.on(self, vine: Vine, piece: Size) -> Shears {
  is_here = picture.cells_of(vine, piece).has(@cell)
  Shears { cell: if is_here { @cell } else { vine.nodes[piece].at.cell() }, piece }
}

// The next piece toward the root that starts at a fork, or else the one that starts at the root.
fn previous_fork(vine: Vine, from: Size) -> Size {
  var piece = from
  while vine.nodes[piece].parent != 0 {
    piece = vine.nodes[piece].parent
    if vine.is_fork(vine.nodes[piece].parent) { break }
  }

  piece
}

// The nodes that a cut would take.
pub fn Shears.falling(self, vine: Vine) -> List<Size> { vine.branch(@piece else return []) }

// What a cut would take. Nodes move about in their list, so `pieces` and `leaves` are the ticks at
// which each was born, and `tips` are ids. Whatever comes or goes on a branch changes one of them.
pub data Fall { pieces: List<Int>, leaves: List<Int>, tips: List<Int>, is_allowed: Bool }

pub fn fall(plant: Plant, piece: Size) -> Fall {
  (nodes, falling) = (plant.vine.nodes, plant.vine.branch(piece))
  Fall {
    pieces: falling.map(index => nodes[index].born),
    leaves: falling.filter_map(index => nodes[index].leaf?.born),
    tips: plant.tips.filter(tip => falling.has(tip.node)).map(tip => tip.id).sorted(),
    is_allowed: plant.vine.can_cut(piece),
  }
}

// Whether it's more than half of the vine's pieces.
pub fn Fall.is_large(self, vine: Vine) -> Bool { 2 * @pieces.size > vine.nodes.size - 1 }

pub fn Fall.counts(self) -> Text { counts(@pieces.size, @leaves.size, @tips.size) }

pub fn counts(pieces: Int, leaves: Int, tips: Int) -> Text {
  stem = pieces.with_noun("piece", "pieces")
  "{stem}, {leaves.with_noun("leaf", "leaves")} and {tips.with_noun("tip", "tips")}"
}
