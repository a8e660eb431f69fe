// What a stem can catch hold of.
import ./geometry { Cell, Point, cell_height, cell_width, dot, toward }
import ./room { Room, Stake }

// A stem winds around a rail, which is a stake or a window's frame. It creeps along a surface.
pub type Support = rail | surface

pub data Supports { room: read Room, stakes: [Stake] }

// The drawing's edges stop a stem, but there's nothing there to hold.
pub fn Supports.at(self, cell: Cell) -> Support? {
  if not @room.has(cell) { return none }
  match @room.square(cell).tile {
    :solid => :surface
    :frame => :rail
    :air | :glass => if @stakes.any(stake => stake.covers(cell)) { :rail } else { none }
  }
}

// The first thing that a tendril touches, when it points this way and is `reach` dots long.
pub fn Supports.feel(self, from: Point, angle: Int, reach: Int) -> Point? {
  for dots in 1..=reach {
    point = from.plus(toward(angle, dots * dot))
    if @at(point.cell()) is not none { return point }
  }

  none
}

// The nearest point of any support that's within `reach` dots, which can be up to 4.
pub fn Supports.nearest(self, from: Point, reach: Int) -> Point? {
  var best: Point? = none, limit = (reach * dot).pow(2)
  for rows in -1..=1 {
    for columns in -2..=2 {
      cell = from.cell().moved(columns, rows)
      if @at(cell) is none { continue }
      point = Point {
        x: from.x.clamp(cell.column * cell_width, (cell.column + 1) * cell_width - 1),
        y: from.y.clamp(cell.row * cell_height, (cell.row + 1) * cell_height - 1),
      }

      gap = point.minus(from)
      if gap.along(gap) < limit { (best, limit) = (point, gap.along(gap)) }
    }
  }

  best
}

test "a tendril feels what's within its reach, in the way that it points" {
  drawn = room.parse("! @ =  :\n ")
  supports = Supports { room: drawn, stakes: drawn.stakes }
  from = drawn.root.center()
  expect supports.feel(from, geometry.right, 4)?.cell() == Cell { column: 4, row: 0 }
  expect supports.feel(from, geometry.left, 4)?.cell() == Cell { column: 0, row: 0 }
  expect supports.feel(from, geometry.right, 2) is none
    and supports.feel(from, geometry.up, 4) is none
  expect supports.nearest(from, 2) is none
    and supports.nearest(from, 4) == Point { x: 2048, y: 512 }
}
