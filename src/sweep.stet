// The way that a piece of stem goes when it moves. Each end goes straight to its new place.
import ./geometry { Cell, Point, cell_height, cell_width }
import ./room { Room }

// Where a piece of stem lies.
pub data Span { from: Point, to: Point }

// A piece that turns as it moves covers a curved patch. In a slice of the move that's this short,
// the patch fills the outline around the piece's two places, to well within a hundredth of a dot.
const slices = 16

// Whether a piece can move without meeting anything solid. It mustn't be more cautious than it has
// to be, since that would change how a vine grows.
pub fn is_clear(room: Room, was: Span, now: Span) -> Bool {
  claim if result { stays_clear(room, was, now) }

  if was == now { return true }
  (first, last) = cells_around(was, now)
  proof stays_within(was, now)
  for row in first.row..last.row + 1 {
    invariant every cell: Cell {
      if cell.row < row { room.is_open(cell) or avoids(cell, was, now, 0, whole) }
    }

    for column in first.column..last.column + 1 {
      invariant every cell: Cell {
        if cell.row < row or (cell.row == row and cell.column < column) {
          room.is_open(cell) or avoids(cell, was, now, 0, whole)
        }
      }

      here = Cell { column, row }
      if not room.is_open(here) and not misses(here, was, now) { return false }
    }
  }

  true
}

// The top left and bottom right cells of the box around a move.
fn cells_around(was: Span, now: Span) -> (Cell, Cell) {
  (a, b, c, d) = (was.from, was.to, now.from, now.to)
  (
    Point { x: min(min(a.x, b.x), min(c.x, d.x)), y: min(min(a.y, b.y), min(c.y, d.y)) }.cell(),
    Point { x: max(max(a.x, b.x), max(c.x, d.x)), y: max(max(a.y, b.y), max(c.y, d.y)) }.cell(),
  )
}

fn misses(cell: Cell, was: Span, now: Span) -> Bool {
  claim if result { avoids(cell, was, now, 0, whole) }

  for slice in 0..slices {
    invariant slice == 0 or avoids(cell, was, now, 0, slice * per_slice)

    (start, end) = (partway(cell, was, now, slice), partway(cell, was, now, slice + 1))
    _way = parting(start, end) else return false
    proof parted_slice_avoids(cell, was, now, slice, start, end, _way)
  }

  true
}

// Where the piece is after this many slices of its move. It's measured from the cell's top left
// corner, in units that are `slices` times as fine, so that nothing is rounded.
fn partway(cell: Cell, was: Span, now: Span, slice: Int) -> Span {
  Span {
    from: end_partway(cell, was.from, now.from, slice),
    to: end_partway(cell, was.to, now.to, slice),
  }
}

fn end_partway(cell: Cell, was: Point, now: Point, slice: Int) -> Point {
  Point {
    x: (was.x - cell.column * cell_width) * slices + (now.x - was.x) * slice,
    y: (was.y - cell.row * cell_height) * slices + (now.y - was.y) * slice,
  }
}

// A direction in which all of the cell lies beyond both of the piece's places. If there is one,
// then there's one that's square to an edge of the cell, or to a line between two of the four ends.
fn parting(start: Span, end: Span) -> Point? {
  claim if result is some(way) { parts(way, start, end) }

  for (x, y) in [(1, 0), (-1, 0), (0, 1), (0, -1)] {
    if parts(Point { x, y }, start, end) { return Point { x, y } }
  }

  ends = [start.from, start.to, end.from, end.to]
  for a in ends {
    for b in ends {
      way = Point { x: a.y - b.y, y: b.x - a.x }
      if parts(way, start, end) { return way }
    }
  }

  none
}

fn parts(way: Point, start: Span, end: Span) -> Bool {
  // A cell has its top and left edges, but not the other two.
  limit = min((min(way.x, 0) * cell_width + min(way.y, 0) * cell_height) * slices, -1)
  max(max(start.from.along(way), start.to.along(way)), max(end.from.along(way), end.to.along(way)))
    <= limit
}

// The claims follow every millionth of a piece, through every millionth of its move.
const whole = 1_000_000
const per_slice = whole / slices

// A piece that moves is never in anything solid, or outside the room, on its way.
pub spec fn stays_clear(room: Room, was: Span, now: Span) -> Bool {
  was == now or every cell: Cell { room.is_open(cell) or avoids(cell, was, now, 0, whole) }
}

// No point of the piece is in the cell, from the first of these moments to the last.
spec fn avoids(cell: Cell, was: Span, now: Span, first: Int, last: Int) -> Bool {
  every moment in first..=last {
    every along in 0..=whole { not passes(cell, was, now, moment, along) }
  }
}

// Whether the point that's this far along the piece is in the cell, at this moment of the move.
spec fn passes(cell: Cell, was: Span, now: Span, moment: Int, along: Int) -> Bool {
  (x, y) = place(was, now, moment, along)
  x.floor_div(whole * whole * cell_width) == cell.column
    and y.floor_div(whole * whole * cell_height) == cell.row
}

// Where that point is, times a million twice over.
spec fn place(was: Span, now: Span, moment: Int, along: Int) -> (Int, Int) {
  (
    mix(mix(was.from.x, now.from.x, moment), mix(was.to.x, now.to.x, moment), along),
    mix(mix(was.from.y, now.from.y, moment), mix(was.to.y, now.to.y, moment), along),
  )
}

// The number that's this many millionths of the way from a to b, times a million.
spec fn mix(a: Int, b: Int, share: Int) -> Int { a * (whole - share) + b * share }

proof fn mix_is_between(a: Int, b: Int, share: Int) {
  require 0 <= share <= whole
  claim min(a, b) * whole <= mix(a, b, share) <= max(a, b) * whole
}

proof fn mix_of_mixes_is_between(a: Int, b: Int, c: Int, d: Int, moment: Int, along: Int) {
  require 0 <= moment <= whole and 0 <= along <= whole
  claim min(min(a, b), min(c, d)) * whole * whole
    <= mix(mix(a, c, moment), mix(b, d, moment), along)
    <= max(max(a, b), max(c, d)) * whole * whole

  // One end stays between its two places,
  mix_is_between(a, c, moment)

  // and so does the other,
  mix_is_between(b, d, moment)

  // and the point is between the ends.
  mix_is_between(mix(a, c, moment), mix(b, d, moment), along)
}

proof fn stays_within(was: Span, now: Span) {
  box = cells_around(was, now)
  claim every cell: Cell {
    (box.0.column <= cell.column <= box.1.column and box.0.row <= cell.row <= box.1.row)
      or avoids(cell, was, now, 0, whole)
  }

  prove every cell: Cell {
    every moment in 0..=whole {
      every along in 0..=whole {
        if passes(cell, was, now, moment, along) {
          box.0.column <= cell.column <= box.1.column and box.0.row <= cell.row <= box.1.row
        }
      }
    }
  } by {
    // The point is within the box's columns,
    mix_of_mixes_is_between(was.from.x, was.to.x, now.from.x, now.to.x, moment, along)

    // and its rows.
    mix_of_mixes_is_between(was.from.y, was.to.y, now.from.y, now.to.y, moment, along)
  }
}

// If a slice's four ends fall short of the cell in some direction, then so does all between them.
proof fn parted_is_outside(way: Point, start: Span, end: Span, moment: Int, along: Int) {
  require 0 <= moment <= whole and 0 <= along <= whole and parts(way, start, end)

  point = place(start, end, moment, along)
  scale = whole * whole * slices
  claim not (0 <= point.0 < scale * cell_width and 0 <= point.1 < scale * cell_height)

  (a, b) = (start.from.along(way), start.to.along(way))
  (c, d) = (end.from.along(way), end.to.along(way))
  mix_of_mixes_is_between(a, b, c, d, moment, along)
  prove point.0 * way.x + point.1 * way.y == mix(mix(a, c, moment), mix(b, d, moment), along)
}

// A moment in a slice of the move is a moment of that slice's own short move.
proof fn parted_slice_avoids(
  cell: Cell,
  was: Span,
  now: Span,
  slice: Int,
  start: Span,
  end: Span,
  way: Point,
) {
  require 0 <= slice < slices and parts(way, start, end)
  require start == partway(cell, was, now, slice) and end == partway(cell, was, now, slice + 1)
  claim avoids(cell, was, now, slice * per_slice, (slice + 1) * per_slice)

  prove every moment in slice * per_slice..=(slice + 1) * per_slice {
    every along in 0..=whole { not passes(cell, was, now, moment, along) }
  } by {
    within = moment * slices - slice * whole
    parted_is_outside(way, start, end, within, along)
    prove place(start, end, within, along).0
      == (place(was, now, moment, along).0 - cell.column * cell_width * whole * whole) * slices
    prove place(start, end, within, along).1
      == (place(was, now, moment, along).1 - cell.row * cell_height * whole * whole) * slices
  }
}
