// The way that a piece of stem goes when it moves. Each end goes straight to its new place.
import ./geometry { Cell, Point, cell_height, cell_width }
import ./room { Room }

// Where a piece of stem lies.
pub data Span { from: Point, to: Point }

// The claims follow every millionth of a piece, through every millionth of its move.
const whole = 1_000_000

// A piece that moves is never in anything solid, or outside the room, on its way.
pub spec fn stays_clear(room: Room, was: Span, now: Span) -> Bool {
  was == now or every cell: Cell {
    every moment in 0..=whole {
      every along in 0..=whole {
        if passes(cell, was, now, moment, along) { room.is_open(cell) }
      }
    }
  }
}

// Whether the point that's this far along the piece is in the cell, at this moment of the move.
spec fn passes(cell: Cell, was: Span, now: Span, moment: Int, along: Int) -> Bool {
  x = mix(mix(was.from.x, now.from.x, moment), mix(was.to.x, now.to.x, moment), along)
  y = mix(mix(was.from.y, now.from.y, moment), mix(was.to.y, now.to.y, moment), along)
  x.floor_div(whole * whole * cell_width) == cell.column
    and y.floor_div(whole * whole * cell_height) == cell.row
}

// The number that's this many millionths of the way from a to b, times a million.
spec fn mix(a: Int, b: Int, share: Int) -> Int { a * (whole - share) + b * share }
