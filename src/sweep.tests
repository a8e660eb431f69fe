import ./room

// The one solid cell is in column 3 and row 2, from (1536, 2048) up to (2048, 3072).
fn with_a_block() -> Room { room.parse("@     :\n\n   #\n\n ") }

fn piece(x: Int, y: Int, across: Int, down: Int) -> Span {
  Span { from: Point { x, y }, to: Point { x: x + across, y: y + down } }
}

test "a piece can't jump over anything solid, but can pass right beside it" {
  (x, is_beside) = each((1023, true), (1024, false), (1500, false), (2047, false), (2048, true))
  expect is_clear(with_a_block(), piece(x, 1000, 512, 0), piece(x, 4000, 512, 0)) == is_beside
}

test "a piece can't cut a corner, even if both of its ends go around it" {
  expect not is_clear(with_a_block(), piece(1526, 2538, 0, -500), piece(1286, 2038, 500, 0))
}

type Across = Int where 512 <= it < 3072
type Down = Int where 512 <= it < 4608
type Offset = Int where -512 <= it <= 512

// How near a piece comes to the block as it moves, going by 200 of its points at 200 moments.
fn nearest(was: Span, now: Span) -> F64 {
  var least = F64.infinity()
  for moment in 0..=200 {
    for along in 0..=200 {
      (t, s) = (F64(moment) / 200.0, F64(along) / 200.0)
      var x = 0.0, y = 0.0
      for (end, weight) in [
        (was.from, (1.0 - t) * (1.0 - s)),
        (was.to, (1.0 - t) * s),
        (now.from, t * (1.0 - s)),
        (now.to, t * s),
      ] {
        x += F64(end.x) * weight
        y += F64(end.y) * weight
      }

      least = min(least, max((x - 1792.0).abs() - 256.0, (y - 2560.0).abs() - 512.0))
    }
  }

  least
}

test "a move is refused only if the piece would meet something" (
  from: (Across, Down, Offset, Offset),
  to: (Across, Down, Offset, Offset),
) {
  (was, now) = (piece(from.0, from.1, from.2, from.3), piece(to.0, to.1, to.2, to.3))
  if was == now { return }
  if is_clear(with_a_block(), was, now) {
    expect nearest(was, now) > -0.001
  } else {
    // The points that are tried are up to 26 apart.
    expect nearest(was, now) < 16.0
  }
}
