import ./geometry { Cell, Point, right }
import ./helpers { cutting }

// A stem that sticks straight out to the right, above what's drawn in the fourth row.
fn reaching(length: Int, below: Str) -> Vine {
  var vine = cutting("\n @{" ".repeat(25)}:\n\n{below}" + "\n".repeat(12))
  for parent in 1..=length { expect vine.extend(parent, right, 0) }
  vine
}

fn after_a_week(take vine: Vine) -> Vine {
  var sagging = vine
  for _ in 0..2016 { sag(edit sagging, []) }
  sagging
}

fn end(vine: Vine) -> Cell { vine.nodes[vine.nodes.size - 1].at.cell() }

test "a short stem holds itself out" { expect after_a_week(reaching(10, "")) == reaching(10, "") }

test "a long stem sags, and then comes to rest" {
  sagged = after_a_week(reaching(20, ""))
  expect end(sagged).row >= 7 and after_a_week(sagged) == sagged
}

test "it doesn't sag if its end is holding something" {
  var vine = reaching(20, "")
  vine.set_hold(21, vine.nodes[21].at)
  expect after_a_week(vine) == vine
}

test "a sagging stem lands on a shelf, and takes hold" {
  sagged = after_a_week(reaching(20, "=".repeat(25)))
  expect end(sagged).row == 2 and sagged.nodes[21].hold?.cell().row == 3
}

test "a bend that would uproot, tear or bury a stem is refused" {
  var vine = reaching(2, "")
  var poses = vine.nodes.map(node => Pose { at: node.at, heading: node.heading })
  expect vine.bend(poses)
  (index, x, y) = each((0, 1, 0), (3, 1, 0), (2, 0, 600))
  poses[index].at = poses[index].at.plus(Point { x, y })
  expect not vine.bend(poses) and vine == reaching(2, "")

  var boxed = cutting("@ :\n=  ")
  buried = Pose {
    at: Cell { column: 0, row: 1 }.center().plus(Point { x: 0, y: -512 }),
    heading: 0,
  }

  expect not boxed.bend([Pose { at: boxed.nodes[0].at, heading: 0 }, buried])
}
