import ./helpers { grown, live }
import ./ticks { day }

test "a tendril sweeps a circle in two hours, and neighbors sweep opposite ways" {
  (even, odd) = (Tip { id: 0, node: 0, last_grew: 0 }, Tip { id: 1, node: 0, last_grew: 0 })
  expect even.sweep(24) - even.sweep(0) == full_turn and odd.sweep(24) - odd.sweep(0) == -full_turn
}

test "a tip catches a stake, and winds up it from side to side" {
  drawing = "{" ".repeat(30)}:\n\n" + "      !\n".repeat(9) + "    @ !\n" + "=".repeat(31)
  plant = grown(drawing, each(1..4), 3 * day)
  held = plant.vine.nodes.filter(node => node.hold?.cell().column == 6)
  sides = held.map(node => node.at.x < 6 * geometry.cell_width + dot)
  expect sides.chunks_by(side => side).size >= 4
  expect held.any(node => node.at.cell().row <= 4)
}

test "a tip that meets the underside of a shelf curls around its end" {
  drawing = "{" ".repeat(10)}:\n\n\n\n\n       =======\n\n          @\n" + "=".repeat(30)
  plant = grown(drawing, each(1..4), 4 * day)
  holders = plant.vine.nodes.filter(node => node.hold?.cell().row == 5)
  for row in [6, 5, 4] { expect holders.any(node => node.at.cell().row == row) }
}
