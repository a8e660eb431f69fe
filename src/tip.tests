import ./helpers { cutting, grown, live }
import ./ticks { day }

test "a tendril sweeps a circle in two hours, and neighbors sweep opposite ways" {
  (even, odd) = (Tip { id: 0, node: 0, last_grew: 0 }, Tip { id: 1, node: 0, last_grew: 0 })
  expect even.sweep(24) - even.sweep(0) == full_turn and odd.sweep(24) - odd.sweep(0) == -full_turn
}

test "a tip catches a stake, and winds up it from side to side" {
  drawing = "{" ".repeat(30)}:\n\n" + "      !\n".repeat(9) + "    @ !\n" + "=".repeat(31)
  plant = grown(drawing, each(1..4), 3 * day)
  held = plant.vine.nodes.filter(node => node.hold?.cell().column == 6)
  sides = held.map(node => node.at.x < 6 * geometry.cell_width + dot)
  expect sides.chunks_by(side => side).size >= 4
  expect held.any(node => node.at.cell().row <= 4)
}

test "a tip that meets the underside of a shelf curls around its end" {
  drawing = "{" ".repeat(10)}:\n\n\n\n\n       =======\n\n          @\n" + "=".repeat(30)
  plant = grown(drawing, each(1..4), 4 * day)
  holders = plant.vine.nodes.filter(node => node.hold?.cell().row == 5)
  for row in [6, 5, 4] { expect holders.any(node => node.at.cell().row == row) }
}

// A vine whose stem runs straight to the right for this many pieces, with the window above its
// root.
fn runner(pieces: Int) -> Vine {
  var vine = cutting(":\n@{" ".repeat(60)}")
  for node in 0..2 { vine.set_light(node, 1000) }
  while vine.nodes.size <= pieces {
    vine.gather(1000)
    _ = vine.extend(vine.nodes.size - 1, geometry.right, 0)
  }

  vine
}

fn Tip.stops_on(self, vine: Vine, tick: Int = 0) -> Bool { @is_spent(vine, Canopy.new(vine), tick) }

test "a tip stops when it has gone unfed for two days" {
  tip = Tip { id: 0, node: 1, last_grew: 100 }
  expect not tip.stops_on(runner(1), 100 + 2 * day - 1) and tip.stops_on(runner(1), 100 + 2 * day)
}

test "a tip stops when it has trailed for long with nothing to hold" {
  tip = Tip { id: 0, node: 1, last_grew: 0, length: 35, grip_since: 5 }
  expect tip.stops_on(runner(1))
  expect not Tip { ..tip, length: 34 }.stops_on(runner(1))
  expect not Tip { ..tip, grip: :creeping }.stops_on(runner(1))
}

test "a tip stops in a thicket" {
  var vine = runner(1)
  tip = Tip { id: 0, node: 1, last_grew: 0 }
  while vine.nodes.size < 17 {
    expect not tip.stops_on(vine) and vine.extend(1, geometry.right, 0)
  }

  expect tip.stops_on(vine)
}

test "a tip stops when it's too far from the root" {
  // The window is 2 away, so sap rises for 40 + 2 * 2 pieces.
  vine = runner(44)
  expect not Tip { id: 0, node: 43, last_grew: 0 }.stops_on(vine)
  expect Tip { id: 0, node: 44, last_grew: 0 }.stops_on(vine)
}
