import ./helpers { grown, live }
import ./ticks { week }
import ./geometry

fn distance_to_window(plant: Plant) -> Int? {
  plant.vine.nodes.filter_map(node => plant.vine.room.square(node.at.cell()).distance).min()
}

// A low room, with its pot in the middle.
fn gallery(left: Str, right: Str) -> Text {
  gap = " ".repeat(25)
  "{left}{gap} {gap}{right}\n".repeat(5) + "{left}{gap}@{gap}{right}\n" + "=".repeat(53)
}

test "the vine finds the window, whichever side it's on" {
  drawing = each(gallery(":", " "), gallery(" ", ":"))
  expect distance_to_window(grown(drawing, each(1..4), week)) == 0
}

test "it branches and puts out leaves" {
  plant = grown(room.study, 1, week)
  expect plant.tips.size >= 2 and plant.vine.leaf_count() >= 20
}

test "when there's only enough for one tip, the one in the better light gets it" {
  var plant = grown(gallery(" ", ":"), 1, 0)
  for parent in 1..16 { expect plant.vine.extend(parent, geometry.right, 0) }
  expect plant.vine.extend(1, geometry.left, 0) and plant.vine.stored == 8000
  plant.tips = [Tip { id: 0, node: 17, last_grew: 0 }, Tip { id: 1, node: 16, last_grew: 0 }]
  live(edit plant, growing_time)
  expect plant.tips.map(tip => (tip.id, tip.length)) == [(1, 1), (0, 0)]
}
