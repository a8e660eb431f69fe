import ./geometry { right }
import ./helpers { cutting }
import ./vine { Leaf }

const noon = 13 * hour

// The light at the root of a new cutting.
fn root_light(vine: Vine) -> Light {
  Canopy.new(vine).light_at(vine.room, sun(vine.room, noon), vine.room.root)
}

test "it's dark from eight in the evening until six in the morning" (seed: Int, days: i32) {
  midnight = Int(days) * day
  expect daylight(seed, midnight + each(0, 6 * hour, 20 * hour, 23 * hour)) == 0
  expect daylight(seed, midnight + noon) == 10 * weather(seed, midnight).percent
}

test "each vine has its own weather, of all three kinds, which lasts the day" {
  month = List.filled_by(30, days => weather(1, days * day))
  expect Weather.all.all(kind => month.has(kind))
  expect month == List.filled_by(30, days => weather(1, days * day + day - 1))
  expect month != List.filled_by(30, days => weather(2, days * day))
}

test "the sun crosses the window in an arc" {
  window = room.parse(" :::::\n :::::\n@:::::")
  expect sun(window, 6 * hour) == Cell { column: 1, row: 2 }
  expect sun(window, noon) == Cell { column: 3, row: 0 }
  expect sun(window, 20 * hour) == Cell { column: 5, row: 2 }
}

test "it's dimmer far from the window, and behind a shelf" {
  open = root_light(cutting("@         :\n "))
  expect root_light(cutting("@{" ".repeat(40)}:\n ")) < open * 3 / 4
  expect root_light(cutting("@    =    :\n ")) < open / 2
}

test "a leaf shades the one behind it, and a bare stem doesn't" {
  var vine = cutting("@         :")
  open = root_light(vine)
  for parent in 1..8 { expect vine.extend(parent, right, 0) }
  expect root_light(vine) == open
  expect vine.unfurl(8, Leaf { born: 0, light: 0 })
  expect root_light(vine) < open * 7 / 8
}

test "a leaf's light settles at what reaches it" {
  var vine = cutting("@         :")
  for _ in 0..30 { shine_on(edit vine, noon) }
  expect vine.nodes[0].leaf is some(leaf) and (leaf.light - root_light(vine)).abs() <= 3
}
