import ./geometry { degree, down, right }
import ./helpers { cutting }

const new_leaf = Leaf { born: 0, light: 1000 }

test "a stem stops at a shelf, and at the room's edge" {
  var vine = cutting("  :\n@= ")
  expect not vine.extend(0, each(right, down, geometry.left), 0)
  expect vine == cutting("  :\n@= ")
}

test "a stem can't squeeze between two corners" {
  var vine = cutting("    \n = :\n @= \n    ")
  expect not vine.extend(1, 315 * degree, 0)
}

test "growth stops when the store is empty" {
  var vine = cutting("@{" ".repeat(40)}:"), grown = 0
  while vine.extend(vine.nodes.size - 1, right, 0) { grown += 1 }
  expect grown == 20 and vine.stored == 0
  expect not vine.unfurl(5, new_leaf)
}

test "a node has one leaf, and it's paid for once" {
  var vine = cutting("@  :")
  expect vine.extend(1, right, 0) and vine.unfurl(2, new_leaf) and not vine.unfurl(2, new_leaf)
  expect vine.stored == 35_000 and vine.leaf_count() == 3
}

test "leaves gather by their light, nothing at night, and no more than they can hold" {
  var vine = cutting("@  :")
  expect vine.extend(1, right, 0)
  vine.set_light(0, 1000)
  vine.set_light(1, 500)
  vine.gather(0)
  expect vine.stored == 38_000
  vine.gather(1000)
  expect vine.stored == 38_000 + 235
  for _ in 0..100 { vine.gather(1000) }
  expect vine.stored == 40_000
}

test "a saved vine that breaks the rules isn't read" {
  vine = cutting("@ :\n=  ")
  var saved = vine.stand_in()
  expect Vine.from_stand_in(saved) == vine
  match each(0..4) {
    0 => saved.nodes.clear()
    1 => saved.nodes[0].at.x += 1
    2 => saved.nodes[1].parent = 1
    else => saved.nodes[1].at.y = 1024
  }

  expect Vine.from_stand_in(saved) is none
}
