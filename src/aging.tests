import ./geometry { down, right }
import ./helpers { cutting, grown, live }
import ./ticks { week }
import ./room

test "a shaded leaf falls before a sunny one" {
  expect time_left(Leaf { born: 0, light: 50 }, 12 * day) < 0
  expect time_left(Leaf { born: 0, light: 800 }, 12 * day) > 0
}

test "a leaf falls when its time is up, and not before" {
  var vine = Vine.new(room.parse("@  :"), day)
  expect vine.extend(1, right, 0) and vine.unfurl(2, Leaf { born: 0, light: 0 })
  shed_old_leaves(edit vine, 8 * day - 1)
  expect vine.leaf_count() == 3
  shed_old_leaves(edit vine, 8 * day)
  expect vine.nodes.map(node => node.leaf is not none) == [true, true, false]
}

test "the last two leaves never fall" {
  var vine = cutting("@  :")
  expect vine.extend(1, right, 0) and vine.unfurl(2, Leaf { born: 0, light: 0 })
  shed_old_leaves(edit vine, 100 * day)
  expect vine.nodes.map(node => node.leaf is not none) == [false, true, true]
}

test "a bare stem dies back to its fork, and the tip on the other branch keeps its place" {
  var vine = cutting("@     :\n \n ")
  expect vine.extend(1, right, 0) and vine.extend(2, down, 0) and vine.extend(3, down, 0)
  expect vine.extend(2, right, 0) and vine.extend(5, right, 0)
  expect not vine.wither(each(1, 2, 3, 5))
  kept = [0, 1, 2, 5, 6].map(index => vine.nodes[index].at)
  var tips: List<Tip> = [Tip { id: 0, node: 6, last_grew: 0 }]
  for _ in 0..5 { die_back(edit vine, edit tips) }
  expect vine.nodes.map(node => node.at) == kept and tips[0].node == 4
  expect vine.nodes.map(node => node.parent) == [0, 0, 1, 2, 3]
}

// This gives each node a name of its own, in a field that dying back doesn't look at.
fn named(vine: Vine) -> Vine {
  var saved = vine.stand_in()
  for index, edit node in saved.nodes { node.depth = index }
  Vine.from_stand_in(saved) else panic("only the names are new")
}

test "every node is found again after others have died back, unless it's one of them" {
  set_time_limit(120s)
  plant = grown(room.study, each(1, 2), 5 * week)
  before = named(plant.vine)
  var vine = copy before
  var tips = copy plant.tips
  shed_old_leaves(edit vine, plant.tick + week)
  for _ in 0..each(1, 20) { die_back(edit vine, edit tips) }
  expect vine.nodes.size < before.nodes.size
  for index in 0..before.nodes.size {
    expect vine.find_again(before, index) == vine.nodes.find_where(node => node.depth == index)
  }
}

test "after months, the vine is still growing, and has leveled off at about 590 pieces" {
  set_time_limit(120s)
  var plant = grown(room.study, each(1, 2), 4 * week), sizes = List<Int>()
  for _ in 0..8 {
    live(edit plant, week)
    expect 400 <= plant.vine.nodes.size <= 750 and plant.vine.leaf_count() >= 100
    expect plant.vine.nodes.count(node => plant.tick - node.born < week) >= 100
    sizes.push(plant.vine.nodes.size)
  }

  expect 540 <= sizes.sum() / sizes.size <= 640
}
