// Leaves fall and bare stems die back, which makes room for new shoots.
import ./ticks { day }
import ./tip { Tip }
import ./vine { Leaf, Vine, renumbered }

// How many ticks a leaf has left. It lasts from 8 days in the dark to three weeks in full sun.
pub fn time_left(leaf: Leaf, tick: Int) -> Int {
  claim 8 * day <= tick + result - leaf.born < 21 * day
  claim if leaf.light == 0 { tick + result - leaf.born < 11 * day }
  claim if leaf.light == 1000 { tick + result - leaf.born >= 18 * day }

  // Each leaf gets up to three days more, so that those that grew together don't fall together. The
  // 37 has no factor in common with three days' ticks, and so scatters close births over all of
  // them.
  vigor = leaf.born * 37 % (3 * day)
  leaf.born + 8 * day + vigor.abs() + 10 * day * leaf.light / 1000 - tick
}

pub fn shed_old_leaves(edit vine: Vine, tick: Int) {
  for index in 0..vine.nodes.size {
    if vine.nodes[index].leaf is some(leaf) and time_left(leaf, tick) <= 0 { vine.shed(index) }
  }
}

// Takes one node from the end of each stem that has neither a leaf nor a tip there.
pub fn die_back(edit vine: Vine, edit tips: List<Tip>) {
  var is_needed = vine.nodes.map(node => node.leaf is not none)
  for node in vine.nodes { is_needed[node.parent] = true }
  for tip in tips { is_needed[tip.node] = true }
  for index in reverse 1..vine.nodes.size {
    if is_needed[index] { continue }
    if not vine.wither(index) { panic("it was the bare end of a stem") }
    for edit tip in tips { tip.node = renumbered(tip.node, index) }
  }
}
