// The terms that the claims about the vine are written in, and the proofs that stand by themselves.
// None of this runs, and it's kept apart from the code that it checks.
part of vine

// ---- Any vine

pub spec fn leaves_on(nodes: [Node]) -> Int { nodes.count(node => node.leaf is not none) }

spec fn are_joined(room: Room, nodes: [Node]) -> Bool {
  every index in 1..nodes.size {
    nodes[index].parent < index and can_join(room, nodes[nodes[index].parent].at, nodes[index].at)
  }
}

// No point of any stem is in a shelf, or in anything else that's solid, or outside the room.
pub proof fn stems_miss_shelves(vine: Vine, index: Int, point: Point) {
  require 1 <= index < vine.nodes.size
  require is_between(point, vine.nodes[vine.nodes[index].parent].at, vine.nodes[index].at)
  claim vine.room.has(point.cell()) and vine.room.square(point.cell()).tile is not :solid

  spec from = vine.nodes[vine.nodes[index].parent].at
  spec to = vine.nodes[index].at
  prove can_join(vine.room, from, to)

  // The point shares its column with one end of the stem,
  prove point.cell().column == from.cell().column or point.cell().column == to.cell().column

  // and its row with one end.
  prove point.cell().row == from.cell().row or point.cell().row == to.cell().row
}

spec fn is_between(point: Point, a: Point, b: Point) -> Bool {
  min(a.x, b.x) <= point.x <= max(a.x, b.x) and min(a.y, b.y) <= point.y <= max(a.y, b.y)
}

// Unbroken stem leads from every node, and so from every leaf, to where the vine was planted.
pub proof fn leaves_reach_the_root(vine: Vine, index: Size) {
  require index < vine.nodes.size
  claim leads_to(vine.nodes, index, vine.room.root.center())
  decreases index

  if index > 0 { leaves_reach_the_root(vine, vine.nodes[index].parent) }
}

spec fn leads_to(nodes: [Node], index: Int, root: Point) -> Bool {
  decreases index

  node = nodes.get(index) else return false
  if index == 0 { return node.at == root }
  node.parent < index
    and (node.at.x - nodes[node.parent].at.x).abs() <= 2 * dot
    and (node.at.y - nodes[node.parent].at.y).abs() <= 2 * dot
    and leads_to(nodes, node.parent, root)
}

// ---- Growing

// What the added stem and leaves cost. Losing some of one doesn't pay for any of the other.
pub spec fn cost_of_growth(before: [Node], now: [Node]) -> Int {
  max(now.size - before.size, 0) * stem_cost
    + max(leaves_on(now) - leaves_on(before), 0) * leaf_cost
}

// Nothing has been lost, and the store is down by just what the growth cost.
pub spec fn has_only_grown(before: Vine, now: Vine) -> Bool {
  now.room == before.room
    and now.nodes.size >= before.nodes.size
    and leaves_on(now.nodes) >= leaves_on(before.nodes)
    and now.stored == before.stored - cost_of_growth(before.nodes, now.nodes)
}

// Nothing has been added, the store is the same, and the last two leaves are still there.
pub spec fn has_only_aged(before: Vine, now: Vine) -> Bool {
  now.room == before.room
    and now.nodes.size <= before.nodes.size
    and min(leaves_on(before.nodes), 2) <= leaves_on(now.nodes) <= leaves_on(before.nodes)
    and now.stored == before.stored
}

// ---- Cutting

// Whether a node is `first`, or is on a stem that goes on from it.
pub spec fn grows_from(nodes: [Node], index: Int, first: Int) -> Bool {
  claim if result { first <= index }
  decreases index

  node = nodes.get(index) else return false
  index == first or (node.parent < index and grows_from(nodes, node.parent, first))
}

// How many of the nodes before `end` would stay after a cut. For one that stays, that's its new
// place.
spec fn staying(nodes: [Node], piece: Int, end: Int) -> Int {
  claim 0 <= result <= max(end, 0)
  decreases max(end, 0)

  if end <= 0 { return 0 }
  staying(nodes, piece, end - 1) + if grows_from(nodes, end - 1, piece) { 0 } else { 1 }
}

// Of the nodes before `end`, just those that don't grow from the piece are left, each as it was and
// joined to the same parent.
spec fn keeps_the_rest(before: [Node], piece: Int, end: Int, now: [Node]) -> Bool {
  now.size == staying(before, piece, end) and every index in 0..end {
    if not grows_from(before, index, piece) {
      before.get(index) is some(was)
        and now.get(staying(before, piece, index)) is some(node)
        and node.parent == staying(before, piece, was.parent)
        and was == Node { ..node, parent: was.parent }
    }
  }
}

// A piece and all that grows from it have gone, with their leaves' share of the store, and nothing
// else.
pub spec fn is_cut(before: Vine, piece: Int, now: Vine) -> Bool {
  keeps_the_rest(before.nodes, piece, before.nodes.size, now.nodes)
    and 2 <= leaves_on(now.nodes) <= leaves_on(before.nodes)
    and now.stored == before.stored * leaves_on(now.nodes) / leaves_on(before.nodes)
}

// How many of the first `end` nodes have a place.
spec fn placed(before_to_now: [Size?], end: Int) -> Int {
  before_to_now.first_items(max(end, 0)).count(place => place is not none)
}

// `cut` is just those of the first nodes of `uncut` that have a place, in their order.
spec fn are_placed(uncut: [Node], uncut_to_cut: [Size?], cut: [Node]) -> Bool {
  uncut_to_cut.size <= uncut.size
    and cut.size == placed(uncut_to_cut, uncut_to_cut.size)
    and every index in 0..uncut_to_cut.size {
      if uncut_to_cut[index] is some(place) {
        place == placed(uncut_to_cut, index)
          and cut.get(place) is some(node)
          and uncut[index].parent < uncut_to_cut.size
          and uncut_to_cut[uncut[index].parent] == node.parent
          and uncut[index] == Node { ..node, parent: uncut[index].parent }
      }
    }
}

// The offcut records just what went between these two vines.
pub spec fn is_offcut(before: Vine, piece: Int, now: Vine, offcut: Offcut) -> Bool {
  offcut.nodes == before.nodes
    and offcut.energy == before.stored - now.stored
    and offcut.uncut_to_cut.size == before.nodes.size
    and every index, place in offcut.uncut_to_cut {
      (place is none) == grows_from(before.nodes, index, piece)
    }
}

// The vine's nodes are still just as the cut left them.
pub spec fn is_untouched(vine: Vine, offcut: Offcut) -> Bool {
  offcut.uncut_to_cut.size == offcut.nodes.size
    and offcut.nodes.first() == vine.nodes.first()
    and offcut.uncut_to_cut.first() == some(some(0))
    and are_joined(vine.room, offcut.nodes)
    and are_placed(offcut.nodes, offcut.uncut_to_cut, vine.nodes)
}

// ---- Putting a branch back

// The nodes that were found are the first of the `size` that there are now, in their order, and
// none of them had fallen.
spec fn are_found(before_to_now: [Size?], before_to_cut: [Size?], size: Int) -> Bool {
  before_to_now.first() == some(some(0)) and every index in 1..before_to_now.size {
    if before_to_now[index] is some(place) {
      place == placed(before_to_now, index)
        and place < size
        and before_to_cut.get(index) is not some(none)
    }
  }
}

// How many of the first `end` nodes fell, and how many leaves fell with them.
spec fn fallen(offcut: Offcut, end: Int) -> (Int, Int) {
  claim 0 <= result.1 <= result.0
  decreases max(end, 0)

  if end <= 1 { return (0, 0) }
  (pieces, leaves) = fallen(offcut, end - 1)
  if offcut.uncut_to_cut.get(end - 1) is not some(none) { return (pieces, leaves) }
  (pieces + 1, leaves + if offcut.nodes.get(end - 1)?.leaf is none { 0 } else { 1 })
}

// The vine has gained just the energy, leaves and stem that the cut took, and at most one more
// piece, which is the stump's end.
pub spec fn has_regained(before: Vine, offcut: Offcut, now: Vine) -> Bool {
  (pieces, leaves) = fallen(offcut, offcut.nodes.size)
  now.stored == before.stored + offcut.energy
    and leaves_on(now.nodes) == leaves_on(before.nodes) + leaves
    and pieces <= now.nodes.size - before.nodes.size <= pieces + 1
}

// Each of the first nodes of `present` has a place of its own in `joined`, where it's as it was,
// and is joined to the same parent.
spec fn are_kept(present: [Node], present_to_joined: [Size], joined: [Node]) -> Bool {
  present_to_joined.size <= present.size and every index, place in present_to_joined {
    (index == 0 or present_to_joined[index - 1] < place)
      and joined.get(place) is some(node)
      and present_to_joined.get(present[index].parent) == node.parent
      and present[index] == Node { ..node, parent: present[index].parent }
  }
}

// Each of the offcut's first nodes that fell is in `joined`, as it was and joined to the same
// parent. It has moved only if it couldn't be joined where it was, and then not through anything
// solid.
spec fn are_back(room: Room, offcut: Offcut, uncut_to_joined: [Size?], joined: [Node]) -> Bool {
  every index in 1..uncut_to_joined.size {
    if offcut.uncut_to_cut.get(index) is some(none) {
      offcut.nodes.get(index) is some(was)
        and uncut_to_joined[index] is some(place)
        and joined.get(place) is some(node)
        and joined.get(node.parent) is some(parent)
        and uncut_to_joined.get(was.parent) == some(some(node.parent))
        and was == Node { ..node, parent: was.parent, at: was.at }
        and (node.at == was.at or not can_join(room, parent.at, was.at))
        and offcut.nodes.get(was.parent) is some(base)
        and stays_clear(
          room,
          Span { from: base.at, to: was.at },
          Span { from: parent.at, to: node.at },
        )
    }
  }
}

// Each of the offcut's first nodes is back at the place in the list that it had before the cut.
pub spec fn are_in_old_places(
  present_to_joined: [Size],
  uncut_to_joined: [Size?],
  offcut: Offcut,
) -> Bool {
  every index in 0..uncut_to_joined.size {
    uncut_to_joined[index] == index
      and if offcut.uncut_to_cut.get(index) is some(some(place)) {
        present_to_joined.get(place) == index
      }
  }
}
