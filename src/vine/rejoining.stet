// Putting a branch back, on a vine that may have grown, sagged and died back since it was cut.
part of vine

// Where nodes are once a branch is back. Each of the present vine's has a place, and so does each
// of the uncut vine's, unless it has died back.
pub data Renumbering { present_to_joined: List<Size>, uncut_to_joined: List<Size?> }

pub fn Vine.can_rejoin(self, offcut: Offcut) -> Bool { @with_branch(offcut) is not none }

// Puts back the branch and the energy that its last cut took.
pub fn Vine.rejoin(edit self, offcut: Offcut) -> Renumbering {
  require @can_rejoin(offcut)
  claim has_regained(old self, offcut, self)
  claim result.present_to_joined.size == old @nodes.size
    and are_kept(old @nodes, result.present_to_joined, @nodes)
  claim result.uncut_to_joined.size >= offcut.nodes.size
    and are_back(@room, offcut, result.uncut_to_joined, @nodes)
  claim if is_untouched(old self, offcut) {
    @nodes == offcut.nodes
      and are_in_old_places(result.present_to_joined, result.uncut_to_joined, offcut)
  }

  (nodes, renumbering) = @with_branch(offcut) else panic("it can be joined on")
  @nodes = nodes
  @stored += offcut.energy
  renumbering
}

// The nodes with a branch back among them, or none if it can't be joined on. Their order decides
// where buds wake, so it's the one from before the cut, followed by what has grown since.
fn Vine.with_branch(self, offcut: Offcut) -> (List<Node>, Renumbering)? {
  claim if result is some((nodes, _)) {
    nodes.size > 0 and nodes[0] == @nodes[0] and are_joined(@room, nodes)
  }

  claim if result is some((nodes, renumbering)) {
    renumbering.present_to_joined.size == @nodes.size
      and are_kept(@nodes, renumbering.present_to_joined, nodes)
      and renumbering.uncut_to_joined.size >= offcut.nodes.size
      and are_back(@room, offcut, renumbering.uncut_to_joined, nodes)
  }

  spec lost = fallen(offcut, offcut.nodes.size)
  claim if result is some((nodes, _)) {
    leaves_on(nodes) == leaves_on(@nodes) + lost.1
      and lost.0 <= nodes.size - @nodes.size <= lost.0 + 1
  }

  claim if is_untouched(self, offcut) {
    result is some((nodes, renumbering))
      and nodes == offcut.nodes
      and are_in_old_places(renumbering.present_to_joined, renumbering.uncut_to_joined, offcut)
  }

  var nodes: List<Node> = [@nodes[0]]
  var present_to_joined: List<Size> = [0]
  var uncut_to_joined: List<Size?> = [0]
  for index in 1..offcut.nodes.size {
    invariant nodes.size > 0 and nodes[0] == @nodes[0] and are_joined(@room, nodes)
    invariant present_to_joined.size > 0 and are_kept(@nodes, present_to_joined, nodes)
    invariant uncut_to_joined.size == index and are_back(@room, offcut, uncut_to_joined, nodes)
    invariant leaves_on(nodes)
      == leaves_on(@nodes[..present_to_joined.size]) + fallen(offcut, index).1
    invariant 0
      <= nodes.size - present_to_joined.size - fallen(offcut, index).0
      <= if index > offcut.stump { 1 } else { 0 }
    invariant if is_untouched(self, offcut) {
      nodes == offcut.nodes[..index]
        and present_to_joined.size == placed(offcut.uncut_to_cut, index)
        and are_in_old_places(present_to_joined, uncut_to_joined, offcut)
    }

    was = offcut.nodes[index]
    fell = offcut.uncut_to_cut[index] is none

    // A node is known by its parent and its birth, as in `find_again`.
    if not fell
        and @nodes.get(present_to_joined.size) is some(node)
        and node.born == was.born
        and uncut_to_joined[was.parent] == present_to_joined[node.parent] {
      uncut_to_joined.push(nodes.size)
      present_to_joined.push(nodes.size)
      nodes.push(Node { ..node, parent: present_to_joined[node.parent] })
    } else if fell or index == offcut.stump {
      // The stump's end may have died back since, and the branch can't do without it.
      parent = uncut_to_joined[was.parent] else panic("a stem dies back by just a piece in an hour")
      at = within_reach(nodes[parent].at, was.at)
      if not can_move(@room, span(offcut.nodes, was), Span { from: nodes[parent].at, to: at }) {
        return none
      }

      uncut_to_joined.push(nodes.size)
      nodes.push(Node { ..was, parent, at, leaf: if fell { was.leaf } else { none } })
    } else {
      uncut_to_joined.push(none)
    }
  }

  while @nodes.get(present_to_joined.size) is some(node) {
    invariant nodes.size > 0 and nodes[0] == @nodes[0] and are_joined(@room, nodes)
    invariant present_to_joined.size > 0 and are_kept(@nodes, present_to_joined, nodes)
    invariant are_back(@room, offcut, uncut_to_joined, nodes)
    invariant leaves_on(nodes) == leaves_on(@nodes[..present_to_joined.size]) + lost.1
    invariant 0 <= nodes.size - present_to_joined.size - lost.0 <= 1
    invariant if is_untouched(self, offcut) {
      nodes == offcut.nodes and present_to_joined.size == @nodes.size
    }

    present_to_joined.push(nodes.size)
    nodes.push(Node { ..node, parent: present_to_joined[node.parent] })
  }

  (nodes, Renumbering { present_to_joined, uncut_to_joined })
}

// The nearest place to `to` where a piece of stem could end, if it starts at `from`. A branch
// follows a stump that has sagged, but no farther than it has to.
fn within_reach(from: Point, to: Point) -> Point {
  Point {
    x: to.x.clamp(from.x - stem_length, from.x + stem_length),
    y: to.y.clamp(from.y - stem_length, from.y + stem_length),
  }
}
