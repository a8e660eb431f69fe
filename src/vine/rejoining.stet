// Putting a branch back, on a vine that may have grown, sagged and died back since it was cut.
part of vine

// Where nodes are in the list once a branch is back. `present` has a place for each that was on the
// vine, and `former` for each of the offcut's, unless it has died back.
pub data Places { present: List<Size>, former: List<Size?> }

pub fn Vine.can_rejoin(self, offcut: Offcut) -> Bool { @with_branch(offcut) is not none }

// Puts back the branch and the energy that its last cut took.
pub fn Vine.rejoin(edit self, offcut: Offcut) -> Places {
  require @can_rejoin(offcut)
  claim has_regained(old self, offcut, self)
  claim result.present.size == old @nodes.size and are_kept(old @nodes, result.present, @nodes)
  claim result.former.size >= offcut.nodes.size and are_back(@room, offcut, result.former, @nodes)
  claim if is_untouched(old self, offcut) {
    @nodes == offcut.nodes and are_in_old_places(result.present, result.former, offcut)
  }

  (nodes, places) = @with_branch(offcut) else panic("it can be joined on")
  @nodes = nodes
  @stored += offcut.energy
  places
}

// The nodes with a branch back among them, or none if it can't be joined on. Their order decides
// where buds wake, so it's the one from before the cut, followed by what has grown since.
fn Vine.with_branch(self, offcut: Offcut) -> (List<Node>, Places)? {
  claim if result is some((nodes, _)) {
    nodes.size > 0 and nodes[0] == @nodes[0] and are_joined(@room, nodes)
  }

  claim if result is some((nodes, places)) {
    places.present.size == @nodes.size
      and are_kept(@nodes, places.present, nodes)
      and places.former.size >= offcut.nodes.size
      and are_back(@room, offcut, places.former, nodes)
  }

  spec lost = fallen(offcut, offcut.nodes.size)
  claim if result is some((nodes, _)) {
    leaves_on(nodes) == leaves_on(@nodes) + lost.1
      and lost.0 <= nodes.size - @nodes.size <= lost.0 + 1
  }

  claim if is_untouched(self, offcut) {
    result is some((nodes, places))
      and nodes == offcut.nodes
      and are_in_old_places(places.present, places.former, offcut)
  }

  var nodes: List<Node> = [@nodes[0]], present: List<Size> = [0], former: List<Size?> = [0]
  for index in 1..offcut.nodes.size {
    invariant nodes.size > 0 and nodes[0] == @nodes[0] and are_joined(@room, nodes)
    invariant present.size > 0 and are_kept(@nodes, present, nodes)
    invariant former.size == index and are_back(@room, offcut, former, nodes)
    invariant leaves_on(nodes) == leaves_on(@nodes[..present.size]) + fallen(offcut, index).1
    invariant 0
      <= nodes.size - present.size - fallen(offcut, index).0
      <= if index > offcut.stump { 1 } else { 0 }
    invariant if is_untouched(self, offcut) {
      nodes == offcut.nodes[..index]
        and present.size == placed(offcut.places, index)
        and are_in_old_places(present, former, offcut)
    }

    was = offcut.nodes[index]
    fell = offcut.places[index] is none

    // A node is known by its parent and its birth, as in `find_again`.
    if not fell
        and @nodes.get(present.size) is some(node)
        and node.born == was.born
        and former[was.parent] == present[node.parent] {
      former.push(nodes.size)
      present.push(nodes.size)
      nodes.push(Node { ..node, parent: present[node.parent] })
    } else if fell or index == offcut.stump {
      // The stump's end may have died back since, and the branch can't do without it.
      parent = former[was.parent] else panic("a stem dies back by just a piece in an hour")
      at = within_reach(nodes[parent].at, was.at)
      if not can_move(@room, span(offcut.nodes, was), Span { from: nodes[parent].at, to: at }) {
        return none
      }

      former.push(nodes.size)
      nodes.push(Node { ..was, parent, at, leaf: if fell { was.leaf } else { none } })
    } else {
      former.push(none)
    }
  }

  while @nodes.get(present.size) is some(node) {
    invariant nodes.size > 0 and nodes[0] == @nodes[0] and are_joined(@room, nodes)
    invariant present.size > 0 and are_kept(@nodes, present, nodes)
    invariant are_back(@room, offcut, former, nodes)
    invariant leaves_on(nodes) == leaves_on(@nodes[..present.size]) + lost.1
    invariant 0 <= nodes.size - present.size - lost.0 <= 1
    invariant if is_untouched(self, offcut) {
      nodes == offcut.nodes and present.size == @nodes.size
    }

    present.push(nodes.size)
    nodes.push(Node { ..node, parent: present[node.parent] })
  }

  (nodes, Places { present, former })
}

// The nearest place to `to` where a piece of stem could end, if it starts at `from`. A branch
// follows a stump that has sagged, but no farther than it has to.
fn within_reach(from: Point, to: Point) -> Point {
  Point {
    x: to.x.clamp(from.x - stem_length, from.x + stem_length),
    y: to.y.clamp(from.y - stem_length, from.y + stem_length),
  }
}
