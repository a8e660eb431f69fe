// Putting a branch back, on a vine that may have grown, sagged and died back since it was cut.
part of vine

// Where nodes are once a branch is back. Each of the present vine's has a place, and so does each
// of the uncut vine's, unless it has died back.
pub data Renumbering { present_to_joined: List<Size>, uncut_to_joined: List<Size?> }

pub fn Vine.can_rejoin(self, offcut: Offcut) -> Bool { @with_branch(offcut) is not none }

// Puts back the branch and the energy that its last cut took.
pub fn Vine.rejoin(edit self, offcut: Offcut) -> Renumbering {
  require @can_rejoin(offcut)
  claim has_regained(old self, offcut, self)
  claim result.present_to_joined.size == old @nodes.size
    and are_kept(old @nodes, result.present_to_joined, @nodes)
  claim result.uncut_to_joined.size >= offcut.nodes.size
    and are_back(@room, offcut, result.uncut_to_joined, @nodes)
  claim if is_untouched(old self, offcut) {
    @nodes == offcut.nodes
      and are_in_old_places(result.present_to_joined, result.uncut_to_joined, offcut)
  }

  Joined { nodes, present_to_joined, uncut_to_joined } =
    @with_branch(offcut) else panic("it can be joined on")
  @nodes = nodes
  @stored += offcut.energy
  Renumbering { present_to_joined, uncut_to_joined }
}

// The nodes with a branch back among them, as they're put together.
data Joined { nodes: List<Node>, present_to_joined: List<Size>, uncut_to_joined: List<Size?> }

// Returns none if the branch can't be joined on. The nodes' order decides where buds wake, so it's
// the one from before the cut, followed by what has grown since.
fn Vine.with_branch(self, offcut: Offcut) -> Joined? {
  claim if result is some(joined) {
    joined.nodes.size > 0 and joined.nodes[0] == @nodes[0] and are_joined(@room, joined.nodes)
  }

  claim if result is some(joined) {
    joined.present_to_joined.size == @nodes.size
      and are_kept(@nodes, joined.present_to_joined, joined.nodes)
      and joined.uncut_to_joined.size >= offcut.nodes.size
      and are_back(@room, offcut, joined.uncut_to_joined, joined.nodes)
  }

  spec lost = fallen(offcut, offcut.nodes.size)
  claim if result is some(joined) {
    leaves_on(joined.nodes) == leaves_on(@nodes) + lost.1
      and lost.0 <= joined.nodes.size - @nodes.size <= lost.0 + 1
  }

  claim if is_untouched(self, offcut) {
    result is some(joined)
      and joined.nodes == offcut.nodes
      and are_in_old_places(joined.present_to_joined, joined.uncut_to_joined, offcut)
  }

  uncut_to_present = @find_all_again(offcut.nodes, offcut.uncut_to_cut)
  var joined = Joined { nodes: [@nodes[0]], present_to_joined: [0], uncut_to_joined: [0] }
  for index in 1..offcut.nodes.size {
    spec kept = joined.present_to_joined.size

    invariant joined.nodes.size > 0
      and joined.nodes[0] == @nodes[0]
      and are_joined(@room, joined.nodes)
    invariant kept > 0
      and kept == placed(uncut_to_present, index)
      and are_kept(@nodes, joined.present_to_joined, joined.nodes)
    invariant joined.uncut_to_joined.size == index
      and are_back(@room, offcut, joined.uncut_to_joined, joined.nodes)
    invariant leaves_on(joined.nodes) == leaves_on(@nodes[..kept]) + fallen(offcut, index).1
    invariant 0
      <= joined.nodes.size - kept - fallen(offcut, index).0
      <= if index > offcut.stump { 1 } else { 0 }
    invariant if is_untouched(self, offcut) {
      joined.nodes == offcut.nodes[..index]
        and are_in_old_places(joined.present_to_joined, joined.uncut_to_joined, offcut)
    }

    place: Size? = if uncut_to_present[index] is some(survivor) {
      joined.keep(@nodes[survivor])
    } else if offcut.returning(index) is some(node) {
      try joined.put_back(@room, node, span(offcut.nodes, node))
    } else {
      none
    }

    joined.uncut_to_joined.push(place)
  }

  while @nodes.get(joined.present_to_joined.size) is some(new_growth) {
    spec kept = joined.present_to_joined.size

    invariant joined.nodes.size > 0
      and joined.nodes[0] == @nodes[0]
      and are_joined(@room, joined.nodes)
    invariant kept > 0 and are_kept(@nodes, joined.present_to_joined, joined.nodes)
    invariant are_back(@room, offcut, joined.uncut_to_joined, joined.nodes)
    invariant leaves_on(joined.nodes) == leaves_on(@nodes[..kept]) + lost.1
    invariant 0 <= joined.nodes.size - kept - lost.0 <= 1
    invariant if is_untouched(self, offcut) { joined.nodes == offcut.nodes and kept == @nodes.size }

    _ = joined.keep(new_growth)
  }

  joined
}

// What comes back in place of a node that's no longer on the vine. That's all that fell, and the
// stump's end if it has died back since, which the branch can't do without.
fn Offcut.returning(self, index: Size) -> Node? {
  if @uncut_to_cut[index] is none { return @nodes[index] }
  if index == @stump { Node { ..@nodes[index], leaf: none } } else { none }
}

// Adds the present vine's next node as it is, and returns its place.
fn Joined.keep(edit self, node: Node) -> Size {
  place = @nodes.size
  @present_to_joined.push(place)
  @nodes.push(Node { ..node, parent: @present_to_joined[node.parent] })
  place
}

// Adds a node of the uncut vine, whose piece lay at `was`. Returns its place, or none if something
// solid keeps it from its parent.
fn Joined.put_back(edit self, room: Room, node: Node, was: Span) -> Size? {
  parent = @uncut_to_joined[node.parent] else panic("a stem dies back by just a piece in an hour")
  at = within_reach(@nodes[parent].at, node.at)
  if not can_move(room, was, Span { from: @nodes[parent].at, to: at }) { return none }
  @nodes.push(Node { ..node, parent, at })
  @nodes.size - 1
}

// The nearest place to `to` where a piece of stem could end, if it starts at `from`. A branch
// follows a stump that has sagged, but no farther than it has to.
fn within_reach(from: Point, to: Point) -> Point {
  Point {
    x: to.x.clamp(from.x - stem_length, from.x + stem_length),
    y: to.y.clamp(from.y - stem_length, from.y + stem_length),
  }
}
