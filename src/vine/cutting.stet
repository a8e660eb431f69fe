// Cutting a branch off.
part of vine

// What a cut took. `nodes` are all that the uncut vine had, and `uncut_to_cut` has none for those
// that fell.
pub type Offcut {
  pub readonly nodes: List<Node>,
  pub readonly uncut_to_cut: List<Size?>,
  pub readonly stump: Size,
  pub readonly energy: Size,
}

// Saved files have the field under its first name.
pub Offcut is Bytes { uncut_to_cut as "places" }

// Each node but the root is the end of a piece of stem. A cut has to leave two leaves, without
// which the vine could starve.
pub fn Vine.can_cut(self, piece: Size) -> Bool {
  0 < piece < @nodes.size and @without(piece).nodes.count(node => node.leaf is not none) >= 2
}

// Takes away a piece and all that grows from it. The leaves that go take their share of the store.
pub fn Vine.cut(edit self, piece: Size) -> Offcut {
  require @can_cut(piece)
  claim is_cut(old self, piece, self)
  claim is_offcut(old self, piece, self, result) and is_untouched(self, result)

  (stump, leaves_before, stored_before) = (@nodes[piece].parent, @leaf_count(), @stored)
  Remains { nodes, uncut_to_cut } = @without(piece)
  nodes_before = replace(edit @nodes, nodes)
  @stored = @stored * @leaf_count() / leaves_before
  Offcut { nodes: nodes_before, uncut_to_cut, stump, energy: stored_before - @stored }
}

// The nodes that a cut would leave.
data Remains { nodes: List<Node>, uncut_to_cut: List<Size?> }

fn Vine.without(self, first: Size) -> Remains {
  require 0 < first < @nodes.size
  claim result.uncut_to_cut.size == @nodes.size
    and are_placed(@nodes, result.uncut_to_cut, result.nodes)
  claim every index, place in result.uncut_to_cut {
    (place is none) == grows_from(@nodes, index, first)
  }

  claim keeps_the_rest(@nodes, first, @nodes.size, result.nodes)
  claim leaves_on(result.nodes) <= leaves_on(@nodes)
  claim result.nodes.size > 0 and result.nodes[0] == @nodes[0] and are_joined(@room, result.nodes)

  falling = @branch(first)
  var nodes = List<Node>(), uncut_to_cut = List<Size?>()
  for index, node in @nodes {
    invariant keeps_the_rest(@nodes, first, index, nodes)
    invariant uncut_to_cut.size == index and every done in 0..index {
      if uncut_to_cut[done] is some(place) {
        place == staying(@nodes, first, done) and not grows_from(@nodes, done, first)
      } else {
        grows_from(@nodes, done, first)
      }
    }

    invariant leaves_on(nodes) <= leaves_on(@nodes[..index])
    invariant if index > 0 { nodes.size > 0 and nodes[0] == @nodes[0] }
    invariant are_joined(@room, nodes)
    invariant are_placed(@nodes, uncut_to_cut, nodes)

    if falling.has(index) {
      uncut_to_cut.push(none)
    } else {
      uncut_to_cut.push(nodes.size)
      nodes.push(Node {
        ..node,
        parent: uncut_to_cut[node.parent] else panic("its parent stays too"),
      })
    }
  }

  Remains { nodes, uncut_to_cut }
}
