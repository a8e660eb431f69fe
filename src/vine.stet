// The vine's body and its store of energy. Nothing outside this module can change either, so the
// rules here hold whatever the tips, gravity and the owner try to do.
//
// A node is known by its place in the list, which changes as others go and come back. So a map
// named `a_to_b` has an item for each node in list a, which is its place in list b, or none if it
// isn't there. A vine is `uncut` just before a cut, `cut` just after it, `present` when the cut is
// about to be taken back, and `joined` once it has been.
part vine/growing, vine/cutting, vine/rejoining, vine/specs

import bytes { Bytes }
import ./geometry { Cell, Point, cell_height, cell_width, dot, toward, up }
import ./room { Room }
import ./sweep { Span, stays_clear }

// How far each node is from its parent.
pub const stem_length = 2 * dot

pub const stem_cost = 2000
pub const leaf_cost = 3000

// What the two leaves of a new cutting have stored.
pub const starting_energy = 40_000

// A share of full sunlight, in thousandths.
pub type Light = Int where 0 <= it <= 1000

// `light` is how much of the daylight has lately been reaching the leaf.
pub data Leaf { born: Int, light: Light }

// The far end of a short piece of stem. `born` is a tick, and `hold` is what its tendril has
// caught.
pub data Node {
  parent: Size,
  at: Point,
  heading: Int,
  born: Int,
  // How many pieces of stem there are between it and the root.
  depth: Int,
  hold: Point? = none,
  leaf: Leaf? = none,
}

// The root is the first node, and is its own parent.
pub type Vine { pub readonly room: Room, pub readonly nodes: List<Node>, pub readonly stored: Size }
  claim @nodes.size > 0 and @nodes[0].parent == 0 and @nodes[0].at == @room.root.center()
  // Every node is joined to an older one, by a piece of stem that has nothing in its way.
  claim every index in 1..@nodes.size {
    @nodes[index].parent < index
      and can_join(@room, @nodes[@nodes[index].parent].at, @nodes[index].at)
  }
  // Nor does a piece go through anything on its way. The three methods that renumber the nodes have
  // claims of their own for that.
  claim every method except [wither, cut, rejoin] {
    old @nodes.size <= @nodes.size and every index, was in old @nodes {
      if index > 0 {
        stays_clear(@room, span(old @nodes, was), span(@nodes, @nodes[index]))
      }
    }
  }
  // The stems are always checked against the room that the vine was planted in.
  claim every method { @room == old @room }
  // Whatever is added is paid for from the store, which only `gather` fills. `rejoin` just gives
  // back what a cut took.
  claim every method except [gather, rejoin] {
    cost_of_growth(old @nodes, @nodes) <= old @stored - @stored
  }
  // The last two leaves never fall.
  claim every method { leaves_on(@nodes) >= min(leaves_on(old @nodes), 2) }

pub data SavedVine { room: Room, nodes: List<Node>, stored: Size }

// A vine that's read from a file has to follow the same rules as one that has grown.
pub Vine is StandIn {
  fn stand_in(self) -> SavedVine { SavedVine { room: @room, nodes: @nodes, stored: @stored } }

  fn from_stand_in(take saved: SavedVine) -> Vine? {
    SavedVine { room, nodes, stored } = take saved
    root = try nodes.first()
    if root.parent != 0 or root.at != room.root.center() { return none }
    for index in 1..nodes.size {
      invariant every done in 1..index {
        nodes[done].parent < done and can_join(room, nodes[nodes[done].parent].at, nodes[done].at)
      }

      node = nodes[index]
      if node.parent >= index or not can_join(room, nodes[node.parent].at, node.at) { return none }
    }

    Vine { room, nodes, stored }
  }
}

// The piece of stem that ends at a node.
fn span(nodes: [Node], node: Node) -> Span { Span { from: nodes[node.parent].at, to: node.at } }

// Whether one piece of stem can run between two points. It's no longer than a cell, so the corners
// of the box around it are in all of the cells that it could touch.
pub fn can_join(room: Room, from: Point, to: Point) -> Bool {
  (from.x - to.x).abs() <= stem_length
    and (from.y - to.y).abs() <= stem_length
    and room.is_open(from.cell())
    and room.is_open(to.cell())
    and room.is_open(Point { x: from.x, y: to.y }.cell())
    and room.is_open(Point { x: to.x, y: from.y }.cell())
}

// Whether a piece can lie in a new place, and can get there.
fn can_move(room: Room, was: Span, now: Span) -> Bool {
  can_join(room, now.from, now.to) and sweep.is_clear(room, was, now)
}

// A cutting with two leaves, which is small enough to fit in the root's own cell.
pub fn Vine.new(take room: Room, tick: Int) -> Vine {
  require room.is_open(room.root)

  root = Node {
    parent: 0,
    at: room.root.center(),
    heading: up,
    born: tick,
    depth: 0,
    leaf: Leaf { born: tick, light: 0 },
  }

  shoot = Node { ..root, at: Point { x: root.at.x, y: root.at.y - stem_length }, depth: 1 }
  prove root.at.cell() == room.root and shoot.at.cell() == room.root
  prove can_join(room, root.at, shoot.at)
  Vine { room, nodes: [root, shoot], stored: starting_energy }
}

pub fn Vine.leaf_count(self) -> Size { @nodes.count(node => node.leaf is not none) }

// A node and all that grows from it, with parents before their children.
pub fn Vine.branch(self, first: Size) -> List<Size> {
  claim every index in 0..@nodes.size { result.has(index) == grows_from(@nodes, index, first) }

  var is_member = List.filled(@nodes.size, false), members: List<Size> = [first]
  is_member[first] = true
  for index in first + 1..@nodes.size {
    invariant every at in 0..@nodes.size {
      is_member[at] == (at < index and grows_from(@nodes, at, first))
        and members.has(at) == is_member[at]
    }

    if is_member[@nodes[index].parent] {
      is_member[index] = true
      members.push(index)
    }
  }

  members
}

// Whether more than one stem goes on from a node. The root is its own parent, but not a stem.
pub fn Vine.is_fork(self, index: Size) -> Bool {
  @nodes[1..].count(node => node.parent == index) > 1
}

// Where a node of `before` is in this vine, which has grown from it, or none if it has died back.
pub fn Vine.find_again(self, before: Vine, sought: Size) -> Size? {
  @find_all_again(before.nodes[..=sought])[sought]
}

// The same for each of these nodes. If the vine has been cut since, what fell isn't looked for.
// Nodes keep their order, and no two grow from the same parent in the same tick.
fn Vine.find_all_again(self, before: [Node], before_to_cut: [Size?] = []) -> List<Size?> {
  require before.size > 0
  claim result.size == before.size and are_found(result, before_to_cut, @nodes.size)

  spec is_as_cut = before_to_cut.size == before.size
    and before_to_cut[0] == 0
    and are_placed(before, before_to_cut, @nodes)
  claim if is_as_cut { result == before_to_cut }

  var before_to_now: List<Size?> = [0], next: Size = 1
  for index in 1..before.size {
    invariant before_to_now.size == index and next == placed(before_to_now, index)
    invariant are_found(before_to_now, before_to_cut, @nodes.size)
    invariant if is_as_cut { before_to_now == before_to_cut[..index] }

    if before_to_cut.get(index) is not some(none)
        and @nodes.get(next) is some(now)
        and now.born == before[index].born
        and before_to_now[before[index].parent] == now.parent {
      before_to_now.push(next)
      next += 1
    } else {
      before_to_now.push(none)
    }
  }

  before_to_now
}
