// The vine's body and its store of energy. Nothing outside this module can change either, so the
// rules here hold whatever the tips, gravity and the owner try to do.
import bytes { Bytes }
import ./geometry { Cell, Point, cell_height, cell_width, dot, toward, up }
import ./room { Room }
import ./sweep { Span, stays_clear }

// How far each node is from its parent.
pub const stem_length = 2 * dot

pub const stem_cost = 2000
pub const leaf_cost = 3000

// What the two leaves of a new cutting have stored.
pub const starting_energy = 40_000

// The most energy that a leaf can hold.
pub const leaf_capacity = 20_000

// However many leaves there are, they gather less than this in a tick. The limit falls as the vine
// nears the number of nodes at which it's pot-bound, but never to nothing.
const pot_limit = 1100
const pot_bound_limit = 60
const pot_bound_size = 1100

// A share of full sunlight, in thousandths.
pub type Light = Int where 0 <= it <= 1000

// `light` is how much of the daylight has lately been reaching the leaf.
pub data Leaf { born: Int, light: Light }

// The far end of a short piece of stem. `born` is a tick, and `hold` is what its tendril has
// caught.
pub data Node {
  parent: Size,
  at: Point,
  heading: Int,
  born: Int,
  // How many pieces of stem there are between it and the root.
  depth: Int,
  hold: Point? = none,
  leaf: Leaf? = none,
}

// The root is the first node, and is its own parent.
pub type Vine { pub readonly room: Room, pub readonly nodes: List<Node>, pub readonly stored: Size }
  claim @nodes.size > 0 and @nodes[0].parent == 0 and @nodes[0].at == @room.root.center()
  // Every node is joined to an older one, by a piece of stem that has nothing in its way.
  claim every index in 1..@nodes.size {
    @nodes[index].parent < index
      and can_join(@room, @nodes[@nodes[index].parent].at, @nodes[index].at)
  }
  // Nor does a piece go through anything on its way. The three methods that renumber the nodes have
  // claims of their own for that.
  claim every method except [wither, cut, rejoin] {
    old @nodes.size <= @nodes.size and every index, was in old @nodes {
      if index > 0 {
        stays_clear(@room, span(old @nodes, was), span(@nodes, @nodes[index]))
      }
    }
  }
  // The stems are always checked against the room that the vine was planted in.
  claim every method { @room == old @room }
  // Whatever is added is paid for from the store, which only `gather` fills. `rejoin` just gives
  // back what a cut took.
  claim every method except [gather, rejoin] {
    cost_of_growth(old @nodes, @nodes) <= old @stored - @stored
  }
  // The last two leaves never fall.
  claim every method { leaves_on(@nodes) >= min(leaves_on(old @nodes), 2) }

pub data SavedVine { room: Room, nodes: List<Node>, stored: Size }

// A vine that's read from a file has to follow the same rules as one that has grown.
pub Vine is StandIn {
  fn stand_in(self) -> SavedVine { SavedVine { room: @room, nodes: @nodes, stored: @stored } }

  fn from_stand_in(take saved: SavedVine) -> Vine? {
    SavedVine { room, nodes, stored } = take saved
    root = try nodes.first()
    if root.parent != 0 or root.at != room.root.center() { return none }
    for index in 1..nodes.size {
      invariant every done in 1..index {
        nodes[done].parent < done and can_join(room, nodes[nodes[done].parent].at, nodes[done].at)
      }

      node = nodes[index]
      if node.parent >= index or not can_join(room, nodes[node.parent].at, node.at) { return none }
    }

    Vine { room, nodes, stored }
  }
}

// The piece of stem that ends at a node.
fn span(nodes: [Node], node: Node) -> Span { Span { from: nodes[node.parent].at, to: node.at } }

pub spec fn leaves_on(nodes: [Node]) -> Int { nodes.count(node => node.leaf is not none) }

// What the added stem and leaves cost. Losing some of one doesn't pay for any of the other.
pub spec fn cost_of_growth(before: [Node], now: [Node]) -> Int {
  max(now.size - before.size, 0) * stem_cost
    + max(leaves_on(now) - leaves_on(before), 0) * leaf_cost
}

// Nothing has been lost, and the store is down by just what the growth cost.
pub spec fn has_only_grown(before: Vine, now: Vine) -> Bool {
  now.room == before.room
    and now.nodes.size >= before.nodes.size
    and leaves_on(now.nodes) >= leaves_on(before.nodes)
    and now.stored == before.stored - cost_of_growth(before.nodes, now.nodes)
}

// Nothing has been added, the store is the same, and the last two leaves are still there.
pub spec fn has_only_aged(before: Vine, now: Vine) -> Bool {
  now.room == before.room
    and now.nodes.size <= before.nodes.size
    and min(leaves_on(before.nodes), 2) <= leaves_on(now.nodes) <= leaves_on(before.nodes)
    and now.stored == before.stored
}

// Whether a node is `first`, or is on a stem that goes on from it.
pub spec fn grows_from(nodes: [Node], index: Int, first: Int) -> Bool {
  claim if result { first <= index }
  decreases index

  node = nodes.get(index) else return false
  index == first or (node.parent < index and grows_from(nodes, node.parent, first))
}

// How many of the nodes before `end` would stay after a cut. For one that stays, that's its new
// place.
spec fn staying(nodes: [Node], piece: Int, end: Int) -> Int {
  claim 0 <= result <= max(end, 0)
  decreases max(end, 0)

  if end <= 0 { return 0 }
  staying(nodes, piece, end - 1) + if grows_from(nodes, end - 1, piece) { 0 } else { 1 }
}

// Of the nodes before `end`, just those that don't grow from the piece are left, each as it was and
// joined to the same parent.
spec fn keeps_the_rest(before: [Node], piece: Int, end: Int, now: [Node]) -> Bool {
  now.size == staying(before, piece, end) and every index in 0..end {
    if not grows_from(before, index, piece) {
      before.get(index) is some(was)
        and now.get(staying(before, piece, index)) is some(node)
        and node.parent == staying(before, piece, was.parent)
        and was == Node { ..node, parent: was.parent }
    }
  }
}

// A piece and all that grows from it have gone, with their leaves' share of the store, and nothing
// else.
pub spec fn is_cut(before: Vine, piece: Int, now: Vine) -> Bool {
  keeps_the_rest(before.nodes, piece, before.nodes.size, now.nodes)
    and 2 <= leaves_on(now.nodes) <= leaves_on(before.nodes)
    and now.stored == before.stored * leaves_on(now.nodes) / leaves_on(before.nodes)
}

// Whether one piece of stem can run between two points. It's no longer than a cell, so the corners
// of the box around it are in all of the cells that it could touch.
pub fn can_join(room: Room, from: Point, to: Point) -> Bool {
  (from.x - to.x).abs() <= stem_length
    and (from.y - to.y).abs() <= stem_length
    and room.is_open(from.cell())
    and room.is_open(to.cell())
    and room.is_open(Point { x: from.x, y: to.y }.cell())
    and room.is_open(Point { x: to.x, y: from.y }.cell())
}

// Whether a piece can lie in a new place, and can get there.
fn can_move(room: Room, was: Span, now: Span) -> Bool {
  can_join(room, now.from, now.to) and sweep.is_clear(room, was, now)
}

// No point of any stem is in a shelf, or in anything else that's solid, or outside the room.
pub proof fn stems_miss_shelves(vine: Vine, index: Int, point: Point) {
  require 1 <= index < vine.nodes.size
  require is_between(point, vine.nodes[vine.nodes[index].parent].at, vine.nodes[index].at)
  claim vine.room.has(point.cell()) and vine.room.square(point.cell()).tile is not :solid

  spec from = vine.nodes[vine.nodes[index].parent].at
  spec to = vine.nodes[index].at
  prove can_join(vine.room, from, to)

  // The point shares its column with one end of the stem,
  prove point.cell().column == from.cell().column or point.cell().column == to.cell().column

  // and its row with one end.
  prove point.cell().row == from.cell().row or point.cell().row == to.cell().row
}

spec fn is_between(point: Point, a: Point, b: Point) -> Bool {
  min(a.x, b.x) <= point.x <= max(a.x, b.x) and min(a.y, b.y) <= point.y <= max(a.y, b.y)
}

// Unbroken stem leads from every node, and so from every leaf, to where the vine was planted.
pub proof fn leaves_reach_the_root(vine: Vine, index: Size) {
  require index < vine.nodes.size
  claim leads_to(vine.nodes, index, vine.room.root.center())
  decreases index

  if index > 0 { leaves_reach_the_root(vine, vine.nodes[index].parent) }
}

spec fn leads_to(nodes: [Node], index: Int, root: Point) -> Bool {
  decreases index

  node = nodes.get(index) else return false
  if index == 0 { return node.at == root }
  node.parent < index
    and (node.at.x - nodes[node.parent].at.x).abs() <= 2 * dot
    and (node.at.y - nodes[node.parent].at.y).abs() <= 2 * dot
    and leads_to(nodes, node.parent, root)
}

// A cutting with two leaves, which is small enough to fit in the root's own cell.
pub fn Vine.new(take room: Room, tick: Int) -> Vine {
  require room.is_open(room.root)

  root = Node {
    parent: 0,
    at: room.root.center(),
    heading: up,
    born: tick,
    depth: 0,
    leaf: Leaf { born: tick, light: 0 },
  }

  shoot = Node { ..root, at: Point { x: root.at.x, y: root.at.y - stem_length }, depth: 1 }
  prove root.at.cell() == room.root and shoot.at.cell() == room.root
  prove can_join(room, root.at, shoot.at)
  Vine { room, nodes: [root, shoot], stored: starting_energy }
}

pub fn Vine.leaf_count(self) -> Size { @nodes.count(node => node.leaf is not none) }

// A node and all that grows from it, with parents before their children.
pub fn Vine.branch(self, first: Size) -> List<Size> {
  claim every index in 0..@nodes.size { result.has(index) == grows_from(@nodes, index, first) }

  var is_member = List.filled(@nodes.size, false), members: List<Size> = [first]
  is_member[first] = true
  for index in first + 1..@nodes.size {
    invariant every at in 0..@nodes.size {
      is_member[at] == (at < index and grows_from(@nodes, at, first))
        and members.has(at) == is_member[at]
    }

    if is_member[@nodes[index].parent] {
      is_member[index] = true
      members.push(index)
    }
  }

  members
}

// What the leaves make in one tick of this much daylight.
pub fn Vine.harvest(self, daylight: Light) -> Int {
  claim if daylight == 0 or @leaf_count() == 0 { result == 0 }

  // A leaf makes no more than 200, in full sun.
  claim 0 <= result <= 200 * leaves_on(@nodes)

  @nodes.sum(node => node.light()) * daylight / 5000
}

fn Node.light(self) -> Int {
  if @leaf is some(leaf) { leaf.light } else { 0 }
}

// Stores what the leaves make in one tick, as far as they have room. The more they make, the more
// the pot's water holds them back, which keeps a grown vine from swamping the room.
pub fn Vine.gather(edit self, daylight: Light) {
  claim @nodes == old @nodes
  claim @stored <= old @stored + @harvest(daylight)
  claim @stored <= @leaf_count() * leaf_capacity

  made = @harvest(daylight)
  limit = max(pot_limit * (pot_bound_size - @nodes.size) / pot_bound_size, pot_bound_limit)
  kept = made * limit / (made + limit)
  @stored = min(@stored + kept, @leaf_count() * leaf_capacity)
}

// Grows a piece of stem, which becomes the last node. Returns false if the vine can't pay for it,
// or if something is in the way.
pub fn Vine.extend(edit self, parent: Size, heading: Int, tick: Int) -> Bool {
  require parent < @nodes.size
  claim result == old (@stored >= stem_cost and @has_room(parent, heading))
  claim if result {
    @nodes.size == old @nodes.size + 1 and @stored == old @stored - stem_cost
  } else {
    self == old self
  }

  if @stored < stem_cost or not @has_room(parent, heading) { return false }
  @stored -= stem_cost
  (at, depth) = (@nodes[parent].ahead(heading), @nodes[parent].depth + 1)
  @nodes.push(Node { parent, at, heading, born: tick, depth })
  true
}

// Where a piece of stem that grew from this node would end.
pub fn Node.ahead(self, heading: Int) -> Point { @at.plus(toward(heading, stem_length)) }

pub fn Vine.has_room(self, parent: Size, heading: Int) -> Bool {
  can_join(@room, @nodes[parent].at, @nodes[parent].ahead(heading))
}

// Grows a leaf. Returns false if the vine can't pay for it, or if the node already has one.
pub fn Vine.unfurl(edit self, index: Size, leaf: Leaf) -> Bool {
  require index < @nodes.size
  claim result == old (@stored >= leaf_cost and @nodes[index].leaf is none)
  claim if result {
    @nodes[index].leaf == leaf and @stored == old @stored - leaf_cost
  } else {
    self == old self
  }

  if @stored < leaf_cost or @nodes[index].leaf is not none { return false }
  @stored -= leaf_cost
  @nodes[index].leaf = leaf
  true
}

pub fn Vine.set_light(edit self, index: Size, light: Light) {
  require index < @nodes.size

  if @nodes[index].leaf is some(leaf) { @nodes[index].leaf = Leaf { ..leaf, light } }
}

pub fn Vine.set_hold(edit self, index: Size, hold: Point?) {
  require index < @nodes.size

  @nodes[index].hold = hold
}

// Where a node would be after its stem has bent.
pub data Pose { at: Point, heading: Int }

// Moves each node to its pose. Returns false, and moves nothing, if that would uproot the vine,
// tear a stem, or take one into a shelf or through it.
pub fn Vine.bend(edit self, poses: [Pose]) -> Bool {
  require poses.size == @nodes.size
  claim if result {
    every index, node in @nodes { node.at == poses[index].at }
  } else {
    self == old self
  }

  if poses[0].at != @nodes[0].at { return false }
  for index in 1..@nodes.size {
    invariant every done in 1..index {
      can_join(@room, poses[@nodes[done].parent].at, poses[done].at)
        and stays_clear(@room, span(@nodes, @nodes[done]), Span {
          from: poses[@nodes[done].parent].at,
          to: poses[done].at,
        })
    }

    was = span(@nodes, @nodes[index])
    now = Span { from: poses[@nodes[index].parent].at, to: poses[index].at }
    if now != was and not can_move(@room, was, now) { return false }
  }

  for index, edit node in @nodes {
    (node.at, node.heading) = (poses[index].at, poses[index].heading)
  }

  true
}

// Lets a leaf fall, unless it's one of the last two, without which the vine could starve.
pub fn Vine.shed(edit self, index: Size) {
  require index < @nodes.size

  if @leaf_count() > 2 { @nodes[index].leaf = none }
}

// Takes away a node, and moves those after it up by one. Returns false, and changes nothing, unless
// it's the bare end of a stem.
pub fn Vine.wither(edit self, gone: Size) -> Bool {
  require 0 < gone < @nodes.size
  claim result == old (@nodes[gone].leaf is none and not @nodes.any(node => node.parent == gone))
  claim if not result { self == old self }
  claim @leaf_count() == old @leaf_count()
  claim if result {
    every index, node in @nodes {
      node.at == (old @nodes)[if index < gone { index } else { index + 1 }].at
    }
  }

  if @nodes[gone].leaf is not none or @nodes.any(node => node.parent == gone) { return false }
  _ = @nodes.remove(gone)
  for edit node in @nodes { node.parent = renumbered(node.parent, gone) }
  true
}

// Where a node is in the list after another has withered.
pub fn renumbered(index: Size, gone: Size) -> Size {
  if index > gone { index - 1 } else { index }
}

// Where a node of `before` is in this vine, which has grown from it, or none if it has died back.
// Nodes keep their order, and no two grow from the same parent in the same tick.
pub fn Vine.find_again(self, before: Vine, sought: Size) -> Size? {
  var places: List<Size?> = [0], next: Size = 1
  for node in before.nodes[1..=sought] {
    if @nodes.get(next) is some(now)
        and now.born == node.born
        and places[node.parent] == now.parent {
      places.push(next)
      next += 1
    } else {
      places.push(none)
    }
  }

  places[sought]
}

// What a cut would leave. `places` says where each of the vine's nodes would be in `nodes`, and has
// none for those that would fall.
data Remains { nodes: List<Node>, places: List<Size?> }

spec fn are_joined(room: Room, nodes: [Node]) -> Bool {
  every index in 1..nodes.size {
    nodes[index].parent < index and can_join(room, nodes[nodes[index].parent].at, nodes[index].at)
  }
}

// How many of the first `end` nodes have a place after a cut.
spec fn placed(places: [Size?], end: Int) -> Int {
  places.first_items(max(end, 0)).count(place => place is not none)
}

// `now` is just those of the first nodes of `before` that have a place, in their order.
spec fn are_placed(before: [Node], places: [Size?], now: [Node]) -> Bool {
  places.size <= before.size
    and now.size == placed(places, places.size)
    and every index in 0..places.size {
      if places[index] is some(place) {
        place == placed(places, index)
          and now.get(place) is some(node)
          and before[index].parent < places.size
          and places[before[index].parent] == node.parent
          and before[index] == Node { ..node, parent: before[index].parent }
      }
    }
}

fn Vine.without(self, first: Size) -> Remains {
  require 0 < first < @nodes.size
  claim result.places.size == @nodes.size and are_placed(@nodes, result.places, result.nodes)
  claim every index, place in result.places { (place is none) == grows_from(@nodes, index, first) }
  claim keeps_the_rest(@nodes, first, @nodes.size, result.nodes)
  claim leaves_on(result.nodes) <= leaves_on(@nodes)
  claim result.nodes.size > 0 and result.nodes[0] == @nodes[0] and are_joined(@room, result.nodes)

  falling = @branch(first)
  var nodes = List<Node>(), places = List<Size?>()
  for index, node in @nodes {
    invariant keeps_the_rest(@nodes, first, index, nodes)
    invariant places.size == index and every done in 0..index {
      if places[done] is some(place) {
        place == staying(@nodes, first, done) and not grows_from(@nodes, done, first)
      } else {
        grows_from(@nodes, done, first)
      }
    }

    invariant leaves_on(nodes) <= leaves_on(@nodes[..index])
    invariant if index > 0 { nodes.size > 0 and nodes[0] == @nodes[0] }
    invariant are_joined(@room, nodes)
    invariant are_placed(@nodes, places, nodes)

    if falling.has(index) {
      places.push(none)
    } else {
      places.push(nodes.size)
      nodes.push(Node { ..node, parent: places[node.parent] else panic("its parent stays too") })
    }
  }

  Remains { nodes, places }
}

// Each node but the root is the end of a piece of stem. A cut has to leave two leaves, without
// which the vine could starve.
pub fn Vine.can_cut(self, piece: Size) -> Bool {
  0 < piece < @nodes.size and @without(piece).nodes.count(node => node.leaf is not none) >= 2
}

// What a cut took. `nodes` are all that the vine had before it, and `places` says where it left
// each in the list, with none for those that fell.
pub type Offcut {
  pub readonly nodes: List<Node>,
  pub readonly places: List<Size?>,
  pub readonly stump: Size,
  pub readonly energy: Size,
}

pub Offcut is Bytes

// The offcut records just what went between these two vines.
pub spec fn is_offcut(before: Vine, piece: Int, now: Vine, offcut: Offcut) -> Bool {
  offcut.nodes == before.nodes
    and offcut.energy == before.stored - now.stored
    and offcut.places.size == before.nodes.size
    and every index, place in offcut.places {
      (place is none) == grows_from(before.nodes, index, piece)
    }
}

// The vine's nodes are still just as the cut left them.
pub spec fn is_untouched(vine: Vine, offcut: Offcut) -> Bool {
  offcut.places.size == offcut.nodes.size
    and offcut.nodes.first() == vine.nodes.first()
    and offcut.places.first() == some(some(0))
    and are_joined(vine.room, offcut.nodes)
    and are_placed(offcut.nodes, offcut.places, vine.nodes)
}

// How many of the first `end` nodes fell, and how many leaves fell with them.
spec fn fallen(offcut: Offcut, end: Int) -> (Int, Int) {
  claim 0 <= result.1 <= result.0
  decreases max(end, 0)

  if end <= 1 { return (0, 0) }
  (pieces, leaves) = fallen(offcut, end - 1)
  if offcut.places.get(end - 1) is not some(none) { return (pieces, leaves) }
  (pieces + 1, leaves + if offcut.nodes.get(end - 1)?.leaf is none { 0 } else { 1 })
}

// The vine has gained just the energy, leaves and stem that the cut took, and at most one more
// piece, which is the stump's end.
pub spec fn has_regained(before: Vine, offcut: Offcut, now: Vine) -> Bool {
  (pieces, leaves) = fallen(offcut, offcut.nodes.size)
  now.stored == before.stored + offcut.energy
    and leaves_on(now.nodes) == leaves_on(before.nodes) + leaves
    and pieces <= now.nodes.size - before.nodes.size <= pieces + 1
}

// Takes away a piece and all that grows from it. The leaves that go take their share of the store.
pub fn Vine.cut(edit self, piece: Size) -> Offcut {
  require @can_cut(piece)
  claim is_cut(old self, piece, self)
  claim is_offcut(old self, piece, self, result) and is_untouched(self, result)

  (stump, leaves_before, stored_before) = (@nodes[piece].parent, @leaf_count(), @stored)
  Remains { nodes, places } = @without(piece)
  nodes_before = replace(edit @nodes, nodes)
  @stored = @stored * @leaf_count() / leaves_before
  Offcut { nodes: nodes_before, places, stump, energy: stored_before - @stored }
}

// Where nodes are in the list once a branch is back. `present` has a place for each that was on the
// vine, and `former` for each of the offcut's, unless it has died back.
pub data Places { present: List<Size>, former: List<Size?> }

// Each of the first nodes of `before` has a place of its own in `now`, where it's as it was, and is
// joined to the same parent.
spec fn are_kept(before: [Node], places: [Size], now: [Node]) -> Bool {
  places.size <= before.size and every index, place in places {
    (index == 0 or places[index - 1] < place)
      and now.get(place) is some(node)
      and places.get(before[index].parent) == node.parent
      and before[index] == Node { ..node, parent: before[index].parent }
  }
}

// Each of the offcut's first nodes that fell is in `now`, as it was and joined to the same parent.
// It has moved only if it couldn't be joined where it was, and then not through anything solid.
spec fn are_back(room: Room, offcut: Offcut, places: [Size?], now: [Node]) -> Bool {
  every index in 1..places.size {
    if offcut.places.get(index) is some(none) {
      offcut.nodes.get(index) is some(was)
        and places[index] is some(place)
        and now.get(place) is some(node)
        and now.get(node.parent) is some(parent)
        and places.get(was.parent) == some(some(node.parent))
        and was == Node { ..node, parent: was.parent, at: was.at }
        and (node.at == was.at or not can_join(room, parent.at, was.at))
        and offcut.nodes.get(was.parent) is some(base)
        and stays_clear(
          room,
          Span { from: base.at, to: was.at },
          Span { from: parent.at, to: node.at },
        )
    }
  }
}

// Each of the offcut's first nodes is back at the place in the list that it had before the cut.
pub spec fn are_in_old_places(present: [Size], former: [Size?], offcut: Offcut) -> Bool {
  every index in 0..former.size {
    former[index] == index
      and if offcut.places.get(index) is some(some(place)) { present.get(place) == index }
  }
}

// The nodes with a branch back among them, or none if it can't be joined on. Their order decides
// where buds wake, so it's the one from before the cut, followed by what has grown since.
fn Vine.with_branch(self, offcut: Offcut) -> (List<Node>, Places)? {
  claim if result is some((nodes, _)) {
    nodes.size > 0 and nodes[0] == @nodes[0] and are_joined(@room, nodes)
  }

  claim if result is some((nodes, places)) {
    places.present.size == @nodes.size
      and are_kept(@nodes, places.present, nodes)
      and places.former.size >= offcut.nodes.size
      and are_back(@room, offcut, places.former, nodes)
  }

  spec lost = fallen(offcut, offcut.nodes.size)
  claim if result is some((nodes, _)) {
    leaves_on(nodes) == leaves_on(@nodes) + lost.1
      and lost.0 <= nodes.size - @nodes.size <= lost.0 + 1
  }

  claim if is_untouched(self, offcut) {
    result is some((nodes, places))
      and nodes == offcut.nodes
      and are_in_old_places(places.present, places.former, offcut)
  }

  var nodes: List<Node> = [@nodes[0]], present: List<Size> = [0], former: List<Size?> = [0]
  for index in 1..offcut.nodes.size {
    invariant nodes.size > 0 and nodes[0] == @nodes[0] and are_joined(@room, nodes)
    invariant present.size > 0 and are_kept(@nodes, present, nodes)
    invariant former.size == index and are_back(@room, offcut, former, nodes)
    invariant leaves_on(nodes) == leaves_on(@nodes[..present.size]) + fallen(offcut, index).1
    invariant 0
      <= nodes.size - present.size - fallen(offcut, index).0
      <= if index > offcut.stump { 1 } else { 0 }
    invariant if is_untouched(self, offcut) {
      nodes == offcut.nodes[..index]
        and present.size == placed(offcut.places, index)
        and are_in_old_places(present, former, offcut)
    }

    was = offcut.nodes[index]
    fell = offcut.places[index] is none

    // A node is known by its parent and its birth, as in `find_again`.
    if not fell
        and @nodes.get(present.size) is some(node)
        and node.born == was.born
        and former[was.parent] == present[node.parent] {
      former.push(nodes.size)
      present.push(nodes.size)
      nodes.push(Node { ..node, parent: present[node.parent] })
    } else if fell or index == offcut.stump {
      // The stump's end may have died back since, and the branch can't do without it.
      parent = former[was.parent] else panic("a stem dies back by just a piece in an hour")
      at = within_reach(nodes[parent].at, was.at)
      if not can_move(@room, span(offcut.nodes, was), Span { from: nodes[parent].at, to: at }) {
        return none
      }

      former.push(nodes.size)
      nodes.push(Node { ..was, parent, at, leaf: if fell { was.leaf } else { none } })
    } else {
      former.push(none)
    }
  }

  while @nodes.get(present.size) is some(node) {
    invariant nodes.size > 0 and nodes[0] == @nodes[0] and are_joined(@room, nodes)
    invariant present.size > 0 and are_kept(@nodes, present, nodes)
    invariant are_back(@room, offcut, former, nodes)
    invariant leaves_on(nodes) == leaves_on(@nodes[..present.size]) + lost.1
    invariant 0 <= nodes.size - present.size - lost.0 <= 1
    invariant if is_untouched(self, offcut) {
      nodes == offcut.nodes and present.size == @nodes.size
    }

    present.push(nodes.size)
    nodes.push(Node { ..node, parent: present[node.parent] })
  }

  (nodes, Places { present, former })
}

// The nearest place to `to` where a piece of stem could end, if it starts at `from`. A branch
// follows a stump that has sagged, but no farther than it has to.
fn within_reach(from: Point, to: Point) -> Point {
  Point {
    x: to.x.clamp(from.x - stem_length, from.x + stem_length),
    y: to.y.clamp(from.y - stem_length, from.y + stem_length),
  }
}

pub fn Vine.can_rejoin(self, offcut: Offcut) -> Bool { @with_branch(offcut) is not none }

// Puts back the branch and the energy that its last cut took.
pub fn Vine.rejoin(edit self, offcut: Offcut) -> Places {
  require @can_rejoin(offcut)
  claim has_regained(old self, offcut, self)
  claim result.present.size == old @nodes.size and are_kept(old @nodes, result.present, @nodes)
  claim result.former.size >= offcut.nodes.size and are_back(@room, offcut, result.former, @nodes)
  claim if is_untouched(old self, offcut) {
    @nodes == offcut.nodes and are_in_old_places(result.present, result.former, offcut)
  }

  (nodes, places) = @with_branch(offcut) else panic("it can be joined on")
  @nodes = nodes
  @stored += offcut.energy
  places
}

// Whether more than one stem goes on from a node. The root is its own parent, but not a stem.
pub fn Vine.is_fork(self, index: Size) -> Bool {
  @nodes[1..].count(node => node.parent == index) > 1
}
