// Gathering energy, growing, bending and dying back.
part of vine

// The most energy that a leaf can hold.
pub const leaf_capacity = 20_000

// However many leaves there are, they gather less than this in a tick. The limit falls as the vine
// nears the number of nodes at which it's pot-bound, but never to nothing.
const pot_limit = 1100
const pot_bound_limit = 60
const pot_bound_size = 1100

// What the leaves make in one tick of this much daylight.
pub fn Vine.harvest(self, daylight: Light) -> Int {
  claim if daylight == 0 or @leaf_count() == 0 { result == 0 }

  // A leaf makes no more than 200, in full sun.
  claim 0 <= result <= 200 * leaves_on(@nodes)

  @nodes.sum(node => node.light()) * daylight / 5000
}

fn Node.light(self) -> Int {
  if @leaf is some(leaf) { leaf.light } else { 0 }
}

// Stores what the leaves make in one tick, as far as they have room. The more they make, the more
// the pot's water holds them back, which keeps a grown vine from swamping the room.
pub fn Vine.gather(edit self, daylight: Light) {
  claim @nodes == old @nodes
  claim @stored <= old @stored + @harvest(daylight)
  claim @stored <= @leaf_count() * leaf_capacity

  made = @harvest(daylight)
  limit = max(pot_limit * (pot_bound_size - @nodes.size) / pot_bound_size, pot_bound_limit)
  kept = made * limit / (made + limit)
  @stored = min(@stored + kept, @leaf_count() * leaf_capacity)
}

// Grows a piece of stem, which becomes the last node. Returns false if the vine can't pay for it,
// or if something is in the way.
pub fn Vine.extend(edit self, parent: Size, heading: Int, tick: Int) -> Bool {
  require parent < @nodes.size
  claim result == old (@stored >= stem_cost and @has_room(parent, heading))
  claim if result {
    @nodes.size == old @nodes.size + 1 and @stored == old @stored - stem_cost
  } else {
    self == old self
  }

  if @stored < stem_cost or not @has_room(parent, heading) { return false }
  @stored -= stem_cost
  (at, depth) = (@nodes[parent].ahead(heading), @nodes[parent].depth + 1)
  @nodes.push(Node { parent, at, heading, born: tick, depth })
  true
}

// Where a piece of stem that grew from this node would end.
pub fn Node.ahead(self, heading: Int) -> Point { @at.plus(toward(heading, stem_length)) }

pub fn Vine.has_room(self, parent: Size, heading: Int) -> Bool {
  can_join(@room, @nodes[parent].at, @nodes[parent].ahead(heading))
}

// Grows a leaf. Returns false if the vine can't pay for it, or if the node already has one.
pub fn Vine.unfurl(edit self, index: Size, leaf: Leaf) -> Bool {
  require index < @nodes.size
  claim result == old (@stored >= leaf_cost and @nodes[index].leaf is none)
  claim if result {
    @nodes[index].leaf == leaf and @stored == old @stored - leaf_cost
  } else {
    self == old self
  }

  if @stored < leaf_cost or @nodes[index].leaf is not none { return false }
  @stored -= leaf_cost
  @nodes[index].leaf = leaf
  true
}

pub fn Vine.set_light(edit self, index: Size, light: Light) {
  require index < @nodes.size

  if @nodes[index].leaf is some(leaf) { @nodes[index].leaf = Leaf { ..leaf, light } }
}

pub fn Vine.set_hold(edit self, index: Size, hold: Point?) {
  require index < @nodes.size

  @nodes[index].hold = hold
}

// Where a node would be after its stem has bent.
pub data Pose { at: Point, heading: Int }

// Moves each node to its pose. Returns false, and moves nothing, if that would uproot the vine,
// tear a stem, or take one into a shelf or through it.
pub fn Vine.bend(edit self, poses: [Pose]) -> Bool {
  require poses.size == @nodes.size
  claim if result {
    every index, node in @nodes { node.at == poses[index].at }
  } else {
    self == old self
  }

  if poses[0].at != @nodes[0].at { return false }
  for index in 1..@nodes.size {
    invariant every done in 1..index {
      can_join(@room, poses[@nodes[done].parent].at, poses[done].at)
        and stays_clear(@room, span(@nodes, @nodes[done]), Span {
          from: poses[@nodes[done].parent].at,
          to: poses[done].at,
        })
    }

    was = span(@nodes, @nodes[index])
    now = Span { from: poses[@nodes[index].parent].at, to: poses[index].at }
    if now != was and not can_move(@room, was, now) { return false }
  }

  for index, edit node in @nodes {
    (node.at, node.heading) = (poses[index].at, poses[index].heading)
  }

  true
}

// Lets a leaf fall, unless it's one of the last two, without which the vine could starve.
pub fn Vine.shed(edit self, index: Size) {
  require index < @nodes.size

  if @leaf_count() > 2 { @nodes[index].leaf = none }
}

// Takes away a node, and moves those after it up by one. Returns false, and changes nothing, unless
// it's the bare end of a stem.
pub fn Vine.wither(edit self, gone: Size) -> Bool {
  require 0 < gone < @nodes.size
  claim result == old (@nodes[gone].leaf is none and not @nodes.any(node => node.parent == gone))
  claim if not result { self == old self }
  claim @leaf_count() == old @leaf_count()
  claim if result {
    every index, node in @nodes {
      node.at == (old @nodes)[if index < gone { index } else { index + 1 }].at
    }
  }

  if @nodes[gone].leaf is not none or @nodes.any(node => node.parent == gone) { return false }
  _ = @nodes.remove(gone)
  for edit node in @nodes { node.parent = renumbered(node.parent, gone) }
  true
}

// Where a node is in the list after another has withered.
pub fn renumbered(index: Size, gone: Size) -> Size {
  if index > gone { index - 1 } else { index }
}
