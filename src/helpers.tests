import bytes { Bytes }
import crc
import ./diary { Diary }
import ./geometry { Cell, Point }
import ./plant { Plant }
import ./pot { Pot }
import ./room { Stake }
import ./ticks
import ./tip { Tip }
import ./vine { Leaf, Node, SavedVine, Vine, stem_length }

pub fn cutting(drawing: Str) -> Vine { Vine.new(room.parse(drawing), 0) }

// A plant that was planted at midnight, and has lived for this many ticks.
pub fn grown(drawing: Str, seed: Int, ticks: Int) -> Plant {
  var plant = Plant.new(room.parse(drawing), seed, 0)
  live(edit plant, ticks)
  plant
}

// The plant with no past, kept by UTC.
pub fn potted(plant: Plant) -> Pot { Pot { utc_offset: 0, diary: Diary.new(plant) } }

// A vine in the built-in room, which has had a pinch and a stake moved each day.
pub fn tended(days: Int) -> Pot {
  var pot = potted(grown(room.study, 1, 0))
  for today in 1..=days {
    pot.diary.catch_up(today * ticks.day)
    pot.diary.record(:care(:pinch(pot.diary.now.tips[0].id)))
    pot.diary.record(:care(:move_stake(1, Cell { column: 46 + today % 4, row: 20 })))
  }

  pot
}

pub fn live(edit plant: Plant, ticks: Int) {
  for _ in 0..ticks { plant.live_one_tick() }
}

// A plant that's put together by hand, at midnight. Only a file can bring one in, so these are a
// Plant's own fields.
pub data Sketch {
  seed: Int = 1,
  planted: Int = 0,
  tick: Int = 0,
  vine: SavedVine,
  tips: List<Tip> = [],
  stakes: List<Stake> = [],
  next_tip_id: Int = 0,
}

pub Sketch is Bytes

// Just a root, in column 2 and row 10 of a bare room.
pub fn Sketch.new() -> Sketch {
  drawn = room.parse("{" ".repeat(59)}:" + "\n".repeat(10) + "  @" + "\n".repeat(10))
  root = Node { parent: 0, at: drawn.root.center(), heading: 0, born: 0, depth: 0 }
  Sketch { vine: SavedVine { room: drawn, nodes: [root], stored: 10_001 } }
}

// Adds a straight stem. A piece is a column long, or half a row.
pub fn Sketch.add_stem(edit self, from: Size, heading: Int, length: Int) {
  var parent = from
  for _ in 0..length {
    (at, depth) = (@vine.nodes[parent].ahead(heading), @vine.nodes[parent].depth + 1)
    @vine.nodes.push(Node { parent, at, heading, born: 0, depth })
    parent = @vine.nodes.size - 1
  }
}

pub fn Sketch.add_leaves(edit self, nodes: [Size]) {
  for node in nodes { @vine.nodes[node].leaf = Leaf { born: 0, light: 1000 } }
}

pub fn Sketch.add_tip(edit self, node: Size) {
  @tips.push(Tip { id: @next_tip_id, node, last_grew: 0, length: 1 })
  @next_tip_id += 1
}

pub fn Sketch.plant(self) -> Plant {
  bytes.try_decode<Plant>(bytes.encode(self)) else panic("it isn't a plant")
}

// A plant's bytes name its fields, so this goes by those that the first release had. They're all
// that its growth depends on.
pub fn checksum(plant: Plant) -> u32 {
  Plant { seed, planted, tick, tips, stakes, next_tip_id, .. } = plant
  sketch = Sketch { seed, planted, tick, vine: plant.vine.stand_in(), tips, stakes, next_tip_id }
  crc.crc32(0, bytes.encode(sketch))
}

// The main stem has pieces 1 to 20, and runs to the right. A side shoot, 21 to 28, goes up from the
// end of piece 10.
pub fn forked() -> Sketch {
  var sketch = Sketch()
  sketch.add_stem(0, geometry.right, 20)
  sketch.add_stem(10, geometry.up, 8)
  sketch.add_leaves([3, 6, 9, 12, 15, 18, 23, 26])
  for node in [20, 28] { sketch.add_tip(node) }
  sketch
}

// The same, with the main stem holding on to a shelf that starts below this node.
pub fn spanning(first_held: Size) -> Sketch {
  var sketch = forked()
  shelf = " ".repeat(2 + first_held) + "=".repeat(30)
  sketch.vine.room =
    room.parse("{" ".repeat(59)}:" + "\n".repeat(10) + "  @\n{shelf}" + "\n".repeat(9))
  for edit node in sketch.vine.nodes[first_held..=20] {
    node.hold = node.at.cell().moved(0, 1).center()
  }

  sketch
}

// All of its main stem lies along the shelf, and it's ten in the evening.
pub fn shelved() -> Sketch { Sketch { ..spanning(0), tick: 22 * ticks.hour } }

// The pieces, the leaves and what's stored.
pub fn tally(plant: Plant) -> (Int, Int, Int) {
  (plant.vine.nodes.size - 1, plant.vine.leaf_count(), plant.vine.stored)
}

// The nodes that have a bud that hasn't grown yet.
pub fn buds(plant: Plant) -> List<Size> {
  plant.tips.filter(tip => tip.length == 0).map(tip => tip.node)
}
