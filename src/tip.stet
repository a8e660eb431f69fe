// A growing tip, and how it chooses its way.
import ./geometry { Cell, Point, degree, dot, sine, toward }
import ./light { Canopy }
import ./room { Room }
import ./vine { Vine }

pub data Tip {
  id: Int,
  node: Size,
  // The tick at which it last grew, and how many nodes it has grown.
  last_grew: Int,
  length: Int = 0,
}

// 1 if it circles clockwise, or -1.
pub fn Tip.hand(self) -> Int {
  if @id % 2 == 0 { 1 } else { -1 }
}

// How good a place the tip is in, which decides whether the plant spends energy on it.
pub fn promise(vine: Vine, canopy: Canopy, node: Size) -> Int {
  cell = vine.nodes[node].at.cell()
  light.glow(vine.room, cell) * 8 / (8 + canopy.nodes_around(vine.room, cell))
}

// Returns the heading of the tip's next piece of stem, or none if it's boxed in.
pub fn Tip.steer(self, vine: Vine, canopy: Canopy) -> Int? {
  node = vine.nodes[@node]
  meander = sine(@length * 27 * degree + @id * 137 * degree, 22 * degree)
  wish = toward(node.heading + meander, 100)
    .plus(toward_light(vine.room, node.at).with_length(24))
    .plus(toward(geometry.up, 8))
    .plus(toward_space(vine.room, canopy, node.at.plus(toward(node.heading, 6 * dot))))
  @nearest_open_heading(vine, wish)
}

// A tip can turn up to 120 degrees. It tries gentle turns first, so those win a tie.
fn Tip.nearest_open_heading(self, vine: Vine, wish: Point) -> Int? {
  now = vine.nodes[@node].heading
  headings = List.filled_by(
    49,
    i => now + (i + 1) / 2 * 5 * degree * (if i % 2 == 0 { @hand() } else { -@hand() }),
  )
  best = try headings
    .filter(heading => vine.has_room(@node, heading))
    .max_by(heading => toward(heading, 10_000).along(wish))
  best.floor_mod(geometry.full_turn)
}

// The way that light comes from, which leads around shelves.
fn toward_light(room: Room, at: Point) -> Point {
  cell = at.cell()
  Point {
    x: 20 * (gain(room, cell, cell.moved(1, 0)) - gain(room, cell, cell.moved(-1, 0))),
    y: 10 * (gain(room, cell, cell.moved(0, 1)) - gain(room, cell, cell.moved(0, -1))),
  }
}

// How much nearer the window a step from one cell to the next gets, or 0 if it can't be taken.
fn gain(room: Room, from: Cell, to: Cell) -> Int {
  before = room.square(from).distance else return 0
  after = room.square(to).distance else return 0
  before - after
}

// A push away from other stems, and from the room's edges.
fn toward_space(room: Room, canopy: Canopy, at: Point) -> Point {
  cell = at.cell()
  push = Point {
    x: crowd(room, canopy, cell.moved(-2, 0)) - crowd(room, canopy, cell.moved(2, 0)),
    y: crowd(room, canopy, cell.moved(0, -1)) - crowd(room, canopy, cell.moved(0, 1)),
  }

  push.with_length(min(5 * push.length(), 45))
}

fn crowd(room: Room, canopy: Canopy, cell: Cell) -> Int {
  canopy.nodes_around(room, cell) + if room.has(cell) { 0 } else { 8 }
}
