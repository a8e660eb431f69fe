// A growing tip, and how it chooses its way.
import ./geometry { Cell, Point, degree, dot, full_turn, sine, toward }
import ./light { Canopy }
import ./room { Room, Stake }
import ./support { Supports }
import ./ticks
import ./vine { Vine, has_only_grown }

// How many dots long a tip's tendril is.
pub const tendril_reach = 4

// How far a tendril has moved around its circle from one tick to the next.
pub const sweep_per_tick = 15 * degree

// A tip lets go after it has grown this many nodes on one thing. It then takes a few more to get
// clear, before it feels for something new.
const longest_grip = 26
const nodes_to_get_clear = 3

// A tip that has found nothing in this many nodes stops reaching, and trails downward.
const longest_search = 16

// A tip stops for good if it has gone unfed for this long, has found nothing in this many nodes, or
// has this many around it.
const patience = 2 * ticks.day
const longest_trail = 30
const thicket = 17

pub type Grip =
  | searching
  | creeping
  // It's beside this cell of a rail, and is working along the rail at this angle.
  | twining(Cell, Int)

pub data Tip {
  id: Int,
  node: Size,
  // The tick at which it last grew, and how many nodes it has grown.
  last_grew: Int,
  length: Int = 0,
  grip: Grip = :searching,
  // Its length when its grip last changed.
  grip_since: Int = 0,
}

// 1 if it circles clockwise, or -1.
pub fn Tip.hand(self) -> Int {
  if @id % 2 == 0 { 1 } else { -1 }
}

// The way that its tendril points at this tick.
pub fn Tip.sweep(self, tick: Int) -> Int { @id * 137 * degree + @hand() * tick * sweep_per_tick }

// How good a place the tip is in, which decides whether the plant spends energy on it.
pub fn promise(vine: Vine, canopy: Canopy, node: Size) -> Int {
  cell = vine.nodes[node].at.cell()
  space = 8000 / (8 + canopy.nodes_around(vine.room, cell))
  light.glow(vine.room, cell) * space * min(sap_left(vine, node), 40)
}

// How many more nodes the sap can rise. That's enough to get to the window by a roundabout way.
fn sap_left(vine: Vine, node: Size) -> Int {
  to_window = vine.room.square(vine.room.root).distance else panic("light reaches the root")
  40 + 2 * to_window - vine.nodes[node].depth
}

fn Tip.loose_length(self) -> Int {
  if @grip is :searching { @length - @grip_since } else { 0 }
}

pub fn Tip.is_spent(self, vine: Vine, canopy: Canopy, tick: Int) -> Bool {
  tick - @last_grew >= patience
    or @loose_length() >= longest_trail
    or sap_left(vine, @node) <= 0
    or canopy.nodes_around(vine.room, vine.nodes[@node].at.cell()) >= thicket
}

// Sweeps the tendril on, and catches hold of whatever it touches.
pub fn Tip.search(edit self, edit vine: Vine, stakes: [Stake], tick: Int) {
  if @loose_length() < nodes_to_get_clear { return }
  supports = Supports { room: vine.room, stakes }
  node = vine.nodes[@node]
  caught = supports.feel(node.at, @sweep(tick), tendril_reach) else return
  if supports.at(caught.cell()) is :surface {
    @change_grip(:creeping)
  } else if way_along_rail(supports, caught.cell(), node.heading) is some(way) {
    @change_grip(:twining(caught.cell(), way))
  }

  vine.set_hold(@node, caught)
}

// Starts searching again if the rail that it was winding around has been taken away.
pub fn Tip.check_grip(edit self, supports: Supports) {
  if @grip is :twining(rail, _) and supports.at(rail) is none { @change_grip(:searching) }
}

fn Tip.change_grip(edit self, grip: Grip) { (@grip, @grip_since) = (grip, @length) }

// A tip follows a rail upward or sideways, whichever is the smaller turn, but never down or back.
fn way_along_rail(supports: Supports, rail: Cell, heading: Int) -> Int? {
  [geometry.up, geometry.right, geometry.left]
    .filter(way => supports.at(next_cell(rail, way)) is :rail)
    .filter(way => way == geometry.up or toward(way, 100).along(toward(heading, 100)) >= 0)
    .max_by(way => toward(way, 100).along(toward(heading, 100)))
}

fn next_cell(cell: Cell, way: Int) -> Cell { cell.moved(toward(way, 1).x, toward(way, 1).y) }

// Moves the tip to the node that it has just grown, which holds on to anything that it touches.
pub fn Tip.advance(edit self, edit vine: Vine, stakes: [Stake], tick: Int) {
  claim vine.stored == old vine.stored and has_only_grown(old vine, vine)

  (@node, @last_grew, @length) = (vine.nodes.size - 1, tick, @length + 1)
  supports = Supports { room: vine.room, stakes }
  at = vine.nodes[@node].at
  hold = supports.nearest(at, if @grip is :searching { 1 } else { 2 })
  if @grip is not :searching {
    if @next_grip(supports, at) is some(grip) { @grip = grip } else { @change_grip(:searching) }
  }

  vine.set_hold(@node, hold)
}

// Returns none when it's time to let go.
fn Tip.next_grip(self, supports: Supports, at: Point) -> Grip? {
  held_for = @length - @grip_since
  if held_for >= longest_grip { return none }
  match @grip {
    :searching => none
    :creeping => {
      gap = (try supports.nearest(at, tendril_reach)).minus(at)
      is_light_elsewhere = toward_light(supports.room, at).along(gap) < 0
      if held_for >= longest_grip / 3 and is_light_elsewhere { none } else { :creeping }
    }
    :twining(rail, way) => {
      if at.minus(rail.center()).along(toward(way, 1)) < 0 { return @grip }
      onward = try way_along_rail(supports, rail, way)
      :twining(next_cell(rail, onward), onward)
    }
  }
}

// Returns the heading of the tip's next piece of stem, or none if it's boxed in.
pub fn Tip.steer(self, vine: Vine, stakes: [Stake], canopy: Canopy) -> Int? {
  node = vine.nodes[@node]

  // A bud leaves its stem at an angle.
  if @length == 0 {
    return @nearest_open_heading(vine, toward(node.heading + @hand() * 70 * degree, 100))
  }

  meander = sine(@length * 33 * degree + @id * 137 * degree, 20 * degree)
  wander = toward(node.heading + meander, 100)
    .plus(toward_light(vine.room, node.at).with_length(24))
    .plus(toward(geometry.up, 12))
    .plus(toward_space(vine.room, canopy, node.at.plus(toward(node.heading, 6 * dot))))
  wish = match @grip {
    :searching if @loose_length() > longest_search => wander.plus(toward(geometry.down, 80))
    :searching => wander
    :creeping => wander.plus(toward_support(Supports { room: vine.room, stakes }, node.at))
    :twining(rail, way) => @around_rail(node.at, rail, way)
  }

  @nearest_open_heading(vine, wish)
}

// A pull that gets stronger as the stem strays, and so curls it around a shelf's end.
fn toward_support(supports: Supports, at: Point) -> Point {
  point = supports.nearest(at, tendril_reach) else return Point { x: 0, y: 0 }
  gap = point.minus(at)
  gap.with_length(max(gap.length() - dot, 0) * 70 / dot)
}

// A helix, seen from the side, swings from one side of the rail to the other.
fn Tip.around_rail(self, at: Point, rail: Cell, way: Int) -> Point {
  across = way + 90 * degree
  offset = at.minus(rail.center()).along(toward(across, 1))
  swing = sine(@hand() * @length * 45 * degree, 3 * dot)
  toward(way, 3 * dot / 2).plus(toward(across, swing - offset))
}

// A tip can turn up to 120 degrees. It tries gentle turns first, so those win a tie.
fn Tip.nearest_open_heading(self, vine: Vine, wish: Point) -> Int? {
  now = vine.nodes[@node].heading
  headings = List.filled_by(
    49,
    i => now + (i + 1) / 2 * 5 * degree * (if i % 2 == 0 { @hand() } else { -@hand() }),
  )
  best = try headings
    .filter(heading => vine.has_room(@node, heading))
    .max_by(heading => toward(heading, 10_000).along(wish))
  best.floor_mod(full_turn)
}

// The way that light comes from, which leads around shelves.
fn toward_light(room: Room, at: Point) -> Point {
  cell = at.cell()
  Point {
    x: 20 * (gain(room, cell, cell.moved(1, 0)) - gain(room, cell, cell.moved(-1, 0))),
    y: 10 * (gain(room, cell, cell.moved(0, 1)) - gain(room, cell, cell.moved(0, -1))),
  }
}

// How much nearer the window a step from one cell to the next gets, or 0 if it can't be taken.
fn gain(room: Room, from: Cell, to: Cell) -> Int {
  before = room.square(from).distance else return 0
  after = room.square(to).distance else return 0
  before - after
}

// A push away from other stems, and from the room's edges.
fn toward_space(room: Room, canopy: Canopy, at: Point) -> Point {
  cell = at.cell()
  push = Point {
    x: crowd(room, canopy, cell.moved(-2, 0)) - crowd(room, canopy, cell.moved(2, 0)),
    y: crowd(room, canopy, cell.moved(0, -1)) - crowd(room, canopy, cell.moved(0, 1)),
  }

  push.with_length(min(5 * push.length(), 45))
}

fn crowd(room: Room, canopy: Canopy, cell: Cell) -> Int {
  canopy.nodes_around(room, cell) + if room.has(cell) { 0 } else { 8 }
}
