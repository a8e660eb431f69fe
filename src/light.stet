// The sun, the weather, and the shade of shelves and leaves.
import random
import ./geometry { Cell, degree, sine }
import ./room { Room }
import ./ticks { day, hour }
import ./vine { Light, Vine }

const sunrise = 6 * hour
const sunset = 20 * hour

pub table Weather | percent: Int {
  sunny           | 100
  hazy            | 80
  overcast        | 55
}

// Each vine has its own run of weather, which changes at midnight.
pub fn weather(seed: Int, tick: Int) -> Weather {
  var dice = random.stream(seed, tick.floor_div(day))
  match dice.below(6) {
    0 => :overcast
    1 | 2 => :hazy
    else => :sunny
  }
}

// How far the sun is along its arc, from 0 to 180 degrees.
fn sun_angle(tick: Int) -> Int {
  (tick.floor_mod(day) - sunrise).clamp(0, sunset - sunrise) * 180 * degree / (sunset - sunrise)
}

pub fn daylight(seed: Int, tick: Int) -> Light {
  claim if not (6 * hour < tick.floor_mod(day) < 20 * hour) { result == 0 }

  sine(sun_angle(tick), 10 * weather(seed, tick).percent)
}

// The pane that the sun shines through. It crosses the glass from left to right, and is highest in
// the middle of the day.
pub fn sun(room: Room, tick: Int) -> Cell {
  rows = room.panes.map(pane => pane.row)
  (top, bottom) =
    (rows.min() else panic("a room has glass"), rows.max() else panic("a room has glass"))
  (first, last) = (room.panes[0].column, room.panes[room.panes.size - 1].column)
  angle = sun_angle(tick)
  ideal = Cell {
    column: first + (last - first) * angle / (180 * degree),
    row: bottom - sine(angle, bottom - top),
  }

  room.panes.min_by(pane => pane.center().minus(ideal.center()).length())
    else panic("a room has glass")
}

// How many leaves and nodes are in each cell of the room.
pub type Canopy { leaves: List<Int>, nodes: List<Int> }

pub fn Canopy.new(vine: Vine) -> Canopy {
  empty = List.filled(vine.room.columns * vine.room.rows, 0)
  var canopy = Canopy { leaves: empty, nodes: empty }
  for node in vine.nodes {
    index = vine.room.index(node.at.cell())
    canopy.nodes[index] += 1
    if node.leaf is not none { canopy.leaves[index] += 1 }
  }

  canopy
}

// Adds up the counts in a square that's five columns wide and three rows high.
fn total_around(room: Room, counts: [Int], center: Cell) -> Int {
  var total = 0
  for rows in -1..=1 {
    for columns in -2..=2 {
      cell = center.moved(columns, rows)
      if room.has(cell) { total += counts[room.index(cell)] }
    }
  }

  total
}

pub fn Canopy.leaves_around(self, room: Room, cell: Cell) -> Int {
  total_around(room, @leaves, cell)
}

pub fn Canopy.nodes_around(self, room: Room, cell: Cell) -> Int { total_around(room, @nodes, cell) }

// How bright a cell would be if no shadow fell on it.
pub fn glow(room: Room, cell: Cell) -> Light {
  distance = room.square(cell).distance else return 0
  60_000 / (60 + distance)
}

// How much of the sunbeam gets to a cell. Anything solid stops it, and each leaf takes a third.
pub fn Canopy.sunbeam(self, room: Room, sun: Cell, cell: Cell) -> Light {
  (columns, rows) = (sun.column - cell.column, sun.row - cell.row)
  steps = max(columns.abs(), rows.abs())
  var beam = 1000
  for step in 1..=steps {
    crossed = cell.moved(
      (2 * columns * step + steps).floor_div(2 * steps),
      (2 * rows * step + steps).floor_div(2 * steps),
    )

    if not room.is_open(crossed) { return 0 }
    for _ in 0..@leaves[room.index(crossed)] { beam = beam * 2 / 3 }
  }

  beam
}

// The share of daylight that a leaf gets in this cell. Half comes straight from the sun. The other
// half comes from all around, and is shared with the leaves nearby.
pub fn Canopy.light_at(self, room: Room, sun: Cell, cell: Cell) -> Light {
  neighbors = max(@leaves_around(room, cell) - 1, 0)
  scattered = 3000 / (3 + neighbors)
  glow(room, cell) * (@sunbeam(room, sun, cell) + scattered) / 2000
}

// Measures the light on every leaf. Each remembers the last few hours, so a passing shadow does
// little harm.
pub fn shine_on(edit vine: Vine, tick: Int) {
  (canopy, pane) = (Canopy.new(vine), sun(vine.room, tick))
  for index in 0..vine.nodes.size {
    leaf = vine.nodes[index].leaf else continue
    now = canopy.light_at(vine.room, pane, vine.nodes[index].at.cell())
    vine.set_light(index, (3 * leaf.light + now) / 4)
  }
}
