// Places and directions in the room. They're all whole numbers, so a vine grows the same on every
// machine. x grows to the right, and y grows downward.

// A character on the screen is 2 braille dots wide and 4 high, and a dot is about square.
pub const dot = 256
pub const cell_width = 2 * dot
pub const cell_height = 4 * dot

// A place, or the way from one place to another.
pub data Point { x: Int, y: Int }

// A character of the room's drawing.
pub data Cell { column: Int, row: Int }

pub fn Point.plus(self, other: Point) -> Point { Point { x: @x + other.x, y: @y + other.y } }

pub fn Point.minus(self, other: Point) -> Point { Point { x: @x - other.x, y: @y - other.y } }

pub fn Point.halfway_to(self, other: Point) -> Point {
  Point { x: (@x + other.x) / 2, y: (@y + other.y) / 2 }
}

// The dot product, which is large if the two point the same way.
pub fn Point.along(self, other: Point) -> Int { @x * other.x + @y * other.y }

pub fn Point.length(self) -> Int { @along(self).isqrt() }

// Returns a vector of this length that points the same way. A zero vector stays zero.
pub fn Point.with_length(self, length: Int) -> Point {
  now = @length()
  if now == 0 { self } else { Point { x: @x * length / now, y: @y * length / now } }
}

pub fn Point.cell(self) -> Cell {
  Cell { column: @x.floor_div(cell_width), row: @y.floor_div(cell_height) }
}

pub fn Cell.center(self) -> Point {
  Point { x: @column * cell_width + cell_width / 2, y: @row * cell_height + cell_height / 2 }
}

pub fn Cell.moved(self, columns: Int, rows: Int) -> Cell {
  Cell { column: @column + columns, row: @row + rows }
}

// Angles are in hundredths of a degree, clockwise from the right.
pub const degree = 100
pub const full_turn = 360 * degree
pub const right = 0
pub const down = 90 * degree
pub const left = 180 * degree
pub const up = 270 * degree

// Returns `size` times the angle's sine, by Bhaskara's approximation, which is within 0.2%.
pub fn sine(angle: Int, size: Int) -> Int {
  half = full_turn / 2
  turned = angle.floor_mod(full_turn)
  arch = (turned % half) * (half - turned % half)
  height = size * 16 * arch / (5 * half * half - 4 * arch)
  if turned < half { height } else { -height }
}

pub fn toward(angle: Int, length: Int) -> Point {
  Point { x: sine(angle + 90 * degree, length), y: sine(angle, length) }
}

expect toward(up, 100) == Point { x: 0, y: -100 } and toward(left, 7) == Point { x: -7, y: 0 }
expect Point { x: -1, y: cell_height }.cell() == Cell { column: -1, row: 1 }
expect Point { x: 30, y: -40 }.with_length(5) == Point { x: 3, y: -4 }

test "the sine is close to the real one" (angle: i32) {
  exact = (F64(angle) / 100.0).to_radians().sin() * 10_000.0
  expect (F64(sine(angle, 10_000)) - exact).abs() < 20.0
}
