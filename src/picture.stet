// Draws the room and the plant. Stems are braille dots, and everything else takes a whole
// character.
import extra/tui
import ./aging
import ./geometry { Cell, Point, degree, dot, toward }
import ./light { Canopy }
import ./palette { Rgb }
import ./plant { Plant }
import ./room { Room, Stake }
import ./ticks { day }
import ./tip
import ./vine { Leaf, Node, Vine, can_join }

// One character of the picture. If it has `dots`, they're drawn in place of its glyph.
data Mark { glyph: Char = ' ', dots: u8 = 0, ink: Rgb = palette.frame, paper: Rgb }

type Picture { room: read Room, marks: List<Mark> }

// What the owner has in hand.
pub type Highlight = nothing | tip(Cell) | stake(Stake) | shears(Cell, falling: List<Size>)

// `progress` is how many thousandths of the plant's tick have gone by.
pub fn draw(plant: Plant, progress: Int = 0, highlight: Highlight = :nothing) -> tui.Frame {
  falling = if highlight is :shears(_, nodes) { copy nodes } else { List<Size>() }
  var picture = backdrop(plant)
  for stake in plant.stakes { picture.draw_stake(stake) }
  picture.draw_stems(plant)
  picture.draw_tendrils(plant, progress, falling)
  picture.draw_leaves(plant)
  picture.mark_falling(plant.vine, falling)
  var frame = picture.to_frame(plant.daylight())
  draw_highlight(plant.vine.room, highlight, edit frame)
  frame
}

// These have glyphs of their own, so that they show on a terminal with no color.
fn draw_highlight(room: Room, highlight: Highlight, edit frame: tui.Frame) {
  style = tui.Style {
    color: palette.sun.color(),
    background: palette.night_wall.color(),
    bold: true,
    reverse: true,
  }

  match highlight {
    :nothing => {}
    :tip(cell) | :shears(cell, _) => frame.put(cell.column, cell.row, "✂", style)
    :stake(stake) => for up in 0..stake.height {
      cell = stake.foot.moved(0, -up)
      frame.put(cell.column, cell.row, if room.is_open(cell) { "║" } else { "×" }, style)
    }
  }
}

fn backdrop(plant: Plant) -> Picture {
  room = plant.vine.room
  (canopy, sun, daylight) = (Canopy.new(plant.vine), light.sun(room, plant.tick), plant.daylight())
  shade = palette.night_wall.toward(palette.day_wall, daylight, 500)
  sky = sky_color(plant)
  marks = List.filled_by(room.columns * room.rows, index => {
    cell = Cell { column: index % room.columns, row: index / room.columns }
    square = room.square(cell)
    beam = canopy.sunbeam(room, sun, cell) * light.glow(room, cell) / 1000 * daylight / 1000
    wall = shade.toward(palette.sunlit_wall, beam, 1000)
    match square.tile {
      :air => Mark { paper: wall }
      :glass if daylight > 0 and cell == sun => Mark { glyph: '☼', ink: palette.sun, paper: sky }
      :glass if daylight == 0 and has_star(index) => Mark {
        glyph: '·',
        ink: palette.star,
        paper: sky,
      }
      :glass => Mark { paper: sky }
      :frame => Mark { glyph: frame_glyph(room, cell), paper: wall }
      :solid => furniture(square.glyph, cell, shade)
    }
  })

  Picture { room, marks }
}

// This picks two of every 23 cells, 10 and 13 apart by turns. So the stars look scattered, but are
// in the same places in every frame.
fn has_star(index: Int) -> Bool { index * index % 23 == 2 }

fn sky_color(plant: Plant) -> Rgb {
  at_noon =
    palette.gray_sky.toward(palette.day_sky, light.weather(plant.seed, plant.tick).percent - 55, 45)
  palette.night_sky
    .toward(palette.dawn_sky, plant.daylight(), 120)
    .toward(at_noon, plant.daylight() - 120, 300)
}

// Joins a piece of the window's frame to the pieces around it.
fn frame_glyph(room: Room, cell: Cell) -> Char {
  var sides = 0
  for bit, (columns, rows) in [(0, -1), (1, 0), (0, 1), (-1, 0)] {
    if room.square(cell.moved(columns, rows)).tile is :frame { sides += 1 << bit }
  }

  "┼│─└││┌├─┘─┴┐┤┬┼".char_list()[sides]
}

fn furniture(glyph: Char, cell: Cell, wall: Rgb) -> Mark {
  match glyph {
    '=' => Mark { glyph: '═', ink: palette.grain, paper: palette.wood }
    '#' => Mark { glyph: '▉', ink: palette.books[cell.column % palette.books.size], paper: wall }
    else => Mark { glyph, ink: palette.clay, paper: wall }
  }
}

// The bit of a braille character for each of its dots, by row and then column.
const braille_bits: [[u8; 2]; 4] = [[1, 8], [2, 16], [4, 32], [64, 128]]

fn Picture.put_dot(edit self, at: Point, ink: Rgb) {
  if not @room.is_open(at.cell()) { return }
  edit mark = @marks[@room.index(at.cell())]
  mark.dots |= braille_bits[at.y / dot % 4][at.x / dot % 2]
  mark.ink = ink
}

fn Picture.put_glyph(edit self, cell: Cell, glyph: Char, ink: Rgb) {
  edit mark = @marks[@room.index(cell)]
  mark = Mark { glyph, ink, paper: mark.paper }
}

fn Picture.draw_stake(edit self, stake: Stake) {
  for up in 0..stake.height { @put_glyph(stake.foot.moved(0, -up), '┃', palette.bamboo) }
}

fn Picture.draw_stems(edit self, plant: Plant) {
  nodes = plant.vine.nodes
  for node in nodes {
    age = plant.tick - node.born
    ink = palette.young_stem
      .toward(palette.grown_stem, age, 3 * day)
      .toward(palette.old_wood, age - 7 * day, 14 * day)
    from = nodes[node.parent].at
    for at in stem_dots(nodes, node) {
      // A stem passes in front of a stake on its way right, and behind it on its way left.
      is_hidden = node.at.x < from.x and plant.stakes.any(stake => stake.covers(at.cell()))
      if not is_hidden { @put_dot(at, ink) }
    }
  }
}

fn stem_dots(nodes: [Node], node: Node) -> [Point; 2] {
  [nodes[node.parent].at.halfway_to(node.at), node.at]
}

// The cells where a piece of stem and its leaf are drawn, even if something is in front of them.
pub fn cells_of(vine: Vine, piece: Size) -> List<Cell> {
  node = vine.nodes[piece]
  var cells = stem_dots(vine.nodes, node).map(at => at.cell())
  if node.leaf is some(leaf) { cells.push(blade(vine.room, node, leaf).cell()) }
  cells
}

// What a cut would take has glyphs of its own too, and is in front of what would stay.
fn Picture.mark_falling(edit self, vine: Vine, falling: [Size]) {
  nodes = falling.map(index => vine.nodes[index])
  for node in nodes {
    for at in stem_dots(vine.nodes, node) { @put_glyph(at.cell(), '×', palette.falling) }
  }

  for node in nodes {
    leaf = node.leaf else continue
    @put_glyph(blade(@room, node, leaf).cell(), '♤', palette.falling)
  }
}

// From one tick to the next, a tendril is drawn making several whole circles as well, so that
// someone who looks up from their work can see it move.
fn Picture.draw_tendrils(edit self, plant: Plant, progress: Int, falling: [Size]) {
  turned = (8 * geometry.full_turn + tip.sweep_per_tick) * progress / 1000
  for growing in plant.tips {
    from = plant.vine.nodes[growing.node].at
    if growing.grip is not :searching { continue }
    angle = growing.sweep(plant.tick) + growing.hand() * turned
    var last = from
    for dots in 1..=tip.tendril_reach {
      at = from.plus(toward(angle, dots * dot))
      if not can_join(@room, last, at) { break }
      if not falling.has(growing.node) {
        @put_dot(at, palette.tendril)
      } else if @marks[@room.index(at.cell())].dots == 0 {
        @put_glyph(at.cell(), '~', palette.falling)
      }

      last = at
    }
  }
}

fn Picture.draw_leaves(edit self, plant: Plant) {
  for node in plant.vine.nodes {
    leaf = node.leaf else continue
    at = blade(@room, node, leaf)
    age = plant.tick - leaf.born
    glyph = if age < day / 4 { '•' } else if at.y > node.at.y + dot { '♥' } else { '♠' }
    @put_glyph(at.cell(), glyph, leaf_color(leaf, plant.tick))
  }
}

fn leaf_color(leaf: Leaf, tick: Int) -> Rgb {
  grown = palette.shaded_leaf.toward(palette.bright_leaf, leaf.light, 600)
  green = palette.young_leaf.toward(grown, tick - leaf.born, 2 * day)
  palette.dying_leaf.toward(green, aging.time_left(leaf, tick), day)
}

// Where a leaf is drawn. Its stalk is on one side of the stem or the other, unless a shelf is
// in the way.
fn blade(room: Room, node: Node, leaf: Leaf) -> Point {
  // The side isn't saved, so it comes from two ticks that never change. The leaf's is counted in
  // feedings, which are 3 ticks apart. That alone would put every leaf that's renewed on the hour
  // on the same side, so the node's is mixed in, by a 7 that's just out of step with both.
  side = if (leaf.born / 3 + node.born / 7) % 2 == 0 { 90 * degree } else { -90 * degree }
  choices = [side, -side].map(turn => node.at.plus(toward(node.heading + turn, 5 * dot / 2)))
  choices.first_where(at => {
    // A stalk is longer than a piece of stem, so it's checked in halves.
    middle = node.at.halfway_to(at)
    can_join(room, node.at, middle) and can_join(room, middle, at)
  }) else node.at
}

// Everything is a little dimmer and bluer at night.
fn Picture.to_frame(self, daylight: Int) -> tui.Frame {
  var frame = tui.Frame.new((@room.columns, @room.rows))
  for index, mark in @marks {
    glyph = if mark.dots == 0 {
      mark.glyph
    } else {
      Char.of(0x2800 + u32(mark.dots)) else panic("it's braille")
    }

    style = tui.Style {
      color: mark.ink.toward(palette.night_sky, 300 - daylight, 1000).color(),
      background: mark.paper.toward(palette.night_wall, 300 - daylight, 1000).color(),
    }

    frame.put(index % @room.columns, index / @room.columns, "{glyph}", style)
  }

  frame
}
