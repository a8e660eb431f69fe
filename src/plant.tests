import ./helpers { Sketch, buds, forked, grown, live, shelved, spanning, tally }
import ./ticks { week }
import ./geometry { Point }
import ./vine { Node }

fn distance_to_window(plant: Plant) -> Int? {
  plant.vine.nodes.filter_map(node => plant.vine.room.square(node.at.cell()).distance).min()
}

// A low room, with its pot in the middle.
fn gallery(left: Str, right: Str) -> Text {
  gap = " ".repeat(25)
  "{left}{gap} {gap}{right}\n".repeat(5) + "{left}{gap}@{gap}{right}\n" + "=".repeat(53)
}

test "the vine finds the window, whichever side it's on" {
  drawing = each(gallery(":", " "), gallery(" ", ":"))
  expect distance_to_window(grown(drawing, each(1..4), week)) == 0
}

test "it branches and puts out leaves" {
  plant = grown(room.study, 1, week)
  expect plant.tips.size >= 2 and plant.vine.leaf_count() >= 20
}

test "when there's only enough for one tip, the one in the better light gets it" {
  var plant = grown(gallery(" ", ":"), 1, 0)
  for parent in 1..16 { expect plant.vine.extend(parent, geometry.right, 0) }
  expect plant.vine.extend(1, geometry.left, 0) and plant.vine.stored == 8000
  plant.tips = [Tip { id: 0, node: 17, last_grew: 0 }, Tip { id: 1, node: 16, last_grew: 0 }]
  live(edit plant, growing_time)
  expect plant.tips.map(tip => (tip.id, tip.length)) == [(1, 1), (0, 0)]
}

test "a tip grows a piece of stem every 75 minutes at best, by night too" {
  var plant = grown(room.study, 1, 0)
  live(edit plant, 5 * hour)
  expect plant.daylight() == 0
  first = plant.tips.first_where(tip => tip.id == 0) else panic("it stopped")
  expect first.length == 1 + 4 and first.last_grew * ticks.tick_seconds == 4 * 75 * 60
}

test "a tip that has gone unfed for two days is dropped" {
  var plant = grown(room.study, 1, 0)
  plant.tips[0].last_grew = 3 - 2 * ticks.day
  live(edit plant, 2)
  expect plant.tips.size == 1
  live(edit plant, 1)
  expect plant.tips.is_empty()
}

test "pinching a bud that hasn't grown removes it, and wakes no others" {
  var plant = grown(room.study, 1, ticks.day)
  plant.pinch(0)
  before = plant.tips
  bud = before.last() else panic("no bud woke")
  plant.pinch(bud.id)
  expect bud.length == 0 and plant.tips == before[..before.size - 1]
}

test "a pinch takes the chosen tip and no other, and does nothing if that's gone" {
  before = grown(room.study, 1, week)
  for chosen in before.tips {
    var plant = copy before
    plant.pinch(chosen.id)
    expect plant.tips.filter(tip => tip.id < before.next_tip_id)
      == before.tips.filter(tip => tip.id != chosen.id)

    pinched = plant
    plant.pinch(chosen.id)
    expect plant == pinched
  }
}

test "pinching a tip stops it, and two shoots grow from behind it" {
  var plant = grown(gallery(" ", ":"), 1, ticks.day)
  plant.tips.retain(tip => tip.id == 0)
  (end, depth) =
    (plant.vine.nodes[plant.tips[0].node].at, plant.vine.nodes[plant.tips[0].node].depth)
  plant.pinch(0)
  expect plant.tips.map(tip => plant.vine.nodes[tip.node].depth) == [depth - 1, depth - 4]
  buds = plant.tips.map(tip => tip.id)
  live(edit plant, ticks.day)
  expect plant.tips.count(tip => buds.has(tip.id) and tip.length > 0) == 2
  expect not plant.vine.nodes.any(node => plant.vine.nodes[node.parent].at == end)
}

test "a vine whose every tip and bud is pinched grows back" {
  var plant = grown(room.study, 1, each(0, week))
  while plant.tips.first() is some(tip) { plant.pinch(tip.id) }
  live(edit plant, 2 * ticks.day)
  expect plant.tips.any(tip => tip.length > 0)
}

test "a cut takes a stem's end and its share of the store, and wakes two buds" {
  before = forked().plant()
  var plant = copy before
  plant.cut(15)
  expect tally(plant) == (22, 6, 7500) and buds(plant) == [14, 11]
  expect plant.vine.nodes.map(node => node.at)
    == (before.vine.nodes[..15] + before.vine.nodes[21..]).map(node => node.at)
  expect plant.tips.size == 3 and plant.tips[0] == Tip { ..before.tips[1], node: 22 }
}

test "a cut at a fork wakes no buds, and then it's no longer a fork" {
  var plant = forked().plant()
  plant.cut(21)
  expect tally(plant) == (20, 6, 7500) and plant.tips.map(tip => tip.node) == [20]
  plant.cut(11)
  expect tally(plant) == (10, 3, 3750) and buds(plant) == [10, 7] and plant.tips.size == 2
}

test "a bud wakes at the root if that's nearer, and none where there's a tip" {
  var sketch = forked()
  sketch.add_leaves([0, 1])
  (piece, taken, woken) = each((3, 5, [2, 0]), (2, 5, [1, 0]), (7, 6, [3]), (7, 3, [6]))
  sketch.add_tip(taken)
  var plant = sketch.plant()
  plant.cut(piece)
  expect buds(plant) == woken
}

test "the root can be a fork" {
  var sketch = forked()
  sketch.add_stem(0, geometry.down, 1)
  var plant = sketch.plant()
  plant.cut(29)
  expect plant.tips == sketch.tips and tally(plant) == (28, 8, 10_001)
}

test "nothing is cut at the root, past the last piece, or if it would leave under two leaves" {
  var plant = forked().plant()
  plant.cut(each(0, 1, 6, 29))
  expect plant == forked().plant()
}

// This walks down from each node, and uses none of the vine's own lists of what would fall.
fn is_beyond(plant: Plant, node: Size, piece: Size) -> Bool {
  var at = node
  while at != 0 and at != piece { at = plant.vine.nodes[at].parent }
  at == piece
}

// A node, with its parent known by its place in the room and not in the list.
fn in_room(plant: Plant, index: Size) -> (Node, Point) {
  node = plant.vine.nodes[index]
  (Node { ..node, parent: 0 }, plant.vine.nodes[node.parent].at)
}

test "wherever a grown vine is cut, just what's beyond the cut goes" {
  set_time_limit(120s)
  before = grown(room.study, each(1, 2), 3 * week)
  all = List.filled_by(before.vine.nodes.size, index => index)
  for piece in all[1..] {
    var plant = copy before
    plant.cut(piece)
    kept = all.filter(node => not is_beyond(before, node, piece))
    leaves = kept.count(node => before.vine.nodes[node].leaf is not none)
    if leaves < 2 {
      expect plant == before
      continue
    }

    expect List.filled_by(plant.vine.nodes.size, node => in_room(plant, node))
      == kept.map(node => in_room(before, node))
    expect plant.vine.stored == before.vine.stored * leaves / before.vine.leaf_count()
    expect plant.tips.filter(tip => tip.id < before.next_tip_id)
      == before.tips.filter_map(tip => Tip { ..tip, node: try kept.find(tip.node) })
  }
}

test "a stem that has lost its hold to a cut sags afterward" {
  var sketch = forked()
  sketch.vine.nodes[20].hold = sketch.vine.nodes[20].at
  var held = sketch.plant(), cut = sketch.plant()
  cut.cut(20)
  expect cut.vine.nodes[19].at == held.vine.nodes[19].at
  live(edit held, 10)
  live(edit cut, 10)
  expect held.vine.nodes[19].at == sketch.vine.nodes[19].at
  expect cut.vine.nodes[19].at.y > held.vine.nodes[19].at.y
}

test "a cut that's taken back at once leaves no trace, then or two weeks later" {
  var plant = shelved().plant(), uncut = shelved().plant()
  plant.cut(15)
  plant.take_back()
  expect tally(plant) == (28, 8, 10_001) and plant == uncut
  live(edit plant, 2 * week)
  live(edit uncut, 2 * week)
  expect plant == uncut
}

test "wherever a grown vine is cut, taking that back at once gives the same plant" {
  set_time_limit(120s)
  before = grown(room.study, each(1, 2), 3 * week)
  for piece in 0..before.vine.nodes.size {
    var plant = copy before
    plant.cut(piece)
    plant.take_back()
    expect plant == before
  }
}

test "a cut can be taken back until the vine is an hour older, and its buds don't grow by then" {
  var sketch = shelved()
  (sketch.tick, sketch.vine.stored) = (12 * hour + each(0..12), 80_000)
  var plant = sketch.plant()
  plant.cut(15)
  live(edit plant, 11)
  expect plant.can_take_back() and buds(plant).has(14) and buds(plant).has(11)
  live(edit plant, 1)
  healed = plant
  plant.take_back()
  expect plant == healed
}

test "a stump that has died back comes back with its branch, but a leaf that fell from it doesn't" {
  var sketch = Sketch { ..shelved(), tick: hour - 1 }
  before = sketch.plant()
  sketch.vine.nodes[14].leaf = each(none, Leaf { born: -4 * week, light: 0 })
  var plant = sketch.plant()
  plant.cut(15)
  plant.pinch(2)
  live(edit plant, 1)
  expect tally(plant).0 == 21
  plant.take_back()
  expect plant.vine == before.vine and plant.tips.sorted_by(tip => tip.id) == before.tips
}

test "a branch bends to meet a stump that has sagged, and the rest of it is where it was" {
  before = spanning(20).plant()
  var plant = copy before
  plant.cut(15)
  live(edit plant, 11)
  sagged = plant
  plant.take_back()
  expect plant.vine.nodes[..15] == sagged.vine.nodes[..15]
  expect plant.vine.nodes[15].at.y == sagged.vine.nodes[14].at.y - 512
  expect plant.vine.nodes[15].at.y > before.vine.nodes[15].at.y
  expect plant.vine.nodes[17..=20].map(node => node.at.cell())
    == before.vine.nodes[17..=20].map(node => node.at.cell())
}

test "a stump that has sagged and then died back is joined on where its stem is now" {
  // As on a real vine, the two stems at the fork were born at different ticks.
  var sketch = Sketch { ..spanning(20), tick: 1 }
  for edit node in sketch.vine.nodes[21..] { node.born = 1 }
  var plant = sketch.plant()
  before = plant
  plant.cut(15)
  cut = plant
  plant.pinch(2)
  live(edit plant, 11)
  later = plant
  plant.take_back()
  expect tally(later).0 == 21 and plant.vine.nodes[14].at != before.vine.nodes[14].at
  audit_taking_back(before, cut, later, plant)
}

test "a cut isn't taken back if the branch could only meet its stump through a shelf" {
  var plant = spanning(15).plant()
  plant.cut(15)
  live(edit plant, 11)
  sagged = plant
  plant.take_back()
  expect sagged.vine.nodes[14].at.cell().row == 11 and plant == sagged
}

test "a branch comes back as if it had been there when a stake was moved" {
  drawing = "{" ".repeat(50)}:\n\n" + "      !\n".repeat(14) + "    @ !\n" + "=".repeat(51)
  before = grown(drawing, 1, ticks.day)
  climber = before.tips.first_where(tip => tip.id == 0) else panic("it stopped")
  end = before.vine.nodes[climber.node]
  expect climber.grip is :twining(_, _)
  for column in 0..12 {
    var plant = copy before, uncut = copy before
    plant.cut(before.vine.nodes[before.vine.nodes[end.parent].parent].parent)
    plant.move_stake(0, Cell { column, row: 15 })
    uncut.move_stake(0, Cell { column, row: 15 })
    plant.take_back()
    expect plant == uncut
  }
}

test "a stake drops onto what's under it, and can't be put through a shelf" {
  var plant = grown(room.study, 1, 0)
  plant.move_stake(1, Cell { column: 50, row: 8 })
  expect plant.stakes[1] == Stake { foot: Cell { column: 50, row: 20 }, height: 6 }

  before = plant
  plant.move_stake(1, each(Cell { column: 30, row: 15 }, Cell { column: 80, row: 9 }))
  plant.move_stake(2, Cell { column: 50, row: 8 })
  expect plant == before
}

test "a stem takes hold of a stake that lands against it, and keeps its hold on a shelf" {
  var plant = grown("!{" ".repeat(20)}:\n!  @\n" + "=".repeat(22), 1, 0)
  for parent in 1..=5 { expect plant.vine.extend(parent, geometry.right, 0) }
  shelf = Cell { column: 4, row: 2 }
  plant.vine.set_hold(2, shelf.center())

  foot = Cell { column: 7, row: 1 }
  plant.move_stake(0, foot)
  expect plant.vine.nodes.map(node => node.hold?.cell())
    == [none, none, shelf, none, none, foot, none]
}

test "a stem slumps when its stake is taken away" {
  drawing = "{" ".repeat(50)}:\n\n" + "      !\n".repeat(14) + "    @ !\n" + "=".repeat(51)
  var kept = grown(drawing, 1, 2 * ticks.day)
  var robbed = copy kept
  robbed.move_stake(0, Cell { column: 48, row: 15 })
  expect not robbed.vine.nodes.any(node => node.hold is some(at) and at.cell().row < 17)
  expect robbed.tips.all(tip => tip.grip is not :twining(_, _))

  top = kept.tips.map(tip => tip.node).min_by(node => kept.vine.nodes[node].at.y)
    else panic("no tip")
  live(edit kept, ticks.day)
  live(edit robbed, ticks.day)
  expect robbed.vine.nodes[top].at.cell().row >= kept.vine.nodes[top].at.cell().row + 3
}

type Column = Int where 0 <= it < 30
type Row = Int where 0 <= it < 10
type Thing = shelf | stake | glass | frame
data Furniture { thing: Thing, column: Column, row: Row, length: Row }

// A drawing with a root, some glass, and this furniture scattered over it.
fn cluttered(furniture: [Furniture], root: (Column, Row)) -> List<List<u8>> {
  var rows = List.filled(10, List.filled(30, u8(' ')))
  for item in furniture {
    for along in 0..=item.length {
      match item.thing {
        :shelf => rows[item.row][(item.column + along) % 30] = '='
        :glass => rows[item.row][(item.column + along) % 30] = ':'
        :stake => rows[(item.row + along) % 10][item.column] = '!'
        :frame => rows[(item.row + along) % 10][item.column] = '|'
      }
    }
  }

  rows[0][29] = ':'
  rows[root.1][root.0] = '@'
  rows
}

// This looks at the drawing and the nodes, and uses none of the vine's own checks or prices.
fn audit(drawing: [List<u8>], before: Plant, now: Plant) {
  nodes = now.vine.nodes
  expect drawing[nodes[0].at.y / 1024][nodes[0].at.x / 512] == '@'
  for index in 1..nodes.size {
    (from, to) = (nodes[nodes[index].parent].at, nodes[index].at)
    expect nodes[index].parent < index and to.minus(from).length() <= 515
    for eighths in 0..=8 {
      (x, y) = (from.x + (to.x - from.x) * eighths / 8, from.y + (to.y - from.y) * eighths / 8)
      expect x >= 0 and y >= 0 and drawing[y / 1024][x / 512] != '='
    }
  }

  // The shears rely on this to tell one piece from another.
  expect Set.of(nodes[1..].map(node => (node.parent, node.born))).size == nodes.size - 1

  stems = nodes.count(node => node.born == now.tick)
  leaves = nodes.count(node => node.leaf?.born == now.tick)
  lit = nodes.sum(node => if node.leaf is some(leaf) and leaf.born < now.tick {
    leaf.light
  } else {
    0
  })

  expect now.vine.stored + 2000 * stems + 3000 * leaves
    <= before.vine.stored + lit * now.daylight() / 5000
  expect now.vine.leaf_count() >= 2
}

test "in any room, the vine is whole, clear of shelves and paid for" (
  furniture: [Furniture; 9],
  root: (Column, Row),
  seed: u32,
  is_pruned: Bool,
) {
  set_time_limit(120s)
  drawing = cluttered(furniture, root)
  drawn = room.parse(drawing.join("\n").utf8_lossy()) catch _ { return }
  var plant = Plant.new(drawn, seed, 0)
  for _ in 0..2 * week {
    before = plant
    plant.live_one_tick()
    if plant.tick % 7 == 0 or plant.vine.stored < before.vine.stored {
      audit(drawing, before, plant)
    }

    if plant.tick % 500 == 0 {
      item = furniture[plant.tick / 500]
      plant.move_stake(0, Cell { column: item.column, row: item.row })
      if plant.tips.first() is some(tip) { plant.pinch(tip.id) }
    }

    if is_pruned and plant.tick % 700 == 0 { plant.cut(seed % plant.vine.nodes.size) }
  }
}

// A node is known here by when each piece between it and the root was born.
fn lineages(plant: Plant) -> List<List<Int>> {
  var all: List<List<Int>> = [[]]
  for node in plant.vine.nodes[1..] { all.push(all[node.parent] + [node.born]) }
  all
}

// The nodes and tips, with nothing that depends on their places in the lists.
data Parts { nodes: Map<List<Int>, Node>, tips: Map<Int, (List<Int>, Tip)> }

fn parts(plant: Plant) -> Parts {
  names = lineages(plant)
  var nodes = Map<List<Int>, Node>()
  for index, node in plant.vine.nodes { nodes[names[index]] = Node { ..node, parent: 0 } }
  tips = Map.of(plant.tips, tip => (tip.id, (names[tip.node], Tip { ..tip, node: 0 })))
  expect nodes.size == names.size and tips.size == plant.tips.size
  Parts { nodes, tips }
}

// Checks that `back` is `later`, with what went between `before` and `cut`, and without what came.
fn audit_taking_back(before: Plant, cut: Plant, later: Plant, back: Plant) {
  expect back.vine.stored == later.vine.stored + before.vine.stored - cut.vine.stored
  expect Vine.from_stand_in(back.vine.stand_in()) == back.vine and not back.can_take_back()
  expect back.stakes == later.stakes and back.tips.all(tip => tip.id < back.next_tip_id)

  (whole, left, now) = (parts(before), parts(cut), parts(back))
  var expected = parts(later)
  expected.tips.retain((id, _) => whole.tips.has(id) or not left.tips.has(id))
  for id, tip in whole.tips {
    if not left.tips.has(id) { expected.tips[id] = tip }
  }

  var returning = whole.nodes.keys().filter(name => not left.nodes.has(name))
  stump = copy returning[0][..returning[0].size - 1]
  if not expected.nodes.has(stump) { returning.push(stump) }
  for name in returning {
    var node = whole.nodes.get(name) else panic("it was there")
    if name == stump { node.leaf = none }

    // A piece may have moved only if its parent is now out of its reach.
    from = now.nodes.get(name[..name.size - 1])?.at else panic("it has no parent")
    if max((node.at.x - from.x).abs(), (node.at.y - from.y).abs()) > 512 {
      node.at = now.nodes.get(name)?.at else panic("it hasn't come back")
    }

    expected.nodes[name] = node
  }

  expect now == expected
}

test "whenever a cut is taken back, just what fell returns, and just its buds go" {
  set_time_limit(120s)
  var before = grown(room.study, each(1, 2, 3), 2 * week)
  var dice = random.new(before.seed)
  for _ in 0..300 {
    live(edit before, 7)
    var plant = copy before
    plant.cut(dice.below(plant.vine.nodes.size))
    if plant == before { continue }

    cut = plant
    for _ in 0..dice.below(hour) {
      if dice.below(4) == 0 and dice.choice(plant.tips) is some(tip) { plant.pinch(tip.id) }
      plant.live_one_tick()
    }

    later = plant
    plant.take_back()
    audit_taking_back(before, cut, later, plant)
  }
}

test "in any room, cuts can be taken back again and again, unless the stump has sagged" (
  furniture: [Furniture; 9],
  root: (Column, Row),
  seed: u32,
) {
  set_time_limit(120s)
  drawn = room.parse(cluttered(furniture, root).join("\n").utf8_lossy()) catch _ { return }
  var plant = Plant.new(drawn, seed, 0), dice = random.new(seed)
  for _ in 0..30 {
    live(edit plant, 8 * hour)
    before = plant
    piece = dice.below(plant.vine.nodes.size)
    if not plant.vine.can_cut(piece) { continue }

    plant.cut(piece)
    cut = plant
    live(edit plant, dice.below(hour))
    later = plant
    plant.take_back()
    if later.can_take_back() {
      audit_taking_back(before, cut, later, plant)
    } else {
      stump = before.vine.nodes[piece].parent
      expect plant == later
      expect parts(later).nodes.get(lineages(before)[stump])?.at != before.vine.nodes[stump].at
    }
  }
}

// How many pieces of stem went through something solid between these two, if none has died back.
// This follows points of each piece along their way, and uses none of the vine's own checks.
fn crossings(before: Plant, now: Plant) -> Int {
  (was, nodes) = (before.vine.nodes, now.vine.nodes)
  List.filled_by(was.size, index => index).count(index => {
    parent = was[index].parent
    (was[index].at, was[parent].at) != (nodes[index].at, nodes[parent].at) and any moment in 1..16 {
      any along in 0..=16 {
        not now.vine.room.is_open(
          sixteenths(
            sixteenths(was[parent].at, nodes[parent].at, moment),
            sixteenths(was[index].at, nodes[index].at, moment),
            along,
          ).cell()
        )
      }
    }
  })
}

fn sixteenths(from: Point, to: Point, count: Int) -> Point {
  Point { x: from.x + (to.x - from.x) * count / 16, y: from.y + (to.y - from.y) * count / 16 }
}

// A large room with thirteen tall stakes, and a short shelf below the window.
fn hall() -> Text {
  var rows = List.filled(50, List.filled(160, u8(' ')))
  for row in 1..=5 {
    for column in 135..=154 { rows[row][column] = ':' }
  }

  for row in 7..=48 {
    for column in 20..=140 by 10 { rows[row][column] = '!' }
  }

  for column in 145..=149 { rows[19][column] = '=' }
  rows[48][18] = '@'
  rows[49] = List.filled(160, u8('='))
  rows.join("\n").utf8_lossy()
}

test "a long stem that has lost its stakes sinks until a shelf is in its way, and no farther" {
  set_time_limit(120s)

  // Each would cross the shelf in the tick after this one. The checksums are from the release that
  // let it.
  (seed, last_clear, checksum) =
    each((187, 10_218, 1_160_801_591), (200, 10_219, 2_983_321_126), (854, 10_222, 3_416_207_530))
  var plant = Plant.new(room.parse(hall()), seed, 132)
  live(edit plant, 10_212 - 132)
  for stake in 0..13 { plant.move_stake(stake, Cell { column: 0, row: 48 }) }
  while plant.tick < last_clear + 1 + ticks.day {
    if plant.tick == last_clear { expect helpers.checksum(plant) == checksum }
    before = plant.aged()
    plant.live_one_tick()
    expect crossings(before, plant) == 0
  }
}

test "a branch isn't drawn through a shelf to meet a stump that has sagged past it" {
  // The stem is held out by its end, in column 132, with a shelf three rows below that.
  var sketch = Sketch()
  has_shelf = each(true, false)
  shelf = " ".repeat(131) + if has_shelf { "=====" } else { "     " }
  sketch.vine.room = room.parse(":" + "\n".repeat(10) + "  @\n\n\n{shelf}" + "\n".repeat(15))
  sketch.add_stem(0, geometry.right, 130)
  sketch.add_leaves([1, 2])
  sketch.vine.nodes[130].hold = sketch.vine.nodes[130].at
  var plant = sketch.plant()
  plant.cut(128)
  live(edit plant, 11)
  sagged = plant
  plant.take_back()
  expect sagged.vine.nodes[127].at.cell().row > 15
  expect (plant == sagged) == has_shelf
  expect has_shelf or plant.vine.nodes[130].at.cell().row > 15
}
