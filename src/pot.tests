import ./geometry { Cell }
import ./helpers { grown, potted, tally, tended }
import ./room
import ./ticks { day }

test "a saved vine comes back exactly, with its week" {
  pot = Pot { ..tended(each(0, 2, 20)), utc_offset: -3600 }
  expect decode(encode(pot)) == pot
}

// The first release saved this, nine hours east of UTC. Owners have files like it, so don't remake
// it.
const first_release: [u8] = embed "golden/first_release.pot"

test "a vine from the first release still opens" {
  pot = decode(first_release) else panic("it was refused")
  expect pot.utc_offset == 9 * 3600 and pot.diary.now.tick - pot.diary.now.planted == 3 * day
  expect pot.diary.now.stakes[1].foot == Cell { column: 48, row: 20 }
  expect pot.diary.events.last() is some(:care(:pinch(_)))
}

// The release before the shears saved this at noon, from seed 1 in the built-in room. Don't
// remake it either.
const ninety_days: [u8] = embed "golden/ninety_days.pot"

fn ninety_days_old() -> Pot { decode(ninety_days) else panic("it was refused") }

test "a vine from before the shears opens as it was, and one that's never cut grows as it did" {
  set_time_limit(120s)
  plant = ninety_days_old().diary.now
  expect (plant.vine.nodes.size, plant.vine.leaf_count(), plant.vine.stored) == (541, 126, 9266)
  expect helpers.checksum(plant) == 3_898_731_683
  expect grown(room.study, 1, 90 * day + day / 2) == plant
}

// The release before `u` saved this, half an hour after the last of three cuts. Don't remake
// it either.
const pruned: [u8] = embed "golden/pruned.pot"

test "a vine whose cuts aren't taken back grows as it did" {
  var pot = decode(pruned) else panic("it was refused")
  expect tally(pot.diary.now) == (143, 55, 9371)
  pot.diary.catch_up(24 * day)
  expect helpers.checksum(pot.diary.now) == 616_157_749
}

test "a cut that was made in the release before u can be taken back" {
  var pot = decode(pruned) else panic("it was refused")
  pot.diary.record(:care(:take_back))
  expect tally(pot.diary.now) == (143 + 52, 55 + 19, 9371 + 2678)
}

test "a branch stays on when the week in the file starts between its cut and its return" {
  var pot = decode(pruned) else panic("it was refused")
  pot.diary.record(:care(:take_back))
  pot.diary.catch_up(pot.diary.now.tick + ticks.week - 7)
  for _ in 0..9 {
    pot.diary.record(:tick)
    expect decode(encode(pot)) == pot
  }
}

// The bytes name their fields, so renaming one would change them, unless it keeps its saved name.
test "a save whose week starts just after a cut has the same bytes as ever" {
  var pot = decode(pruned) else panic("it was refused")
  pot.diary.catch_up(pot.diary.now.tick + ticks.week)
  expect pot.diary.start.fresh_cut is not none and crc.crc32(0, encode(pot)) == 1_947_451_607
}

// The cuts that are allowed and leave the fewest leaves.
fn hardest_cuts(plant: Plant) -> List<Size> {
  pieces =
    List.filled_by(plant.vine.nodes.size, piece => piece).filter(piece => plant.vine.can_cut(piece))
  lost = pieces.map(
    piece => plant.vine.branch(piece).count(node => plant.vine.nodes[node].leaf is not none)
  )
  most = lost.max()
  List.filled_by(pieces.size, at => at).filter(at => lost[at] == most).map(at => pieces[at])
}

test "an old vine that's cut back as far as it can be has 50 leaves two weeks later" {
  set_time_limit(120s)

  // The second was the slowest of 400 vines to come back, from just two leaves.
  uncut = if each(true, false) {
    ninety_days_old()
  } else {
    potted(grown(room.study, 133, 90 * day + 25))
  }

  for piece in hardest_cuts(uncut.diary.now) {
    var pot = copy uncut
    pot.diary.record(:care(:cut(piece)))
    expect pot.diary.now.vine.leaf_count() < 50
    expect decode(encode(pot)) == pot
    pot.diary.catch_up(pot.diary.now.tick + 14 * day)
    expect pot.diary.now.vine.leaf_count() >= 50
  }
}

test "a file that's changed or cut short is refused" (at: u16, flip: u8) {
  var contents = encode(tended(0))
  place = at % contents.size
  expect decode(contents[..place]) is none
  contents[place] ^= flip
  expect (decode(contents) is none) == (flip != 0)
}
