import system { FakeDisk }
import ./geometry { Cell }
import ./helpers { grown, potted, tally }
import ./room
import ./ticks { day }

fn tended(days: Int) -> Pot {
  var pot = potted(grown(room.study, 1, 0))
  for today in 1..=days {
    pot.diary.catch_up(today * day)
    pot.diary.record(:care(:pinch(pot.diary.now.tips[0].id)))
    pot.diary.record(:care(:move_stake(1, Cell { column: 46 + today % 4, row: 20 })))
  }

  pot
}

test "a saved vine comes back exactly, with its week" {
  pot = Pot { ..tended(each(0, 2, 20)), utc_offset: -3600 }
  expect decode(encode(pot)) == pot
}

// The first release saved this, nine hours east of UTC. Owners have files like it, so don't remake
// it.
const first_release: [u8] = embed "golden/first_release.pot"

test "a vine from the first release still opens" {
  pot = decode(first_release) else panic("it was refused")
  expect pot.utc_offset == 9 * 3600 and pot.diary.now.tick - pot.diary.now.planted == 3 * day
  expect pot.diary.now.stakes[1].foot == Cell { column: 48, row: 20 }
  expect pot.diary.events.last() is some(:care(:pinch(_)))
}

// The last release without shears saved this at noon, from seed 1 in the built-in room. Don't
// remake it either.
const ninety_days: [u8] = embed "golden/ninety_days.pot"

fn ninety_days_old() -> Pot { decode(ninety_days) else panic("it was refused") }

test "a vine from before the shears opens as it was, and one that's never cut grows as it did" {
  set_time_limit(120s)
  plant = ninety_days_old().diary.now
  expect (plant.vine.nodes.size, plant.vine.leaf_count(), plant.vine.stored) == (541, 126, 9266)
  expect helpers.checksum(plant) == 3_898_731_683
  expect grown(room.study, 1, 90 * day + day / 2) == plant
}

// The last release without `u` saved this, half an hour after the last of three cuts. Don't remake
// it either.
const pruned: [u8] = embed "golden/pruned.pot"

test "a vine whose cuts aren't taken back grows as it did" {
  var pot = decode(pruned) else panic("it was refused")
  expect tally(pot.diary.now) == (143, 55, 9371)
  pot.diary.catch_up(24 * day)
  expect helpers.checksum(pot.diary.now) == 616_157_749
}

test "a cut that the last release made can be taken back" {
  var pot = decode(pruned) else panic("it was refused")
  pot.diary.record(:care(:take_back))
  expect tally(pot.diary.now) == (143 + 52, 55 + 19, 9371 + 2678)
}

test "a branch stays on when the week in the file starts between its cut and its return" {
  var pot = decode(pruned) else panic("it was refused")
  pot.diary.record(:care(:take_back))
  pot.diary.catch_up(pot.diary.now.tick + ticks.week - 7)
  for _ in 0..9 {
    pot.diary.record(:tick)
    expect decode(encode(pot)) == pot
  }
}

// The bytes name their fields, so renaming one would change them, unless it keeps its saved name.
test "a save whose week starts just after a cut has the same bytes as ever" {
  var pot = decode(pruned) else panic("it was refused")
  pot.diary.catch_up(pot.diary.now.tick + ticks.week)
  expect pot.diary.start.fresh_cut is not none and crc.crc32(0, encode(pot)) == 1_947_451_607
}

// The cuts that are allowed and leave the fewest leaves.
fn hardest_cuts(plant: Plant) -> List<Size> {
  pieces =
    List.filled_by(plant.vine.nodes.size, piece => piece).filter(piece => plant.vine.can_cut(piece))
  lost = pieces.map(
    piece => plant.vine.branch(piece).count(node => plant.vine.nodes[node].leaf is not none)
  )
  most = lost.max()
  List.filled_by(pieces.size, at => at).filter(at => lost[at] == most).map(at => pieces[at])
}

test "an old vine that's cut back as far as it can be has 50 leaves two weeks later" {
  set_time_limit(120s)

  // The second was the slowest of 400 vines to come back, from just two leaves.
  uncut = if each(true, false) {
    ninety_days_old()
  } else {
    potted(grown(room.study, 133, 90 * day + 25))
  }

  for piece in hardest_cuts(uncut.diary.now) {
    var pot = copy uncut
    pot.diary.record(:care(:cut(piece)))
    expect pot.diary.now.vine.leaf_count() < 50
    expect decode(encode(pot)) == pot
    pot.diary.catch_up(pot.diary.now.tick + 14 * day)
    expect pot.diary.now.vine.leaf_count() >= 50
  }
}

test "a file that's changed or cut short is refused" (at: u16, flip: u8) {
  var contents = encode(tended(0))
  place = at % contents.size
  expect decode(contents[..place]) is none
  contents[place] ^= flip
  expect (decode(contents) is none) == (flip != 0)
}

with Fs, Disk, FileInfo, FileControl = FakeDisk.new()

fn new_home() -> Ledger {
  io.make_folders("home")
  Ledger()
}

test "whenever the power fails in a save, the vine is the old or the new, even after damage" {
  (before, after) = (tended(0), tended(1))
  var ledger = new_home(), messages = Messages()
  save("home", before, edit ledger, edit messages)
  Disk.power_loss_after = each(0..16)
  is_saved = {
    save("home", after, edit ledger, edit messages)
    true
  } catch _ {
    false
  }

  Disk.restart(each(0..4))

  :sound(found) = load("home", edit ledger) else panic("the file was lost")
  expect found == after or (found == before and not is_saved)

  // The spare may be ahead of the file, but never behind it.
  io.save("home/vine.pot", "rot")
  :rescued(spare) = load("home", edit ledger) else panic("the spare was lost")
  expect spare == found or spare == after
}

test "whenever the power fails in a rescue, the vine is still there" {
  pot = tended(0)
  var ledger = new_home(), messages = Messages()
  save("home", pot, edit ledger, edit messages)
  io.save("home/vine.pot", "rot")
  Disk.power_loss_after = each(0..24)
  {
    _ = load("home", edit ledger)
    save("home", pot, edit ledger, edit messages)
  } catch _ {}

  Disk.restart(each(0..4))

  expect load("home", edit ledger) is :sound(found) | :rescued(found) and found == pot
  expect Fs.files.any((_, contents) => contents == "rot".bytes)
}

test "a file that the disk can't read is rescued, but one that's only forbidden isn't passed over" {
  pot = tended(0)
  var ledger = new_home(), messages = Messages()
  save("home", pot, edit ledger, edit messages)
  Fs.read.answer_next(:failed(:other))
  expect load("home", edit ledger) == :rescued(pot)
  Fs.read.answer_next(:failed(:denied))
  expect load("home", edit ledger) fails io.Error { reason: :denied, .. }
}

// What may be in one of the two files, if the owner, the disk or another run has been at it.
type Filling = missing | own_save | other_save | other_vine | garbage

// `variety` makes other saves, other vines and garbage differ from one file to the next.
fn fill(path: Path, filling: Filling, variety: Int) {
  match filling {
    :missing => io.remove(path)
    :own_save => io.save(path, encode(unpinched(1)))
    :other_save => io.save(path, encode(pinched(variety)))
    :other_vine => io.save(path, encode(unpinched(2 + variety)))
    :garbage => io.save(path, "rot {variety}")
  }
}

fn unpinched(seed: Int) -> Pot { potted(grown("@  :", seed, 0)) }

// The same vine as `unpinched(1)`, with a past of its own.
fn pinched(ticks: Int) -> Pot {
  var pot = unpinched(1)
  pot.diary.catch_up(ticks)
  pot.diary.record(:care(:pinch(0)))
  pot
}

fn all_contents() -> Set<List<u8>> { Set.of(Fs.files.values()) }

test "whatever is in the folder, a run destroys nothing but a save that it opened or wrote" {
  var ledger = new_home(), messages = Messages(), pot = unpinched(1)
  if each(true, false) {
    save("home", pot, edit ledger, edit messages)
  } else {
    fill(file_in("home"), :own_save, 0)
    _ = load("home", edit ledger)
  }

  pot.diary.catch_up(1)
  fill(file_in("home"), each(Filling.all), 0)
  fill(spare_in("home"), each(Filling.all), 1)
  precious = all_contents().difference(Set.of([encode(unpinched(1))]))

  // Another run's opening them changes nothing.
  if each(true, false) {
    var other = Ledger()
    _ = load("home", edit other) catch Damaged(_) { Found.nothing }
  }

  steps = each(0..=32)
  Disk.power_loss_after = steps
  is_saved = {
    save("home", pot, edit ledger, edit messages)
    true
  } catch _ {
    false
  }

  // The last choice of power cut comes too late, so every step of a save is tried.
  expect is_saved or steps < 32
  Disk.restart(each(0..2))
  expect all_contents().has_all(precious)
  if is_saved { expect load("home", edit ledger) == :sound(pot) }
}

test "a file that has the name for a kept save isn't replaced by it" {
  var ledger = new_home(), messages = Messages()
  other = encode(pinched(0))
  io.save("home/earlier-{crc.crc32(0, other).hex(8)}.pot", encode(pinched(1)))
  for path in [file_in("home"), spare_in("home")] { io.save(path, other) }
  precious = all_contents()
  save("home", unpinched(1), edit ledger, edit messages)
  expect all_contents().has_all(precious) and Fs.files.size == 4 and messages.news.size == 1
}

test "wherever a save fails, trying again keeps just what's another's, and has news of it once" {
  var ledger = new_home(), messages = Messages(), pot = unpinched(1)
  fill(spare_in("home"), :other_save, 0)
  failing = each(0..=24)
  Fs.failing_changes = [failing]
  save("home", pot, edit ledger, edit messages) catch _ { expect failing < 24 }

  Fs.failing_changes = []
  pot.diary.catch_up(1)
  save("home", pot, edit ledger, edit messages)
  [kept, "vine.pot", "vine.spare"] = io.list_names("home") else panic("there are other files")
  expect io.read("home/{kept}") == encode(pinched(0))
  expect messages.news.map(entry => entry.message.words()) == ["Another save was kept as {kept}."]
}
