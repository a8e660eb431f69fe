// One copy's loads and saves, on a disk that can fail at any step. The tests that need the lock run
// main, and are in two_copies.tests.
import system { FakeDisk }
import ./helpers { grown, potted, tended }

with Fs, Disk, FileInfo, FileControl = FakeDisk.new()

fn new_home() -> Home {
  io.make_folders("home")
  Home("home")
}

test "whenever the power fails in a save, the vine is the old or the new, even after damage" {
  (before, after) = (tended(0), tended(1))
  var home = new_home(), messages = Messages()
  home.replace_files(before, edit messages)
  Disk.power_loss_after = each(0..16)
  is_saved = {
    home.replace_files(after, edit messages)
    true
  } catch _ {
    false
  }

  Disk.restart(each(0..4))

  :sound(found) = home.load() else panic("the file was lost")
  expect found == after or (found == before and not is_saved)

  // The spare may be ahead of the file, but never behind it.
  io.save("home/vine.pot", "rot")
  :rescued(spare) = home.load() else panic("the spare was lost")
  expect spare == found or spare == after
}

test "whenever the power fails in a rescue, the vine is still there" {
  pot = tended(0)
  var home = new_home(), messages = Messages()
  home.replace_files(pot, edit messages)
  io.save("home/vine.pot", "rot")
  Disk.power_loss_after = each(0..24)
  {
    _ = home.load()
    home.replace_files(pot, edit messages)
  } catch _ {}

  Disk.restart(each(0..4))

  expect home.load() is :sound(found) | :rescued(found) and found == pot
  expect Fs.files.any((_, contents) => contents == "rot".bytes)
}

test "a file that the disk can't read is rescued, but one that's only forbidden isn't passed over" {
  pot = tended(0)
  var home = new_home(), messages = Messages()
  home.replace_files(pot, edit messages)
  Fs.read.answer_next(:failed(:other))
  expect home.load() == :rescued(pot)
  Fs.read.answer_next(:failed(:denied))
  expect home.load() fails io.Error { reason: :denied, .. }
}

// What may be in one of the two files, if the owner, the disk or another run has been at it.
type Filling = missing | own_save | other_save | other_vine | garbage

// `variety` makes other saves, other vines and garbage differ from one file to the next.
fn fill(path: Path, filling: Filling, variety: Int) {
  match filling {
    :missing => io.remove(path)
    :own_save => io.save(path, encode(unpinched(1)))
    :other_save => io.save(path, encode(pinched(variety)))
    :other_vine => io.save(path, encode(unpinched(2 + variety)))
    :garbage => io.save(path, "rot {variety}")
  }
}

fn unpinched(seed: Int) -> Pot { potted(grown("@  :", seed, 0)) }

// The same vine as `unpinched(1)`, with a past of its own.
fn pinched(ticks: Int) -> Pot {
  var pot = unpinched(1)
  pot.diary.catch_up(ticks)
  pot.diary.record(:care(:pinch(0)))
  pot
}

fn all_contents() -> Set<List<u8>> { Set.of(Fs.files.values()) }

test "whatever is in the folder, a run destroys nothing but a save that it opened or wrote" {
  var home = new_home(), messages = Messages(), pot = unpinched(1)
  if each(true, false) {
    home.replace_files(pot, edit messages)
  } else {
    fill("home/vine.pot", :own_save, 0)
    _ = home.load()
  }

  pot.diary.catch_up(1)
  fill("home/vine.pot", each(Filling.all), 0)
  fill("home/vine.spare", each(Filling.all), 1)
  precious = all_contents().difference(Set.of([encode(unpinched(1))]))

  // Another run's opening them changes nothing.
  if each(true, false) {
    var other = Home("home")
    _ = other.load() catch Damaged(_) { Found.nothing }
  }

  steps = each(0..=32)
  Disk.power_loss_after = steps
  is_saved = {
    home.replace_files(pot, edit messages)
    true
  } catch _ {
    false
  }

  // The last choice of power cut comes too late, so every step of a save is tried.
  expect is_saved or steps < 32
  Disk.restart(each(0..2))
  expect all_contents().has_all(precious)
  if is_saved { expect home.load() == :sound(pot) }
}

test "a file that has the name for a kept save isn't replaced by it" {
  var home = new_home(), messages = Messages()
  other = encode(pinched(0))
  io.save("home/earlier-{crc.crc32(0, other).hex(8)}.pot", encode(pinched(1)))
  for path in [home.file(), home.spare()] { io.save(path, other) }
  precious = all_contents()
  home.replace_files(unpinched(1), edit messages)
  expect all_contents().has_all(precious) and Fs.files.size == 4 and messages.news.size == 1
}

test "wherever a save fails, trying again keeps just what's another's, and has news of it once" {
  var home = new_home(), messages = Messages(), pot = unpinched(1)
  fill("home/vine.spare", :other_save, 0)
  failing = each(0..=24)
  Fs.failing_changes = [failing]
  home.replace_files(pot, edit messages) catch _ { expect failing < 24 }

  Fs.failing_changes = []
  pot.diary.catch_up(1)
  home.replace_files(pot, edit messages)
  [kept, "vine.pot", "vine.spare"] = io.list_names("home") else panic("there are other files")
  expect io.read("home/{kept}") == encode(pinched(0))
  expect messages.news.map(entry => entry.message.words()) == ["Another save was kept as {kept}."]
}
