// Only the copy of the program that has locked the vine's folder may replace its files, or two
// could each save over what was done in the other. A lock stays with its folder if that's moved or
// deleted, so it has to be checked before every save.
import file_details
import io

// The view saves from a task of its own, which can change the lock only through a port.
pub shared port Lock = Holder { is_on, set }

// A folder is known by its device and inode.
data Held { lock: io.Lock, device: Int, inode: Int }

pub type Holder { held: Held? = none }

pub fn Holder.new() -> Holder { Holder {} }

fn Holder.is_on(self, folder: io.Stat) -> Bool {
  @held is some(held) and (held.device, held.inode) == (folder.device, folder.inode)
}

fn Holder.set(edit self, take held: Held?) { @held = held }

// Locks the folder that's at this path now, and makes it if it's missing. Returns false if another
// copy has it.
pub fn hold(folder: Path) -> Bool {
  if io.stat(folder) is some(found) and Lock.is_on(found) { return true }
  Lock.set(none)
  io.make_folders(folder)
  lock = io.lock("{folder}/", 0s) catch io.Error { reason: :busy, .. } { return false }
  details = file_details.metadata_of(lock.file)
  Lock.set(Held { lock, device: details.device, inode: details.inode })
  true
}
