// Removes the hidden files that killed runs have left beside an output file.
//
// A save writes to the first free name of .NAME.HASH.saving~, .NAME.HASH-2.saving~ and so on, and
// holds a lock on it. std's own `remove_temps` would also remove the files for other names. So this
// module copies how std names and locks them, and test/leftovers.py checks that against real runs.
import fnv
import io
import system { At, OpenFile }
import unix

const max_name_bytes = 222
const max_number = 999_999
const locked_byte = 1 << 62

// The names that `file`'s hidden files had at one time, whether or not their runs were still going.
pub type HiddenFiles { file: Path, names: List<List<u8>> }

// It finds none in a folder that can't be listed.
pub fn find(file: Path) -> HiddenFiles? {
  stem = stem_for((try file.name()).bytes)
  listed = io.list_names(file.parent() else ".") catch _ { return none }
  names = listed.map(name => system.raw_name_bytes(name)).filter(name => is_hidden(name, stem))
  HiddenFiles { file, names }
}

// Returns the ".NAME.HASH" that all of this name's hidden files begin with.
fn stem_for(name: [u8]) -> List<u8> {
  // A long name is cut short, by up to three bytes more if that would split a character.
  var end = min(name.size, max_name_bytes)
  while max_name_bytes - 3 < end < name.size and name[end] is 0x80..=0xbf { end -= 1 }
  concat([".", name[..end], ".{fnv.hash_64(name.lower_ascii()).hex(16)}"])
}

fn is_hidden(name: [u8], stem: [u8]) -> Bool {
  rest = name.strip_prefix(stem) else return false
  middle = rest.strip_suffix(".saving~") else return false
  if middle.is_empty() { return true }

  digits = middle.strip_prefix("-") else return false
  not digits.starts_with("0") and digits.parse_digits(10) is some(n) and 2 <= n <= max_number
}

// Skips any file that's in use or can't be removed.
pub fn HiddenFiles.remove_abandoned(self) {
  // Through this handle, the runtime denies any name but the file's own and its hidden ones.
  :ok(folder) = FileInfo.open_parent(@file, :manage) else return
  for name in @names { remove_if_abandoned(folder, name) }
}

fn remove_if_abandoned(folder: OpenFile, name: [u8]) {
  locked = lock_alone(folder.entry(name)) else return

  // Before the lock was taken, the file's run may have finished and another have taken the name.
  :ok(opened) = FileInfo.stat_of(locked) else return
  :ok(named) = FileInfo.stat(folder.entry(name), follow: false) else return
  if named.kind == :file and named.is_same_file(opened) { _ = FileControl.remove_in(folder, name) }
  _ = Disk.close(locked)  // The lock has to last until the name is gone.
}

// Opens the file and takes its lock, unless anyone else has that.
fn lock_alone(at: At) -> OpenFile? {
  if Disk.open(at, :write, :private) is :ok(file) {
    return if Disk.lock(file, locked_byte, 1, :exclusive) is :done { file } else { none }
  }

  // A file that can only be read, such as a colleague's, can only have a shared lock.
  :ok(file) = Disk.open(at, :read, :private) else return none
  is_alone = Disk.lock(file, locked_byte, 1, :shared) is :done
    and Disk.is_locked(file, locked_byte, 1) is :unlocked
  if is_alone { file } else { none }
}
