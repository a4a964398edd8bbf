import system { FakeDisk }

with Fs, Disk, FileInfo, FileControl = FakeDisk.new()

const second = ".ev.txt.83047010933f5b64-2.saving~"
const third = ".ev.txt.83047010933f5b64-3.saving~"

// Returns what's found once two runs have been killed.
fn after_kills() -> HiddenFiles {
  for name in [second, third] { Fs.files[name] = [] }
  find("ev.txt") else panic("the folder can be listed")
}

test "a file that can't be removed doesn't keep the others" {
  hidden = after_kills()
  FileControl.remove_in.answer_next(:failed(:denied))
  hidden.remove_abandoned()
  expect io.list_names(".") == [second]
}

test "a file is kept if the disk can't say whether it's in use" {
  hidden = after_kills()
  Disk.lock.answer_next(:failed(:unsupported))
  hidden.remove_abandoned()
  expect io.list_names(".") == [second]
}

// A run's lock is exclusive while it writes, and shared while it renames the file.
test "a file that can only be read is removed, unless it's in use" {
  lock: system.Lock = each(:exclusive, :shared, :unlock)
  hidden = after_kills()
  in_use = io.open_to_write(".ev.txt.83047010933f5b64-2.saving~")
  expect Disk.lock(in_use.handle, locked_byte, 1, lock) is :done

  Disk.open.answer_next(:failed(:denied))
  hidden.remove_abandoned()
  expect Fs.files.has(second) == (lock != :unlock)
  in_use.close()
}

test "a file is kept if it took the name after another was opened" {
  hidden = after_kills()
  Fs.files["ev.txt"] = []
  Disk.open.answer_next(:ok(io.open_to_write("ev.txt").into_handle()))
  hidden.remove_abandoned()
  expect io.list_names(".") == [second, "ev.txt"]
}
