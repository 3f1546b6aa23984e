// Saves a large file whole or not at all, by the same steps as `io.save`, while the disk keeps up.
//
// `io.save_with` has the disk start early only if no other core is at work. Otherwise its last sync
// has everything to write, which would be a sixth of the time that sorting takes.
import io
import system { OpenFile, Overwrite }
import tasks

const pause_between_syncs = 1ms

// `fill` writes to a hidden file, which takes the place of `path` if all goes well. That has to be
// a regular file or a free name.
pub fn save<R: Owned, E>(path: Path, fill: fn(io.File) -> R fails E | io.Error) -> R
    fails E | io.Error {
  check_path(path)
  folder = open_folder_of(path)
  draft = begin(folder, path, :writable, none)
  result = fill_and_publish(draft, fill) catch e {
    _ = Disk.unlink(draft.handle)
    fail e
  }

  io.sync_parent(path)
  result
}

// A draft with no name, which is gone once it's dropped or the program ends. A draft's folder has
// to stay open.
pub type Scratch { pub readonly file: io.File, folder: OpenFile }

// It's on the disk that `path` will be on, and needs no access to any other path.
pub fn Scratch.beside(path: Path) -> Scratch {
  folder = open_folder_of(path)
  file = begin(folder, path, :anything, 0o600)
  if Disk.unlink(file.handle) is :failed(reason) { fail file.error(reason) }
  Scratch { file, folder }
}

fn open_folder_of(path: Path) -> OpenFile {
  match take Disk.open_to_change(:path(path)) {
    :ok(handle) => handle
    :failed(reason) => fail io.error(path, reason)
  }
}

fn begin(folder: OpenFile, path: Path, overwrite: Overwrite, mode: Int?) -> io.File {
  name = path.name() else fail io.error(path, :is_folder)
  match take Disk.draft(folder, name.bytes, overwrite, mode) {
    :ok(handle) => io.File.of(handle, path.display())
    :failed(reason) => fail io.error(path, reason)
  }
}

type Abandoned {}

// Begins an ordinary save and abandons it, so that the same paths are refused. The steps above
// would take "reads/" for "reads", and would make a file in /dev.
fn check_path(path: Path) {
  io.save_with(path, _ => fail Abandoned {}) catch Abandoned(_) {}
}

fn fill_and_publish<R: Owned, E>(draft: io.File, fill: fn(io.File) -> R fails E | io.Error) -> R
    fails E | io.Error {
  result = tasks.cancel_when(() => fill(draft), () => keep_syncing(draft))
  draft.sync()
  match Disk.publish(draft.handle, false, false) {
    :done => result
    :failed(reason) => fail draft.error(reason)
    :timed_out | :canceled | :malformed => fail draft.error(:other)
  }
}

fn keep_syncing(draft: io.File) {
  while tasks.sleep(pause_between_syncs) is :woke {
    // If a sync fails, so does every later write and sync, and that's where it's reported.
    tasks.uncanceled(forever, () => draft.sync()) catch _ {}
  }
}
