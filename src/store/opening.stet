// Creates and opens a store, taking turns with other sessions.
part of store

// The folder is missing, or `create` never finished in it.
pub data NoStore {}

// Another program had the store for all of the time that this one would wait.
pub data InUse {}

pub const default_wait = 30s

pub fn create(folder: Path, budget: Budget) {
  io.make_folders(folder)
  _lock = take_turn(folder, default_wait)

  // Saving would refuse too, but might first put its temporary file beside a store that's full.
  if io.exists(file_in(folder)) { fail io.error(file_in(folder), :exists) }
  record_file.create(file_in(folder), budget)
}

// If another program has the store, this waits at most `wait` for it.
pub fn open(folder: Path, wait: Duration = default_wait) -> Store {
  deadline = Clock.monotonic() + wait
  lock = take_turn(folder, wait) catch io.Error { reason: :missing, .. } { fail NoStore {} }
  if not io.exists(file_in(folder)) { fail NoStore {} }

  locked = open_locked(file_in(folder), max(deadline - Clock.monotonic(), 0s))
  var loader = Loader.new()
  file = record_file.open(locked, file_in(folder), (place, encoded) => loader.add(place, encoded))
  began = loader.began
  loaded = loader.into_history(file.layout.cell_bytes)
  Store { _lock: lock, file, history: loaded, began }
}

fn file_in(folder: Path) -> Path { "{folder}/history" }

// Keeps other programs out of the folder until the result is dropped, however long that is.
fn take_turn(folder: Path, wait: Duration) -> io.Lock {
  claim (fails InUse) == (io.lock failed io.Error { reason: :busy, .. })

  io.lock("{folder}/", wait) catch io.Error { reason: :busy, .. } { fail InUse {} }
}

// Another folder may have a link to the same file, so the file has a lock of its own.
fn open_locked(path: Path, wait: Duration) -> io.File {
  claim (fails InUse) == (io.File.lock failed io.Error { reason: :busy, .. })
  claim before io.File.lock(_, limit, is_shared) { limit == wait and not is_shared }
  claim if succeeds { io.File.lock returned _ }

  file = io.open_to_write(path, create: false)
  file.lock(wait) catch io.Error { reason: :busy, .. } { fail InUse {} }
  file
}
