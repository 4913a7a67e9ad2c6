// Commands take turns at a store in the order that they came.
//
// The lock on the folder keeps them apart, but it goes to whoever happens to ask next. So they wait
// in a line, and only the first asks for it. A place in the line is a shared lock on that byte of
// the folder, which needs no file and no permission to write, and ends if its command is killed.
import io
import system { Disk }

// The most bytes that one call can ask about. Places start again from 0 whenever the line is empty.
const place_count = 1 << 61

// A command that needs the store to itself takes its place in this second row of bytes too. Readers
// only wait for that row, so they don't hold each other up.
const writers_row = place_count

// A command looks often only for its first second within this many places of the front, so that a
// long line or a long wait costs little.
const near_front = 16

// Waits for each command that came earlier, and then locks the folder. If it fails, the folder
// keeps its place until it's dropped.
pub fn wait_and_lock(folder: io.Folder, shared: Bool = false) -> io.Lock {
  claim never uses files except [Disk.lock, Disk.is_locked, io.Folder.lock]

  place = end_of_line(folder)
  set_place(folder, place, :shared)
  if not shared { set_place(folder, writers_row + place, :shared) }

  wait_for_front(folder, if shared { writers_row } else { 0 }, place)
  lock = folder.lock(shared: shared)

  if not shared { set_place(folder, writers_row + place, :unlock) }
  set_place(folder, place, :unlock)
  lock
}

// Returns a place behind all that were taken when it was called. Two commands that come at the same
// moment may get the same one, and then either goes first.
fn end_of_line(folder: io.Folder) -> Int {
  var low = 0, high = 0
  while is_anyone_in(folder, high, place_count) { (low, high) = (high + 1, 2 * high + 1) }
  while low < high {
    middle = low + (high - low) / 2
    if is_anyone_in(folder, middle, place_count) { low = middle + 1 } else { high = middle }
  }

  high
}

fn wait_for_front(folder: io.Folder, row: Int, place: Int) {
  start = Clock.monotonic()
  var near_since = start, has_warned = false
  while is_anyone_in(folder, row, row + place) {
    now = Clock.monotonic()
    is_far = is_anyone_in(folder, row, row + place - near_front)
    if is_far { near_since = now }
    _ = Timer.sleep(if is_far or now - near_since > 1s { 50ms } else { 1ms })

    // The lock itself says as much, to the command at the front.
    if not has_warned and now - start >= 10s {
      Log.line("waiting for the lock on {folder.name}, behind other commands")
      has_warned = true
    }
  }
}

// Whether another command has a place from `first` up to, but not including, `end`.
fn is_anyone_in(folder: io.Folder, first: Int, end: Int) -> Bool {
  if end <= first { return false }
  match Disk.is_locked(folder.handle, first, end - first) {
    :locked => true
    :unlocked => false
    :failed(reason) => fail folder.error("", reason)
  }
}

fn set_place(folder: io.Folder, place: Int, mode: system.Lock) {
  if Disk.lock(folder.handle, place, 1, mode) is :failed(reason) { fail folder.error("", reason) }
}
