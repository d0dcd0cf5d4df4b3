import io
import system { FakeDisk }

with Fs, Disk, FileInfo, FileControl = FakeDisk.new()

fn new_store(budget: Budget) -> Store {
  create("store", budget)
  open("store")
}

fn reopened(take store: Store) -> Store {
  _ = take store
  open("store")
}

fn Store.put(edit self, key: Str, value: Text?, seconds: Int = 0) -> Outcome {
  var changes = Changes()
  changes[key] = value
  @write(changes, Moment.from_seconds(seconds))
}

fn Store.numbers(self) -> List<Int> { @history.timeline.moments.map(kept => Int(kept.number)) }

fn Store.values_at(self, moment: Int) -> Map<Text, Text> {
  var values = Map<Text, Text>()
  @scan(moment, (key, value) => values[key] = value)
  values
}

table Key | text: Str {
  a       | "a"
  b       | "b"
  empty   | ""
  long    | "a key that is so long that its label doesn't fit in the first cell of its record"
}

type Step =
  | write(List<(Key, u8?)>, seconds: u16)
  | hold(name: Key, choice: u8, is_pin: Bool)
  | release(name: Key)
  | reopen

// Whole copies of every moment that was ever written, and which of them should remain.
data Model {
  copies: List<Map<Text, Text>> = [],
  retained: List<Int> = [],
  pins: Map<Text, Int> = Map(),
  snapshots: Map<Text, Int> = Map(),
}

fn Model.forget(edit self, discarded: [Discarded]) {
  for gone in discarded {
    expect not (@pins.values() + @snapshots.values()).has(gone.number)
    @retained.retain(number => number != gone.number)
  }
}

fn hold_both(edit store: Store, edit model: Model, name: Str, choice: Int, is_pin: Bool) {
  if model.retained.is_empty() or model.pins.has(name) or model.snapshots.has(name) { return }

  moment = model.retained[choice % model.retained.size]
  if is_pin {
    discarded = store.pin(name, moment, Moment.epoch()) catch Full(_) { return }
    model.pins[name] = moment
    model.forget(discarded)
  } else {
    store.open_snapshot(name, moment)
    model.snapshots[name] = moment
  }
}

fn write_both(edit store: Store, edit model: Model, sizes: [(Key, u8?)], seconds: Int) {
  before = model.copies.last() else Map<Text, Text>()
  var changes = Changes(), values = copy before
  for (key, size) in sizes {
    value = size.map(bytes => "{seconds}".pad_end(bytes))
    changes[key.text] = value
    if value is some(text) { values[key.text] = text } else { _ = values.swap_remove(key.text) }
  }

  file_before = io.read("store/history")
  outcome = store.write(changes, Moment.from_seconds(seconds)) catch Full(full) {
    expect full.needed > full.possible and io.read("store/history") == file_before
    return
  }

  model.forget(outcome.discarded)
  if values == before {
    expect outcome == Outcome { moment: none }
  } else {
    model.copies.push(values)
    model.retained.push(model.copies.size)
    expect outcome.moment == model.copies.size
  }
}

test "every retained moment reads as it was written, within the budget" (steps: List<Step>) {
  var store = new_store(1500), model = Model {}
  for step in steps {
    match step {
      :write(sizes, seconds) => write_both(edit store, edit model, sizes, seconds)
      :hold(name, choice, is_pin) => hold_both(edit store, edit model, name.text, choice, is_pin)
      :release(name) => {
        if model.pins.swap_remove(name.text) is not none { store.unpin(name.text) }
        if model.snapshots.swap_remove(name.text) is not none { store.close_snapshot(name.text) }
      }
      :reopen => {
        model.snapshots.clear()
        moments = copy store.history.timeline.moments
        free = store.file.free_bytes()
        store = reopened(store)
        expect store.history.timeline.moments == moments and store.file.free_bytes() == free
      }
    }

    expect Fs.files.values().sum(file => file.size) <= 1500
    expect store.numbers() == model.retained
    expect store.history.timeline.holds.size == model.pins.size + model.snapshots.size
    for index, values in model.copies {
      if model.retained.has(index + 1) {
        expect store.values_at(index + 1) == values
      } else {
        expect store.get("a", index + 1) fails timeline.Unreadable.discarded(_, _)
      }
    }
  }
}

test "the largest value that fits is accepted, and one byte more costs no history" {
  var store = new_store(1024)
  for value in ["1", "2", "3"] { _ = store.put("a", value) }

  // Of 13 cells, the latest moment needs 2, the reserve 2 and the new moment's own record 1.
  largest = "x".repeat(8 * 60 - 17)
  expect store.put("b", "{largest}x") fails Full { needed: 10 * 64, possible: 9 * 64 }
  expect store.numbers() == [1, 2, 3]
  expect store.put("b", largest).discarded.map(gone => gone.bytes()) == [128, 128]
  expect store.numbers() == [3, 4] and store.get("b", 4) == largest
}

test "a store that's full of current data can still be emptied" {
  var store = new_store(each(1024, 1100, 2048)), count = 0
  loop {
    _ = store.put("{Key.long.text} {count}", "value") catch Full(_) { break }
    count += 1
  }

  expect count >= 4
  for index in 0..count { _ = store.put("{Key.long.text} {index}", none) }
  expect store.values_at(store.latest()).is_empty()
  expect store.put("again", "x".repeat(400)).moment == 2 * count + 1
}

test "a large budget is counted in its larger cells, and keeps two of them for deletions" {
  (budget, cell_bytes) = each(((1 << 30) + 1, 128), (1 << 40, 65536))
  var store = new_store(budget)
  for value in ["1", "2"] { _ = store.put("a", value) }
  free = store.file.layout.capacity() - (4 + 2) * cell_bytes
  expect store.usage().used == 4 * cell_bytes and store.usage().free == free

  now = Moment.from_seconds(1)
  possible = free + 2 * cell_bytes
  expect store.plan(free, now).is_empty()
  expect store.plan(free + 1, now).map(gone => gone.bytes()) == [2 * cell_bytes]
  expect store.plan(possible + 1, now) fails Full { needed: possible + 1, possible }
}

test "moments stay in order when the clock goes back" {
  var store = new_store(1024)
  _ = store.put("a", "1", seconds: 100)
  _ = store.put("a", "2", seconds: 50)
  expect store.history.timeline.moments[1].time == Moment.from_seconds(100) + 1us
}

test "the time of the first write outlasts its moment" {
  var store = new_store(1024)
  for seconds in 100..120 { _ = store.put("a", "{seconds}", seconds) }
  expect store.numbers()[0] > 1 and reopened(store).began == Moment.from_seconds(100)
}

test "a damaged value is refused, spoils no other, and can be written again" {
  var store = new_store(1024)
  _ = store.put("a", "precious")
  _ = store.put("b", "fine")
  Fs.files["store/history"] = Fs.files["store/history"].replace("precious", "previous")
  store = reopened(store)
  expect store.get("a", 2) fails DamagedValue { key: "a" }
  expect store.get("b", 2) == "fine"
  expect store.put("a", "precious").moment == 3 and store.get("a", 3) == "precious"
}

test "a write that would cost a held moment is refused until the hold ends" {
  var store = new_store(1024)
  is_pin = each(true, false)
  _ = store.put("a", "1".repeat(150))
  if is_pin { _ = store.pin("keep", 1, Moment.epoch()) } else { store.open_snapshot("keep", 1) }
  _ = store.put("a", "2".repeat(150))
  expect store.put("a", "3".repeat(150)) fails Full { .. }

  if is_pin { store.unpin("keep") } else { store.close_snapshot("keep") }
  expect store.put("a", "3".repeat(150)).discarded.map(gone => gone.number) == [1]
}

test "a moment is never given up to make room for its own pin" {
  var store = new_store(1024)
  _ = store.put("a", "1".repeat(450))  // With the next write, this leaves only the reserve.
  _ = store.put("a", "2")
  expect store.pin("first", 1, Moment.epoch()) fails Full { needed: 64, possible: 0 }
  expect store.numbers() == [1, 2] and store.history.timeline.holds.is_empty()
}

test "a name means one thing, though a pin may be repeated" {
  var store = new_store(1024)
  for value in ["1", "2"] { _ = store.put("a", value) }
  for _ in 0..2 { _ = store.pin("kept", 1, Moment.epoch()) }
  store.open_snapshot("view", 1)
  expect store.pin("kept", 2, Moment.epoch()) fails NameProblem.taken("kept")
  expect store.pin("view", 1, Moment.epoch()) fails NameProblem.taken("view")
  expect store.open_snapshot("kept", 1) fails NameProblem.taken("kept")
  expect store.unpin("view") fails :no_such_pin("view")
  expect store.close_snapshot("kept") fails :no_such_snapshot("kept")
  expect reopened(store).history.timeline.holds.keys() == ["kept"]
}

test "creating a store where there is one writes nothing" {
  create("store", 1024)
  Fs.free_bytes = 0
  expect create("store", 2048) fails io.Error { reason: :exists, .. }
}
