import io
import system { FakeDisk }

with Fs, Disk, FileInfo, FileControl = FakeDisk.new()

fn new_store(budget: Budget) -> Store {
  create("store", budget)
  open("store")
}

fn reopened(take store: Store) -> Store {
  _ = take store
  open("store")
}

fn Store.put(edit self, key: Str, value: Text?, seconds: Int = 0) -> Outcome {
  var changes = Changes()
  changes[key] = value
  @write(changes, Moment.from_seconds(seconds))
}

fn Store.numbers(self) -> List<Int> { @history.timeline.moments.map(kept => Int(kept.number)) }

fn Store.values_at(self, moment: Int) -> Map<Text, Text> {
  var values = Map<Text, Text>()
  @scan(moment, (key, value) => values[key] = value)
  values
}

table Key | text: Str {
  a       | "a"
  b       | "b"
  empty   | ""
  long    | "a key that is so long that its label doesn't fit in the first cell of its record"
}

type Step = write(List<(Key, u8?)>, seconds: u16) | reopen

// Whole copies of every moment that was ever written, and which of them should remain.
data Model { copies: List<Map<Text, Text>> = [], retained: List<Int> = [] }

fn Model.take_in(edit self, outcome: Outcome) {
  for gone in outcome.discarded { @retained.retain(number => number != gone.number) }
}

fn write_both(edit store: Store, edit model: Model, sizes: [(Key, u8?)], seconds: Int) {
  before = model.copies.last() else Map<Text, Text>()
  var changes = Changes(), values = copy before
  for (key, size) in sizes {
    value = size.map(bytes => "{seconds}".pad_end(bytes))
    changes[key.text] = value
    if value is some(text) { values[key.text] = text } else { _ = values.swap_remove(key.text) }
  }

  file_before = io.read("store/history")
  outcome = store.write(changes, Moment.from_seconds(seconds)) catch Full(full) {
    expect full.needed > full.possible and io.read("store/history") == file_before
    return
  }

  model.take_in(outcome)
  if values == before {
    expect outcome == Outcome { moment: none }
  } else {
    model.copies.push(values)
    model.retained.push(model.copies.size)
    expect outcome.moment == model.copies.size
  }
}

test "every retained moment reads as it was written, within the budget" (steps: List<Step>) {
  var store = new_store(1500), model = Model {}
  for step in steps {
    match step {
      :write(sizes, seconds) => write_both(edit store, edit model, sizes, seconds)
      :reopen => {
        moments = copy store.history.timeline.moments
        free = store.file.free_bytes()
        store = reopened(store)
        expect store.history.timeline.moments == moments and store.file.free_bytes() == free
      }
    }

    expect Fs.files.values().sum(file => file.size) <= 1500
    expect store.numbers() == model.retained
    for index, values in model.copies {
      if model.retained.has(index + 1) {
        expect store.values_at(index + 1) == values
      } else {
        expect store.get("a", index + 1) fails timeline.Unreadable.discarded(_, _)
      }
    }
  }
}

test "the largest value that fits is accepted, and one byte more costs no history" {
  var store = new_store(1024)
  for value in ["1", "2", "3"] { _ = store.put("a", value) }

  // Of 13 cells, the latest moment needs 2, the reserve 2 and the new moment's own record 1.
  largest = "x".repeat(8 * 60 - 17)
  expect store.put("b", "{largest}x") fails Full { needed: 10 * 64, possible: 9 * 64 }
  expect store.numbers() == [1, 2, 3]
  expect store.put("b", largest).discarded.map(gone => gone.bytes()) == [128, 128]
  expect store.numbers() == [3, 4] and store.get("b", 4) == largest
}

test "a store that's full of current data can still be emptied" {
  var store = new_store(each(1024, 1100, 2048)), count = 0
  loop {
    _ = store.put("{Key.long.text} {count}", "value") catch Full(_) { break }
    count += 1
  }

  expect count >= 4
  for index in 0..count { _ = store.put("{Key.long.text} {index}", none) }
  expect store.values_at(store.latest()).is_empty()
  expect store.put("again", "x".repeat(400)).moment == 2 * count + 1
}

test "moments stay in order when the clock goes back" {
  var store = new_store(1024)
  _ = store.put("a", "1", seconds: 100)
  _ = store.put("a", "2", seconds: 50)
  expect store.history.timeline.moments[1].time == Moment.from_seconds(100) + 1us
}

test "the time of the first write outlasts its moment" {
  var store = new_store(1024)
  for seconds in 100..120 { _ = store.put("a", "{seconds}", seconds) }
  expect store.numbers()[0] > 1 and reopened(store).began == Moment.from_seconds(100)
}

test "a damaged value is refused, spoils no other, and can be written again" {
  var store = new_store(1024)
  _ = store.put("a", "precious")
  _ = store.put("b", "fine")
  Fs.files["store/history"] = Fs.files["store/history"].replace("precious", "previous")
  store = reopened(store)
  expect store.get("a", 2) fails DamagedValue { key: "a" }
  expect store.get("b", 2) == "fine"
  expect store.put("a", "precious").moment == 3 and store.get("a", 3) == "precious"
}
