import ./place { Place }
import ./versions { Entry }

table Key | text: Str {
  a       | "a"
  b       | "b"
  c       | "c"
}

type Bytes = Int where 1 <= it <= 40
type Change = put(Key, Bytes) | delete(Key)

const moment_bytes = 3
const deletion_bytes = 2

// The plain version of a history. It keeps a whole copy of the data for each retained moment.
data Copy { number: Int, values: Map<Text, Place> }
data Model { copies: List<Copy> = [], records_made: u32 = 0 }

// What it takes to store just these moments: a record for each, and for each difference from the
// one before it.
fn bytes_to_store(copies: [Copy]) -> Int {
  var bytes = 0, previous = Map<Text, Place>()
  for each_copy in copies {
    bytes += moment_bytes
    for key, place in each_copy.values {
      if previous.get(key) != place { bytes += place.bytes }
    }

    bytes += deletion_bytes * previous.count((key, _) => not each_copy.values.has(key))
    previous = copy each_copy.values
  }

  bytes
}

fn Model.bytes_only_for(self, number: Int) -> Int {
  bytes_to_store(@copies) - bytes_to_store(@copies.filter(other => other.number != number))
}

fn Model.new_place(edit self, bytes: Size) -> Place {
  @records_made += 1
  Place { first_cell: @records_made, checksum: 0, bytes }
}

// Writes one moment to both.
fn write(edit history: History, edit model: Model, changes: [Change], time: Moment) {
  before = model.copies.last()?.values else Map<Text, Place>()
  var values = copy before, entries = Map<Text, Entry>()
  for change in changes {
    match change {
      :put(key, bytes) => values[key.text] = model.new_place(bytes)
      :delete(key) => _ = values.swap_remove(key.text)
    }
  }

  for key in Key.all {
    if values.get(key.text) == before.get(key.text) { continue }
    entries[key.text] = match values.get(key.text) {
      some(place) => Entry { place }
      none => Entry { place: model.new_place(deletion_bytes), is_deletion: true }
    }
  }

  number = history.timeline.latest() + 1
  history.add(number, time, model.new_place(moment_bytes), entries)
  model.copies.push(Copy { number, values })
}

fn expect_alike(history: History, model: Model) {
  expect history.timeline.moments.map(retained => Int(retained.number))
    == model.copies.map(each_copy => each_copy.number)
  for index, each_copy in model.copies {
    number = each_copy.number
    for key in Key.all {
      expect history.read(key.text, number) == each_copy.values.get(key.text)
    }

    expect history.read_all(number).map(pair => "{pair.0}") == each_copy.values.keys().sorted()
    if index < model.copies.size - 1 {
      expect history.timeline.moments[index].own_bytes == model.bytes_only_for(number)
    }
  }
}

type Writes = List<List<Change>> where it.size <= 16

test "discarding in any order frees just what was promised, and changes no other moment" (
  writes: Writes,
  choices: List<u8>,
) {
  var history = History.new(), model = Model {}
  for changes in writes { write(edit history, edit model, changes, Moment.epoch()) }
  expect_alike(history, model)

  for choice in choices {
    if model.copies.size < 2 { break }
    index = Int(choice) % (model.copies.size - 1)
    number = model.copies[index].number
    discarded = history.discard(index)
    expect discarded.number == number and discarded.bytes() == model.bytes_only_for(number)

    _ = model.copies.remove(index)
    expect_alike(history, model)
    expect history.read("a", number) fails :discarded(_, _)
  }
}

test "a key that no retained moment has is forgotten" {
  var history = History.new(), model = Model {}
  write(edit history, edit model, [:put(:a, 10)], Moment.epoch())
  write(edit history, edit model, [:delete(:a)], Moment.epoch())
  expect history.discard(0).bytes() == moment_bytes + 10 + deletion_bytes
  expect history.keys.is_empty() and history.changed[2].is_empty()
}
