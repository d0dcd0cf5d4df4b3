import io
import system { FakeDisk }

with Fs, Disk, FileInfo, FileControl = FakeDisk.new()

fn new_store(budget: Budget) -> Store {
  create("store", budget)
  open("store")
}

fn reopened(take store: Store) -> Store {
  _ = take store
  open("store")
}

fn Store.put(edit self, key: Str, value: Text?, seconds: Int = 0) -> Outcome {
  var changes = Changes()
  changes[key] = value
  @write(changes, Moment.from_seconds(seconds))
}

fn Store.numbers(self) -> List<Int> { @history.timeline.moments.map(kept => Int(kept.number)) }

fn Store.values_at(self, moment: Int) -> Map<Text, Text> {
  var values = Map<Text, Text>()
  @scan(moment, (key, value) => values[key] = value)
  values
}

table Key | text: Str {
  a       | "a"
  b       | "b"
  empty   | ""
  long    | "a key that is so long that its label doesn't fit in the first cell of its record"
}

type Step =
  | write(List<(Key, u8?)>, seconds: u16)
  | hold(name: Key, choice: u8, is_pin: Bool)
  | release(name: Key)
  | diff(choices: (u8, u8), prefix: Key)
  | revert(choices: (u8, u8), prefix: Key, seconds: u16)
  | reopen

// A value, and the moment that wrote it.
data Value { text: Text, since: Number }

// Whole copies of every moment that was ever written, and which of them should remain.
data Model {
  copies: List<Map<Text, Value>> = [],
  retained: List<Int> = [],
  pins: Map<Text, Int> = Map(),
  snapshots: Map<Text, Int> = Map(),
}

// The model's budget has 21 cells, each of which holds 60 bytes of a record.
const model_budget = 1500
const cell = 64
const capacity = 21 * cell

fn space_for(record: Record) -> Int { record.encoded_size().ceil_div(60) * cell }

// A cell for the later moment, one for each deletion, and the new values.
fn bytes_between(before: Map<Text, Value>, after: Map<Text, Value>) -> Int {
  var bytes = cell + cell * before.count((key, _) => not after.has(key))
  for key, value in after {
    if before.get(key) != value {
      bytes += space_for(Label.value(value.since, key).record(value.text))
    }
  }

  bytes
}

// What it takes to store the pins and just these moments.
fn Model.bytes_to_store(self, moments: [Int]) -> Int {
  var bytes = 0, previous = Map<Text, Value>()
  for name, moment in @pins { bytes += space_for(Label.pin(name, moment).record()) }
  for moment in moments {
    bytes += bytes_between(previous, @copies[moment - 1])
    previous = copy @copies[moment - 1]
  }

  bytes
}

fn Model.is_protected(self, moment: Int) -> Bool {
  moment == @copies.size or (@pins.values() + @snapshots.values()).has(moment)
}

// Returns the refusal that's due, if these bytes can't fit beside the protected moments.
fn Model.refusal(self, needed: Int, reserve: Int) -> Full? {
  possible = capacity - reserve - @bytes_to_store(@retained.filter(moment => @is_protected(moment)))
  if needed > possible { Full { needed, possible: max(possible, 0) } } else { none }
}

// Each moment has to go for want of room, and free what only it needed.
fn Model.forget(edit self, discarded: [Discarded], wanted_free: Int) {
  for gone in discarded {
    used = @bytes_to_store(@retained)
    expect not @is_protected(gone.number) and capacity - used < wanted_free
    @retained.retain(number => number != gone.number)
    expect gone.bytes() == used - @bytes_to_store(@retained)
  }

  expect capacity - @bytes_to_store(@retained) >= wanted_free
  for gone in discarded {
    expect capacity - @bytes_to_store((@retained + [gone.number]).sorted()) < wanted_free
  }
}

fn Model.choose(self, choice: Int) -> Int { @retained[choice % @retained.size] }

fn hold_both(edit store: Store, edit model: Model, name: Str, choice: Int, is_pin: Bool) {
  if model.retained.is_empty() or model.pins.has(name) or model.snapshots.has(name) { return }

  moment = model.choose(choice)
  model.snapshots[name] = moment
  if not is_pin { return store.open_snapshot(name, moment) }

  needed = space_for(Label.pin(name, moment).record())
  if model.refusal(needed, reserve: 2 * cell) is some(Full { possible, .. }) {
    file_before = io.read("store/history")
    expect store.pin(name, moment, Moment.epoch()) fails Full { needed, possible }
    expect io.read("store/history") == file_before
  } else {
    model.forget(store.pin(name, moment, Moment.epoch()), wanted_free: needed + 2 * cell)
    model.pins[name] = moment
  }

  _ = model.snapshots.swap_remove(name)
}

fn write_both(edit store: Store, edit model: Model, sizes: [(Key, u8?)], seconds: Int) {
  var changes = Changes()
  for (key, size) in sizes {
    changes[key.text] = size.map(bytes => "{seconds}".pad_end(bytes))
  }

  _ = commit_both(edit store, edit model, changes, Moment.from_seconds(seconds))
}

type Answer = written(Outcome) | refused(Full)

fn commit_both(edit store: Store, edit model: Model, changes: Changes, now: Moment) -> Answer {
  before = model.copies.last() else Map<Text, Value>()
  var values = copy before, reserve = 0
  for key, value in changes {
    if value is none { _ = values.swap_remove(key) }
    if value is some(text) and before.get(key)?.text != text {
      values[key] = Value { text, since: model.copies.size + 1 }
      reserve = 2 * cell
    }
  }

  if values == before {
    expect store.write(changes, now) == Outcome { moment: none }
    return :written(Outcome { moment: none })
  }

  needed = bytes_between(before, values)
  if model.refusal(needed, reserve) is some(Full { possible, .. }) {
    files_before = copy Fs.files
    if reserve > 0 {
      expect store.plan(needed, now) fails Full { needed, possible }
    }

    expect store.write(changes, now) fails Full { needed, possible }
    expect Fs.files == files_before
    return :refused(Full { needed, possible })
  }

  // A plan is for a write that has a put.
  planned: List<Planned>? = if reserve > 0 { store.plan(needed, now) } else { none }
  outcome = store.write(changes, now)
  if planned is some(steps) {
    expect outcome.discarded.map(gone => Planned { number: gone.number, bytes: gone.bytes() })
      == steps
  }

  model.forget(outcome.discarded, wanted_free: needed + reserve)
  model.copies.push(values)
  model.retained.push(model.copies.size)
  expect outcome.moment == model.copies.size
  :written(outcome)
}

fn Model.text_at(self, key: Str, moment: Int) -> Text? { @copies[moment - 1].get(key)?.text }

fn expect_revisions_alike(store: Store, model: Model, key: Str) {
  var expected = List<Revision>(), found = List<Revision>()
  for index, moment in model.retained {
    before = model.retained.get(index - 1)
    value = model.text_at(key, moment)
    if value != (if before is some(earlier) { model.text_at(key, earlier) } else { none }) {
      time = store.history.timeline.moments[index].time
      expected.push(Revision { earliest: (before else 0) + 1, moment, time, value })
    }
  }

  store.revisions(key, revision => found.push(revision))
  expect found == expected
}

fn Model.differences(self, from: Int, to: Int, prefix: Str) -> List<(Text, Text?, Text?)> {
  var found = List<(Text, Text?, Text?)>()
  for key in Key.all.map(known => known.text).sorted() {
    (at_from, at_to) = (@text_at(key, from), @text_at(key, to))
    if key.starts_with(prefix) and at_from != at_to { found.push((key, at_from, at_to)) }
  }

  found
}

fn diff_both(store: Store, model: Model, choices: (u8, u8), prefix: Str) {
  if model.retained.is_empty() { return }

  (from, to) = (model.choose(choices.0), model.choose(choices.1))
  var found = List<(Text, Text?, Text?)>()
  store.diff(from, to, prefix, seen => found.push((seen.key, seen.at_from, seen.at_to)))
  expect found == model.differences(from, to, prefix)
}

// Returns the batch that a revert amounts to, and the keys that it keeps.
fn Model.undoing(self, from: Int, to: Int, prefix: Str) -> (Changes, List<Text>) {
  var changes = Changes(), kept = List<Text>()
  for (key, at_from, at_to) in @differences(from, to, prefix) {
    present = @text_at(key, @copies.size)
    if present == at_to { changes[key] = at_from }
    if present != at_to and present != at_from { kept.push(key) }
  }

  (changes, kept)
}

// A store that has been reopened may list a discarded moment's records in another order.
fn by_cell(take outcome: Outcome) -> Outcome {
  for edit gone in outcome.discarded { gone.records.sort_by(record => record.first_cell) }
  outcome
}

// A revert has to do just what its batch does to a twin of the store, with FROM and TO held open.
fn revert_both(edit store: Store, edit model: Model, choices: (u8, u8), prefix: Str, seconds: Int) {
  if model.retained.is_empty() { return }

  (from, to) = (model.choose(choices.0), model.choose(choices.1))
  (changes, kept) = model.undoing(from, to, prefix)
  now = Moment.from_seconds(seconds)
  file_before = io.read("store/history")
  io.make_folders("twin")
  io.save("twin/history", file_before)
  var twin = open("twin")
  (model.snapshots["from"], model.snapshots["to"]) = (from, to)
  for name, moment in model.snapshots { twin.open_snapshot(name, moment) }

  match commit_both(edit twin, edit model, changes, now) {
    :written(outcome) => {
      reverted = store.revert(from, to, prefix, now)
      expect reverted.kept == kept and by_cell(reverted.outcome) == by_cell(outcome)
      expect store.history.timeline.moments.map(retained => retained.time)
        == twin.history.timeline.moments.map(retained => retained.time)
    }
    :refused(Full { needed, possible }) => {
      expect store.revert(from, to, prefix, now) fails Full { needed, possible }
      expect io.read("store/history") == file_before
    }
  }

  for name in ["from", "to"] { _ = model.snapshots.swap_remove(name) }
  _ = take twin
  io.remove_tree("twin")
}

test "every retained moment reads as it was written, within the budget" (steps: List<Step>) {
  var store = new_store(model_budget), model = Model {}
  for step in steps {
    match step {
      :write(sizes, seconds) => write_both(edit store, edit model, sizes, seconds)
      :hold(name, choice, is_pin) => hold_both(edit store, edit model, name.text, choice, is_pin)
      :release(name) => {
        if model.pins.swap_remove(name.text) is not none { store.unpin(name.text) }
        if model.snapshots.swap_remove(name.text) is not none { store.close_snapshot(name.text) }
      }
      :diff(choices, prefix) => diff_both(store, model, choices, prefix.text)
      :revert(choices, prefix, seconds) =>
        revert_both(edit store, edit model, choices, prefix.text, seconds)
      :reopen => {
        model.snapshots.clear()
        moments = copy store.history.timeline.moments
        free = store.file.free_bytes()
        store = reopened(store)
        expect store.history.timeline.moments == moments and store.file.free_bytes() == free
      }
    }

    expect Fs.files.values().sum(file => file.size) <= model_budget
    expect store.usage().used == model.bytes_to_store(model.retained)
    expect store.numbers() == model.retained
    expect store.history.timeline.holds.size == model.pins.size + model.snapshots.size
    for key in Key.all { expect_revisions_alike(store, model, key.text) }
    for index, values in model.copies {
      if model.retained.has(index + 1) {
        expect store.values_at(index + 1)
          == Map.of_pairs(values.map((key, value) => (key, value.text)))
      } else {
        expect store.get("a", index + 1) fails timeline.Unreadable.discarded(_, _)
      }
    }
  }
}

test "the largest value that fits is accepted, and one byte more costs no history" {
  var store = new_store(1024)
  for value in ["1", "2", "3"] { _ = store.put("a", value) }

  // Of 13 cells, the latest moment needs 2, the reserve 2 and the new moment's own record 1.
  largest = "x".repeat(8 * 60 - 17)
  expect store.put("b", "{largest}x") fails Full { needed: 10 * 64, possible: 9 * 64 }
  expect store.numbers() == [1, 2, 3]
  expect store.put("b", largest).discarded.map(gone => gone.bytes()) == [128, 128]
  expect store.numbers() == [3, 4] and store.get("b", 4) == largest
}

test "a store that's full of current data can still be emptied" {
  var store = new_store(each(1024, 1100, 2048)), count = 0
  loop {
    _ = store.put("{Key.long.text} {count}", "value") catch Full(_) { break }
    count += 1
  }

  expect count >= 4
  for index in 0..count { _ = store.put("{Key.long.text} {index}", none) }
  expect store.values_at(store.latest()).is_empty()
  expect store.put("again", "x".repeat(400)).moment == 2 * count + 1
}

// Of its 13 cells, only the two that are kept for deletions are free, and it has just one moment.
fn full_store() -> Store {
  var store = new_store(1024)
  _ = store.write(Map.of_pairs([("a", some("1")), ("b", some("x".repeat(500)))]), Moment.epoch())
  expect store.usage().used == 11 * 64
  store
}

test "a batch that has a put can't spend the cells that are kept for deletions" {
  var store = new_store(1024)
  _ = store.put("a", "x".repeat(450))  // This leaves two cells besides the reserve.

  var changes = Changes()
  for key in each(["a", "b"], ["b", "a"]) {
    changes[key] = if key == "a" { none } else { "1" }
  }

  expect store.write(changes, Moment.epoch()) fails Full { needed: 3 * 64, possible: 2 * 64 }
}

test "a put that changes nothing doesn't keep its batch's deletion from the reserve" {
  var store = full_store()
  changes: Changes = Map.of_pairs([("a", some("1")), ("b", none)])
  expect store.write(changes, Moment.epoch()) == Outcome { moment: 2 }
}

test "a plan and the next write both pay back what a deletion has borrowed" {
  var store = full_store()
  _ = store.put("a", none)
  expect store.usage() == Usage { budget: 1024, used: 13 * 64, free: 0, reserved: 3 * 64 }

  // Giving up the first moment frees three cells, and two of those are owed.
  expect store.plan(64, Moment.epoch()).map(gone => gone.bytes) == [3 * 64]
  expect store.plan(2 * 64, Moment.epoch()) fails Full { needed: 2 * 64, possible: 64 }
  expect store.put("c", "1") fails Full { needed: 2 * 64, possible: 64 }
}

test "a large budget is counted in its larger cells, and keeps two of them for deletions" {
  (budget, cell_bytes) = each(((1 << 30) + 1, 128), (1 << 40, 65536))
  var store = new_store(budget)
  for value in ["1", "2"] { _ = store.put("a", value) }
  free = store.file.layout.capacity() - (4 + 2) * cell_bytes
  expect store.usage().used == 4 * cell_bytes and store.usage().free == free

  now = Moment.from_seconds(1)
  possible = free + 2 * cell_bytes
  expect store.plan(free, now).is_empty()
  expect store.plan(free + 1, now).map(gone => gone.bytes) == [2 * cell_bytes]
  expect store.plan(possible + 1, now) fails Full { needed: possible + 1, possible }
}

test "moments stay in order when the clock goes back" {
  var store = new_store(1024)
  _ = store.put("a", "1", seconds: 100)
  _ = store.put("a", "2", seconds: 50)
  expect store.history.timeline.moments[1].time == Moment.from_seconds(100) + 1us
}

test "the time of the first write outlasts its moment" {
  var store = new_store(1024)
  for seconds in 100..120 { _ = store.put("a", "{seconds}", seconds) }
  expect store.numbers()[0] > 1 and reopened(store).began == Moment.from_seconds(100)
}

test "a time before every retained moment is told from one before the first write" {
  var store = new_store(1024)
  expect store.moment_at(Moment.epoch()) fails :never_written
  for seconds in 100..120 { _ = store.put("a", "{seconds}", seconds) }
  if each(false, true) { store = reopened(store) }
  oldest = store.numbers()[0]
  expect store.moment_at(Moment.from_seconds(100) - 1us) fails :before_first_write
  expect store.moment_at(Moment.from_seconds(100)) fails :discarded(none, oldest)
  expect store.moment_at(Moment.from_seconds(119)) == 20
}

test "a damaged value is refused, spoils no other, and can be written again" {
  var store = new_store(1024)
  _ = store.put("a", "precious")
  _ = store.put("b", "fine")
  Fs.files["store/history"] = Fs.files["store/history"].replace("precious", "previous")
  store = reopened(store)
  expect store.get("a", 2) fails DamagedValue { key: "a" }
  expect store.get("b", 2) == "fine"
  expect store.put("a", "precious").moment == 3 and store.get("a", 3) == "precious"
}

test "a write that would cost a held moment is refused until the hold ends" {
  var store = new_store(1024)
  is_pin = each(true, false)
  _ = store.put("a", "1".repeat(150))
  if is_pin { _ = store.pin("keep", 1, Moment.epoch()) } else { store.open_snapshot("keep", 1) }
  _ = store.put("a", "2".repeat(150))
  expect store.put("a", "3".repeat(150)) fails Full { .. }

  if is_pin { store.unpin("keep") } else { store.close_snapshot("keep") }
  expect store.put("a", "3".repeat(150)).discarded.map(gone => gone.number) == [1]
}

test "a moment is never given up to make room for its own pin" {
  var store = new_store(1024)
  _ = store.put("a", "1".repeat(450))  // With the next write, this leaves only the reserve.
  _ = store.put("a", "2")
  expect store.pin("first", 1, Moment.epoch()) fails Full { needed: 64, possible: 0 }
  expect store.numbers() == [1, 2] and store.history.timeline.holds.is_empty()
}

test "a name means one thing, though a pin may be repeated" {
  var store = new_store(1024)
  for value in ["1", "2"] { _ = store.put("a", value) }
  for _ in 0..2 { _ = store.pin("kept", 1, Moment.epoch()) }
  store.open_snapshot("view", 1)
  expect store.pin("kept", 2, Moment.epoch()) fails NameProblem.taken("kept")
  expect store.pin("view", 1, Moment.epoch()) fails NameProblem.taken("view")
  expect store.open_snapshot("kept", 1) fails NameProblem.taken("kept")
  expect store.unpin("view") fails :no_such_pin("view")
  expect store.close_snapshot("kept") fails :no_such_snapshot("kept")
  expect reopened(store).history.timeline.holds.keys() == ["kept"]
}

test "creating a store where there is one writes nothing" {
  create("store", 1024)
  Fs.free_bytes = 0
  expect create("store", 2048) fails io.Error { reason: :exists, .. }
}

test "a write that the disk has no room for costs no history" {
  var store = new_store(8192)
  for value in 0..10 { _ = store.put("a", "{value}") }
  Fs.free_bytes = 0
  expect store.put("b", "x".repeat(6800)) fails io.Error { reason: :full, .. }
  expect reopened(store).numbers().size == 10
}

test "however little room the disk has, a change is made or the moments stay" {
  var store = new_store(1024)
  for value in 0..each(1..7) { _ = store.put("a", "{value}") }
  (numbers, text) = (store.numbers(), "x".repeat(60 * each(0..10)))
  (disk_room, is_pin) = (each(0, 63, 64, 127, 128, 1024), each(false, true))
  Fs.free_bytes = disk_room
  {
    if is_pin { _ = store.pin(text, numbers[0], Moment.epoch()) } else { _ = store.put("b", text) }
  } catch e {
    expect e is Full(_) or disk_room < 1024
    expect reopened(store).numbers() == numbers
  }
}

test "a scan with several damaged values names the first in the order of the keys" {
  var store = new_store(1024)
  for key in ["b", "a", "c"] { _ = store.put(key, "precious") }
  Fs.files["store/history"] = Fs.files["store/history"].replace("precious", "previous")
  expect store.values_at(3) fails DamagedValue { key: "a" }
}

test "a revert goes by how a key reads at FROM, at TO and now" {
  var store = new_store(4096)
  readings: List<Text?> = [none, "", "1", "2"]
  (at_from, at_to, present) = (each(readings), each(readings), each(readings))
  for index, value in [at_from, at_to, present] {
    // The write in between gives the key a new record, even for the same text.
    _ = store.put("a", "between")
    _ = store.write(Map.of_pairs([("a", value), ("other", some("{index}"))]), Moment.epoch())
  }

  reverted = store.revert(2, 4, "a", Moment.epoch())
  is_put_back = at_from != at_to and present == at_to
  is_kept = at_from != at_to and present != at_to and present != at_from
  expect reverted.kept.size == Int(is_kept) and (reverted.outcome.moment == 7) == is_put_back
  expect store.get("a", store.latest()) == if is_put_back { at_from } else { present }
  expect store.get("other", store.latest()) == "2"
}

// Generated steps seldom reach a revert that has to thin, so this tries each one in a full store.
test "in a full store, a revert between any two moments does what its batch would" {
  var store = new_store(model_budget), model = Model {}
  size = each(10, 100, 200)
  for seconds in 0..12 {
    key = Key.all[seconds % 3]
    value: u8? = if seconds % 5 == 4 { none } else if key is :a { u8(size) } else { 1 }
    write_both(edit store, edit model, [(key, value)], seconds * seconds)
  }

  choices = (u8(each(0..model.retained.size)), u8(each(0..model.retained.size)))
  revert_both(edit store, edit model, choices, "", 200)
  expect store.numbers() == model.retained
  for moment in model.retained {
    for key in Key.all {
      expect store.get(key.text, moment) == model.text_at(key.text, moment)
    }
  }
}

test "a revert frees the same records whether or not the store has been reopened" {
  var store = new_store(model_budget), model = Model {}
  write_both(edit store, edit model, [(:b, 0), (:long, 0)], 0)
  write_both(edit store, edit model, [(:long, 144), (:b, none)], 0)
  revert_both(edit store, edit model, (0, 1), "a", 0)
  revert_both(edit store, edit model, (1, 2), "", 0)
  expect store.numbers() == [2, 3, 4]
}
