import ./place { Place }
import ./policy { Span }
import ./timeline { Hold }
import ./versions { Entry }

table Key | text: Str {
  a       | "a"
  b       | "b"
  c       | "c"
}

type Bytes = Int where 1 <= it <= 40
type Change = put(Key, Bytes) | delete(Key)

const moment_bytes = 3
const deletion_bytes = 2

// The plain version of a history. It keeps a whole copy of the data for each retained moment.
data Copy { number: Int, time: Moment, values: Map<Text, Place> }
data Model { copies: List<Copy> = [], records_made: u32 = 0 }

// What it takes to store just these moments: a record for each, and for each difference from the
// one before it.
fn bytes_to_store(copies: [Copy]) -> Int {
  var bytes = 0, previous = Map<Text, Place>()
  for each_copy in copies {
    bytes += moment_bytes
    for key, place in each_copy.values {
      if previous.get(key) != place { bytes += place.bytes }
    }

    bytes += deletion_bytes * previous.count((key, _) => not each_copy.values.has(key))
    previous = copy each_copy.values
  }

  bytes
}

fn Model.bytes_freed_by(self, numbers: [Int]) -> Int {
  bytes_to_store(@copies) - bytes_to_store(@copies.filter(other => not numbers.has(other.number)))
}

fn Model.bytes_only_for(self, number: Int) -> Int { @bytes_freed_by([number]) }

fn Model.new_place(edit self, bytes: Size) -> Place {
  @records_made += 1
  Place { first_cell: @records_made, checksum: 0, bytes }
}

// Writes one moment to both.
fn write(edit history: History, edit model: Model, changes: [Change], time: Moment) {
  before = model.copies.last()?.values else Map<Text, Place>()
  var values = copy before, entries = Map<Text, Entry>()
  for change in changes {
    match change {
      :put(key, bytes) => values[key.text] = model.new_place(bytes)
      :delete(key) => _ = values.swap_remove(key.text)
    }
  }

  for key in Key.all {
    if values.get(key.text) == before.get(key.text) { continue }
    entries[key.text] = match values.get(key.text) {
      some(place) => Entry { place }
      none => Entry { place: model.new_place(deletion_bytes), is_deletion: true }
    }
  }

  number = history.timeline.latest() + 1
  history.add(number, time, model.new_place(moment_bytes), entries)
  model.copies.push(Copy { number, time, values })
}

fn expect_alike(history: History, model: Model) {
  expect history.timeline.moments.map(retained => Int(retained.number))
    == model.copies.map(each_copy => each_copy.number)
  for index, each_copy in model.copies {
    number = each_copy.number
    for key in Key.all {
      expect history.read(key.text, number) == each_copy.values.get(key.text)
    }

    expect history.read_all(number).map(pair => "{pair.0}") == each_copy.values.keys().sorted()
    if index < model.copies.size - 1 {
      expect history.timeline.moments[index].own_bytes == model.bytes_only_for(number)
    }
  }
}

type Writes = List<List<Change>> where it.size <= 16

test "discarding in any order frees just what was promised, and changes no other moment" (
  writes: Writes,
  choices: List<u8>,
) {
  var history = History.new(deletion_bytes), model = Model {}
  for changes in writes { write(edit history, edit model, changes, Moment.epoch()) }
  expect_alike(history, model)

  for choice in choices {
    if model.copies.size < 2 { break }
    index = Int(choice) % (model.copies.size - 1)
    number = model.copies[index].number
    discarded = history.discard(index)
    expect discarded.number == number and discarded.bytes() == model.bytes_only_for(number)

    _ = model.copies.remove(index)
    expect_alike(history, model)
    expect history.read("a", number) fails :discarded(_, _)
  }
}

test "a key that no retained moment has is forgotten" {
  var history = History.new(deletion_bytes), model = Model {}
  write(edit history, edit model, [:put(:a, 10)], Moment.epoch())
  write(edit history, edit model, [:delete(:a)], Moment.epoch())
  expect history.discard(0).bytes() == moment_bytes + 10 + deletion_bytes
  expect history.catalog.keys.is_empty() and history.changed[2].is_empty()
}

// The moment to give up next, worked out from whole copies.
fn Model.cheapest(self, held: [Int], span: Span) -> Int {
  var losses = List<(Int, F64)>(), gap_start = span.began
  for index, each_copy in @copies[..@copies.size - 1] {
    gap = F64((@copies[index + 1].time - gap_start).micros())
    age = F64((span.now - each_copy.time).micros())
    loss = gap / (age * F64(@bytes_only_for(each_copy.number)))
    if not held.has(each_copy.number) { losses.push((each_copy.number, loss)) }
    gap_start = each_copy.time
  }

  (losses.min_by(pair => pair.1) else panic("every moment is held")).0
}

type Wanted = Int where 0 <= it <= 150

type Step =
  | write(List<Change>, seconds_later: u8)
  | hold(Key)
  | release(Key)
  | free(Wanted)
  | free_keeping(Wanted, choices: [u8; 2])

test "making room gives up the cheapest moments, or none if it can't succeed" (
  steps: List<Step>,
  refuses_often: Bool,
) {
  var history = History.new(deletion_bytes)
  var model = Model {}
  var holds = Map<Text, Int>()
  var now = Moment.epoch()
  write(edit history, edit model, [:put(:a, 20), :put(:b, 20)], now)
  for step in steps {
    latest = history.timeline.latest()
    if refuses_often {
      expect_to_free(edit history, edit model, 1 << 40, holds.values() + [latest], Span {
        began: now,
        now,
      })
    }

    match step {
      :write(changes, seconds_later) => {
        now += 1us + 1s * Int(seconds_later)
        write(edit history, edit model, changes, now)
      }
      :hold(name) => if not holds.has(name.text) {
        holds[name.text] = latest
        history.hold(name.text, Hold { moment: latest, kind: :snapshot })
      }
      :release(name) => {
        _ = holds.swap_remove(name.text)
        history.release(name.text)
      }
      :free(wanted) => {
        span = Span { began: Moment.epoch(), now }
        expect_to_free(edit history, edit model, wanted, holds.values() + [latest], span)
      }
      :free_keeping(wanted, choices) => {
        span = Span { began: Moment.epoch(), now }
        keeping = choices.map(choice => model.copies[Int(choice) % model.copies.size].number)
        held = holds.values() + [latest] + keeping
        expect_to_free(edit history, edit model, wanted, held, span, keeping)
      }
    }
  }

  expect_alike(history, model)
}

// `held` has every moment that may not go, including those in `keeping`, which a plan can't take.
fn expect_to_free(
  edit history: History,
  edit model: Model,
  wanted: Int,
  held: [Int],
  span: Span,
  keeping: [Int] = [],
) {
  freeable = bytes_to_store(model.copies)
    - bytes_to_store(model.copies.filter(each_copy => held.has(each_copy.number)))
  if freeable < wanted {
    if keeping.is_empty() {
      expect history.plan(wanted, span) fails NoRoom { wanted, freeable }
    }

    expect history.free(wanted, span, keeping) fails NoRoom { wanted, freeable }
    return
  }

  var trial = copy model, chosen = List<Int>()
  while model.bytes_freed_by(chosen) < wanted {
    number = trial.cheapest(held, span)
    chosen.push(number)
    trial.copies.retain(each_copy => each_copy.number != number)
  }

  for number in chosen.reversed() {
    others = chosen.filter(other => other != number)
    if model.bytes_freed_by(others) >= wanted { chosen = others }
  }

  var expected = List<(Int, Int)>()
  for number in chosen {
    expected.push((number, model.bytes_only_for(number)))
    model.copies.retain(each_copy => each_copy.number != number)
  }

  if keeping.is_empty() {
    expect history.plan(wanted, span).map(step => (step.number, step.bytes)) == expected
  }

  expect history.free(wanted, span, keeping).map(gone => (gone.number, gone.bytes())) == expected
}

data Written { changes: List<Change>, seconds_later: u16, hold_chance: u8 }
type Past = List<Written> where 6 <= it.size <= 14

// Generated steps seldom give up many moments at once, so this tries many amounts on one history.
test "however much is wanted, each moment that the others can do without is spared" (past: Past) {
  set_time_limit(120s)
  var history = History.new(deletion_bytes), model = Model {}
  var now = Moment.epoch(), held: List<Int> = [past.size]
  for index, written in past {
    now += 1us + 1s * Int(written.seconds_later)
    write(edit history, edit model, written.changes.first_items(2), now)
    if written.hold_chance % 8 == 7 {
      history.hold("{index}", Hold { moment: index + 1, kind: :snapshot })
      held.push(index + 1)
    }
  }

  for wanted in 1..bytes_to_store(model.copies) by 2 {
    var thinned = copy history, expected = copy model
    expect_to_free(edit thinned, edit expected, wanted, held, Span { began: Moment.epoch(), now })
  }
}

test "a long, steady history is left dense near the present, and still reaches far back" {
  var history = History.new(deletion_bytes), model = Model {}
  for hour in 0..5000 {
    now = Moment.epoch() + 1h * hour
    if hour >= 40 { _ = history.free(1, Span { began: Moment.epoch(), now }) }
    place = model.new_place(10)
    history.add(hour + 1, now, place, Map.of_pairs([("a", Entry { place })]))
  }

  ages = history.timeline.moments.map(retained => 5000 - retained.number).reversed()
  expect ages.size == 40 and ages[..5] == [0, 1, 2, 3, 4] and ages[39] > 2500
  for index in 2..40 { expect ages[index] - ages[index - 1] <= ages[index] / 2 }
}
