// The moments that can still be read, and the pins and snapshots that hold on to them.
part proofs/timeline

import ./place { Place }
import ./versions { Neighbors, are_in_order }

// Moments are numbered from 1 in the order that they're written, and a number is never used again.
pub type Number = Int where it >= 1

// A retained moment. `own_bytes` is what giving it up would free, once there's a later one: its
// `record`, and the versions that only it needs.
pub data Retained { number: Number, time: Moment, record: Place, own_bytes: Int }

// A pin is saved in a record, while a snapshot ends with its session.
pub type HoldKind = pin(record: Place) | snapshot
pub data Hold { moment: Int, kind: HoldKind }

pub spec fn Hold.bytes(self) -> Int {
  if @kind is :pin(record) { record.bytes } else { 0 }
}

// Why a moment can't be read. `before` is none if every earlier moment has been discarded too.
pub type Unreadable =
  | discarded(before: Int?, after: Int)
  | maybe_discarded(before: Int, after: Int)  // a time that means `before` or a discarded moment
  | never_written
  | before_first_write

pub type Timeline {
  pub readonly moments: List<Retained> = [],
  pub readonly holds: Map<Text, Hold> = Map(),
}
  claim every i in 0..@moments.size {
    every j in 0..i { @moments[j].number < @moments[i].number }
  }

  claim every i in 0..@moments.size {
    every j in 0..i { @moments[j].time <= @moments[i].time }
  }

  // Whatever a pin or an open snapshot names is retained.
  claim every _, hold in @holds {
    any retained in @moments { retained.number == hold.moment }
  }

  // The latest moment is never given up.
  claim every method { @latest() >= (old self).latest() }

pub fn Timeline.new() -> Timeline { Timeline {} }

pub fn Timeline.without_holds(self) -> Timeline { Timeline { moments: @moments } }

pub spec fn Timeline.has(self, number: Int) -> Bool {
  any retained in @moments { retained.number == number }
}

pub spec fn Timeline.has_all(self, numbers: [Int]) -> Bool {
  every number in numbers { @has(number) }
}

pub spec fn Timeline.pin_bytes(self) -> Int {
  @holds.entry_list().sum(entry => entry.value.bytes())
}

// Returns the latest moment's number, or 0 if nothing has been written.
pub fn Timeline.latest(self) -> Int {
  claim every retained in @moments { retained.number <= result }
  claim if @moments.is_empty() { result == 0 } else { @has(result) }

  if @moments.is_empty() { 0 } else { @moments[@moments.size - 1].number }
}

// True of the right refusal for a moment that isn't retained. If it was ever written, that names
// the nearest retained moment on each side.
pub spec fn Timeline.explains(self, reason: Unreadable, number: Int) -> Bool {
  match reason {
    :never_written => number < 1 or number > @latest()
    :before_first_write | :maybe_discarded(_, _) => false  // Only a time is refused these ways.
    :discarded(before, after) => @are_nearest(before, after, number)
  }
}

// True of the nearest retained moment on each side of a discarded one.
spec fn Timeline.are_nearest(self, before: Int?, after: Int, number: Int) -> Bool {
  (before else 0) < number < after
    and @has(after)
    and (if before is some(earlier) { @has(earlier) })
    and every retained in @moments { not ((before else 0) < retained.number < after) }
}

// Returns a moment's index in `moments`.
pub fn Timeline.find(self, number: Int) -> Int fails Unreadable {
  claim succeeds == @has(number)
  claim if succeeds {
    0 <= result < @moments.size and @moments[result].number == number
  }

  claim if fails Unreadable(reason) { @explains(reason, number) }

  if number < 1 or number > @latest() { fail Unreadable.never_written }
  index = @moments.partition_point(retained => retained.number < number)
  if @moments[index].number == number { return index }

  before: Int? = if index == 0 { none } else { @moments[index - 1].number }
  fail Unreadable.discarded(before, @moments[index].number)
}

// Like `find`, for a moment that's known to be retained.
pub fn Timeline.index_of(self, number: Int) -> Int {
  proved require @has(number)

  claim 0 <= result < @moments.size and @moments[result].number == number

  @moments.partition_point(retained => retained.number < number)
}

// True if this is the last retained moment from that millisecond or before.
pub spec fn Timeline.is_last_by(self, number: Int, time: Moment) -> Bool {
  @has(number) and every retained in @moments {
    (retained.number <= number) == (retained.time.ms() <= time.ms())
  }
}

// True if the moments between these two are discarded, and the time is between theirs.
spec fn Timeline.is_in_gap(self, time: Moment, before: Int?, after: Int) -> Bool {
  @are_nearest(before, after, after - 1) and every retained in @moments {
    (retained.number < after) == (retained.time.ms() <= time.ms())
  }
}

// Returns the number of the last moment that was written by the end of this time's millisecond.
// `began` is the time of the first write. A discarded moment's time isn't kept, so this refuses
// whenever one of those may be the answer.
pub fn Timeline.moment_at(self, time: Moment, began: Moment) -> Int fails Unreadable {
  claim if succeeds { @is_last_by(result, time) }

  // It's answered whenever that moment is the latest, or the one just after it is retained too.
  claim every number: Int {
    if @is_last_by(number, time) and (number == @latest() or @has(number + 1)) { succeeds }
  }

  claim (fails :never_written) == @moments.is_empty()
  claim if @moments.first() is some(oldest)
      and began <= oldest.time
      and (oldest.number > 1 or began == oldest.time) {
    (fails :before_first_write) == (time.ms() < began.ms())
  }

  // It only says that the moment was discarded if no retained one can be meant.
  claim if fails Unreadable.discarded(_, _) {
    every retained in @moments { time.ms() < retained.time.ms() }
  }

  // The refusal names the two sides of a real gap, and the time is between theirs.
  claim if fails Unreadable.discarded(before, after) { @is_in_gap(time, before, after) }
  claim if fails Unreadable.maybe_discarded(before, after) { @is_in_gap(time, before, after) }

  if @moments.is_empty() { fail Unreadable.never_written }
  index = @moments.partition_point(retained => retained.time.ms() <= time.ms())
  before: Int? = if index == 0 { none } else { @moments[index - 1].number }

  if index < @moments.size and @moments[index].number > @number_before(index) + 1 {
    // The moments in this gap were written no sooner than this.
    earliest = if index == 0 { began } else { @moments[index - 1].time + 1us }
    if earliest.ms() <= time.ms() {
      after = @moments[index].number
      if before is some(earlier) { fail Unreadable.maybe_discarded(earlier, after) }
      fail Unreadable.discarded(none, after)
    }
  }

  before else fail Unreadable.before_first_write
}

// Returns the number of the retained moment before this index, or 0 if there's none.
pub fn Timeline.number_before(self, index: Int) -> Int {
  require 0 <= index <= @moments.size

  if index == 0 { 0 } else { @moments[index - 1].number }
}

pub fn Timeline.neighbors(self, index: Int) -> Neighbors {
  require 0 <= index < @moments.size - 1

  Neighbors {
    before: @number_before(index),
    moment: @moments[index].number,
    after: @moments[index + 1].number,
  }
}

// True of the moments that may not be given up: the latest, those that are held, and any that the
// change being made is `keeping`, as a revert does its FROM and TO.
pub spec fn Timeline.is_protected(self, number: Int, keeping: [Int]) -> Bool {
  number == @latest() or keeping.has(number) or any _, hold in @holds { hold.moment == number }
}

// The number and the record of each protected moment, in order.
pub spec fn Timeline.protected_records(self, keeping: [Int]) -> [(Int, Place)] {
  @records().filter(pair => @is_protected(pair.0, keeping))
}

pub spec fn Timeline.records(self) -> [(Int, Place)] {
  @moments.map(retained => (Int(retained.number), retained.record))
}

pub spec fn Timeline.numbers(self) -> [Int] {
  claim are_in_order(result)

  @moments.map(retained => Int(retained.number))
}

pub fn Timeline.number_list(self) -> List<Int> {
  claim result == @numbers()

  @moments.map(retained => Int(retained.number))
}

pub spec fn Timeline.protected_numbers(self, keeping: [Int]) -> [Int] {
  claim are_in_order(result)

  @protected_records(keeping).map(pair => pair.0)
}

pub fn Timeline.protected(self, keeping: [Int] = []) -> Set<Int> {
  claim every number: Int { result.has(number) == @is_protected(number, keeping) }

  var numbers = Set.of(keeping)
  numbers.add(@latest())
  for _, hold in @holds { numbers.add(hold.moment) }
  numbers
}

// Returns the nearest protected moment on each side of this one, or none if it's protected itself.
pub fn Timeline.protected_around(self, number: Int, keeping: [Int]) -> Neighbors? {
  proved require @has(number)

  claim (result is none) == @is_protected(number, keeping)
  claim if result is some(around) {
    around.moment == number and @is_unprotected_gap(around, keeping)
  }

  var around = Neighbors { before: 0, moment: number, after: @latest() }
  for _, hold in @holds {
    invariant every name, done in @holds { _rest.has(name) or around.is_outside(done.moment) }

    around.close_in(hold.moment)
  }

  for index, kept in keeping {
    invariant around.moment == number and @are_protected(around, keeping)
    invariant every _, hold in @holds { around.is_outside(hold.moment) }
    invariant every i in 0..index { around.is_outside(keeping[i]) }

    around.close_in(kept)
  }

  if around.after == number { none } else { around }
}

// True of protected neighbors, of which the later may be the moment itself.
spec fn Timeline.are_protected(self, around: Neighbors, keeping: [Int]) -> Bool {
  0 <= around.before < around.moment <= around.after <= @latest()
    and (around.before == 0 or @is_protected(around.before, keeping))
    and @is_protected(around.after, keeping)
}

// True if the neighbors are protected, and no moment between them is.
pub spec fn Timeline.is_unprotected_gap(self, around: Neighbors, keeping: [Int]) -> Bool {
  0 <= around.before < around.moment < around.after
    and (around.before == 0 or @is_protected(around.before, keeping))
    and @is_protected(around.after, keeping)
    and every number: Int {
      around.is_outside(number) or not @is_protected(number, keeping)
    }
}

pub fn Timeline.can_add_at(self, time: Moment) -> Bool {
  @moments.is_empty() or @moments[@moments.size - 1].time <= time
}

pub fn Timeline.add(edit self, retained: Retained) {
  require retained.number > @latest()
  require @can_add_at(retained.time)

  @moments.push(retained)
}

pub fn Timeline.remove(edit self, index: Int) -> Retained {
  proved require 0 <= index < @moments.size - 1
  proved require every _, hold in @holds { hold.moment != @moments[index].number }

  claim @records() == (old self).records().without(index)
  claim @protected_records([]) == (old self).protected_records([])
  claim every number: Int {
    @has(number) == ((old self).has(number) and number != result.number)
  }

  removed = @moments.remove(index)
  prove @records() == (old self).records().without(index)
  prove @latest() == (old self).latest()
  spec was = old self
  prove not was.is_protected(was.records()[index].0, [])
  proof filter_same(
    @records(),
    pair => @is_protected(pair.0, []),
    pair => was.is_protected(pair.0, []),
  )
  prove was.records().without(index).filter(pair => was.is_protected(pair.0, []))
    == was.protected_records([])
  removed
}

pub fn Timeline.set_own_bytes(edit self, index: Int, bytes: Int) {
  claim @protected_records([]) == (old self).protected_records([])

  @moments[index].own_bytes = bytes
  prove @records() == (old self).records()
  prove @latest() == (old self).latest()
  spec was = old self

  // Without this, the proof needs the longer search.
  proof filter_same(
    @records(),
    pair => @is_protected(pair.0, []),
    pair => was.is_protected(pair.0, []),
  )
}

pub fn Timeline.hold(edit self, name: Str, hold: Hold) fails Unreadable {
  require not @holds.has(name)

  _ = @find(hold.moment)
  @holds[name] = hold
}

pub fn Timeline.release(edit self, name: Str) { _ = @holds.swap_remove(name) }
