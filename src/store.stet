// The storage engine: a history whose records are in a file.
import io
import ./history { Discarded, History, NoRoom, Planned, are_just_enough }
import ./label { Label, Loader }
import ./layout { Budget }
import ./place { Place }
import ./policy { Span }
import ./record { Record }
import ./record_file { RecordFile }
import ./timeline { Hold, Number }
import ./versions { Entry }

// After an `io.Error` from a change, the store has to be opened again before it's used.
pub type Store {
  _lock: io.Lock,
  file: RecordFile,
  pub readonly history: History,
  began: Moment?,  // the time of the first write
}
  // Whatever is done, each earlier moment that remains has the records that it had.
  claim every method { @history.keeps_past_of(old @history) }

  // A pin or a snapshot lasts until it's ended by name, so the Timeline's claims keep its moment.
  claim every method except [unpin, close_snapshot] {
    every name, hold in old @history.timeline.holds { @hold_named(name) == hold }
  }

  // Only the need for room costs any history.
  claim every pub method except [write, revert, pin] {
    @history.timeline.moments == old @history.timeline.moments
  }

  // No space leaks: the file's free bytes change by just what the index gains or loses.
  claim every method {
    if succeeds { @counted_bytes() == (old self).counted_bytes() }
  }

  // Every change makes sure that the file is still the one that it knows, before it writes to it.
  claim every pub method {
    before io.File.write_at(_, _, _) { RecordFile.check_unchanged returned _ }
  }

  // A refusal leaves the store as it was, both in memory and in its file. The snapshots'
  // methods can't fail with an `io.Error`, so they have their own forms of this claim.
  claim every method except [open_snapshot, close_snapshot] {
    if fails and not fails io.Error(_) { @is_same_as(old self) and io.File.write_at never called }
  }

// Each key's new value, or none to delete it.
pub type Changes = Map<Text, Text?>

// What a change did. `moment` is none if a write would have changed nothing.
pub data Outcome { moment: Int?, discarded: List<Discarded> = [] }

// A key reads as `value` at a retained moment, and didn't at the one before. The change was made at
// one of the moments from `earliest` to `moment`, of which only the last is retained.
pub data Revision { earliest: Int, moment: Int, time: Moment, value: Text? }

// How a key reads at two moments.
pub data Difference { key: Str, at_from: Text?, at_to: Text? }

// What a revert did. `kept` has the keys that it left alone because they've changed since, in
// order.
pub data Reverted { kept: List<Text>, outcome: Outcome }

// A change needs more bytes than would be free with every unprotected moment given up.
pub data Full { needed: Int, possible: Int }

// How the budget is spent. `reserved` is the file's own bookkeeping, and what's kept for deletions.
pub data Usage { budget: Int, used: Int, free: Int, reserved: Int }

// The folder is missing, or `create` never finished in it.
pub data NoStore {}

// Another program had the store for all of the time that this one would wait.
pub data InUse {}

// The value's bytes in the file fail their checksum. Other values can still be read.
pub data DamagedValue { key: Text }

// Pins and snapshots share one set of names.
pub type NameProblem = taken(Text) | unknown(Text) | no_such_pin(Text) | no_such_snapshot(Text)

fn file_in(folder: Path) -> Path { "{folder}/history" }

pub const default_wait = 30s

// Keeps other programs out of the folder until the result is dropped, however long that is.
fn take_turn(folder: Path, wait: Duration) -> io.Lock {
  claim (fails InUse) == (io.lock failed io.Error { reason: :busy, .. })

  io.lock("{folder}/", wait) catch io.Error { reason: :busy, .. } { fail InUse {} }
}

// Another folder may have a link to the same file, so the file has a lock of its own.
fn open_locked(path: Path, wait: Duration) -> io.File {
  claim (fails InUse) == (io.File.lock failed io.Error { reason: :busy, .. })
  claim before io.File.lock(_, limit, is_shared) { limit == wait and not is_shared }
  claim if succeeds { io.File.lock returned _ }

  file = io.open_to_write(path, create: false)
  file.lock(wait) catch io.Error { reason: :busy, .. } { fail InUse {} }
  file
}

pub fn create(folder: Path, budget: Budget) {
  io.make_folders(folder)
  _lock = take_turn(folder, default_wait)

  // Saving would refuse too, but might first put its temporary file beside a store that's full.
  if io.exists(file_in(folder)) { fail io.error(file_in(folder), :exists) }
  record_file.create(file_in(folder), budget)
}

// If another program has the store, this waits at most `wait` for it.
pub fn open(folder: Path, wait: Duration = default_wait) -> Store {
  deadline = Clock.monotonic() + wait
  lock = take_turn(folder, wait) catch io.Error { reason: :missing, .. } { fail NoStore {} }
  if not io.exists(file_in(folder)) { fail NoStore {} }

  locked = open_locked(file_in(folder), max(deadline - Clock.monotonic(), 0s))
  var loader = Loader.new()
  file = record_file.open(locked, file_in(folder), (place, encoded) => loader.add(place, encoded))
  began = loader.began
  loaded = loader.into_history(file.layout.cell_bytes)
  Store { _lock: lock, file, history: loaded, began }
}

pub fn Store.latest(self) -> Int { @history.timeline.latest() }

spec fn Store.is_same_as(self, other: Store) -> Bool {
  identical(@_lock, other._lock)
    and identical(@file, other.file)
    and @history.is_same_as(other.history)
    and @began == other.began
}

spec fn Store.hold_named(self, name: Str) -> Hold? { @history.timeline.holds.get(name) }

spec fn Store.has_both(self, from: Int, to: Int) -> Bool {
  @history.timeline.has(from) and @history.timeline.has(to)
}

// Since `earlier`, it has given up just these moments.
spec fn Store.has_given_up(self, discarded: [Discarded], earlier: Store) -> Bool {
  every number: Int {
    discarded.any(gone => gone.number == number)
      == (earlier.history.timeline.has(number) and not @history.timeline.has(number))
  }
}

// Since `earlier`, this key has been given a value, deleted or left alone, as `changes` says.
spec fn Store.has_applied(self, changes: Changes, key: Str, earlier: Store) -> Bool {
  match changes.get(key) {
    some(value) => (@history.current(key) is none) == (value is none)
    none => @history.current(key) == earlier.history.current(key)
  }
}

// The free bytes beyond the two cells that are kept for deletions.
spec fn Store.room(self) -> Int { @file.free_bytes() - 2 * @file.layout.cell_bytes }

spec fn Store.counted_bytes(self) -> Int {
  @file.free_bytes() + @history.bytes() + @history.timeline.pin_bytes()
}

// Fails as a read of this moment would, if it isn't retained.
fn Store.check_retained(self, moment: Int) { _ = @history.timeline.find(moment) }

// Returns the moment that a pin or a snapshot holds.
pub fn Store.moment_named(self, name: Str) -> Int {
  @history.timeline.holds.get(name)?.moment else fail NameProblem.unknown(name)
}

// Returns the last moment that was written at or before this time, to the millisecond.
pub fn Store.moment_at(self, time: Moment) -> Int {
  claim if succeeds { @history.timeline.is_last_by(result, time) }

  began = @began else fail timeline.Unreadable.never_written
  @history.timeline.moment_at(time, began)
}

pub fn Store.get(self, key: Str, moment: Int) -> Text? {
  claim (fails timeline.Unreadable) == not @history.timeline.has(moment)
  claim if fails timeline.Unreadable(reason) { @history.timeline.explains(reason, moment) }
  claim if succeeds {
    (result is none) == (@history.catalog.value_at(key, moment) is none)
  }

  // It never reads another key's record, or another moment's.
  claim before RecordFile.read_body(_, place) { @history.catalog.value_at(key, moment) == place }

  @read_value(key, try @history.read(key, moment))
}

// Passes `visit` each key and value of a moment, in the order of the keys. If a value is damaged,
// this visits the others before it fails, so that they can be rescued.
pub fn Store.scan(self, moment: Int, visit: fn(Str, Str)) {
  claim (fails timeline.Unreadable) == not @history.timeline.has(moment)
  claim if fails timeline.Unreadable(reason) { @history.timeline.explains(reason, moment) }

  // It never reads another key's record, or another moment's.
  claim before Store.read_value(_, key, place) { @history.catalog.value_at(key, moment) == place }

  var damaged: DamagedValue? = none
  for (key, place) in @history.read_all(moment) {
    visit(key, @read_value(key, place)) catch DamagedValue(e) { damaged = damaged else e }
  }

  if damaged is some(first) { fail first }
}

// Passes `visit` each change in how a key reads, oldest first.
pub fn Store.revisions(self, key: Str, visit: fn(Revision)) {
  var previous: Text? = none
  for index in @history.rewrites_of(key) {
    retained = @history.timeline.moments[index]
    value = @get(key, retained.number)
    if value == previous { continue }

    earliest = @history.timeline.number_before(index) + 1
    visit(Revision { earliest, moment: retained.number, time: retained.time, value })
    previous = value
  }
}

// Passes `visit` each key with this prefix that reads differently at two moments, in order.
pub fn Store.diff(self, from: Int, to: Int, prefix: Str, visit: fn(Difference)) {
  claim (fails timeline.Unreadable) == not @has_both(from, to)

  // It reads only the keys that were rewritten or deleted, and only at these two moments.
  claim before Store.get(_, key, moment) {
    @history.catalog.is_rewritten(key, from, to, prefix) and (moment == from or moment == to)
  }

  for key in @history.rewritten_between(from, to, prefix) {
    if @compare(key, from, to) is some(difference) { visit(difference) }
  }
}

// Returns none if the key reads the same at both moments, as two records can.
fn Store.compare(self, key: Str, from: Int, to: Int) -> Difference? {
  (at_from, at_to) = (@get(key, from), @get(key, to))
  if at_from == at_to { none } else { Difference { key, at_from, at_to } }
}

fn Store.read_value(self, key: Str, place: Place) -> Text {
  @file.read_body(place)?.into_text() else fail DamagedValue { key }
}

// Makes the changes as one new moment, after giving up older ones if that's needed. It won't
// give up any in `keeping`.
pub fn Store.write(edit self, changes: Changes, now: Moment, keeping: [Int] = []) -> Outcome {
  proved require @history.timeline.has_all(keeping)

  claim @history.timeline.has_all(keeping)
  claim if succeeds { @has_given_up(result.discarded, old self) }

  // Afterward each key that was put has a value, each that was deleted has none, and no other
  // differs.
  claim every key: Text {
    if succeeds { @has_applied(changes, key, old self) }
  }

  claim identical(@history.timeline.holds, old @history.timeline.holds)

  // A moment is only acknowledged once its records have been committed.
  claim if succeeds and result.moment is some(written) {
    written == (old self).latest() + 1 and written == @latest() and RecordFile.add returned _
  }

  claim if succeeds and result.moment is none { identical(self, old self) }

  // It's refused only if it wouldn't fit with every unprotected moment gone, and deletions may use
  // the reserve too.
  claim if fails Full(full) {
    full.needed > (old self).room() + (old @history).freeable_bytes(keeping)
  }

  claim if fails Full(full) and every _, value in changes { value is none } {
    full.needed > (old @file).free_bytes() + (old @history).freeable_bytes(keeping)
  }

  // A write that gives any key a new value leaves the reserve whole.
  claim every key: Text {
    if succeeds
        and @history.current(key) is not none
        and @history.current(key) != (old @history).current(key) {
      @room() >= 0
    }
  }

  // The changes are one commit, so a crash can't leave only some of them.
  claim RecordFile.add.calls.size <= 1

  number: Number = @latest() + 1
  span = @span_until(now)
  var keys = List<(Str, Bool)>(), records = List<Record>()
  for key, value in changes {
    invariant keys.size == records.size
    invariant keys.all_distinct(pair => pair.0) and every pair in keys { not _rest.has(pair.0) }
    invariant every done, wanted in changes {
      _rest.has(done)
        or (any pair in keys { pair.0 == done })
        or (@history.current(done) is none) == (wanted is none)
    }

    invariant every (done, is_deletion) in keys {
      changes.get(done) is some(wanted) and is_deletion == (wanted is none)
    }

    if @is_current(key, value) { continue }
    keys.push((key, value is none))
    records.push(match value {
      some(text) => Label.value(number, key).record(text)
      none => label.deletion_of(key, number).record()
    })
  }

  if records.is_empty() { return Outcome { moment: none } }
  records.push(Label.moment(number, span.now, span.began).record())
  discarded =
    @make_room(records, span, keeping, may_use_reserve: keys.all(((_, is_deletion)) => is_deletion))

  places = @file.add(records)
  var entries = Map<Text, Entry>()
  for index, (key, is_deletion) in keys {
    invariant entries.values().sum(entry => entry.place.bytes)
      == places[..index].sum(place => place.bytes)
    invariant every i in 0..keys.size { entries.has(keys[i].0) == (i < index) }
    invariant every done, entry in entries {
      changes.get(done) is some(wanted) and entry.is_deletion == (wanted is none)
    }

    invariant every _, entry in entries { entry.is_deletion or not keys.all(pair => pair.1) }

    entries[key] = Entry { place: places[index], is_deletion }
  }

  @history.add(number, span.now, places[keys.size], entries)
  @began = span.began
  Outcome { moment: number, discarded }
}

// Returns whether the latest moment has this value already. A damaged value equals nothing, so
// writing it again repairs it.
fn Store.is_current(self, key: Str, value: Text?) -> Bool {
  claim if succeeds and result { (@history.current(key) is none) == (value is none) }

  if @latest() == 0 { return value is none }

  current = @get(key, @latest()) catch DamagedValue(_) { return false }
  current == value
}

// Undoes what `diff` shows as one new moment, but for the keys that have changed since.
pub fn Store.revert(edit self, from: Int, to: Int, prefix: Str, now: Moment) -> Reverted {
  // However it ends, it hasn't cost FROM or TO.
  claim if (old self).has_both(from, to) { @has_both(from, to) }
  claim if succeeds { @has_given_up(result.outcome.discarded, old self) }
  claim identical(@history.timeline.holds, old @history.timeline.holds)

  // It only touches keys that differ, and leaves each of those with a value just if FROM has one.
  claim every key: Text {
    if succeeds and @history.current(key) != (old @history).current(key) {
      (old @history).catalog.is_rewritten(key, from, to, prefix)
        and (@history.current(key) is none) == ((old @history).catalog.value_at(key, from) is none)
    }
  }

  // What it writes is just the batch that undoes the difference, and it keeps just FROM and TO.
  claim before Store.write(_, changes, _, keeping) {
    keeping == [from, to]
      and any Store.undoing(_, first, second, under) returned batch {
        first == from and second == to and under == prefix and identical(batch.0, changes)
      }
  }

  claim if succeeds { Store.write returned _ }

  (changes, kept) = @undoing(from, to, prefix)
  Reverted { kept, outcome: @write(changes, now, keeping: [from, to]) }
}

// Returns the batch that a revert writes, and the keys that it keeps.
fn Store.undoing(self, from: Int, to: Int, prefix: Str) -> (Changes, List<Text>) {
  claim (fails timeline.Unreadable) == not @has_both(from, to)
  claim if succeeds {
    every key, value in result.0 { @may_put_back(key, value, from, to, prefix) }
  }

  claim if succeeds {
    every key in result.1 { reads_differently(key, to, @latest()) }
  }

  // No key is passed over unless FROM already reads like TO, or like the present.
  claim every key: Text {
    if succeeds and @history.catalog.is_rewritten(key, from, to, prefix) {
      result.0.has(key) or result.1.has(key) or @needs_no_undoing(key, from, to)
    }
  }

  // It doesn't read a key that has one record at both moments.
  claim before Store.get(_, key, _) { @history.catalog.is_rewritten(key, from, to, prefix) }

  var changes = Changes(), kept = List<Text>()
  keys = @history.rewritten_between(from, to, prefix)
  for index, key in keys {
    // Each key so far is either rightly in the batch, kept, or in no need of undoing.
    invariant every done, value in changes { @may_put_back(done, value, from, to, prefix) }
    invariant every i in 0..index {
      changes.has(keys[i]) or kept.has(keys[i]) or @needs_no_undoing(keys[i], from, to)
    }

    difference = @compare(key, from, to) else continue
    current = @get(key, @latest())
    if current == difference.at_to {
      changes[key] = difference.at_from
    } else if current != difference.at_from {
      kept.push(key)
    }
  }

  (changes, kept)
}

// The value is what was read at FROM, and the key still reads as it did at TO.
spec fn Store.may_put_back(self, key: Str, value: Text?, from: Int, to: Int, prefix: Str) -> Bool {
  @history.catalog.is_rewritten(key, from, to, prefix)
    and (value is none) == (@history.catalog.value_at(key, from) is none)
    and was_read(key, from, value)
    and reads_alike(key, to, @latest())
}

spec fn Store.needs_no_undoing(self, key: Str, from: Int, to: Int) -> Bool {
  reads_alike(key, from, to) or reads_alike(key, from, @latest())
}

spec fn was_read(key: Str, moment: Int, value: Text?) -> Bool {
  Store.get(key: key, moment: moment) returned value
}

spec fn reads_alike(key: Str, first: Int, second: Int) -> Bool {
  any Store.get(_, read_key, moment) returned value {
    read_key == key and moment == first and was_read(key, second, value)
  }
}

spec fn reads_differently(key: Str, first: Int, second: Int) -> Bool {
  any Store.get(_, read_key, moment) returned value {
    read_key == key
      and moment == first
      and any Store.get(_, other_key, other_moment) returned other {
        other_key == key and other_moment == second and other != value
      }
  }
}

spec fn Store.is_pinned(self, moment: Int, name: Str) -> Bool {
  @hold_named(name) is some(hold) and hold.moment == moment and hold.kind is :pin(_)
}

// Protects a moment until it's unpinned, and returns what was given up to make room for the pin.
pub fn Store.pin(edit self, name: Str, moment: Int, now: Moment) -> List<Discarded> {
  claim if succeeds { @is_pinned(moment, name) }
  claim if succeeds { @has_given_up(result, old self) }
  claim if succeeds and (old self).hold_named(name) is none {
    @room() >= 0 and RecordFile.add returned _
  }

  // It's refused only for a name that's taken, a moment that's gone, or a failure to make room.
  claim if fails NameProblem(_) { (old self).hold_named(name) is not none }
  claim if fails timeline.Unreadable(_) { not (old @history).timeline.has(moment) }
  claim if fails Full(_) { Store.make_room failed Full(_) }

  if @history.timeline.holds.get(name) is some(Hold { moment: held, kind: :pin(_) }) {
    if held == moment { return [] }
  }

  @check_name_is_free(name)
  @check_retained(moment)
  record = Label.pin(name, moment).record()
  discarded = @make_room([record], @span_until(now), keeping: [moment], may_use_reserve: false)
  @save_pin(name, moment, record)
  discarded
}

fn Store.save_pin(edit self, name: Str, moment: Int, record: Record) {
  proved require @hold_named(name) is none, @history.timeline.has(moment)

  claim if succeeds {
    @is_pinned(moment, name) and RecordFile.add returned _
  } else {
    fails io.Error(_)
  }

  claim @history.timeline.moments == old @history.timeline.moments
  claim if succeeds {
    @room() == (old self).room() - record_file.space_for_all(@file.layout, [record])
  }

  @history.hold(name, Hold { moment, kind: :pin(@file.add([record])[0]) })
}

pub fn Store.unpin(edit self, name: Str) {
  claim (fails NameProblem) == ((old self).hold_named(name)?.kind is not some(:pin(_)))
  claim if succeeds { @hold_named(name) is none and RecordFile.remove returned _ }
  claim every other, hold in old @history.timeline.holds {
    @hold_named(other) == hold or (other == name and hold.kind is :pin(_))
  }

  some(:pin(record)) =
    @history.timeline.holds.get(name)?.kind else fail NameProblem.no_such_pin(name)
  @file.check_unchanged()
  @file.remove([record])
  @history.release(name)
}

// Protects a moment until the snapshot or the store is closed. It takes no space of its own.
pub fn Store.open_snapshot(edit self, name: Str, moment: Int) {
  claim succeeds == ((old self).hold_named(name) is none and @history.timeline.has(moment))
  claim if succeeds { @hold_named(name) == Hold { moment, kind: :snapshot } }
  claim if fails { identical(self, old self) }

  @check_name_is_free(name)
  @history.hold(name, Hold { moment, kind: :snapshot })
}

pub fn Store.close_snapshot(edit self, name: Str) {
  claim succeeds == ((old self).hold_named(name)?.kind is some(:snapshot))
  claim if succeeds { @hold_named(name) is none } else { identical(self, old self) }
  claim every other, hold in old @history.timeline.holds {
    @hold_named(other) == hold or (other == name and hold.kind is :snapshot)
  }

  if @history.timeline.holds.get(name)?.kind is not some(:snapshot) {
    fail NameProblem.no_such_snapshot(name)
  }

  @history.release(name)
}

fn Store.check_name_is_free(self, name: Str) {
  if @history.timeline.holds.has(name) { fail NameProblem.taken(name) }
}

// Each moment is later than the one before, even if the clock has stopped or gone back.
fn Store.span_until(self, clock: Moment) -> Span {
  now = if @history.timeline.moments.last() is some(latest) {
    max(clock, latest.time + 1us)
  } else {
    clock
  }

  Span { began: @began else now, now }
}

// Bytes that only deletions may use: a cell for one deletion, and a cell for its moment. Without
// them, a store that's full of current data could never be made smaller.
fn Store.reserve(self) -> Int { 2 * @file.layout.cell_bytes }

// Frees enough for these records. That's a commit of its own, since there may be nowhere to write
// them until the discarded moments are gone for good.
fn Store.make_room(
  edit self,
  records: [Record],
  span: Span,
  keeping: [Int],
  may_use_reserve: Bool,
) -> List<Discarded> {
  proved require @history.timeline.has_all(keeping)

  claim @history.timeline.has_all(keeping)
  claim if succeeds { @has_given_up(result, old self) }
  claim identical(@history.timeline.holds, old @history.timeline.holds)
  claim @latest() == (old self).latest() and @file.layout == old @file.layout

  spec space = record_file.space_for_all(old @file.layout, records)
  spec usable = if may_use_reserve { (old @file).free_bytes() } else { (old self).room() }
  claim (fails Full(_)) == (space > usable + max((old @history).freeable_bytes(keeping), 0))
  claim if fails Full(full) { full.needed == space }
  claim if succeeds {
    are_just_enough(result.map(gone => gone.total()), space - usable)
  }

  // No moment goes that could have been kept, given the others that go.
  claim if succeeds {
    every retained in old @history.timeline.moments {
      (old @history).has_no_room_for(
        retained,
        @history.timeline.numbers(),
        usable + result.sum(gone => gone.total()) - space,
      )
    }
  }

  // The file gets back just the bytes that are reported.
  claim if succeeds {
    @file.free_bytes() == (old @file).free_bytes() + result.sum(gone => gone.total())
  }

  needed = records.sum(record => @file.cost(record))
  free = @file.free_bytes() - if may_use_reserve { 0 } else { @reserve() }
  discarded = @history.free(needed - free, span, keeping) catch no_room {
    fail refusal(needed, free, no_room)
  }

  @file.check_unchanged()
  if not discarded.is_empty() {
    // If the disk is fuller than the budget, that has to come out before any history is gone.
    @file.grow_for(needed - discarded.sum(moment => moment.bytes()))
    @file.remove(discarded.flat_map(moment => moment.records))
  }

  discarded
}

// `free` is negative while a deletion has borrowed from the reserve.
fn refusal(needed: Int, free: Int, no_room: NoRoom) -> Full {
  Full { needed, possible: max(free + no_room.freeable, 0) }
}

// Returns what a write that needs this many bytes would give up, and changes nothing.
pub fn Store.plan(self, needed: Size, now: Moment) -> List<Planned> {
  claim fails == (needed > @room() + max(@history.freeable_bytes([]), 0))
  claim if succeeds {
    are_just_enough(result.map(step => step.bytes), needed - @room())
  }

  free = @file.free_bytes() - @reserve()
  @history.plan(needed - free, @span_until(now)) catch no_room {
    fail refusal(needed, free, no_room)
  }
}

pub fn Store.usage(self) -> Usage {
  budget = @file.layout.budget
  used = @file.layout.capacity() - @file.free_bytes()
  free = max(@file.free_bytes() - @reserve(), 0)
  Usage { budget, used, free, reserved: budget - used - free }
}
