// Writes a batch of changes as a new moment.
part of store

// Each key's new value, or none to delete it.
pub type Changes = Map<Text, Text?>

// What a change did. `moment` is none if a write would have changed nothing.
pub data Outcome { moment: Int?, discarded: List<Discarded> = [] }

// Since `earlier`, this key has been given a value, deleted or left alone, as `changes` says.
spec fn Store.has_applied(self, changes: Changes, key: Str, earlier: Store) -> Bool {
  match changes.get(key) {
    some(value) => (@history.current(key) is none) == (value is none)
    none => @history.current(key) == earlier.history.current(key)
  }
}

// Makes the changes as one new moment, after giving up older ones if that's needed. It won't
// give up any in `keeping`.
pub fn Store.write(edit self, changes: Changes, now: Moment, keeping: [Int] = []) -> Outcome {
  proved require @history.timeline.has_all(keeping)

  claim @history.timeline.has_all(keeping)
  claim if succeeds { @has_given_up(result.discarded, old self) }

  // Afterward each key that was put has a value, each that was deleted has none, and no other
  // differs.
  claim every key: Text {
    if succeeds { @has_applied(changes, key, old self) }
  }

  claim identical(@history.timeline.holds, old @history.timeline.holds)

  // A moment is only acknowledged once its records have been committed.
  claim if succeeds and result.moment is some(written) {
    written == (old self).latest() + 1 and written == @latest() and RecordFile.add returned _
  }

  claim if succeeds and result.moment is none { identical(self, old self) }

  // It's refused only if it wouldn't fit with every unprotected moment gone, and deletions may use
  // the reserve too.
  claim if fails Full(full) {
    full.needed > (old self).room() + (old @history).freeable_bytes(keeping)
  }

  claim if fails Full(full) and every _, value in changes { value is none } {
    full.needed > (old @file).free_bytes() + (old @history).freeable_bytes(keeping)
  }

  // A write that gives any key a new value leaves the reserve whole.
  claim every key: Text {
    if succeeds
        and @history.current(key) is not none
        and @history.current(key) != (old @history).current(key) {
      @room() >= 0
    }
  }

  // The changes are one commit, so a crash can't leave only some of them.
  claim RecordFile.add.calls.size <= 1

  number: Number = @latest() + 1
  span = @span_until(now)
  var keys = List<(Str, Bool)>(), records = List<Record>()
  for key, value in changes {
    invariant keys.size == records.size
    invariant keys.all_distinct(pair => pair.0) and every pair in keys { not _rest.has(pair.0) }
    invariant every done, wanted in changes {
      _rest.has(done)
        or (any pair in keys { pair.0 == done })
        or (@history.current(done) is none) == (wanted is none)
    }

    invariant every (done, is_deletion) in keys {
      changes.get(done) is some(wanted) and is_deletion == (wanted is none)
    }

    if @is_current(key, value) { continue }
    keys.push((key, value is none))
    records.push(match value {
      some(text) => Label.value(number, key).record(text)
      none => label.deletion_of(key, number).record()
    })
  }

  if records.is_empty() { return Outcome { moment: none } }
  records.push(Label.moment(number, span.now, span.began).record())
  discarded = @prepare_to_add(
    records,
    span,
    keeping,
    may_use_reserve: keys.all(((_, is_deletion)) => is_deletion),
  )

  places = @file.add(records)
  var entries = Map<Text, Entry>()
  for index, (key, is_deletion) in keys {
    invariant entries.values().sum(entry => entry.place.bytes)
      == places[..index].sum(place => place.bytes)
    invariant every i in 0..keys.size { entries.has(keys[i].0) == (i < index) }
    invariant every done, entry in entries {
      changes.get(done) is some(wanted) and entry.is_deletion == (wanted is none)
    }

    invariant every _, entry in entries { entry.is_deletion or not keys.all(pair => pair.1) }

    entries[key] = Entry { place: places[index], is_deletion }
  }

  @history.add(number, span.now, places[keys.size], entries)
  @began = span.began
  Outcome { moment: number, discarded }
}

// Returns whether the latest moment has this value already. A damaged value equals nothing, so
// writing it again repairs it.
fn Store.is_current(self, key: Str, value: Text?) -> Bool {
  claim if succeeds and result { (@history.current(key) is none) == (value is none) }

  if @latest() == 0 { return value is none }

  current = @get(key, @latest()) catch DamagedValue(_) { return false }
  current == value
}

// Each moment is later than the one before, even if the clock has stopped or gone back.
fn Store.span_until(self, clock: Moment) -> Span {
  now = if @history.timeline.moments.last() is some(latest) {
    max(clock, latest.time + 1us)
  } else {
    clock
  }

  Span { began: @began else now, now }
}
