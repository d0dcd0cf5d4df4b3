// Finds moments, and reads and compares their values.
part of store

// The value's bytes in the file fail their checksum. Other values can still be read.
pub data DamagedValue { key: Text }

// A key reads as `value` at a retained moment, and didn't at the one before. The change was made at
// one of the moments from `earliest` to `moment`, of which only the last is retained.
pub data Revision { earliest: Int, moment: Int, time: Moment, value: Text? }

// How a key reads at two moments.
pub data Difference { key: Str, at_from: Text?, at_to: Text? }

pub fn Store.latest(self) -> Int { @history.timeline.latest() }

// Returns the retained moments, oldest first.
pub fn Store.moments(self) -> [Retained] { @history.timeline.moments }

// Fails as a read of this moment would, if it isn't retained.
pub fn Store.check_retained(self, moment: Int) { _ = @history.timeline.find(moment) }

// Returns the moment that a pin or a snapshot holds.
pub fn Store.moment_named(self, name: Str) -> Int {
  @history.timeline.holds.get(name)?.moment else fail NameProblem.unknown(name)
}

// Returns the last moment that was written at or before this time, to the millisecond.
pub fn Store.moment_at(self, time: Moment) -> Int {
  claim if succeeds { @history.timeline.is_last_by(result, time) }

  began = @began else fail timeline.Unreadable.never_written
  @history.timeline.moment_at(time, began)
}

pub fn Store.get(self, key: Str, moment: Int) -> Text? {
  claim (fails timeline.Unreadable) == not @history.timeline.has(moment)
  claim if fails timeline.Unreadable(reason) { @history.timeline.explains(reason, moment) }
  claim if succeeds {
    (result is none) == (@history.catalog.value_at(key, moment) is none)
  }

  // It never reads another key's record, or another moment's.
  claim before RecordFile.read_body(_, place) { @history.catalog.value_at(key, moment) == place }

  @read_value(key, try @history.read(key, moment))
}

// Passes `visit` each key and value of a moment, in the order of the keys. If a value is damaged,
// this visits the others before it fails, so that they can be rescued.
pub fn Store.scan(self, moment: Int, visit: fn(Str, Str)) {
  claim (fails timeline.Unreadable) == not @history.timeline.has(moment)
  claim if fails timeline.Unreadable(reason) { @history.timeline.explains(reason, moment) }

  // It never reads another key's record, or another moment's.
  claim before Store.read_value(_, key, place) { @history.catalog.value_at(key, moment) == place }

  var damaged: DamagedValue? = none
  for (key, place) in @history.read_all(moment) {
    visit(key, @read_value(key, place)) catch DamagedValue(e) { damaged = damaged else e }
  }

  if damaged is some(first) { fail first }
}

// Passes `visit` each change in how a key reads, oldest first.
pub fn Store.revisions(self, key: Str, visit: fn(Revision)) {
  var previous: Text? = none
  for index in @history.rewrites_of(key) {
    retained = @history.timeline.moments[index]
    value = @get(key, retained.number)
    if value == previous { continue }

    earliest = @history.timeline.number_before(index) + 1
    visit(Revision { earliest, moment: retained.number, time: retained.time, value })
    previous = value
  }
}

spec fn Store.has_both(self, from: Int, to: Int) -> Bool {
  @history.timeline.has(from) and @history.timeline.has(to)
}

// Passes `visit` each key with this prefix that reads differently at two moments, in order.
pub fn Store.diff(self, from: Int, to: Int, prefix: Str, visit: fn(Difference)) {
  claim (fails timeline.Unreadable) == not @has_both(from, to)

  // It reads only the keys that were rewritten or deleted, and only at these two moments.
  claim before Store.get(_, key, moment) {
    @history.catalog.is_rewritten(key, from, to, prefix) and (moment == from or moment == to)
  }

  for key in @history.rewritten_between(from, to, prefix) {
    if @compare(key, from, to) is some(difference) { visit(difference) }
  }
}

// Returns none if the key reads the same at both moments, as two records can.
fn Store.compare(self, key: Str, from: Int, to: Int) -> Difference? {
  (at_from, at_to) = (@get(key, from), @get(key, to))
  if at_from == at_to { none } else { Difference { key, at_from, at_to } }
}

fn Store.read_value(self, key: Str, place: Place) -> Text {
  @file.read_body(place)?.into_text() else fail DamagedValue { key }
}
