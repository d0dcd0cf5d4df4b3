// The index of a store: which record each key has at each retained moment, and what giving up a
// moment would free. It holds no values and does no I/O.
part history/thinning, history/weighing, proofs/history, proofs/thinning

import ./catalog {
  Catalog, nothing_is_unneeded, one_moment_fewer, one_moment_more, no_moment_saves_bytes,
  neighbors_need_nothing, only_changed_keys_differ, thinning_keeps_the_rest, two_sets_add_up,
}
import ./place { Place }
import ./policy { Span }
import ./timeline { Hold, Number, Retained, Timeline }
import ./versions { Entry, Neighbors, are_in_order, number_before, same_numbers }

// For each retained moment, the keys that differ from the retained moment before it. It only says
// where to look for versions to free, so no read depends on it.
type Changed = Map<Int, Set<Text>>

pub type History {
  pub readonly timeline: Timeline = Timeline.new(),
  pub readonly catalog: Catalog,
  changed: Changed = Map(),

  // What giving up every unprotected moment would free. A refusal has to count every key to learn
  // that, so it's remembered, and kept up to date for as long as that's cheap.
  known_freeable: Int? = none,
}
  claim if @known_freeable is some(bytes) {
    bytes == bytes_of(@timeline, @catalog) - protected_bytes_of(@timeline, @catalog, [])
  }

  // No version is stored unless a retained moment sees it.
  claim @catalog.is_written_by(@timeline.latest())
  claim lists_every_version(@changed, @timeline, @catalog)

  // What each moment is said to free is never out of date.
  claim every i in 0..@timeline.moments.size - 1 { is_weighed(@timeline, @catalog, i) }

  // Whatever is done, each earlier moment that remains reads exactly as it did.
  claim every method { @keeps_past_of(old self) }

// Every deletion has to take `deletion_bytes`.
pub fn History.new(deletion_bytes: Size) -> History {
  History { catalog: Catalog.new(deletion_bytes) }
}

// Between two retained moments, a key has a new version only if it's listed, and then just one.
spec fn lists_every_version(changed: Changed, timeline: Timeline, catalog: Catalog) -> Bool {
  every i, retained in timeline.moments {
    every key: Text {
      catalog.count_between(key, timeline.number_before(i), retained.number)
        <= if changed.get(retained.number) is some(keys) and keys.has(key) { 1 } else { 0 }
    }
  }
}

// What the records of all its moments and versions take.
pub spec fn History.bytes(self) -> Int { bytes_of(@timeline, @catalog) }

spec fn bytes_of(timeline: Timeline, catalog: Catalog) -> Int {
  timeline.moments.sum(retained => retained.record.bytes) + catalog.bytes()
}

// What it would take to store only the protected moments: a record for each, and for each
// difference from the one before it.
pub spec fn History.protected_bytes(self, keeping: [Int]) -> Int {
  protected_bytes_of(@timeline, @catalog, keeping)
}

spec fn protected_bytes_of(timeline: Timeline, catalog: Catalog, keeping: [Int]) -> Int {
  kept = timeline.protected_numbers(keeping)
  timeline.protected_records(keeping).sum(pair => pair.1.bytes)
    + catalog.bytes_to_store(kept, kept.size)
}

// What giving up every unprotected moment would free. Those in `keeping` count as protected.
pub spec fn History.freeable_bytes(self, keeping: [Int]) -> Int {
  @bytes() - @protected_bytes(keeping)
}

// True if nothing differs but whether the freeable bytes have been counted.
pub spec fn History.is_same_as(self, other: History) -> Bool {
  identical(@timeline, other.timeline)
    and identical(@catalog, other.catalog)
    and identical(@changed, other.changed)
}

// No earlier moment has come back, and each one that remains reads as it did.
pub spec fn History.keeps_past_of(self, earlier: History) -> Bool {
  every retained in @timeline.moments {
    if retained.number <= earlier.timeline.latest() {
      earlier.timeline.has(retained.number) and every key: Text {
        @catalog.value_at(key, retained.number) == earlier.catalog.value_at(key, retained.number)
      }
    }
  }
}

// Returns where a key's value at this moment is, or none if it had no value then.
pub fn History.read(self, key: Str, moment: Int) -> Place? fails timeline.Unreadable {
  // A discarded moment is refused, and never answered from another moment's data.
  claim succeeds == @timeline.has(moment)
  claim if fails timeline.Unreadable(reason) { @timeline.explains(reason, moment) }
  claim if succeeds { result == @catalog.value_at(key, moment) }

  _ = @timeline.find(moment)
  @catalog.value_at(key, moment)
}

// Returns where a key's value at the latest moment is, or none if it has no value.
pub fn History.current(self, key: Str) -> Place? { @catalog.value_at(key, @timeline.latest()) }

// Returns each key that had a value at this moment, in order, with where that value is.
pub fn History.read_all(self, moment: Int) -> List<(Str, Place)> fails timeline.Unreadable {
  claim succeeds == @timeline.has(moment)
  claim if fails timeline.Unreadable(reason) { @timeline.explains(reason, moment) }
  claim if succeeds { @catalog.is_listed_by(result, moment) }

  _ = @timeline.find(moment)
  @catalog.values_at(moment)
}

// Returns each key with this prefix that has different records at two moments, in order.
pub fn History.rewritten_between(self, from: Int, to: Int, prefix: Str) -> List<Str> {
  claim succeeds == (@timeline.has(from) and @timeline.has(to))
  claim if succeeds { @catalog.lists_rewritten(result, from, to, prefix) }

  _ = @timeline.find(from)
  _ = @timeline.find(to)
  @catalog.rewritten_between(from, to, prefix)
}

// Returns the index of each retained moment where a key has another record than at the one before.
// The two records may still hold the same text.
pub fn History.rewrites_of(self, key: Str) -> List<Int> {
  claim result == range_list(0, @timeline.moments.size).filter(index => {
    @catalog.value_at(key, @timeline.moments[index].number)
      != @catalog.value_at(key, @timeline.number_before(index))
  })

  versions = @catalog.keys.get(key) else return []
  var found = List<Int>()
  for index, retained in @timeline.moments {
    if versions.value_at(retained.number) != versions.value_at(@timeline.number_before(index)) {
      found.push(index)
    }
  }

  found
}

// Adds the new latest moment. `record` is its own, and `entries` are what it changes. A deletion
// has to be of a key that has a value.
pub fn History.add(
  edit self,
  number: Number,
  time: Moment,
  record: Place,
  entries: Map<Text, Entry>,
) {
  require number > @timeline.latest()
  require @timeline.can_add_at(time)

  // No earlier moment reads differently.
  claim every key: Text, moment: Int {
    if moment < number {
      @catalog.value_at(key, moment) == (old @catalog).value_at(key, moment)
    }
  }

  // The new moment reads what was written, and is otherwise like the one before it.
  claim every key: Text {
    @catalog.value_at(key, number) == match entries.get(key) {
      some(entry) => if entry.is_deletion { none } else { some(entry.place) }
      none => (old self).current(key)
    }
  }

  claim @bytes()
    == (old self).bytes() + record.bytes + entries.values().sum(entry => entry.place.bytes)
  claim @timeline.latest() == number and identical(@timeline.holds, old @timeline.holds)
  claim every other: Int {
    @timeline.has(other) == ((old self).timeline.has(other) or other == number)
  }

  prove every key: Text { @catalog.count_between(key, @timeline.latest(), number) == 0 }
  previous = @timeline.latest()
  @catalog.add_all(number, entries)
  @changed[number] = Set.of(entries.keys())
  @timeline.add(Retained { number, time, record, own_bytes: record.bytes })
  reweigh(edit @timeline, @catalog, @changed, @timeline.moments.size - 2)

  // The moment that was the latest may have lost its protection.
  if @known_freeable.take() is some(freeable) and previous > 0 {
    if weight_among_protected(@timeline, @catalog, @changed, previous) is some(bytes) {
      proof one_moment_later(@timeline, @catalog, @changed, old self, bytes)
      @known_freeable = freeable + bytes
    }
  }
}

pub fn History.hold(edit self, name: Str, hold: Hold) {
  claim succeeds == (old self).timeline.has(hold.moment)
  claim if succeeds { @timeline.holds.get(name) == hold }

  _ = @timeline.find(hold.moment)
  bytes = if @known_freeable is none {
    none
  } else {
    weight_among_protected(@timeline, @catalog, @changed, hold.moment)
  }

  @timeline.hold(name, hold)
  if @known_freeable.take() is some(freeable) and bytes is some(taken) {
    proof one_more_protected(@timeline, old @timeline, @catalog, hold.moment, taken)
    @known_freeable = freeable - taken
  }
}

pub fn History.release(edit self, name: Str) {
  claim identical(SpecMap.of(@timeline.holds), SpecMap.of(old @timeline.holds).without(name))

  moment = @timeline.holds.get(name)?.moment else return
  @timeline.release(name)
  if @known_freeable.take() is some(freeable)
      and weight_among_protected(@timeline, @catalog, @changed, moment) is some(bytes) {
    proof one_more_protected(old @timeline, @timeline, @catalog, moment, bytes)
    @known_freeable = freeable + bytes
  }
}
