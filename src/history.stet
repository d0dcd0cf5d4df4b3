// The index of a store: which record each key has at each retained moment, and what giving up a
// moment would free. It holds no values and does no I/O.
part thinning, proofs/history, proofs/thinning

import ./catalog {
  Catalog, nothing_is_unneeded, one_moment_fewer, one_moment_more, no_moment_saves_bytes,
  neighbors_need_nothing, only_changed_keys_differ, thinning_keeps_the_rest, two_sets_add_up,
}
import ./place { Place }
import ./policy { Span }
import ./timeline { Hold, Number, Retained, Timeline }
import ./versions { Entry, Neighbors, are_in_order, number_before, same_numbers }

// For each retained moment, the keys that differ from the retained moment before it. It only says
// where to look for versions to free, so no read depends on it.
type Changed = Map<Int, Set<Text>>

pub type History {
  pub readonly timeline: Timeline = Timeline.new(),
  pub readonly catalog: Catalog,
  changed: Changed = Map(),

  // What giving up every unprotected moment would free. A refusal has to count every key to learn
  // that, so it's remembered, and kept up to date for as long as that's cheap.
  spare: Int? = none,
}
  claim if @spare is some(bytes) {
    bytes == bytes_of(@timeline, @catalog) - protected_bytes_of(@timeline, @catalog)
  }

  // No version is stored unless a retained moment sees it.
  claim @catalog.is_written_by(@timeline.latest())
  claim lists_every_version(@changed, @timeline, @catalog)

  // What each moment is said to free is never out of date.
  claim every i in 0..@timeline.moments.size - 1 { is_weighed(@timeline, @catalog, i) }

  // Whatever is done, each earlier moment that remains reads exactly as it did.
  claim every method { @keeps_past_of(old self) }

// A moment that was given up, and the records that nothing needs any more.
pub data Discarded { number: Int, records: List<Place> }

pub spec fn Discarded.total(self) -> Int { @records.sum(record => record.bytes) }

pub fn Discarded.bytes(self) -> Int {
  claim result == @total()

  @records.sum(record => record.bytes)
}

// A moment that would be given up, and what it would free at that point.
pub data Planned { number: Int, bytes: Int }

// True if these steps free `wanted` bytes, and wouldn't without the last of them.
pub spec fn are_just_enough(planned: [Planned], wanted: Int) -> Bool {
  freed = planned.sum(step => step.bytes)
  freed >= wanted
    and if planned.last() is some(final) { freed - final.bytes < wanted } else { true }
}

// Giving up every unprotected moment would free only `available` bytes of the `wanted`.
pub data NoRoom { wanted: Int, available: Int }

// Every deletion has to take `deletion_bytes`.
pub fn History.new(deletion_bytes: Size) -> History {
  History { catalog: Catalog.new(deletion_bytes) }
}

// Between two retained moments, a key has a new version only if it's listed, and then just one.
spec fn lists_every_version(changed: Changed, timeline: Timeline, catalog: Catalog) -> Bool {
  every i, retained in timeline.moments {
    every key: Text {
      catalog.count_between(key, timeline.number_before(i), retained.number)
        <= if changed.get(retained.number) is some(keys) and keys.has(key) { 1 } else { 0 }
    }
  }
}

spec fn is_weighed(timeline: Timeline, catalog: Catalog, index: Int) -> Bool {
  require 0 <= index < timeline.moments.size - 1

  retained = timeline.moments[index]
  retained.own_bytes == retained.record.bytes + catalog.bytes_only_for(timeline.neighbors(index))
}

// What the records of all its moments and versions take.
pub spec fn History.bytes(self) -> Int { bytes_of(@timeline, @catalog) }

spec fn bytes_of(timeline: Timeline, catalog: Catalog) -> Int {
  timeline.moments.sum(retained => retained.record.bytes) + catalog.bytes()
}

// What it would take to store only the protected moments: a record for each, and for each
// difference from the one before it.
pub spec fn History.protected_bytes(self) -> Int { protected_bytes_of(@timeline, @catalog) }

spec fn protected_bytes_of(timeline: Timeline, catalog: Catalog) -> Int {
  kept = timeline.protected_numbers()
  timeline.protected_records().sum(pair => pair.1.bytes) + catalog.bytes_to_store(kept, kept.size)
}

// What giving up every unprotected moment would free.
pub spec fn History.spare_bytes(self) -> Int { @bytes() - @protected_bytes() }

// True unless this moment is missing from `kept`, and `room` more bytes would do to keep it too.
pub spec fn History.has_no_room_for(self, retained: Retained, kept: [Int], room: Int) -> Bool {
  every around: Neighbors {
    if around.moment == retained.number and around.is_gap_in(kept) {
      retained.record.bytes + @catalog.bytes_only_for(around) > room
    }
  }
}

// True if it has this moment, and says that giving it up would free just those bytes.
pub spec fn History.lists(self, discarded: Discarded) -> Bool {
  any retained in @timeline.moments {
    retained.number == discarded.number and retained.own_bytes == discarded.total()
  }
}

// True if nothing differs but whether the spare bytes have been counted.
pub spec fn History.is_same_as(self, other: History) -> Bool {
  identical(@timeline, other.timeline)
    and identical(@catalog, other.catalog)
    and identical(@changed, other.changed)
}

// No earlier moment has come back, and each one that remains reads as it did.
pub spec fn History.keeps_past_of(self, earlier: History) -> Bool {
  every retained in @timeline.moments {
    if retained.number <= earlier.timeline.latest() {
      earlier.timeline.has(retained.number) and every key: Text {
        @catalog.value_at(key, retained.number) == earlier.catalog.value_at(key, retained.number)
      }
    }
  }
}

// Returns where a key's value at this moment is, or none if it had no value then.
pub fn History.read(self, key: Str, moment: Int) -> Place? fails timeline.Unreadable {
  // A discarded moment is refused, and never answered from another moment's data.
  claim succeeds == @timeline.has(moment)
  claim if fails timeline.Unreadable(reason) { @timeline.explains(reason, moment) }
  claim if succeeds { result == @catalog.value_at(key, moment) }

  _ = @timeline.find(moment)
  @catalog.value_at(key, moment)
}

// Returns where a key's value at the latest moment is, or none if it has no value.
pub fn History.current(self, key: Str) -> Place? { @catalog.value_at(key, @timeline.latest()) }

// Returns each key that had a value at this moment, in order, with where that value is.
pub fn History.read_all(self, moment: Int) -> List<(Str, Place)> fails timeline.Unreadable {
  claim succeeds == @timeline.has(moment)
  claim if fails timeline.Unreadable(reason) { @timeline.explains(reason, moment) }
  claim if succeeds { @catalog.is_listed_by(result, moment) }

  _ = @timeline.find(moment)
  @catalog.values_at(moment)
}

// Returns each key with this prefix that has different records at two moments, in order.
pub fn History.rewritten_between(self, from: Int, to: Int, prefix: Str) -> List<Str> {
  claim succeeds == (@timeline.has(from) and @timeline.has(to))
  claim if succeeds { @catalog.lists_rewritten(result, from, to, prefix) }

  _ = @timeline.find(from)
  _ = @timeline.find(to)
  @catalog.rewritten_between(from, to, prefix)
}

// Returns the index of each retained moment where a key has another record than at the one before.
// The two records may still hold the same text.
pub fn History.rewrites_of(self, key: Str) -> List<Int> {
  claim result == range_list(0, @timeline.moments.size).filter(index => {
    @catalog.value_at(key, @timeline.moments[index].number)
      != @catalog.value_at(key, @timeline.number_before(index))
  })

  versions = @catalog.keys.get(key) else return []
  var found = List<Int>()
  for index, retained in @timeline.moments {
    if versions.value_at(retained.number) != versions.value_at(@timeline.number_before(index)) {
      found.push(index)
    }
  }

  found
}

// Adds the new latest moment. `record` is its own, and `entries` are what it changes. A deletion
// has to be of a key that has a value.
pub fn History.add(
  edit self,
  number: Number,
  time: Moment,
  record: Place,
  entries: Map<Text, Entry>,
) {
  require number > @timeline.latest()
  require @timeline.can_add_at(time)

  // No earlier moment reads differently.
  claim every key: Text, moment: Int {
    if moment < number {
      @catalog.value_at(key, moment) == (old @catalog).value_at(key, moment)
    }
  }

  // The new moment reads what was written, and is otherwise like the one before it.
  claim every key: Text {
    @catalog.value_at(key, number) == match entries.get(key) {
      some(entry) => if entry.is_deletion { none } else { some(entry.place) }
      none => (old self).current(key)
    }
  }

  claim @bytes()
    == (old self).bytes() + record.bytes + entries.values().sum(entry => entry.place.bytes)
  claim @timeline.latest() == number and identical(@timeline.holds, old @timeline.holds)
  claim every other: Int {
    @timeline.has(other) == ((old self).timeline.has(other) or other == number)
  }

  prove every key: Text { @catalog.count_between(key, @timeline.latest(), number) == 0 }
  previous = @timeline.latest()
  @catalog.add_all(number, entries)
  @changed[number] = Set.of(entries.keys())
  @timeline.add(Retained { number, time, record, own_bytes: record.bytes })
  weigh(edit @timeline, @catalog, @changed, @timeline.moments.size - 2)

  // The moment that was the latest may have lost its protection.
  if @spare.take() is some(spare) and previous > 0 {
    if bytes_to_protect(@timeline, @catalog, @changed, previous) is some(bytes) {
      proof one_moment_later(@timeline, @catalog, @changed, old self, bytes)
      @spare = spare + bytes
    }
  }
}

pub fn History.hold(edit self, name: Str, hold: Hold) {
  claim succeeds == (old self).timeline.has(hold.moment)
  claim if succeeds { @timeline.holds.get(name) == hold }

  _ = @timeline.find(hold.moment)
  bytes = if @spare is none {
    none
  } else {
    bytes_to_protect(@timeline, @catalog, @changed, hold.moment)
  }

  @timeline.hold(name, hold)
  if @spare.take() is some(spare) and bytes is some(taken) {
    proof one_more_protected(@timeline, old @timeline, @catalog, hold.moment, taken)
    @spare = spare - taken
  }
}

pub fn History.release(edit self, name: Str) {
  claim identical(SpecMap.of(@timeline.holds), SpecMap.of(old @timeline.holds).without(name))

  moment = @timeline.holds.get(name)?.moment else return
  @timeline.release(name)
  if @spare.take() is some(spare)
      and bytes_to_protect(@timeline, @catalog, @changed, moment) is some(bytes) {
    proof one_more_protected(old @timeline, @timeline, @catalog, moment, bytes)
    @spare = spare + bytes
  }
}

// True if protecting this moment too would take that many of the spare bytes.
spec fn takes_to_protect(timeline: Timeline, catalog: Catalog, number: Int, bytes: Int) -> Bool {
  if timeline.is_protected(number) { return bytes == 0 }
  any retained in timeline.moments {
    any around: Neighbors {
      retained.number == number
        and around.moment == number
        and timeline.is_unprotected_gap(around)
        and bytes == retained.record.bytes + catalog.bytes_only_for(around)
    }
  }
}

// Returns none if working that out could take more than the keys of the next moment.
fn bytes_to_protect(timeline: Timeline, catalog: Catalog, changed: Changed, number: Int) -> Int? {
  proved require timeline.has(number), lists_every_version(changed, timeline, catalog)
  proved require every i in 0..timeline.moments.size - 1 { is_weighed(timeline, catalog, i) }

  claim if result is some(bytes) { takes_to_protect(timeline, catalog, number, bytes) }

  around = timeline.protected_around(number) else return 0
  index = timeline.index_of(number)
  nearest = timeline.neighbors(index)
  if around == nearest { return timeline.moments[index].own_bytes }
  if around.after != nearest.after { return none }
  timeline.moments[index].record.bytes + catalog.own_bytes(around, changed[around.after])
}

// Frees `wanted` bytes. It chooses the cheapest moments until they're enough, and gives up those of
// them that are needed.
pub fn History.free(edit self, wanted: Int, span: Span) -> List<Discarded> fails NoRoom {
  // Every moment that remains reads exactly as it did.
  claim every retained in @timeline.moments {
    (old self).timeline.has(retained.number) and every key: Text {
      @catalog.value_at(key, retained.number) == (old @catalog).value_at(key, retained.number)
    }
  }

  // No pin or snapshot is dropped to make room, so the Timeline's claims keep their moments.
  claim identical(@timeline.holds, old @timeline.holds)
  claim @timeline.latest() == (old self).timeline.latest()

  claim if succeeds { result.sum(gone => gone.total()) >= wanted }

  // The moments that are gone are just those that it reports.
  claim if succeeds {
    every number: Int {
      result.any(gone => gone.number == number)
        == ((old self).timeline.has(number) and not @timeline.has(number))
    }
  }

  // It's refused only if giving up every unprotected moment wouldn't do, and says what that would
  // free.
  claim fails == (wanted > 0 and wanted > (old self).spare_bytes())
  claim if fails NoRoom(no_room) { no_room.available == @spare_bytes() }

  // The bytes that it reports are the bytes that are gone, and it stops as soon as they're enough.
  claim if succeeds {
    @bytes() == (old self).bytes() - result.sum(gone => gone.total())
  }

  claim if succeeds and result.last() is some(final) {
    result.sum(gone => gone.total()) - final.total() < wanted
  }

  // No moment goes that could have been kept, given the others that go.
  claim if succeeds {
    every retained in old @timeline.moments {
      (old self).has_no_room_for(
        retained,
        @timeline.numbers(),
        result.sum(gone => gone.total()) - wanted,
      )
    }
  }

  // The first to go frees what it was listed with. Its neighbors are then weighed again.
  claim if succeeds and result.first() is some(first) { (old self).lists(first) }

  // A refusal costs no history, and nor does a write that fits already.
  claim if fails or wanted <= 0 { @is_same_as(old self) }

  if wanted <= 0 { return [] }
  var weights = Weights()
  choice = @decide(wanted, span, edit weights) catch no_room {
    @spare = no_room.available
    fail no_room
  }

  @discard_all(choice)
}

// Returns what `free` would give up, and changes nothing.
pub fn History.plan(self, wanted: Int, span: Span) -> List<Planned> fails NoRoom {
  claim fails == (wanted > 0 and wanted > @spare_bytes())
  claim if succeeds { are_just_enough(result, wanted) }

  if wanted <= 0 { return [] }
  var weights = Weights()
  choice = @decide(wanted, span, edit weights)
  var kept = @timeline.number_list(), planned = List<Planned>()
  proof everything_is_kept(self)
  for turn, gone in choice.going {
    invariant @is_split_into(kept, choice.going[..turn]) and are_right(weights, @catalog)
    invariant planned.size == turn
      and planned.sum(step => step.bytes) == @bytes() - @bytes_to_keep(kept)
    invariant if turn > 0 and @has_no_room_for(choice.going[turn - 1], kept, choice.surplus) {
      planned[turn - 1].bytes > choice.surplus
    }

    prove kept.has(gone.number)
      and kept.has(@timeline.latest())
      and gone.number < @timeline.latest()
    index = kept.partition_point(number => number < gone.number)
    around = Neighbors {
      before: kept.get(index - 1) else 0,
      moment: gone.number,
      after: kept[index + 1],
    }

    proof one_more_goes(self, kept, choice.going[..turn], index, gone, around)
    planned.push(Planned {
      number: gone.number,
      bytes: gone.record.bytes + @weigh_between(around, edit weights),
    })

    _ = kept.remove(index)
    prove around.is_gap_in(kept)
  }

  proof same_numbers(kept, choice.kept)
  planned
}

fn History.discard_all(edit self, choice: Choice) -> List<Discarded> {
  proved require @is_split_into(choice.kept, choice.going)
  proved require every gone in choice.going { @has_no_room_for(gone, choice.kept, choice.surplus) }

  claim identical(@timeline.holds, old @timeline.holds)
    and @timeline.latest() == (old self).timeline.latest()
  claim @timeline.numbers() == choice.kept and @bytes() == (old self).bytes_to_keep(choice.kept)
  claim @bytes() == (old self).bytes() - result.sum(gone => gone.total())
  claim every number: Int {
    result.any(gone => gone.number == number)
      == ((old self).timeline.has(number) and not @timeline.has(number))
  }

  claim if result.first() is some(first) { (old self).lists(first) }
  claim if result.last() is some(final) { final.total() > choice.surplus }

  spec kept = choice.kept
  var discards = List<Discarded>()
  for turn, chosen in choice.going {
    invariant if discards.first() is some(first) {
      (old self).lists(first)
    } else {
      identical(self, old self)
    }

    invariant @keeps_past_of(old self) and @bytes_to_keep(kept) == (old self).bytes_to_keep(kept)
    invariant identical(@timeline.holds, old @timeline.holds)
      and @timeline.latest() == (old self).timeline.latest()
    invariant every number: Int {
      @timeline.has(number)
        == ((old self).timeline.has(number)
          and every i in 0..turn { choice.going[i].number != number })
    }

    invariant if discards.last() is some(final)
        and every retained in @timeline.moments { kept.has(retained.number) } {
      final.total() > choice.surplus
    }

    index = @timeline.index_of(chosen.number)
    spec was = self
    discards.push(@discard(index))
    proof discarding_keeps_the_rest(self, was, index, kept, choice.surplus)
  }

  prove every retained in @timeline.moments {
    @timeline.has(retained.number) and kept.has(retained.number)
  }

  proof only_kept_remain(self, kept)
  discards
}

// Returns how many bytes giving up every unprotected moment would free. It stops counting once it
// has reached `enough`, which is usually long before it has seen every key.
fn History.freeable_bytes(self, protected: Set<Int>, enough: Int) -> Int {
  proved require every number: Int { protected.has(number) == @timeline.is_protected(number) }

  claim result == @spare_bytes() or enough <= result <= @spare_bytes()

  spec numbers = @timeline.protected_numbers()
  proof catalog.no_more_than_stored(@catalog, numbers)
  spec of_moments =
    @timeline.records().sum(pair => if @timeline.is_protected(pair.0) { 0 } else { pair.1.bytes })
  prove @spare_bytes()
    == of_moments + @catalog.bytes() - @catalog.bytes_to_store(numbers, numbers.size)
  var bytes = 0, kept = List<Int>()
  for index, retained in @timeline.moments {
    spec done = @timeline.records()[..index]

    invariant kept == done.filter(pair => @timeline.is_protected(pair.0)).map(pair => pair.0)
    invariant bytes
      == done.sum(pair => if @timeline.is_protected(pair.0) { 0 } else { pair.1.bytes })

    prove bytes <= of_moments
    if bytes >= enough { return bytes }
    if protected.has(retained.number) {
      kept.push(retained.number)
    } else {
      bytes += retained.record.bytes
    }
  }

  prove kept == numbers and bytes == of_moments
  bytes + @catalog.bytes_unneeded_by(kept, enough - bytes)
}

// Works out again what only the moment at this index needs, if it's one that has a successor.
fn weigh(edit timeline: Timeline, catalog: Catalog, changed: Changed, index: Int) {
  proved require lists_every_version(changed, timeline, catalog)

  claim identical(timeline.holds, old timeline.holds)
    and timeline.moments.size == old timeline.moments.size
  claim every i, retained in timeline.moments {
    retained == Retained { ..(old timeline.moments)[i], own_bytes: retained.own_bytes }
      and (i == index or retained.own_bytes == (old timeline.moments)[i].own_bytes)
  }

  claim timeline.records() == (old timeline).records()
  claim timeline.protected_records() == (old timeline).protected_records()
  claim every i in 0..timeline.moments.size - 1 {
    if i == index or is_weighed(old timeline, catalog, i) { is_weighed(timeline, catalog, i) }
  }

  claim lists_every_version(changed, timeline, catalog)
  claim every number: Int { timeline.has(number) == (old timeline).has(number) }

  if index < 0 or index >= timeline.moments.size - 1 { return }

  // A key counts only if it changed both at this moment and at the next, so either set will do.
  around = timeline.neighbors(index)
  own = changed[around.moment]
  next = changed[around.after]
  bytes = catalog.own_bytes(around, if own.size < next.size { own } else { next })
  timeline.set_own_bytes(index, timeline.moments[index].record.bytes + bytes)
}

// Gives up the moment at this index of the timeline.
fn History.discard(edit self, index: Int) -> Discarded {
  proved require 0 <= index < @timeline.moments.size - 1
  proved require every _, hold in @timeline.holds { hold.moment != @timeline.moments[index].number }

  claim every retained in @timeline.moments {
    (old self).timeline.has(retained.number) and every key: Text {
      @catalog.value_at(key, retained.number) == (old @catalog).value_at(key, retained.number)
    }
  }

  claim result.number == (old @timeline.moments)[index].number
  claim result.total() == (old @timeline.moments)[index].own_bytes
  claim @bytes() == (old self).bytes() - result.total()
  claim @protected_bytes() == (old self).protected_bytes()
  claim @timeline.records() == (old @timeline).records().without(index)
  claim @catalog.is_thinned_from(old @catalog, (old @timeline).neighbors(index))
  claim every number: Int {
    @timeline.has(number) == ((old self).timeline.has(number) and number != result.number)
  }

  @spare = @spare.map(spare => spare - @timeline.moments[index].own_bytes)
  around = @timeline.neighbors(index)
  var records: List<Place> = [@timeline.remove(index).record]

  // The next moment inherits this one's changes. Merging the smaller set into the larger keeps that
  // cheap for the oldest moment, which has every key.
  var larger = @changed.swap_remove(around.moment) else panic("a moment has no set of changes")
  var smaller = replace(edit @changed[around.after], Set())
  if smaller.size > larger.size { swap(edit smaller, edit larger) }
  for key in smaller {
    spec freed = records.sum(record => record.bytes) - (old @timeline.moments)[index].record.bytes

    invariant @catalog.bytes() == (old @catalog).bytes() - freed
    invariant @catalog.bytes_only_for(around) == (old @catalog).bytes_only_for(around) - freed
    invariant @catalog.is_thinned_from(old @catalog, around)
    invariant every other: Text {
      _rest.has(other)
        or @catalog.count_between(other, around.before, around.after)
          <= if larger.has(other) { 1 } else { 0 }
    }

    released = @catalog.discard(key, around)
    records.extend(released)

    // Two versions go only for a key that came and went between the neighbors.
    if released.size == 2 { _ = larger.swap_remove(key) } else { larger.add(key) }
  }

  proof catalog.nothing_only_for(@catalog, around)
  spec kept = (old self).timeline.protected_numbers()
  prove every number in kept {
    (old self).timeline.has(number) and (old self).timeline.is_protected(number)
  }

  prove every number in kept { around.is_outside(number) }
  proof catalog.thinning_keeps_the_rest(@catalog, old @catalog, around, kept, kept.size)
  @changed[around.after] = larger
  proof merged_changes_are_listed(@changed, @timeline, @catalog, old self, index)
  proof others_stay_weighed(@timeline, @catalog, old self, index)
  weigh(edit @timeline, @catalog, @changed, index - 1)
  weigh(edit @timeline, @catalog, @changed, index)
  Discarded { number: around.moment, records }
}
