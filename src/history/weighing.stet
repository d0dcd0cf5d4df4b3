// A moment's weight is what giving it up would free: its own record, and the versions that only it
// needs. A name with `version_bytes` in it leaves out the record.
//
// The weight depends on which other moments stay, so choose a function by the neighbors you mean:
// - The retained ones: `reweigh`. It updates the `own_bytes` that `moments` shows, and is due
//   whenever a moment gains or loses a neighbor.
// - Those left in a trial: `reweigh_in_trial`. It does the same while moments are being chosen,
//   when gaps only widen, and the chosen moments' versions are still in the catalog.
// - Those that a choice keeps: `weight_among_kept`. It takes any neighbors, so it suits sparing and
//   planning, but may have to visit each moment between them.
// - The protected ones: `weight_among_protected`. That's how much protecting the moment changes the
//   freeable bytes. It only answers when that's cheap.
part of history

spec fn is_weighed(timeline: Timeline, catalog: Catalog, index: Int) -> Bool {
  require 0 <= index < timeline.moments.size - 1

  retained = timeline.moments[index]
  retained.own_bytes == retained.record.bytes + catalog.bytes_only_for(timeline.neighbors(index))
}

// Updates the weight of the moment at this index, if it's one that has a successor.
fn reweigh(edit timeline: Timeline, catalog: Catalog, changed: Changed, index: Int) {
  proved require lists_every_version(changed, timeline, catalog)

  claim identical(timeline.holds, old timeline.holds)
    and timeline.moments.size == old timeline.moments.size
  claim every i, retained in timeline.moments {
    retained == Retained { ..(old timeline.moments)[i], own_bytes: retained.own_bytes }
      and (i == index or retained.own_bytes == (old timeline.moments)[i].own_bytes)
  }

  claim timeline.records() == (old timeline).records()
  claim timeline.protected_records([]) == (old timeline).protected_records([])
  claim every i in 0..timeline.moments.size - 1 {
    if i == index or is_weighed(old timeline, catalog, i) { is_weighed(timeline, catalog, i) }
  }

  claim lists_every_version(changed, timeline, catalog)
  claim every number: Int { timeline.has(number) == (old timeline).has(number) }

  if index < 0 or index >= timeline.moments.size - 1 { return }

  // A key counts only if it changed both at this moment and at the next, so either set will do.
  around = timeline.neighbors(index)
  own = changed[around.moment]
  next = changed[around.after]
  bytes = catalog.own_version_bytes(around, if own.size < next.size { own } else { next })
  timeline.set_own_bytes(index, timeline.moments[index].record.bytes + bytes)
}

// The keys that changed over a run of moments. It only names the moment with the largest set of
// them, since the oldest moment's has every key, which would be slow to copy.
data RunKeys { largest: Int, others: Set<Text> = Set() }

// For each moment that has inherited the changes of chosen ones, all of their keys.
type Runs = Map<Int, RunKeys>

// True if the run has each key that changed between these moments, in just one of its two sets.
spec fn History.is_listed_in(self, run: RunKeys, earlier: Int, later: Int) -> Bool {
  every key: Text {
    if @is_changed_at(key, run.largest) {
      not run.others.has(key)
    } else {
      run.others.has(key) or @catalog.count_between(key, earlier, later) == 0
    }
  }
}

spec fn History.is_changed_at(self, key: Str, number: Int) -> Bool {
  @changed.get(number) is some(keys) and keys.has(key)
}

spec fn History.knows_keys(self, runs: Runs, earlier: Int, later: Int) -> Bool {
  if runs.get(later) is some(run) { return @is_listed_in(run, earlier, later) }
  every key: Text {
    @is_changed_at(key, later) or @catalog.count_between(key, earlier, later) == 0
  }
}

// True if the trial has some of these moments, and `runs` the keys that changed between them.
spec fn History.is_tried_by(self, trial: Timeline, runs: Runs) -> Bool {
  every i, tried in trial.moments {
    @knows_keys(runs, trial.number_before(i), tried.number)
      and every retained in @timeline.moments {
        retained.number != tried.number or retained.record == tried.record
      }
  }
}

fn History.size_of(self, run: RunKeys) -> Int { @changed[run.largest].size + run.others.size }

// The next moment inherits this one's keys.
fn History.merge_runs(self, edit runs: Runs, around: Neighbors) {
  proved require around.moment != around.after
  proved require @knows_keys(runs, around.before, around.moment),
    @knows_keys(runs, around.moment, around.after)

  claim @knows_keys(runs, around.before, around.after)
  claim every number: Int {
    number == around.moment
      or number == around.after
      or identical(runs.get(number), (old runs).get(number))
  }

  var larger = runs.swap_remove(around.moment) else RunKeys { largest: around.moment }
  var smaller = runs.swap_remove(around.after) else RunKeys { largest: around.after }
  if @size_of(smaller) > @size_of(larger) { swap(edit smaller, edit larger) }
  add_missing(edit larger.others, @changed[smaller.largest], @changed[larger.largest])
  add_missing(edit larger.others, smaller.others, @changed[larger.largest])
  runs[around.after] = larger
}

fn add_missing(edit others: Set<Text>, keys: Set<Text>, listed: Set<Text>) {
  claim every key: Text {
    others.has(key) == ((old others).has(key) or (keys.has(key) and not listed.has(key)))
  }

  for key in keys {
    if not listed.has(key) { others.add(key) }
  }
}

// Like `reweigh`, for a trial whose chosen moments still have their versions in the catalog.
fn History.reweigh_in_trial(self, edit trial: Timeline, runs: Runs, index: Int) {
  proved require @is_tried_by(trial, runs)

  claim @is_tried_by(trial, runs) and identical(trial.holds, old trial.holds)
  claim trial.numbers() == (old trial).numbers() and trial.moments.size == old trial.moments.size
  claim every i in 0..trial.moments.size - 1 {
    if i == index or is_weighed(old trial, @catalog, i) { is_weighed(trial, @catalog, i) }
  }

  if index < 0 or index >= trial.moments.size - 1 { return }

  bytes = @version_bytes_by_runs(runs, trial.neighbors(index))
  trial.set_own_bytes(index, trial.moments[index].record.bytes + bytes)
}

fn History.version_bytes_by_runs(self, runs: Runs, around: Neighbors) -> Int {
  proved require around.is_ordered()
  proved require @knows_keys(runs, around.before, around.moment),
    @knows_keys(runs, around.moment, around.after)

  claim result == @catalog.bytes_only_for(around)

  (own_alone, next_alone) = (RunKeys { largest: around.moment }, RunKeys { largest: around.after })
  own = runs.get(around.moment) else own_alone
  next = runs.get(around.after) else next_alone
  run = if @size_of(own) < @size_of(next) { own } else { next }
  proof two_sets_add_up(@catalog, around, @changed[run.largest], run.others)
  @catalog.own_version_bytes_of(around, @changed[run.largest])
    + @catalog.own_version_bytes_of(around, run.others)
}

// How many bytes of versions only a moment needs, for each pair of neighbors that it's been tried
// with.
type VersionBytes = Map<Neighbors, Int>

spec fn are_counted_right(counted: VersionBytes, catalog: Catalog) -> Bool {
  every around, bytes in counted { bytes == catalog.bytes_only_for(around) }
}

// Returns what a moment would weigh if every other moment between these neighbors were gone. To
// count its versions afresh for each moment of a wide gap would take the square of the width, so
// this steps from a moment that has been counted, on the side that has fewer keys.
fn History.weight_among_kept(
  self,
  retained: Retained,
  around: Neighbors,
  edit counted: VersionBytes,
) -> Int {
  proved require around.moment == retained.number
  proved require around.before < around.moment < around.after, are_counted_right(counted, @catalog)
  proved require around.before == 0 or @timeline.has(around.before)
  proved require @timeline.has(around.moment), @timeline.has(around.after)

  claim result == retained.record.bytes + @catalog.bytes_only_for(around)
    and are_counted_right(counted, @catalog)

  // A neighbor needs nothing beyond what's kept for it anyway.
  proof neighbors_need_nothing(@catalog, around)
  counted[around.at(around.before)] = 0
  counted[around.at(around.after)] = 0

  // These count the moments up to and including the one that they stand for.
  target = @timeline.index_of(around.moment) + 1
  var count = @nearest_counted(around, target, counted)
  var bytes = counted[around.at(@timeline.number_before(count))]
  while count != target {
    invariant 0 <= count <= @timeline.moments.size and are_counted_right(counted, @catalog)
    invariant bytes == @catalog.bytes_only_for(around.at(@timeline.number_before(count)))

    if count < target {
      bytes += @version_bytes_gained_at(count, around)
      count += 1
    } else {
      count -= 1
      bytes -= @version_bytes_gained_at(count, around)
    }

    counted[around.at(@timeline.number_before(count))] = bytes
  }

  retained.record.bytes + bytes
}

// Looks outward from `target` for the counted moment that has the fewest changes on the way.
fn History.nearest_counted(self, around: Neighbors, target: Int, counted: VersionBytes) -> Int {
  proved require 0 <= target <= @timeline.moments.size
  proved require around.before <= @timeline.number_before(target) <= around.after
  proved require around.before == 0 or @timeline.has(around.before), @timeline.has(around.after)
  proved require counted.has(around.at(around.before)), counted.has(around.at(around.after))

  claim 0 <= result <= @timeline.moments.size
    and around.before <= @timeline.number_before(result) <= around.after

  var low = target, high = target, keys_below = 0, keys_above = 0
  loop {
    if counted.has(around.at(@timeline.number_before(low))) { return low }
    if counted.has(around.at(@timeline.number_before(high))) { return high }

    below = keys_below + 1 + @changed[@timeline.moments[low - 1].number].size
    above = keys_above + 1 + @changed[@timeline.moments[high].number].size
    if below <= above {
      (low, keys_below) = (low - 1, below)
    } else {
      (high, keys_above) = (high + 1, above)
    }
  }
}

// Returns how many more bytes of versions the moment at this index needs between the neighbors than
// the one before it.
fn History.version_bytes_gained_at(self, index: Int, around: Neighbors) -> Int {
  proved require 0 <= index < @timeline.moments.size
  proved require around.before <= @timeline.number_before(index),
    @timeline.moments[index].number <= around.after

  claim result
    == @catalog.bytes_only_for(around.at(@timeline.moments[index].number))
      - @catalog.bytes_only_for(around.at(@timeline.number_before(index)))

  (earlier, later) =
    (around.at(@timeline.number_before(index)), around.at(@timeline.moments[index].number))
  keys = @changed[later.moment]
  proof only_changed_keys_differ(@catalog, earlier, later, keys)
  @catalog.own_version_bytes_of(later, keys) - @catalog.own_version_bytes_of(earlier, keys)
}

// True if protecting this moment too would take that many of the freeable bytes.
spec fn takes_to_protect(
  timeline: Timeline,
  catalog: Catalog,
  number: Int,
  bytes: Int,
  keeping: [Int],
) -> Bool {
  if timeline.is_protected(number, keeping) { return bytes == 0 }
  any retained in timeline.moments {
    any around: Neighbors {
      retained.number == number
        and around.moment == number
        and timeline.is_unprotected_gap(around, keeping)
        and bytes == retained.record.bytes + catalog.bytes_only_for(around)
    }
  }
}

// Returns what a moment would weigh if only it and the protected ones were left, or 0 if it's one
// of them. Returns none if working that out could take more than the keys of the next moment.
fn weight_among_protected(
  timeline: Timeline,
  catalog: Catalog,
  changed: Changed,
  number: Int,
  keeping: [Int] = [],
) -> Int? {
  proved require timeline.has(number), lists_every_version(changed, timeline, catalog)
  proved require every i in 0..timeline.moments.size - 1 { is_weighed(timeline, catalog, i) }

  claim if result is some(bytes) { takes_to_protect(timeline, catalog, number, bytes, keeping) }

  around = timeline.protected_around(number, keeping) else return 0
  index = timeline.index_of(number)
  nearest = timeline.neighbors(index)
  if around == nearest { return timeline.moments[index].own_bytes }
  if around.after != nearest.after { return none }
  timeline.moments[index].record.bytes + catalog.own_version_bytes(around, changed[around.after])
}
