// Works out which moments to give up, before any of them is. A moment that was chosen early may
// turn out not to be needed, and a discard can't be undone.
part of history

// How many bytes of versions only a moment needs, for each pair of neighbors that it's been tried
// with.
type Weights = Map<Neighbors, Int>

// The moments that stay, those that go in the order that they were chosen, and how many more bytes
// those free than were wanted.
data Choice { kept: List<Int>, going: List<Retained>, surplus: Int }

spec fn are_right(weights: Weights, catalog: Catalog) -> Bool {
  every around, bytes in weights { bytes == catalog.bytes_only_for(around) }
}

// What it would take to store only these of the retained moments.
spec fn History.bytes_to_keep(self, kept: [Int]) -> Int {
  require are_in_order(kept)

  @timeline.records().sum(pair => if kept.has(pair.0) { pair.1.bytes } else { 0 })
    + @catalog.bytes_to_store(kept, kept.size)
}

// True if each retained moment either stays or goes, and none that goes is protected.
spec fn History.is_split_into(self, kept: [Int], going: [Retained]) -> Bool {
  are_in_order(kept)
    and (every number in kept { @timeline.has(number) })
    and going.all_distinct(gone => gone.number)
    and (every gone in going {
      @timeline.moments.has(gone)
        and not kept.has(gone.number)
        and not @timeline.is_protected(gone.number)
    })
    and every retained in @timeline.moments { kept.has(retained.number) or going.has(retained) }
}

spec fn History.frees(self, choice: Choice, wanted: Int) -> Bool {
  @is_split_into(choice.kept, choice.going)
    and choice.surplus >= 0
    and @bytes() - @bytes_to_keep(choice.kept) == wanted + choice.surplus
}

// Returns which moments have to go, to free `wanted` bytes.
fn History.decide(self, wanted: Int, span: Span, edit weights: Weights) -> Choice fails NoRoom {
  proved require wanted > 0, are_right(weights, @catalog)

  claim fails == (wanted > @spare_bytes())
  claim if fails NoRoom(no_room) { no_room.available == @spare_bytes() }
  claim if succeeds { @frees(result, wanted) and are_right(weights, @catalog) }
  claim if succeeds {
    every gone in result.going { @has_no_room_for(gone, result.kept, result.surplus) }
  }

  if @spare is some(available) and available < wanted { fail NoRoom { wanted, available } }

  protected = @timeline.protected()
  if @spare is none {
    available = @freeable_bytes(protected, enough: wanted)
    if available < wanted { fail NoRoom { wanted, available } }
  }

  chosen = @choose(wanted, protected, span, edit weights)
  @spare_unneeded(chosen, edit weights)
}

// The keys that changed over a run of moments. It only names the moment with the largest set of
// them, since the oldest moment's has every key, which would be slow to copy.
data RunKeys { largest: Int, others: Set<Text> = Set() }

// For each moment that has inherited the changes of chosen ones, all of their keys.
type Runs = Map<Int, RunKeys>

// True if the run has each key that changed between these moments, in just one of its two sets.
spec fn History.is_listed_in(self, run: RunKeys, earlier: Int, later: Int) -> Bool {
  every key: Text {
    if @is_changed_at(key, run.largest) {
      not run.others.has(key)
    } else {
      run.others.has(key) or @catalog.count_between(key, earlier, later) == 0
    }
  }
}

spec fn History.is_changed_at(self, key: Str, number: Int) -> Bool {
  @changed.get(number) is some(keys) and keys.has(key)
}

spec fn History.knows_keys(self, runs: Runs, earlier: Int, later: Int) -> Bool {
  if runs.get(later) is some(run) { return @is_listed_in(run, earlier, later) }
  every key: Text {
    @is_changed_at(key, later) or @catalog.count_between(key, earlier, later) == 0
  }
}

fn History.size_of(self, run: RunKeys) -> Int { @changed[run.largest].size + run.others.size }

// Chooses the cheapest moment again and again, until they'd free `wanted` bytes.
fn History.choose(
  self,
  wanted: Int,
  protected: Set<Int>,
  span: Span,
  edit weights: Weights,
) -> Choice {
  proved require 0 < wanted <= @spare_bytes(), are_right(weights, @catalog)
  proved require every number: Int { protected.has(number) == @timeline.is_protected(number) }

  claim @frees(result, wanted) and are_right(weights, @catalog)

  // The trial is the timeline without the chosen moments. Most writes need only one, and so no
  // trial.
  var trial = Timeline.new(), runs = Runs()
  var going = List<Retained>(), freed = 0
  proof everything_is_kept(self)
  loop {
    spec left = if going.is_empty() { @timeline } else { trial }

    invariant freed < wanted and trial.holds.is_empty() and are_right(weights, @catalog)
    invariant @is_split_into(left.numbers(), going)
    invariant freed == @bytes() - @bytes_to_keep(left.numbers())
    invariant @is_tried_by(left, runs)
    invariant every i in 0..left.moments.size - 1 { is_weighed(left, @catalog, i) }

    remaining = if going.is_empty() { @timeline } else { trial }
    cheapest = policy.cheapest(remaining.moments, protected, span)

    // The moments never run out before they've freed what was counted.
    prove cheapest is not none by {
      if cheapest is none { only_protected_are_kept(self, remaining.numbers(), going) }
    }

    index = cheapest else never
    around = remaining.neighbors(index)
    gone = @timeline.moments[@timeline.index_of(around.moment)]
    bytes = remaining.moments[index].own_bytes
    prove bytes == gone.record.bytes + @catalog.bytes_only_for(around)
    proof one_more_goes(self, remaining.numbers(), going, index, gone, around)
    weights[around] = bytes - gone.record.bytes
    going.push(gone)
    freed += bytes
    if freed >= wanted {
      var kept = remaining.number_list()
      _ = kept.remove(index)
      return Choice { kept, going, surplus: freed - wanted }
    }

    if going.size == 1 { trial = @timeline.without_holds() }
    @leave_out(edit trial, edit runs, index)
  }
}

// True if the trial has some of these moments, and `runs` the keys that changed between them.
spec fn History.is_tried_by(self, trial: Timeline, runs: Runs) -> Bool {
  every i, tried in trial.moments {
    @knows_keys(runs, trial.number_before(i), tried.number)
      and every retained in @timeline.moments {
        retained.number != tried.number or retained.record == tried.record
      }
  }
}

// Does to the trial what `discard` would do to the timeline.
fn History.leave_out(self, edit trial: Timeline, edit runs: Runs, index: Int) {
  proved require 0 <= index < trial.moments.size - 1,
    trial.holds.is_empty(),
    @is_tried_by(trial, runs)
  proved require every i in 0..trial.moments.size - 1 { is_weighed(trial, @catalog, i) }

  claim trial.numbers() == (old trial).numbers().without(index) and trial.holds.is_empty()
  claim @is_tried_by(trial, runs)
  claim every i in 0..trial.moments.size - 1 { is_weighed(trial, @catalog, i) }

  @merge_runs(edit runs, trial.neighbors(index))
  _ = trial.remove(index)
  prove trial.numbers() == (old trial).numbers().without(index)
  prove every i in 0..trial.moments.size - 1 {
    i == index - 1 or i == index or is_weighed(trial, @catalog, i)
  }

  @weigh_in_trial(edit trial, runs, index - 1)
  @weigh_in_trial(edit trial, runs, index)
}

// The next moment inherits this one's keys.
fn History.merge_runs(self, edit runs: Runs, around: Neighbors) {
  proved require around.moment != around.after
  proved require @knows_keys(runs, around.before, around.moment),
    @knows_keys(runs, around.moment, around.after)

  claim @knows_keys(runs, around.before, around.after)
  claim every number: Int {
    number == around.moment
      or number == around.after
      or identical(runs.get(number), (old runs).get(number))
  }

  var larger = runs.swap_remove(around.moment) else RunKeys { largest: around.moment }
  var smaller = runs.swap_remove(around.after) else RunKeys { largest: around.after }
  if @size_of(smaller) > @size_of(larger) { swap(edit smaller, edit larger) }
  add_missing(edit larger.others, @changed[smaller.largest], @changed[larger.largest])
  add_missing(edit larger.others, smaller.others, @changed[larger.largest])
  runs[around.after] = larger
}

fn add_missing(edit others: Set<Text>, keys: Set<Text>, listed: Set<Text>) {
  claim every key: Text {
    others.has(key) == ((old others).has(key) or (keys.has(key) and not listed.has(key)))
  }

  for key in keys {
    if not listed.has(key) { others.add(key) }
  }
}

// Like `weigh`, for a trial whose chosen moments still have their versions in the catalog.
fn History.weigh_in_trial(self, edit trial: Timeline, runs: Runs, index: Int) {
  proved require @is_tried_by(trial, runs)

  claim @is_tried_by(trial, runs) and identical(trial.holds, old trial.holds)
  claim trial.numbers() == (old trial).numbers() and trial.moments.size == old trial.moments.size
  claim every i in 0..trial.moments.size - 1 {
    if i == index or is_weighed(old trial, @catalog, i) { is_weighed(trial, @catalog, i) }
  }

  if index < 0 or index >= trial.moments.size - 1 { return }

  bytes = @own_bytes_by_runs(runs, trial.neighbors(index))
  trial.set_own_bytes(index, trial.moments[index].record.bytes + bytes)
}

fn History.own_bytes_by_runs(self, runs: Runs, around: Neighbors) -> Int {
  proved require around.is_ordered()
  proved require @knows_keys(runs, around.before, around.moment),
    @knows_keys(runs, around.moment, around.after)

  claim result == @catalog.bytes_only_for(around)

  (own_alone, next_alone) = (RunKeys { largest: around.moment }, RunKeys { largest: around.after })
  own = runs.get(around.moment) else own_alone
  next = runs.get(around.after) else next_alone
  run = if @size_of(own) < @size_of(next) { own } else { next }
  proof two_sets_add_up(@catalog, around, @changed[run.largest], run.others)
  @catalog.own_bytes_of(around, @changed[run.largest]) + @catalog.own_bytes_of(around, run.others)
}

// Goes from the last moment that was chosen to the first, and keeps each that the rest can do
// without.
fn History.spare_unneeded(self, choice: Choice, edit weights: Weights) -> Choice {
  proved require @is_split_into(choice.kept, choice.going),
    choice.surplus >= 0,
    are_right(weights, @catalog)

  spec allowed = @bytes_to_keep(choice.kept) + choice.surplus
  claim @frees(result, @bytes() - allowed)
  claim every gone in result.going { @has_no_room_for(gone, result.kept, result.surplus) }

  var kept = choice.kept, going = choice.going, surplus = choice.surplus
  for turn in reverse 0..going.size {
    invariant turn <= going.size and surplus >= 0 and are_right(weights, @catalog)
    invariant @is_split_into(kept, going)
    invariant @bytes_to_keep(kept) + surplus == allowed
    invariant every i in turn..going.size { @has_no_room_for(going[i], kept, surplus) }

    chosen = going[turn]
    prove kept.has(@timeline.latest()) and chosen.number < @timeline.latest()
    (index, around) = gap_in(kept, chosen.number)
    proof no_moment_saves_bytes(@catalog, around)

    // Most often there's no surplus to speak of, and no need to look at the moment's keys.
    if chosen.record.bytes > surplus {
      proof no_room_in_its_gap(self, chosen, kept, around, surplus)
      continue
    }

    bytes = chosen.record.bytes + @weigh_between(around, edit weights)
    if bytes <= surplus {
      spec fewer = kept
      kept.insert(index, chosen.number)
      proof one_more_stays(self, fewer, kept, going, turn, index, around)
      prove every i in turn + 1..going.size {
        @has_no_room_for(going[i], kept, surplus - bytes)
      } by {
        still_no_room(self, going[i], fewer, kept, around, surplus, bytes)
      }

      _ = going.remove(turn)
      surplus -= bytes
    } else {
      proof no_room_in_its_gap(self, chosen, kept, around, surplus)
    }
  }

  Choice { kept, going, surplus }
}

// Returns where a moment that isn't kept would go among those that are, and its neighbors there.
fn gap_in(kept: [Int], moment: Int) -> (Int, Neighbors) {
  proved require are_in_order(kept),
    moment >= 1,
    not kept.has(moment),
    any number in kept { number > moment }

  claim result.1.moment == moment and result.1.is_gap_in(kept)
  claim 0 <= result.0 < kept.size
    and every i in 0..kept.size { (i < result.0) == (kept[i] < moment) }

  index = kept.partition_point(number => number < moment)
  (
    index,
    Neighbors { before: if index == 0 { 0 } else { kept[index - 1] }, moment, after: kept[index] },
  )
}

// Returns how many bytes of versions only `around.moment` would need, if every other moment between
// the neighbors were gone. To count them afresh for each moment of a wide gap would take the square
// of its width, so this steps from a moment whose weight is known, on the side that has fewer keys.
fn History.weigh_between(self, around: Neighbors, edit weights: Weights) -> Int {
  proved require around.before < around.moment < around.after, are_right(weights, @catalog)
  proved require around.before == 0 or @timeline.has(around.before)
  proved require @timeline.has(around.moment), @timeline.has(around.after)

  claim result == @catalog.bytes_only_for(around) and are_right(weights, @catalog)

  // A neighbor needs nothing beyond what's kept for it anyway.
  proof neighbors_need_nothing(@catalog, around)
  weights[around.at(around.before)] = 0
  weights[around.at(around.after)] = 0

  // These count the moments up to and including the one that they stand for.
  target = @timeline.index_of(around.moment) + 1
  var count = @nearest_weighed(around, target, weights)
  var bytes = weights[around.at(@timeline.number_before(count))]
  while count != target {
    invariant 0 <= count <= @timeline.moments.size and are_right(weights, @catalog)
    invariant bytes == @catalog.bytes_only_for(around.at(@timeline.number_before(count)))

    if count < target {
      bytes += @weight_gained_at(count, around)
      count += 1
    } else {
      count -= 1
      bytes -= @weight_gained_at(count, around)
    }

    weights[around.at(@timeline.number_before(count))] = bytes
  }

  bytes
}

// Looks outward from `target` for the known weight that has the fewest changes on the way.
fn History.nearest_weighed(self, around: Neighbors, target: Int, weights: Weights) -> Int {
  proved require 0 <= target <= @timeline.moments.size
  proved require around.before <= @timeline.number_before(target) <= around.after
  proved require around.before == 0 or @timeline.has(around.before), @timeline.has(around.after)
  proved require weights.has(around.at(around.before)), weights.has(around.at(around.after))

  claim 0 <= result <= @timeline.moments.size
    and around.before <= @timeline.number_before(result) <= around.after

  var low = target, high = target, keys_below = 0, keys_above = 0
  loop {
    invariant 0 <= low <= target <= high <= @timeline.moments.size

    if weights.has(around.at(@timeline.number_before(low))) { return low }
    if weights.has(around.at(@timeline.number_before(high))) { return high }

    below = keys_below + 1 + @changed[@timeline.moments[low - 1].number].size
    above = keys_above + 1 + @changed[@timeline.moments[high].number].size
    if below <= above {
      (low, keys_below) = (low - 1, below)
    } else {
      (high, keys_above) = (high + 1, above)
    }
  }
}

// Returns how much more the moment at this index weighs between the neighbors than the one before
// it.
fn History.weight_gained_at(self, index: Int, around: Neighbors) -> Int {
  proved require 0 <= index < @timeline.moments.size
  proved require around.before <= @timeline.number_before(index),
    @timeline.moments[index].number <= around.after

  claim result
    == @catalog.bytes_only_for(around.at(@timeline.moments[index].number))
      - @catalog.bytes_only_for(around.at(@timeline.number_before(index)))

  (earlier, later) =
    (around.at(@timeline.number_before(index)), around.at(@timeline.moments[index].number))
  keys = @changed[later.moment]
  proof only_changed_keys_differ(@catalog, earlier, later, keys)
  @catalog.own_bytes_of(later, keys) - @catalog.own_bytes_of(earlier, keys)
}
