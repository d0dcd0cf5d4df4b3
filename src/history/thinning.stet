// Makes room by giving up moments. It works out which have to go before it discards any, since one
// that was chosen early may turn out not to be needed, and a discard can't be undone.
part of history

// A moment that was given up, and the records that nothing needs any more.
pub data Discarded { number: Int, records: List<Place> }

pub spec fn Discarded.total(self) -> Int { @records.sum(record => record.bytes) }

pub fn Discarded.bytes(self) -> Int {
  claim result == @total()

  @records.sum(record => record.bytes)
}

// A moment that would be given up, and what it would free at that point.
pub data Planned { number: Int, bytes: Int }

// Giving up every unprotected moment would free only `freeable` bytes of the `wanted`.
pub data NoRoom { wanted: Int, freeable: Int }

// True if these amounts come to `wanted` bytes, and wouldn't without the last of them.
pub spec fn are_just_enough(freed: [Int], wanted: Int) -> Bool {
  freed.sum() >= wanted
    and if freed.last() is some(final) { freed.sum() - final < wanted } else { true }
}

// True unless this moment is missing from `kept`, and `room` more bytes would do to keep it too.
pub spec fn History.has_no_room_for(self, retained: Retained, kept: [Int], room: Int) -> Bool {
  every around: Neighbors {
    if around.moment == retained.number and around.is_gap_in(kept) {
      retained.record.bytes + @catalog.bytes_only_for(around) > room
    }
  }
}

// True if it has this moment, and says that giving it up would free just those bytes.
pub spec fn History.lists(self, discarded: Discarded) -> Bool {
  any retained in @timeline.moments {
    retained.number == discarded.number and retained.own_bytes == discarded.total()
  }
}

// Frees `wanted` bytes. It chooses the cheapest moments until they're enough, and gives up those of
// them that are needed. For this call, the moments in `keeping` are protected too.
pub fn History.free(edit self, wanted: Int, span: Span, keeping: [Int] = []) -> List<Discarded>
    fails NoRoom {
  proved require @timeline.has_all(keeping)

  // No pin or snapshot is dropped to make room, so the Timeline's claims keep their moments.
  claim identical(@timeline.holds, old @timeline.holds)
  claim @timeline.latest() == (old self).timeline.latest()
  claim @timeline.has_all(keeping)

  claim if succeeds { are_just_enough(result.map(gone => gone.total()), wanted) }

  // The moments that are gone are just those that it reports.
  claim if succeeds {
    every number: Int {
      result.any(gone => gone.number == number)
        == ((old self).timeline.has(number) and not @timeline.has(number))
    }
  }

  // It's refused only if giving up every unprotected moment wouldn't do, and says what that would
  // free.
  claim fails == (wanted > 0 and wanted > (old self).freeable_bytes(keeping))
  claim if fails NoRoom(no_room) { no_room.freeable == @freeable_bytes(keeping) }

  // The bytes that it reports are the bytes that are gone.
  claim if succeeds {
    @bytes() == (old self).bytes() - result.sum(gone => gone.total())
  }

  // No moment goes that could have been kept, given the others that go.
  claim if succeeds {
    every retained in old @timeline.moments {
      (old self).has_no_room_for(
        retained,
        @timeline.numbers(),
        result.sum(gone => gone.total()) - wanted,
      )
    }
  }

  // The first to go frees what it was listed with. Its neighbors are then weighed again.
  claim if succeeds and result.first() is some(first) { (old self).lists(first) }

  // A refusal costs no history, and nor does a write that fits already.
  claim if fails or wanted <= 0 { @is_same_as(old self) }

  if wanted <= 0 { return [] }
  var counted = VersionBytes()
  choice = @decide(wanted, span, keeping, edit counted) catch no_room {
    // The count is remembered as it would be with nothing in `keeping`, so that any change can use
    // it.
    if @cost_of_keeping(keeping) is some(bytes) { @known_freeable = no_room.freeable + bytes }
    fail no_room
  }

  @discard_all(choice)
}

// Returns what `free` would give up, and changes nothing.
pub fn History.plan(self, wanted: Int, span: Span) -> List<Planned> fails NoRoom {
  claim fails == (wanted > 0 and wanted > @freeable_bytes([]))
  claim if succeeds { are_just_enough(result.map(step => step.bytes), wanted) }

  if wanted <= 0 { return [] }
  var counted = VersionBytes()
  choice = @decide(wanted, span, [], edit counted)
  var kept = @timeline.number_list(), planned = List<Planned>()
  proof everything_is_kept(self)
  for turn, gone in choice.going {
    invariant @is_split_into(kept, choice.going[..turn]) and are_counted_right(counted, @catalog)
    invariant planned.size == turn
      and planned.sum(step => step.bytes) == @bytes() - @bytes_to_keep(kept)
    invariant if turn > 0 and @has_no_room_for(choice.going[turn - 1], kept, choice.surplus) {
      planned[turn - 1].bytes > choice.surplus
    }

    prove kept.has(gone.number)
      and kept.has(@timeline.latest())
      and gone.number < @timeline.latest()
    (index, around) = locate_among(kept, gone.number)
    proof one_more_goes(self, kept, choice.going[..turn], index, gone, around)
    planned.push(Planned {
      number: gone.number,
      bytes: @weight_among_kept(gone, around, edit counted),
    })

    _ = kept.remove(index)
  }

  proof same_numbers(kept, choice.kept)
  planned
}

// The moments that stay, those that go in the order that they were chosen, and how many more bytes
// those free than were wanted.
data Choice { kept: List<Int>, going: List<Retained>, surplus: Int }

// What it would take to store only these of the retained moments.
spec fn History.bytes_to_keep(self, kept: [Int]) -> Int {
  require are_in_order(kept)

  @timeline.records().sum(pair => if kept.has(pair.0) { pair.1.bytes } else { 0 })
    + @catalog.bytes_to_store(kept, kept.size)
}

// True if each retained moment either stays or goes, and none that goes is protected.
spec fn History.is_split_into(self, kept: [Int], going: [Retained]) -> Bool {
  are_in_order(kept)
    and (every number in kept { @timeline.has(number) })
    and going.all_distinct(gone => gone.number)
    and (every gone in going {
      @timeline.moments.has(gone)
        and not kept.has(gone.number)
        and not @timeline.is_protected(gone.number, [])
    })
    and every retained in @timeline.moments { kept.has(retained.number) or going.has(retained) }
}

spec fn History.frees(self, choice: Choice, wanted: Int) -> Bool {
  @is_split_into(choice.kept, choice.going)
    and choice.surplus >= 0
    and @bytes() - @bytes_to_keep(choice.kept) == wanted + choice.surplus
}

// Returns which moments have to go, to free `wanted` bytes.
fn History.decide(
  self,
  wanted: Int,
  span: Span,
  keeping: [Int],
  edit counted: VersionBytes,
) -> Choice fails NoRoom {
  proved require wanted > 0, @timeline.has_all(keeping), are_counted_right(counted, @catalog)

  claim fails == (wanted > @freeable_bytes(keeping))
  claim if fails NoRoom(no_room) { no_room.freeable == @freeable_bytes(keeping) }
  claim if succeeds {
    @frees(result, wanted) and are_counted_right(counted, @catalog)
  }

  claim if succeeds {
    every number in keeping { result.kept.has(number) }
  }

  claim if succeeds {
    every gone in result.going { @has_no_room_for(gone, result.kept, result.surplus) }
  }

  known = @recall_freeable(keeping)
  if known is some(freeable) and freeable < wanted { fail NoRoom { wanted, freeable } }

  protected = @timeline.protected(keeping)
  if known is none {
    freeable = @count_freeable(protected, keeping, enough: wanted)
    if freeable < wanted { fail NoRoom { wanted, freeable } }
  }

  chosen = @choose(wanted, protected, keeping, span, edit counted)
  @spare_unneeded(chosen, edit counted)
}

// Returns the freeable bytes if they follow cheaply from the last count.
fn History.recall_freeable(self, keeping: [Int]) -> Int? {
  proved require @timeline.has_all(keeping)

  claim if result is some(bytes) { bytes == @freeable_bytes(keeping) }

  freeable = try @known_freeable
  freeable - (try @cost_of_keeping(keeping))
}

// Returns how many fewer bytes are freeable while these moments are kept, if that's cheap to tell.
fn History.cost_of_keeping(self, keeping: [Int]) -> Int? {
  proved require @timeline.has_all(keeping)

  claim if result is some(bytes) { bytes == @freeable_bytes([]) - @freeable_bytes(keeping) }

  var cost = 0
  for index, number in keeping {
    // Each is weighed with the earlier ones protected, so nothing that two share is counted twice.
    invariant cost == @protected_bytes(keeping[..index]) - @protected_bytes([])

    bytes = try weight_among_protected(@timeline, @catalog, @changed, number, keeping[..index])
    proof one_more_kept(@timeline, @catalog, keeping, index, bytes)
    cost += bytes
  }

  cost
}

// Returns how many bytes giving up every unprotected moment would free. It stops counting once it
// has reached `enough`, which is usually long before it has seen every key.
fn History.count_freeable(self, protected: Set<Int>, keeping: [Int], enough: Int) -> Int {
  proved require every number: Int {
    protected.has(number) == @timeline.is_protected(number, keeping)
  }

  claim result == @freeable_bytes(keeping) or enough <= result <= @freeable_bytes(keeping)

  spec numbers = @timeline.protected_numbers(keeping)
  proof catalog.no_more_than_stored(@catalog, numbers)
  spec of_moments = @timeline.records()
    .sum(pair => if @timeline.is_protected(pair.0, keeping) { 0 } else { pair.1.bytes })
  prove @freeable_bytes(keeping)
    == of_moments + @catalog.bytes() - @catalog.bytes_to_store(numbers, numbers.size)
  var bytes = 0, kept = List<Int>()
  for index, retained in @timeline.moments {
    spec done = @timeline.records()[..index]

    invariant kept
      == done.filter(pair => @timeline.is_protected(pair.0, keeping)).map(pair => pair.0)
    invariant bytes
      == done.sum(pair => if @timeline.is_protected(pair.0, keeping) { 0 } else { pair.1.bytes })

    prove bytes <= of_moments
    if bytes >= enough { return bytes }
    if protected.has(retained.number) {
      kept.push(retained.number)
    } else {
      bytes += retained.record.bytes
    }
  }

  prove kept == numbers and bytes == of_moments
  bytes + @catalog.bytes_unneeded_by(kept, enough - bytes)
}

// Chooses the cheapest moment again and again, until they'd free `wanted` bytes.
fn History.choose(
  self,
  wanted: Int,
  protected: Set<Int>,
  keeping: [Int],
  span: Span,
  edit counted: VersionBytes,
) -> Choice {
  proved require 0 < wanted <= @freeable_bytes(keeping), are_counted_right(counted, @catalog)
  proved require every number: Int {
    protected.has(number) == @timeline.is_protected(number, keeping)
  }

  claim @frees(result, wanted) and are_counted_right(counted, @catalog)
  claim every gone in result.going { not keeping.has(gone.number) }

  // The trial is the timeline without the chosen moments. Most writes need only one, and so no
  // trial.
  var trial = Timeline.new(), runs = Runs()
  var going = List<Retained>(), freed = 0
  proof everything_is_kept(self)
  loop {
    spec left = if going.is_empty() { @timeline } else { trial }

    invariant freed < wanted and trial.holds.is_empty() and are_counted_right(counted, @catalog)
    invariant @is_split_into(left.numbers(), going)
    invariant freed == @bytes() - @bytes_to_keep(left.numbers())
    invariant @is_tried_by(left, runs)
    invariant every i in 0..left.moments.size - 1 { is_weighed(left, @catalog, i) }

    remaining = if going.is_empty() { @timeline } else { trial }
    cheapest = policy.cheapest(remaining.moments, protected, span)

    // The moments never run out before they've freed what was counted.
    prove cheapest is not none by {
      if cheapest is none {
        only_protected_are_kept(self, remaining.numbers(), going, keeping)
      }
    }

    index = cheapest else never
    around = remaining.neighbors(index)
    gone = @timeline.moments[@timeline.index_of(around.moment)]
    bytes = remaining.moments[index].own_bytes
    prove bytes == gone.record.bytes + @catalog.bytes_only_for(around)
    proof one_more_goes(self, remaining.numbers(), going, index, gone, around)
    counted[around] = bytes - gone.record.bytes
    going.push(gone)
    freed += bytes
    if freed >= wanted {
      var kept = remaining.number_list()
      _ = kept.remove(index)
      return Choice { kept, going, surplus: freed - wanted }
    }

    if going.size == 1 { trial = @timeline.without_holds() }
    @leave_out(edit trial, edit runs, index)
  }
}

// Does to the trial what `discard` would do to the timeline.
fn History.leave_out(self, edit trial: Timeline, edit runs: Runs, index: Int) {
  proved require 0 <= index < trial.moments.size - 1,
    trial.holds.is_empty(),
    @is_tried_by(trial, runs)
  proved require every i in 0..trial.moments.size - 1 { is_weighed(trial, @catalog, i) }

  claim trial.numbers() == (old trial).numbers().without(index) and trial.holds.is_empty()
  claim @is_tried_by(trial, runs)
  claim every i in 0..trial.moments.size - 1 { is_weighed(trial, @catalog, i) }

  @merge_runs(edit runs, trial.neighbors(index))
  _ = trial.remove(index)
  prove trial.numbers() == (old trial).numbers().without(index)
  prove every i in 0..trial.moments.size - 1 {
    i == index - 1 or i == index or is_weighed(trial, @catalog, i)
  }

  @reweigh_in_trial(edit trial, runs, index - 1)
  @reweigh_in_trial(edit trial, runs, index)
}

// Goes from the last moment that was chosen to the first, and keeps each that the rest can do
// without.
fn History.spare_unneeded(self, choice: Choice, edit counted: VersionBytes) -> Choice {
  proved require @is_split_into(choice.kept, choice.going),
    choice.surplus >= 0,
    are_counted_right(counted, @catalog)

  spec allowed = @bytes_to_keep(choice.kept) + choice.surplus
  claim @frees(result, @bytes() - allowed)
  claim every number in choice.kept { result.kept.has(number) }
  claim every gone in result.going { @has_no_room_for(gone, result.kept, result.surplus) }

  var kept = choice.kept, going = choice.going, surplus = choice.surplus
  for turn in reverse 0..going.size {
    invariant turn <= going.size and surplus >= 0 and are_counted_right(counted, @catalog)
    invariant @is_split_into(kept, going)
    invariant every number in choice.kept { kept.has(number) }
    invariant @bytes_to_keep(kept) + surplus == allowed
    invariant every i in turn..going.size { @has_no_room_for(going[i], kept, surplus) }

    chosen = going[turn]
    prove kept.has(@timeline.latest()) and chosen.number < @timeline.latest()
    (index, around) = locate_among(kept, chosen.number)
    proof no_moment_saves_bytes(@catalog, around)

    // Most often there's no surplus to speak of, and no need to look at the moment's keys.
    if chosen.record.bytes > surplus {
      proof no_room_in_its_gap(self, chosen, kept, around, surplus)
      continue
    }

    bytes = @weight_among_kept(chosen, around, edit counted)
    if bytes <= surplus {
      spec fewer = kept
      kept.insert(index, chosen.number)
      proof one_more_stays(self, fewer, kept, going, turn, index, around)
      prove every i in turn + 1..going.size {
        @has_no_room_for(going[i], kept, surplus - bytes)
      } by {
        still_no_room(self, going[i], fewer, kept, around, surplus, bytes)
      }

      _ = going.remove(turn)
      surplus -= bytes
    } else {
      proof no_room_in_its_gap(self, chosen, kept, around, surplus)
    }
  }

  Choice { kept, going, surplus }
}

// Returns where a moment is among those that are kept, or else where it would go, and its neighbors
// there.
fn locate_among(kept: [Int], moment: Int) -> (Int, Neighbors) {
  proved require are_in_order(kept), moment >= 1, any number in kept { number > moment }

  claim 0 <= result.0 < kept.size
    and every i in 0..kept.size { (i < result.0) == (kept[i] < moment) }
  claim result.1.moment == moment
    and result.1.is_gap_in(if kept.has(moment) { kept.without(result.0) } else { kept })

  index = kept.partition_point(number => number < moment)
  before = if index == 0 { 0 } else { kept[index - 1] }
  after = if kept[index] == moment { kept[index + 1] } else { kept[index] }
  (index, Neighbors { before, moment, after })
}

fn History.discard_all(edit self, choice: Choice) -> List<Discarded> {
  proved require @is_split_into(choice.kept, choice.going)
  proved require every gone in choice.going { @has_no_room_for(gone, choice.kept, choice.surplus) }

  claim identical(@timeline.holds, old @timeline.holds)
    and @timeline.latest() == (old self).timeline.latest()
  claim @timeline.numbers() == choice.kept and @bytes() == (old self).bytes_to_keep(choice.kept)
  claim @bytes() == (old self).bytes() - result.sum(gone => gone.total())
  claim every number: Int {
    result.any(gone => gone.number == number)
      == ((old self).timeline.has(number) and not @timeline.has(number))
  }

  claim if result.first() is some(first) { (old self).lists(first) }
  claim if result.last() is some(final) { final.total() > choice.surplus }

  spec kept = choice.kept
  var discards = List<Discarded>()
  for turn, chosen in choice.going {
    invariant if discards.first() is some(first) {
      (old self).lists(first)
    } else {
      identical(self, old self)
    }

    invariant @keeps_past_of(old self) and @bytes_to_keep(kept) == (old self).bytes_to_keep(kept)
    invariant identical(@timeline.holds, old @timeline.holds)
      and @timeline.latest() == (old self).timeline.latest()
    invariant every number: Int {
      @timeline.has(number)
        == ((old self).timeline.has(number)
          and every i in 0..turn { choice.going[i].number != number })
    }

    invariant if discards.last() is some(final)
        and every retained in @timeline.moments { kept.has(retained.number) } {
      final.total() > choice.surplus
    }

    index = @timeline.index_of(chosen.number)
    spec was = self
    discards.push(@discard(index))
    proof discarding_keeps_the_rest(self, was, index, kept, choice.surplus)
  }

  prove every retained in @timeline.moments {
    @timeline.has(retained.number) and kept.has(retained.number)
  }

  proof only_kept_remain(self, kept)
  discards
}

// Gives up the moment at this index of the timeline.
fn History.discard(edit self, index: Int) -> Discarded {
  proved require 0 <= index < @timeline.moments.size - 1
  proved require every _, hold in @timeline.holds { hold.moment != @timeline.moments[index].number }

  claim result.number == (old @timeline.moments)[index].number
  claim result.total() == (old @timeline.moments)[index].own_bytes
  claim @bytes() == (old self).bytes() - result.total()
  claim @protected_bytes([]) == (old self).protected_bytes([])
  claim @timeline.records() == (old @timeline).records().without(index)
  claim @catalog.is_thinned_from(old @catalog, (old @timeline).neighbors(index))
  claim every number: Int {
    @timeline.has(number) == ((old self).timeline.has(number) and number != result.number)
  }

  @known_freeable = @known_freeable.map(freeable => freeable - @timeline.moments[index].own_bytes)
  around = @timeline.neighbors(index)
  var records: List<Place> = [@timeline.remove(index).record]

  // The next moment inherits this one's changes. Merging the smaller set into the larger keeps that
  // cheap for the oldest moment, which has every key.
  var larger = @changed.swap_remove(around.moment) else panic("a moment has no set of changes")
  var smaller = replace(edit @changed[around.after], Set())
  if smaller.size > larger.size { swap(edit smaller, edit larger) }
  for key in smaller {
    spec freed = records.sum(record => record.bytes) - (old @timeline.moments)[index].record.bytes

    invariant @catalog.bytes() == (old @catalog).bytes() - freed
    invariant @catalog.bytes_only_for(around) == (old @catalog).bytes_only_for(around) - freed
    invariant @catalog.is_thinned_from(old @catalog, around)
    invariant every other: Text {
      _rest.has(other)
        or @catalog.count_between(other, around.before, around.after)
          <= if larger.has(other) { 1 } else { 0 }
    }

    released = @catalog.discard(key, around)
    records.extend(released)

    // Two versions go only for a key that came and went between the neighbors.
    if released.size == 2 { _ = larger.swap_remove(key) } else { larger.add(key) }
  }

  proof catalog.nothing_only_for(@catalog, around)
  spec kept = (old self).timeline.protected_numbers([])
  prove every number in kept {
    (old self).timeline.has(number) and (old self).timeline.is_protected(number, [])
  }

  prove every number in kept { around.is_outside(number) }
  proof catalog.thinning_keeps_the_rest(@catalog, old @catalog, around, kept, kept.size)
  @changed[around.after] = larger
  proof merged_changes_are_listed(@changed, @timeline, @catalog, old self, index)
  proof others_stay_weighed(@timeline, @catalog, old self, index)
  reweigh(edit @timeline, @catalog, @changed, index - 1)
  reweigh(edit @timeline, @catalog, @changed, index)
  prove @timeline.protected_records([]) == (old @timeline).protected_records([])
  prove protected_bytes_of(@timeline, @catalog, []) == (old self).protected_bytes([])
  proof moments_take_their_records(@timeline)
  proof moments_take_their_records(old @timeline)
  prove bytes_of(@timeline, @catalog)
    == (old self).bytes() - (old @timeline.moments)[index].own_bytes
  Discarded { number: around.moment, records }
}
