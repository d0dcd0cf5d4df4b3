// Lemmas about a history's bytes.
part of history

// Giving up a moment only changes what the next one has to list.
proof fn merged_changes_are_listed(
  changed: Changed,
  timeline: Timeline,
  catalog: Catalog,
  was: History,
  index: Int,
) {
  require 0 <= index < was.timeline.moments.size - 1

  spec around = was.timeline.neighbors(index)

  require timeline.moments == was.timeline.moments.without(index)
  require catalog.is_thinned_from(was.catalog, around)
  require every number: Int {
    number == around.moment
      or number == around.after
      or identical(changed.get(number), was.changed.get(number))
  }

  require changed.get(around.after) is some(keys) and every key: Text {
    catalog.count_between(key, around.before, around.after) <= if keys.has(key) { 1 } else { 0 }
  }

  claim lists_every_version(changed, timeline, catalog)
}

// Giving up a moment only changes what its two neighbors would free.
proof fn others_stay_weighed(timeline: Timeline, catalog: Catalog, was: History, index: Int) {
  require 0 <= index < was.timeline.moments.size - 1
  require timeline.moments == was.timeline.moments.without(index)
  require catalog.is_thinned_from(was.catalog, was.timeline.neighbors(index))

  claim every i in 0..timeline.moments.size - 1 {
    i == index - 1 or i == index or is_weighed(timeline, catalog, i)
  }
}

proof fn moments_take_their_records(timeline: Timeline) {
  claim timeline.moments.sum(retained => retained.record.bytes)
    == timeline.records().sum(pair => pair.1.bytes)
}

proof fn protected_are_listed(timeline: Timeline, keeping: [Int]) {
  claim every number in timeline.protected_numbers(keeping) {
    timeline.has(number) and timeline.is_protected(number, keeping)
  }

  claim every number: Int {
    if timeline.has(number) and timeline.is_protected(number, keeping) {
      timeline.protected_numbers(keeping).has(number)
    }
  }
}

// A hold takes from the freeable bytes just what it takes to protect its moment.
proof fn one_more_protected(
  more: Timeline,
  fewer: Timeline,
  catalog: Catalog,
  number: Int,
  bytes: Int,
) {
  require more.moments == fewer.moments,
    fewer.has(number),
    takes_to_protect(fewer, catalog, number, bytes, [])
  require every other: Int {
    more.is_protected(other, []) == (other == number or fewer.is_protected(other, []))
  }

  claim protected_bytes_of(more, catalog, []) == protected_bytes_of(fewer, catalog, []) + bytes

  filter_same(
    fewer.records(),
    pair => more.is_protected(pair.0, []),
    pair => pair.0 == number or fewer.is_protected(pair.0, []),
  )
  protecting_takes(fewer, catalog, number, bytes, [])
}

// So does each moment that a change is keeping.
proof fn one_more_kept(
  timeline: Timeline,
  catalog: Catalog,
  keeping: [Int],
  index: Int,
  bytes: Int,
) {
  require timeline.has_all(keeping), 0 <= index < keeping.size
  require takes_to_protect(timeline, catalog, keeping[index], bytes, keeping[..index])

  claim protected_bytes_of(timeline, catalog, keeping[..index + 1])
    == protected_bytes_of(timeline, catalog, keeping[..index]) + bytes

  filter_same(
    timeline.records(),
    pair => timeline.is_protected(pair.0, keeping[..index + 1]),
    pair => pair.0 == keeping[index] or timeline.is_protected(pair.0, keeping[..index]),
  )
  protecting_takes(timeline, catalog, keeping[index], bytes, keeping[..index])
}

spec fn protected_with(timeline: Timeline, number: Int, keeping: [Int]) -> [(Int, Place)] {
  timeline.records().filter(pair => pair.0 == number or timeline.is_protected(pair.0, keeping))
}

proof fn protecting_takes(
  timeline: Timeline,
  catalog: Catalog,
  number: Int,
  bytes: Int,
  keeping: [Int],
) {
  require timeline.has(number),
    timeline.has_all(keeping),
    takes_to_protect(timeline, catalog, number, bytes, keeping)

  spec records = protected_with(timeline, number, keeping)
  spec kept = records.map(pair => pair.0)
  claim are_in_order(kept)
    and records.sum(pair => pair.1.bytes) + catalog.bytes_to_store(kept, kept.size)
      == protected_bytes_of(timeline, catalog, keeping) + bytes

  prove are_in_order(kept)
  if timeline.is_protected(number, keeping) {
    filter_same(
      timeline.records(),
      pair => timeline.is_protected(pair.0, keeping),
      pair => pair.0 == number or timeline.is_protected(pair.0, keeping),
    )
  } else {
    fewer = timeline.protected_numbers(keeping)
    protected_are_listed(timeline, keeping)
    prove every other in kept {
      timeline.has(other) and (other == number or timeline.is_protected(other, keeping))
    }

    prove every i, retained in timeline.moments {
      if retained.number == number or timeline.is_protected(retained.number, keeping) {
        kept.has(retained.number)
      }
    } by {
      prove records.has(timeline.records()[i])
    }

    prove every around: Neighbors {
      if around.moment == number and timeline.is_unprotected_gap(around, keeping) {
        catalog.bytes_to_store(kept, kept.size)
          == catalog.bytes_to_store(fewer, fewer.size) + catalog.bytes_only_for(around)
      }
    } by {
      prove timeline.has(around.after) and (around.before == 0 or timeline.has(around.before))
      one_moment_fewer(catalog, kept, fewer, around)
    }

    prove every i, retained in timeline.moments {
      if retained.number == number {
        records.sum(pair => pair.1.bytes)
          == timeline.protected_records(keeping).sum(pair => pair.1.bytes) + retained.record.bytes
      }
    } by {
      sum_differs_at(
        timeline.records(),
        i,
        pair => if pair.0 == number or timeline.is_protected(pair.0, keeping) {
          pair.1.bytes
        } else {
          0
        },
        pair => if timeline.is_protected(pair.0, keeping) { pair.1.bytes } else { 0 },
      )
    }
  }
}

// A new moment's own records are all protected, so it only adds to the freeable bytes what it takes
// to protect the one before it.
proof fn one_moment_later(
  timeline: Timeline,
  catalog: Catalog,
  changed: Changed,
  was: History,
  bytes: Int,
) {
  spec count = was.timeline.moments.size
  spec previous = was.timeline.latest()

  require count > 0,
    timeline.moments.size == count + 1,
    identical(timeline.holds, was.timeline.holds)
  require every i, retained in was.timeline.moments {
    timeline.moments[i].number == retained.number and timeline.moments[i].record == retained.record
  }

  require catalog.has_grown_from(was.catalog, timeline.latest())
  require catalog.is_written_by(timeline.latest()), lists_every_version(changed, timeline, catalog)
  require takes_to_protect(timeline, catalog, previous, bytes, [])

  claim bytes_of(timeline, catalog) - protected_bytes_of(timeline, catalog, [])
    == was.freeable_bytes([]) + bytes

  latest = timeline.latest()
  added = timeline.records()[count]
  prove timeline.records() == was.timeline.records() + [added]
  moments_take_their_records(timeline)
  moments_take_their_records(was.timeline)

  all_is_needed(timeline, catalog, changed)
  all_is_needed(was.timeline, was.catalog, was.changed)
  one_moment_more(catalog, was.catalog, timeline.numbers(), was.timeline.numbers(), latest)

  filter_same(
    was.timeline.records(),
    pair => was.timeline.is_protected(pair.0, []),
    pair => pair.0 == previous or timeline.is_protected(pair.0, []),
  )
  prove protected_with(timeline, previous, []) == was.timeline.protected_records([]) + [added]
  protecting_takes(timeline, catalog, previous, bytes, [])
  protected_are_listed(was.timeline, [])
  fewer = was.timeline.protected_numbers([])
  prove fewer.has(previous) and number_before(fewer, fewer.size) == previous
  one_moment_more(
    catalog,
    was.catalog,
    protected_with(timeline, previous, []).map(pair => pair.0),
    fewer,
    latest,
  )
}

// Nothing is stored that no retained moment needs.
proof fn all_is_needed(timeline: Timeline, catalog: Catalog, changed: Changed) {
  require catalog.is_written_by(timeline.latest()), lists_every_version(changed, timeline, catalog)
  claim catalog.bytes_to_store(timeline.numbers(), timeline.moments.size) == catalog.bytes()

  nothing_is_unneeded(catalog, timeline.numbers())
}
