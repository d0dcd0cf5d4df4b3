// Lemmas about choosing moments, sparing some, and giving up the rest.
part of history

proof fn everything_is_kept(history: History) {
  claim history.bytes_to_keep(history.timeline.numbers()) == history.bytes()
  claim history.is_split_into(history.timeline.numbers(), [])

  timeline = history.timeline
  all_is_needed(timeline, history.catalog, history.changed)
}

proof fn only_protected_are_kept(history: History, kept: [Int], going: [Retained], keeping: [Int]) {
  require history.is_split_into(kept, going)
  require every gone in going { not keeping.has(gone.number) }
  require every i in 0..kept.size - 1 { history.timeline.is_protected(kept[i], keeping) }
  claim history.bytes_to_keep(kept) == history.protected_bytes(keeping)

  timeline = history.timeline
  protected_are_listed(timeline, keeping)
  same_numbers(kept, timeline.protected_numbers(keeping))
  prove every pair in timeline.records() {
    kept.has(pair.0) == timeline.is_protected(pair.0, keeping)
  }
}

// Keeping one more moment takes its record, and what only it needs between its neighbors.
proof fn keeping_takes(
  history: History,
  kept: [Int],
  fewer: [Int],
  retained: Retained,
  around: Neighbors,
) {
  require are_in_order(kept), are_in_order(fewer), around.is_gap_in(fewer)
  require history.timeline.moments.has(retained), around.moment == retained.number
  require every number: Int {
    kept.has(number) == (number == around.moment or fewer.has(number))
  }

  claim history.bytes_to_keep(kept)
    == history.bytes_to_keep(fewer) + retained.record.bytes + history.catalog.bytes_only_for(around)

  one_moment_fewer(history.catalog, kept, fewer, around)
}

proof fn one_more_goes(
  history: History,
  kept: [Int],
  going: [Retained],
  index: Int,
  gone: Retained,
  around: Neighbors,
) {
  require history.is_split_into(kept, going), 0 <= index < kept.size - 1
  require history.timeline.moments.has(gone),
    gone.number == kept[index],
    not history.timeline.is_protected(gone.number, [])
  require around.before == number_before(kept, index),
    around.moment == kept[index],
    around.after == kept[index + 1]

  claim history.is_split_into(kept.without(index), going + [gone])
  claim history.bytes_to_keep(kept)
    == history.bytes_to_keep(kept.without(index))
      + gone.record.bytes
      + history.catalog.bytes_only_for(around)

  keeping_takes(history, kept, kept.without(index), gone, around)
}

proof fn one_more_stays(
  history: History,
  fewer: [Int],
  kept: [Int],
  going: [Retained],
  turn: Int,
  index: Int,
  around: Neighbors,
) {
  require history.is_split_into(fewer, going), 0 <= turn < going.size, 0 <= index < fewer.size
  require around.moment == going[turn].number, around.is_gap_in(fewer)
  require every i in 0..fewer.size { (i < index) == (fewer[i] < around.moment) }
  require kept == fewer[..index] + [around.moment] + fewer[index..]

  claim every number: Int {
    kept.has(number) == (number == around.moment or fewer.has(number))
  }

  claim history.is_split_into(kept, going.without(turn))
  claim history.bytes_to_keep(kept)
    == history.bytes_to_keep(fewer)
      + going[turn].record.bytes
      + history.catalog.bytes_only_for(around)

  keeping_takes(history, kept, fewer, going[turn], around)
}

// A moment has only one pair of neighbors.
proof fn no_room_in_its_gap(
  history: History,
  gone: Retained,
  kept: [Int],
  around: Neighbors,
  room: Int,
) {
  require are_in_order(kept), around.moment == gone.number, around.is_gap_in(kept)
  require gone.record.bytes + history.catalog.bytes_only_for(around) > room
  claim history.has_no_room_for(gone, kept, room)
}

// Sparing one moment makes another cheaper to keep by no more than it has used of the surplus. So
// one pass finds all that can be spared.
proof fn still_no_room(
  history: History,
  gone: Retained,
  fewer: [Int],
  kept: [Int],
  spared: Neighbors,
  room: Int,
  used: Int,
) {
  require are_in_order(fewer),
    spared.is_gap_in(fewer),
    used >= history.catalog.bytes_only_for(spared)
  require every number: Int {
    kept.has(number) == (number == spared.moment or fewer.has(number))
  }

  require history.has_no_room_for(gone, fewer, room)
  claim history.has_no_room_for(gone, kept, room - used)

  prove every around: Neighbors {
    if around.moment == gone.number and around.is_gap_in(kept) {
      gone.record.bytes + history.catalog.bytes_only_for(around) > room - used
    }
  } by {
    prove every number in fewer { kept.has(number) and around.is_outside(number) }
    if around.after == spared.moment {
      prove spared.at(around.moment).is_gap_in(fewer)
      no_moment_saves_bytes(history.catalog, Neighbors { ..spared, before: around.moment })
    } else if around.before == spared.moment {
      no_moment_saves_bytes(history.catalog, Neighbors { ..spared, after: around.moment })
    }
  }
}

// Giving up one moment changes nothing about what it takes to keep others.
proof fn discarding_keeps_the_rest(
  history: History,
  was: History,
  index: Int,
  kept: [Int],
  room: Int,
) {
  require 0 <= index < was.timeline.moments.size - 1, are_in_order(kept)
  require history.timeline.records() == was.timeline.records().without(index)
  require history.catalog.is_thinned_from(was.catalog, was.timeline.neighbors(index))
  require not kept.has(was.timeline.moments[index].number),
    every number in kept { was.timeline.has(number) }
  require every retained in was.timeline.moments { was.has_no_room_for(retained, kept, room) }

  claim history.bytes_to_keep(kept) == was.bytes_to_keep(kept)
  claim every retained in history.timeline.moments { history.has_no_room_for(retained, kept, room) }

  // If it was the last to go, it was needed.
  claim if every retained in history.timeline.moments { kept.has(retained.number) } {
    was.timeline.moments[index].own_bytes > room
  }

  around = was.timeline.neighbors(index)
  thinning_keeps_the_rest(history.catalog, was.catalog, around, kept, kept.size)
  prove every i, retained in history.timeline.moments {
    earlier = was.timeline.moments[if i < index { i } else { i + 1 }]
    retained.number == earlier.number and retained.record == earlier.record
  }

  if every retained in history.timeline.moments { kept.has(retained.number) } {
    prove history.timeline.moments[index].number == around.after
      and history.timeline.number_before(index) == around.before
  }
}

proof fn only_kept_remain(history: History, kept: [Int]) {
  require are_in_order(kept), every number in kept { history.timeline.has(number) }
  require every retained in history.timeline.moments { kept.has(retained.number) }
  claim history.timeline.numbers() == kept and history.bytes() == history.bytes_to_keep(kept)

  everything_is_kept(history)
  same_numbers(history.timeline.numbers(), kept)
}
