// Lemmas about a history's bytes.
part of history

// Nothing is stored that no retained moment needs. So a history that has only protected moments
// left takes just `protected_bytes`.
proof fn nothing_is_wasted(history: History) {
  require every retained in history.timeline.moments {
    history.timeline.is_protected(retained.number)
  }

  claim history.spare_bytes() == 0

  prove history.timeline.protected_records() == history.timeline.records()

  kept = history.timeline.protected_numbers()
  prove kept.size == history.timeline.moments.size
  catalog.nothing_is_unneeded(history.catalog, kept)
}

// Giving up a moment only changes what the next one has to list.
proof fn merged_changes_are_listed(
  changed: Changed,
  timeline: Timeline,
  catalog: Catalog,
  was: History,
  index: Int,
) {
  require 0 <= index < was.timeline.moments.size - 1

  spec around = was.timeline.neighbors(index)

  require timeline.moments == was.timeline.moments.without(index)
  require catalog.is_thinned_from(was.catalog, around)
  require every number: Int {
    number == around.moment
      or number == around.after
      or identical(changed.get(number), was.changed.get(number))
  }

  require changed.get(around.after) is some(keys) and every key: Text {
    catalog.count_between(key, around.before, around.after) <= if keys.has(key) { 1 } else { 0 }
  }

  claim lists_every_version(changed, timeline, catalog)
}

// Giving up a moment only changes what its two neighbors would free.
proof fn others_stay_weighed(timeline: Timeline, catalog: Catalog, was: History, index: Int) {
  require 0 <= index < was.timeline.moments.size - 1
  require timeline.moments == was.timeline.moments.without(index)
  require catalog.is_thinned_from(was.catalog, was.timeline.neighbors(index))

  claim every i in 0..timeline.moments.size - 1 {
    i == index - 1 or i == index or is_weighed(timeline, catalog, i)
  }
}
