// Lemmas that add up the keys' bytes.
part of catalog

proof fn adds_up_by_key(catalog: Catalog, around: Neighbors) {
  claim catalog.bytes_only_for(around) == catalog.keys.entry_list()
    .sum(entry => entry.value.bytes_only_for(around, catalog.deletion_bytes))
}

// A moment needs nothing of its own once each key changes at most once between its neighbors.
pub proof fn nothing_only_for(catalog: Catalog, around: Neighbors) {
  require around.before < around.moment < around.after
  require every key: Text { catalog.count_between(key, around.before, around.after) <= 1 }
  claim catalog.bytes_only_for(around) == 0

  adds_up_by_key(catalog, around)
  prove every key, versions in catalog.keys {
    catalog.count_between(key, around.before, around.after) <= 1
      and versions.bytes_only_for(around, catalog.deletion_bytes) == 0
  }
}

proof fn stores_by_key(catalog: Catalog, kept: [Int], count: Int) {
  require are_in_order(kept), 0 <= count <= kept.size
  claim catalog.bytes_to_store(kept, count) == catalog.keys.entry_list()
    .sum(entry => entry.value.bytes_to_store(kept, count, catalog.deletion_bytes))

  if count > 0 { stores_by_key(catalog, kept, count - 1) }
}

// If these moments see every version, then storing them takes all of its bytes.
pub proof fn nothing_is_unneeded(catalog: Catalog, kept: [Int]) {
  require are_in_order(kept), catalog.is_written_by(number_before(kept, kept.size))
  require every i in 0..kept.size {
    every key: Text {
      catalog.count_between(key, number_before(kept, i), kept[i]) <= 1
    }
  }

  claim catalog.bytes_to_store(kept, kept.size) == catalog.bytes()

  stores_by_key(catalog, kept, kept.size)
  prove every key, versions in catalog.keys {
    versions.bytes_to_store(kept, kept.size, catalog.deletion_bytes) == versions.bytes()
  } by {
    prove every i in 0..kept.size {
      catalog.count_between(key, number_before(kept, i), kept[i]) <= 1
    }

    all_are_needed(versions, kept, kept.size, catalog.deletion_bytes)
  }
}

pub proof fn no_more_than_stored(catalog: Catalog, kept: [Int]) {
  require are_in_order(kept)
  claim catalog.bytes_to_store(kept, kept.size) <= catalog.bytes()
  claim every _, versions in catalog.keys {
    versions.bytes_to_store(kept, kept.size, catalog.deletion_bytes) <= versions.bytes()
  }

  stores_by_key(catalog, kept, kept.size)
  prove every _, versions in catalog.keys {
    versions.bytes_to_store(kept, kept.size, catalog.deletion_bytes) <= versions.bytes()
  } by {
    no_more_is_needed(versions, kept, kept.size, catalog.deletion_bytes)
  }
}

// Giving up a moment doesn't change what it takes to store others.
pub proof fn thinning_keeps_the_rest(
  catalog: Catalog,
  was: Catalog,
  around: Neighbors,
  kept: [Int],
  count: Int,
) {
  require are_in_order(kept), 0 <= count <= kept.size, catalog.is_thinned_from(was, around)
  require around.before >= 0, every number in kept { around.is_outside(number) }
  claim catalog.bytes_to_store(kept, count) == was.bytes_to_store(kept, count)

  if count > 0 {
    thinning_keeps_the_rest(catalog, was, around, kept, count - 1)
  }
}

// What the first `count` moments take doesn't depend on those after them, or on later writes.
pub proof fn same_start_same_bytes(
  catalog: Catalog,
  other: Catalog,
  kept: [Int],
  others: [Int],
  count: Int,
) {
  require are_in_order(kept), are_in_order(others), 0 <= count <= kept.size, count <= others.size
  require every i in 0..count { kept[i] == others[i] }
  require every i in 0..count {
    catalog.bytes_between(number_before(kept, i), kept[i])
      == other.bytes_between(number_before(kept, i), kept[i])
  }

  claim catalog.bytes_to_store(kept, count) == other.bytes_to_store(others, count)

  if count > 0 {
    same_start_same_bytes(catalog, other, kept, others, count - 1)
  }
}

// Leaving out one moment saves what only it needs.
pub proof fn one_index_fewer(catalog: Catalog, kept: [Int], fewer: [Int], index: Int, count: Int) {
  require are_in_order(kept), are_in_order(fewer), 0 <= index, index + 2 <= count <= kept.size
  require fewer == kept.without(index)
  claim catalog.bytes_to_store(kept, count) - catalog.bytes_to_store(fewer, count - 1)
    == catalog.bytes_between(number_before(kept, index), kept[index])
      + catalog.bytes_between(kept[index], kept[index + 1])
      - catalog.bytes_between(number_before(kept, index), kept[index + 1])

  if count > index + 2 {
    one_index_fewer(catalog, kept, fewer, index, count - 1)
  } else {
    same_start_same_bytes(catalog, catalog, kept, fewer, index)
  }
}

// The same, for lists that are known only by their members.
pub proof fn one_moment_fewer(catalog: Catalog, kept: [Int], fewer: [Int], around: Neighbors) {
  require are_in_order(kept), are_in_order(fewer), around.is_gap_in(fewer)
  require kept.has(around.moment), every number in fewer { kept.has(number) }
  require every number in kept { number == around.moment or fewer.has(number) }
  claim catalog.bytes_to_store(kept, kept.size)
    == catalog.bytes_to_store(fewer, fewer.size) + catalog.bytes_only_for(around)

  if kept.find_where(number => number == around.moment) is some(index) {
    rest = kept.without(index)
    same_numbers(fewer, rest)
    one_index_fewer(catalog, kept, fewer, index, kept.size)
  }
}

// Keeping a new latest moment too takes just its differences from the one before.
pub proof fn one_moment_more(
  catalog: Catalog,
  was: Catalog,
  kept: [Int],
  fewer: [Int],
  latest: Int,
) {
  require are_in_order(kept),
    are_in_order(fewer),
    kept == fewer + [latest],
    catalog.has_grown_from(was, latest)
  claim catalog.bytes_to_store(kept, kept.size)
    == was.bytes_to_store(fewer, fewer.size)
      + catalog.bytes_between(number_before(fewer, fewer.size), latest)

  prove every i in 0..fewer.size { number_before(kept, i) < kept[i] < kept[fewer.size] }
}

// Storing one more moment never takes less.
pub proof fn no_moment_saves_bytes(catalog: Catalog, around: Neighbors) {
  claim catalog.bytes_only_for(around) >= 0
}

pub proof fn neighbors_need_nothing(catalog: Catalog, around: Neighbors) {
  claim catalog.bytes_only_for(around.at(around.before)) == 0
  claim catalog.bytes_only_for(around.at(around.after)) == 0
}

// Only a key that changed on both sides of a moment has a share in what that moment needs.
pub proof fn two_sets_add_up(
  catalog: Catalog,
  around: Neighbors,
  first: Set<Text>,
  second: Set<Text>,
) {
  require every key: Text { not (first.has(key) and second.has(key)) }
  require every key: Text {
    first.has(key)
      or second.has(key)
      or catalog.count_between(key, around.before, around.moment) == 0
      or catalog.count_between(key, around.moment, around.after) == 0
  }

  claim catalog.share_of(around, first) + catalog.share_of(around, second)
    == catalog.bytes_only_for(around)

  adds_up_by_key(catalog, around)
  prove every key, versions in catalog.keys {
    first.has(key)
      or second.has(key)
      or versions.bytes_only_for(around, catalog.deletion_bytes) == 0
  }
}

// Between the same neighbors, two moments' needs differ only in the keys that changed between them.
pub proof fn only_changed_keys_differ(
  catalog: Catalog,
  earlier: Neighbors,
  later: Neighbors,
  keys: Set<Text>,
) {
  require earlier.before == later.before, earlier.after == later.after
  require every key: Text {
    keys.has(key) or catalog.count_between(key, earlier.moment, later.moment) == 0
  }

  claim catalog.bytes_only_for(later) - catalog.bytes_only_for(earlier)
    == catalog.share_of(later, keys) - catalog.share_of(earlier, keys)

  adds_up_by_key(catalog, earlier)
  adds_up_by_key(catalog, later)
  prove every key, versions in catalog.keys {
    keys.has(key)
      or versions.bytes_only_for(earlier, catalog.deletion_bytes)
        == versions.bytes_only_for(later, catalog.deletion_bytes)
  }
}
