// Lemmas that add up the keys' bytes.
part of catalog

proof fn adds_up_by_key(catalog: Catalog, around: Neighbors) {
  claim catalog.bytes_only_for(around) == catalog.keys.entry_list()
    .sum(entry => entry.value.bytes_only_for(around, catalog.deletion_bytes))
}

// A moment needs nothing of its own once each key changes at most once between its neighbors.
pub proof fn nothing_only_for(catalog: Catalog, around: Neighbors) {
  require around.before < around.moment < around.after
  require every key: Text { catalog.count_between(key, around.before, around.after) <= 1 }
  claim catalog.bytes_only_for(around) == 0

  adds_up_by_key(catalog, around)
  prove every key, versions in catalog.keys {
    catalog.count_between(key, around.before, around.after) <= 1
      and versions.bytes_only_for(around, catalog.deletion_bytes) == 0
  }
}

proof fn stores_by_key(catalog: Catalog, kept: [Int], count: Int) {
  require are_in_order(kept), 0 <= count <= kept.size
  claim catalog.bytes_to_store(kept, count) == catalog.keys.entry_list()
    .sum(entry => entry.value.bytes_to_store(kept, count, catalog.deletion_bytes))

  if count > 0 { stores_by_key(catalog, kept, count - 1) }
}

// If these moments see every version, then storing them takes all of its bytes.
pub proof fn nothing_is_unneeded(catalog: Catalog, kept: [Int]) {
  require are_in_order(kept), catalog.is_written_by(number_before(kept, kept.size))
  require every i in 0..kept.size {
    every key: Text {
      catalog.count_between(key, number_before(kept, i), kept[i]) <= 1
    }
  }

  claim catalog.bytes_to_store(kept, kept.size) == catalog.bytes()

  stores_by_key(catalog, kept, kept.size)
  prove every key, versions in catalog.keys {
    versions.bytes_to_store(kept, kept.size, catalog.deletion_bytes) == versions.bytes()
  } by {
    prove every i in 0..kept.size {
      catalog.count_between(key, number_before(kept, i), kept[i]) <= 1
    }

    all_are_needed(versions, kept, kept.size, catalog.deletion_bytes)
  }
}

pub proof fn no_more_than_stored(catalog: Catalog, kept: [Int]) {
  require are_in_order(kept)
  claim catalog.bytes_to_store(kept, kept.size) <= catalog.bytes()
  claim every _, versions in catalog.keys {
    versions.bytes_to_store(kept, kept.size, catalog.deletion_bytes) <= versions.bytes()
  }

  stores_by_key(catalog, kept, kept.size)
  prove every _, versions in catalog.keys {
    versions.bytes_to_store(kept, kept.size, catalog.deletion_bytes) <= versions.bytes()
  } by {
    no_more_is_needed(versions, kept, kept.size, catalog.deletion_bytes)
  }
}

// Giving up a moment doesn't change what it takes to store others.
pub proof fn thinning_keeps_the_rest(
  catalog: Catalog,
  was: Catalog,
  around: Neighbors,
  kept: [Int],
  count: Int,
) {
  require are_in_order(kept), 0 <= count <= kept.size, catalog.is_thinned_from(was, around)
  require around.before >= 0, every number in kept { around.is_outside(number) }
  claim catalog.bytes_to_store(kept, count) == was.bytes_to_store(kept, count)

  if count > 0 {
    thinning_keeps_the_rest(catalog, was, around, kept, count - 1)
  }
}
