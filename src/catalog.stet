// The stored versions of every key. It doesn't know which moments are retained.
part proofs/catalog

import ./place { Place }
import ./versions {
  Entry, Neighbors, Versions, all_are_needed, are_in_order, no_more_is_needed, number_before,
  same_numbers,
}

pub type Catalog {
  pub readonly keys: Map<Text, Versions> = Map(),
  pub readonly deletion_bytes: Size,
}
  // Which of a key's deletions remains depends on the order in which moments are given up. What
  // that frees can only be counted beforehand because they're all one size.
  claim every _, versions in @keys { versions.deletions_take(@deletion_bytes) }

pub fn Catalog.new(deletion_bytes: Size) -> Catalog { Catalog { deletion_bytes } }

pub spec fn Catalog.bytes(self) -> Int { @keys.entry_list().sum(entry => entry.value.bytes()) }

// What it takes to store the differences between two moments.
pub spec fn Catalog.bytes_between(self, earlier: Int, later: Int) -> Int {
  @keys.entry_list().sum(entry => entry.value.bytes_between(earlier, later, @deletion_bytes))
}

// How much less it takes to store the keys without `around.moment`.
pub spec fn Catalog.bytes_only_for(self, around: Neighbors) -> Int {
  @bytes_between(around.before, around.moment)
    + @bytes_between(around.moment, around.after)
    - @bytes_between(around.before, around.after)
}

pub spec fn Catalog.count_between(self, key: Str, earlier: Int, later: Int) -> Int {
  if @keys.get(key) is some(versions) { versions.count_between(earlier, later) } else { 0 }
}

// True if every version that was written between the neighbors is seen by one of the three moments.
pub spec fn Catalog.has_no_waste(self, around: Neighbors) -> Bool {
  around.before < around.moment < around.after and every key: Text {
    @count_between(key, around.before, around.moment) <= 1
      and @count_between(key, around.moment, around.after) <= 1
  }
}

pub spec fn Catalog.is_written_by(self, latest: Int) -> Bool {
  every _, versions in @keys {
    every version in versions.list { 1 <= version.since <= latest }
  }
}

// Returns where a key's value at this moment is, or none if it had no value then.
pub fn Catalog.value_at(self, key: Str, moment: Int) -> Place? {
  (try @keys.get(key)).value_at(moment)
}

// True if `found` has each key that had a value at this moment, once and in order, with that value.
pub spec fn Catalog.is_listed_by(self, found: [(Str, Place)], moment: Int) -> Bool {
  (every (key, place) in found { @value_at(key, moment) == place })
    and (every key: Text {
      @value_at(key, moment) is none or any pair in found { pair.0 == key }
    })
    and (every i in 1..found.size { found[i - 1].0 < found[i].0 })
}

pub fn Catalog.values_at(self, moment: Int) -> List<(Str, Place)> {
  claim @is_listed_by(result, moment)

  var found = List<(Str, Place)>()
  for key, versions in @keys {
    invariant every pair in found {
      not _rest.has(pair.0) and @value_at(pair.0, moment) == pair.1
    }

    invariant found.all_distinct(pair => pair.0)

    if versions.value_at(moment) is some(place) { found.push((key, place)) }
  }

  found.sort_by(pair => pair.0)
  prove found.all_distinct(pair => pair.0)
  found
}

// True of a key with this prefix that has different records at two moments.
pub spec fn Catalog.is_rewritten(self, key: Str, from: Int, to: Int, prefix: Str) -> Bool {
  key.starts_with(prefix) and @value_at(key, from) != @value_at(key, to)
}

// True if `found` has each of those keys, once and in order.
pub spec fn Catalog.lists_rewritten(self, found: [Str], from: Int, to: Int, prefix: Str) -> Bool {
  (every key in found { @is_rewritten(key, from, to, prefix) })
    and (every key: Text {
      not @is_rewritten(key, from, to, prefix) or any listed in found { listed == key }
    })
    and (every i in 1..found.size { found[i - 1] < found[i] })
}

// Returns each key with this prefix that has different records at two moments, in order.
pub fn Catalog.rewritten_between(self, from: Int, to: Int, prefix: Str) -> List<Str> {
  claim @lists_rewritten(result, from, to, prefix)

  var found = List<Str>()
  for key, versions in @keys {
    invariant every listed in found {
      not _rest.has(listed) and @is_rewritten(listed, from, to, prefix)
    }

    invariant found.all_distinct(listed => listed)

    if key.starts_with(prefix) and versions.value_at(from) != versions.value_at(to) {
      found.push(key)
    }
  }

  found.sort()
  found
}

// Gives each of these keys a new version.
pub fn Catalog.add_all(edit self, since: Int, entries: Map<Text, Entry>) {
  claim every key: Text, moment: Int {
    @value_at(key, moment)
      == if moment >= since and entries.get(key) is some(entry) {
        entry.value()
      } else {
        (old self).value_at(key, moment)
      }
  }

  claim @bytes() == (old self).bytes() + entries.values().sum(entry => entry.place.bytes)
  claim @has_grown_from(old self, since)
  claim every key: Text, earlier: Int, later: Int {
    @count_between(key, earlier, later)
      <= (old self).count_between(key, earlier, later)
        + if entries.has(key) and earlier < since <= later { 1 } else { 0 }
  }

  for key, entry in entries {
    invariant every other: Text, moment: Int {
      @value_at(other, moment)
        == if moment >= since and not _rest.has(other) and entries.get(other) is some(done) {
          done.value()
        } else {
          (old self).value_at(other, moment)
        }
    }

    invariant @has_grown_from(old self, since)
    invariant every other: Text, earlier: Int, later: Int {
      @count_between(other, earlier, later)
        <= (old self).count_between(other, earlier, later)
          + if entries.has(other) and not _rest.has(other) and earlier < since <= later {
            1
          } else {
            0
          }
    }

    @add(key, since, entry)
  }
}

// True of a catalog that differs from `was` only by versions that were written at `since`.
pub spec fn Catalog.has_grown_from(self, was: Catalog, since: Int) -> Bool {
  (if since >= 1 and was.is_written_by(since) { @is_written_by(since) })
    and every earlier: Int, later: Int {
      if earlier < since and later < since {
        @bytes_between(earlier, later) == was.bytes_between(earlier, later)
      }
    }
}

fn Catalog.add(edit self, key: Str, since: Int, entry: Entry) {
  require not entry.is_deletion or entry.place.bytes == @deletion_bytes

  claim every other: Text, moment: Int {
    @value_at(other, moment)
      == if other != key or moment < since {
        (old self).value_at(other, moment)
      } else {
        entry.value()
      }
  }

  claim @bytes() == (old self).bytes() + entry.place.bytes
  claim @has_grown_from(old self, since)
  claim every other: Text, earlier: Int, later: Int {
    @count_between(other, earlier, later)
      <= (old self).count_between(other, earlier, later)
        + if other == key and earlier < since <= later { 1 } else { 0 }
  }

  @keys.get_or_insert(key, Versions.new()).add(since, entry)
}

// Returns how many bytes of versions only `around.moment` needs. `candidates` has each key that
// changed both at that moment and at the next.
pub fn Catalog.own_version_bytes(self, around: Neighbors, candidates: Set<Text>) -> Int {
  proved require around.is_ordered()
  proved require every key: Text {
    candidates.has(key)
      or @count_between(key, around.before, around.moment) == 0
      or @count_between(key, around.moment, around.after) == 0
  }

  claim result == @bytes_only_for(around)

  proof adds_up_by_key(self, around)
  @own_version_bytes_of(around, candidates)
}

// The part of `bytes_only_for` that's in these keys.
pub spec fn Catalog.share_of(self, around: Neighbors, keys: Set<Text>) -> Int {
  @keys.entry_list().sum(entry => if keys.has(entry.key) {
    entry.value.bytes_only_for(around, @deletion_bytes)
  } else {
    0
  })
}

// Returns how many bytes of these keys only `around.moment` needs.
pub fn Catalog.own_version_bytes_of(self, around: Neighbors, keys: Set<Text>) -> Int {
  proved require around.is_ordered()

  claim result == @share_of(around, keys)

  var bytes = 0
  for key in keys {
    invariant bytes
      == @keys.entry_list().sum(entry => if keys.has(entry.key) and not _rest.has(entry.key) {
        entry.value.bytes_only_for(around, @deletion_bytes)
      } else {
        0
      })

    bytes += @keys[key].own_version_bytes(around)
  }

  bytes
}

// True if it has gained no version since `was`, and has lost none that's seen outside `around`.
pub spec fn Catalog.is_thinned_from(self, was: Catalog, around: Neighbors) -> Bool {
  @deletion_bytes == was.deletion_bytes
    and (every key: Text, moment: Int {
      if around.is_outside(moment) { @value_at(key, moment) == was.value_at(key, moment) }
    })
    and (every earlier: Int, later: Int {
      if around.is_outside(earlier) and around.is_outside(later) {
        @bytes_between(earlier, later) == was.bytes_between(earlier, later)
      }
    })
    and (every latest: Int {
      if was.is_written_by(latest) { @is_written_by(latest) }
    })
    and (every key: Text, earlier: Int, later: Int {
      earlier > later
        or @count_between(key, earlier, later) <= was.count_between(key, earlier, later)
    })
}

// Removes the versions of a key that only `around.moment` needs, and returns their places.
pub fn Catalog.discard(edit self, key: Str, around: Neighbors) -> List<Place> {
  proved require @has_no_waste(around)

  claim @is_thinned_from(old self, around)
  claim @bytes() == (old self).bytes() - result.sum(place => place.bytes)
  claim @bytes_only_for(around)
    == (old self).bytes_only_for(around) - result.sum(place => place.bytes)
  claim @count_between(key, around.before, around.after) <= if result.size == 2 { 0 } else { 1 }

  prove (old self).count_between(key, around.before, around.moment) <= 1
  released = @keys[key].discard(around)
  if @keys[key].list.is_empty() { _ = @keys.swap_remove(key) }
  released
}

// What it takes to store every key at just the first `count` of these moments.
pub spec fn Catalog.bytes_to_store(self, kept: [Int], count: Int) -> Int {
  require are_in_order(kept), 0 <= count <= kept.size

  if count == 0 { return 0 }
  @bytes_to_store(kept, count - 1) + @bytes_between(number_before(kept, count - 1), kept[count - 1])
}

// Returns how many bytes would be released if just these moments remained. It stops counting once
// it has reached `enough`, which is usually long before it has seen every key.
pub fn Catalog.bytes_unneeded_by(self, kept: [Int], enough: Int) -> Int {
  proved require are_in_order(kept), @is_written_by(Int.max_value())

  spec unneeded = @bytes() - @bytes_to_store(kept, kept.size)
  claim result == unneeded or enough <= result <= unneeded

  proof stores_by_key(self, kept, kept.size)
  proof no_more_than_stored(self, kept)
  var bytes = 0
  for _, versions in @keys {
    invariant unneeded
      == bytes + _rest.entry_list().sum(
        entry => entry.value.bytes() - entry.value.bytes_to_store(kept, kept.size, @deletion_bytes)
      )

    if bytes >= enough { return bytes }
    bytes += versions.bytes_unneeded_by(kept)
  }

  bytes
}
