// The stored versions of every key. It doesn't know which moments are retained.
import ./place { Place }
import ./versions { Entry, Neighbors, Versions }

pub type Catalog { pub readonly keys: Map<Text, Versions> = Map() }

pub fn Catalog.new() -> Catalog { Catalog {} }

// Returns where a key's value at this moment is, or none if it had no value then.
pub fn Catalog.value_at(self, key: Str, moment: Int) -> Place? {
  (try @keys.get(key)).value_at(moment)
}

// True if `found` has each key that had a value at this moment, once and in order, with that value.
pub spec fn Catalog.is_listed_by(self, found: [(Str, Place)], moment: Int) -> Bool {
  (every (key, place) in found { @value_at(key, moment) == place })
    and (every key: Text {
      @value_at(key, moment) is none or any pair in found { pair.0 == key }
    })
    and (every i in 1..found.size { found[i - 1].0 < found[i].0 })
}

pub fn Catalog.values_at(self, moment: Int) -> List<(Str, Place)> {
  claim @is_listed_by(result, moment)

  var found = List<(Str, Place)>()
  for key, versions in @keys {
    invariant every pair in found {
      not _rest.has(pair.0) and @value_at(pair.0, moment) == pair.1
    }

    invariant found.all_distinct(pair => pair.0)

    if versions.value_at(moment) is some(place) { found.push((key, place)) }
  }

  found.sort_by(pair => pair.0)
  prove found.all_distinct(pair => pair.0)
  found
}

pub fn Catalog.add(edit self, since: Int, entries: Map<Text, Entry>) {
  // No earlier moment reads differently.
  claim every key: Text, moment: Int {
    if moment < since { @value_at(key, moment) == (old self).value_at(key, moment) }
  }

  for key, entry in entries { @keys.get_or_insert(key, Versions.new()).add(since, entry) }
}

// Removes the versions of a key that only `around.moment` needs, and returns their places.
pub fn Catalog.discard(edit self, key: Str, around: Neighbors) -> List<Place> {
  claim every other: Text, moment: Int {
    if moment <= around.before or moment >= around.after {
      @value_at(other, moment) == (old self).value_at(other, moment)
    }
  }

  released = @keys[key].discard(around)
  if @keys[key].list.is_empty() { _ = @keys.swap_remove(key) }
  released
}
