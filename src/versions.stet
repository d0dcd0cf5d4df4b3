// The stored versions of one key, and which of them each moment needs.
import ./place { Place }

// A record that gives a key a value, or says that the key was deleted.
pub data Entry { place: Place, is_deletion: Bool = false }

// An entry is in force from the moment `since` until the key's next version.
pub data Version { since: Int, entry: Entry }

pub type Versions { pub readonly list: List<Version> = [] }
  claim every i in 0..@list.size {
    every j in 0..i { @list[j].since < @list[i].since }
  }

  // A deletion is only kept while it hides a value.
  claim every i in 0..@list.size {
    if @list[i].entry.is_deletion { i > 0 and not @list[i - 1].entry.is_deletion }
  }

// A moment, and the retained moments on each side of it. `before` is 0 if it's the oldest.
pub data Neighbors { before: Int, moment: Int, after: Int }

pub fn Versions.new() -> Versions { Versions {} }

// Returns how many versions had been written by this moment.
fn Versions.count_at(self, moment: Int) -> Int {
  claim 0 <= result <= @list.size
  claim every i in 0..@list.size { (i < result) == (@list[i].since <= moment) }

  @list.partition_point(version => version.since <= moment)
}

// Returns where the key's value at this moment is, or none if it had no value then.
pub fn Versions.value_at(self, moment: Int) -> Place? {
  count = @count_at(moment)
  if count == 0 or @list[count - 1].entry.is_deletion { return none }
  @list[count - 1].entry.place
}

pub fn Versions.add(edit self, since: Int, entry: Entry) {
  require @list.is_empty() or @list[@list.size - 1].since < since
  require not entry.is_deletion or @value_at(since) is not none

  // The past reads as it did, and from `since` on the key reads as it was written.
  claim every moment: Int {
    if moment < since {
      @value_at(moment) == (old self).value_at(moment)
    } else if entry.is_deletion {
      @value_at(moment) is none
    } else {
      @value_at(moment) == entry.place
    }
  }

  @list.push(Version { since, entry })
}

// Returns the start and end of the versions that only `around.moment` needs. That's its own
// version, if neither neighbor sees it, and a deletion after it that would have nothing left to
// hide.
fn Versions.needed_only_by(self, around: Neighbors) -> (Int, Int) {
  next = @count_at(around.moment)
  if next == 0 or next == @list.size { return (0, 0) }

  own = next - 1
  if @list[own].since <= around.before or @list[next].since > around.after { return (0, 0) }

  had_value = own > 0 and not @list[own - 1].entry.is_deletion
  (own, if @list[next].entry.is_deletion and not had_value { next + 1 } else { next })
}

// Returns how many bytes `discard` would release.
pub fn Versions.own_bytes(self, around: Neighbors) -> Int {
  (start, end) = @needed_only_by(around)
  @list[start..end].sum(version => version.entry.place.bytes)
}

// Removes the versions that only `around.moment` needs, and returns their places.
pub fn Versions.discard(edit self, around: Neighbors) -> List<Place> {
  // Both neighbors, and all the moments beyond them, read as they did.
  claim every moment: Int {
    if moment <= around.before or moment >= around.after {
      @value_at(moment) == (old self).value_at(moment)
    }
  }

  (start, end) = @needed_only_by(around)
  released = @list[start..end].map(version => version.entry.place)
  @list.remove_range(start, end)
  released
}

// Returns how many bytes would be released if just these moments remained. `kept` is sorted.
pub fn Versions.bytes_unneeded_by(self, kept: [Int]) -> Int {
  var bytes = 0, has_value = false
  for index, version in @list {
    is_last = index == @list.size - 1
    first_reader = kept.get(kept.partition_point(moment => moment < version.since))
    is_seen = first_reader is some(moment) and (is_last or moment < @list[index + 1].since)
    if is_seen and (has_value or not version.entry.is_deletion) {
      has_value = not version.entry.is_deletion
    } else {
      bytes += version.entry.place.bytes
    }
  }

  bytes
}
