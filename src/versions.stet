// The stored versions of one key, and which of them each moment needs.
part proofs/versions

import ./place { Place }

// A record that gives a key a value, or says that the key was deleted.
pub data Entry { place: Place, is_deletion: Bool = false }

pub spec fn Entry.value(self) -> Place? {
  if @is_deletion { none } else { @place }
}

// An entry is in force from the moment `since` until the key's next version.
pub data Version { since: Int, entry: Entry }

pub type Versions { pub readonly list: List<Version> = [] }
  claim every i in 0..@list.size {
    every j in 0..i { @list[j].since < @list[i].since }
  }

  // A deletion is only kept while it hides a value.
  claim every i in 0..@list.size {
    if @list[i].entry.is_deletion { i > 0 and not @list[i - 1].entry.is_deletion }
  }

// A moment, and the retained moments on each side of it. `before` is 0 if it's the oldest.
pub data Neighbors { before: Int, moment: Int, after: Int }

// Another moment between the same neighbors.
pub fn Neighbors.at(self, moment: Int) -> Neighbors { Neighbors { ..self, moment } }

// Makes this number a neighbor, if it's nearer than the one on its side.
pub fn Neighbors.close_in(edit self, number: Int) {
  if number < @moment { @before = max(@before, number) } else { @after = min(@after, number) }
}

pub spec fn Neighbors.is_ordered(self) -> Bool { @before <= @moment <= @after }

// True of both neighbors, and of all the moments beyond them.
pub spec fn Neighbors.is_outside(self, moment: Int) -> Bool {
  moment <= @before or moment >= @after
}

pub fn Versions.new() -> Versions { Versions {} }

// Returns how many versions had been written by this moment.
fn Versions.count_at(self, moment: Int) -> Int {
  claim 0 <= result <= @list.size
  claim every i in 0..@list.size { (i < result) == (@list[i].since <= moment) }

  @list.partition_point(version => version.since <= moment)
}

// Returns where the key's value at this moment is, or none if it had no value then.
pub fn Versions.value_at(self, moment: Int) -> Place? {
  count = @count_at(moment)
  if count == 0 or @list[count - 1].entry.is_deletion { return none }
  @list[count - 1].entry.place
}

pub spec fn Versions.bytes(self) -> Int { @list.sum(version => version.entry.place.bytes) }

// How many versions were written after one moment, up to and including another.
pub spec fn Versions.count_between(self, earlier: Int, later: Int) -> Int {
  @count_at(later) - @count_at(earlier)
}

pub spec fn Versions.deletions_take(self, bytes: Int) -> Bool {
  every version in @list {
    not version.entry.is_deletion or version.entry.place.bytes == bytes
  }
}

// The version that gives the key its value at this moment.
spec fn Versions.seen_at(self, moment: Int) -> Version? {
  count = @count_at(moment)
  if count == 0 or @list[count - 1].entry.is_deletion { none } else { @list[count - 1] }
}

// What it takes to store the key at one moment, given an earlier one: nothing if they see the same,
// and otherwise the later value or a deletion. It depends only on what those two moments read.
pub spec fn Versions.bytes_between(self, earlier: Int, later: Int, deletion_bytes: Int) -> Int {
  if @seen_at(earlier) == @seen_at(later) { return 0 }
  if @seen_at(later) is some(version) { version.entry.place.bytes } else { deletion_bytes }
}

// How much less it takes to store the key without `around.moment`.
pub spec fn Versions.bytes_only_for(self, around: Neighbors, deletion_bytes: Int) -> Int {
  @bytes_between(around.before, around.moment, deletion_bytes)
    + @bytes_between(around.moment, around.after, deletion_bytes)
    - @bytes_between(around.before, around.after, deletion_bytes)
}

// True if every version that was written between the neighbors is seen by one of the three moments.
pub spec fn Versions.has_no_waste(self, around: Neighbors) -> Bool {
  around.before < around.moment < around.after
    and @count_between(around.before, around.moment) <= 1
    and @count_between(around.moment, around.after) <= 1
}

pub fn Versions.add(edit self, since: Int, entry: Entry) {
  require @list.is_empty() or @list[@list.size - 1].since < since
  require not entry.is_deletion or @value_at(since) is not none

  // The past reads as it did, and from `since` on the key reads as it was written.
  claim every moment: Int {
    if moment < since {
      @value_at(moment) == (old self).value_at(moment)
    } else if entry.is_deletion {
      @value_at(moment) is none
    } else {
      @value_at(moment) == entry.place
    }
  }

  claim @list == old @list + [Version { since, entry }]
  claim every moment: Int {
    @count_at(moment) == (old self).count_at(moment) + if moment < since { 0 } else { 1 }
  }

  claim every moment: Int {
    moment >= since or @seen_at(moment) == (old self).seen_at(moment)
  }

  @list.push(Version { since, entry })
}

// Returns the start and end of the versions that only `around.moment` needs. That's its own
// version, if neither neighbor sees it, and a deletion after it that would have nothing left to
// hide.
fn Versions.needed_only_by(self, around: Neighbors) -> (Int, Int) {
  next = @count_at(around.moment)
  if next == 0 or next == @list.size { return (0, 0) }

  own = next - 1
  if @list[own].since <= around.before or @list[next].since > around.after { return (0, 0) }

  had_value = own > 0 and not @list[own - 1].entry.is_deletion
  (own, if @list[next].entry.is_deletion and not had_value { next + 1 } else { next })
}

// Returns how many bytes only `around.moment` needs, if no other moment between the neighbors
// stays.
pub fn Versions.own_version_bytes(self, around: Neighbors) -> Int {
  claim every size: Size {
    if around.is_ordered() and @deletions_take(size) { result == @bytes_only_for(around, size) }
  }

  (start, end) = @needed_only_by(around)
  if start == end { return 0 }

  // A deletion is saved if the key is there at both neighbors but not at this moment, or the
  // reverse.
  is_next_seen = start + 2 == @list.size or @list[start + 2].since > around.after
  own = @list[start].entry
  later = @list[if is_next_seen { start + 1 } else { @count_at(around.after) - 1 }].entry
  if own.is_deletion {
    return if later.is_deletion or @value_at(around.before) is none { 0 } else { own.place.bytes }
  }

  own.place.bytes
    + if later.is_deletion and @value_at(around.before) is none { later.place.bytes } else { 0 }
}

// Removes the versions that only `around.moment` needs, and returns their places.
pub fn Versions.discard(edit self, around: Neighbors) -> List<Place> {
  // Both neighbors, and all the moments beyond them, read as they did.
  claim every moment: Int {
    if around.is_outside(moment) {
      @value_at(moment) == (old self).value_at(moment)
        and @seen_at(moment) == (old self).seen_at(moment)
    }
  }

  claim @bytes() == (old self).bytes() - result.sum(place => place.bytes)
  claim every size: Size {
    if (old self).has_no_waste(around) and (old self).deletions_take(size) {
      result.sum(place => place.bytes) == (old self).bytes_only_for(around, size)
        and @bytes_only_for(around, size) == 0
    }
  }

  // At most one version is left between the neighbors, and none is added anywhere.
  claim if (old self).has_no_waste(around) {
    @count_between(around.before, around.after) <= if result.size == 2 { 0 } else { 1 }
  }

  claim every version in @list { (old @list).has(version) }
  claim every earlier: Int, later: Int {
    earlier > later or @count_between(earlier, later) <= (old self).count_between(earlier, later)
  }

  (start, end) = @needed_only_by(around)
  released = @list[start..end].map(version => version.entry.place)
  @list.remove_range(start, end)
  released
}

// True of moments' numbers that are in order, with none repeated.
pub spec fn are_in_order(numbers: [Int]) -> Bool {
  every i in 0..numbers.size {
    1 <= numbers[i] <= Int.max_value() and every j in 0..i { numbers[j] < numbers[i] }
  }
}

pub spec fn number_before(numbers: [Int], index: Int) -> Int { numbers.get(index - 1) else 0 }

// True if the moment isn't among `kept`, and its neighbors are the nearest that are.
pub spec fn Neighbors.is_gap_in(self, kept: [Int]) -> Bool {
  @before < @moment < @after
    and (@before == 0 or kept.has(@before))
    and kept.has(@after)
    and every number in kept { @is_outside(number) }
}

// What it takes to store the key at just the first `count` of these moments.
pub spec fn Versions.bytes_to_store(self, kept: [Int], count: Int, deletion_bytes: Int) -> Int {
  require are_in_order(kept), 0 <= count <= kept.size

  if count == 0 { return 0 }
  @bytes_to_store(kept, count - 1, deletion_bytes)
    + @bytes_between(number_before(kept, count - 1), kept[count - 1], deletion_bytes)
}

// Returns how many bytes would be released if just these moments remained.
pub fn Versions.bytes_unneeded_by(self, kept: [Int]) -> Int {
  proved require are_in_order(kept)
  proved require every version in @list { version.since >= 1 }

  claim every size: Size {
    if @deletions_take(size) { result == @bytes() - @bytes_to_store(kept, kept.size, size) }
  }

  var bytes = 0, has_value = false

  // How many of the kept moments come before the version at `index`.
  spec var passed = @readers_before(kept, 0)
  for index, version in @list {
    invariant passed == @readers_before(kept, index)
    invariant has_value == (@seen_at(number_before(kept, passed)) is not none)
    invariant every size: Size {
      if @deletions_take(size) {
        bytes
          == @list[..index].sum(done => done.entry.place.bytes)
            - @bytes_to_store(kept, passed, size)
      }
    }

    is_last = index == @list.size - 1
    first_reader = kept.get(kept.partition_point(moment => moment < version.since))
    is_seen = first_reader is some(moment) and (is_last or moment < @list[index + 1].since)
    proof one_more_version(self, kept, index)
    spec passed = @readers_before(kept, index + 1)
    if is_seen and (has_value or not version.entry.is_deletion) {
      has_value = not version.entry.is_deletion
    } else {
      bytes += version.entry.place.bytes
    }
  }

  bytes
}
