// Lemmas about what it takes to store one key at some of its moments.
part of versions

// How many of the kept moments come before the version at this index. Past the last, it's all.
spec fn Versions.readers_before(self, kept: [Int], index: Int) -> Int {
  require are_in_order(kept), 0 <= index <= @list.size
  claim 0 <= result <= kept.size
  claim every i in 0..kept.size {
    (i < result) == (index == @list.size or kept[i] < @list[index].since)
  }

  if index == @list.size { return kept.size }
  kept.find_where(moment => moment >= @list[index].since) else kept.size
}

// Moments that see what the one before them does take no more space.
proof fn unchanged_run(versions: Versions, kept: [Int], from: Int, to: Int) {
  require are_in_order(kept), 0 <= from <= to <= kept.size
  require every i in from..to {
    versions.count_between(number_before(kept, from), kept[i]) == 0
  }

  claim every size: Size {
    versions.bytes_to_store(kept, to, size) == versions.bytes_to_store(kept, from, size)
  }

  if from < to { unchanged_run(versions, kept, from, to - 1) }
}

// Of the kept moments that see a version, only the first takes space for it.
proof fn one_more_version(versions: Versions, kept: [Int], index: Int) {
  require are_in_order(kept), 0 <= index < versions.list.size, versions.list[index].since >= 1

  spec from = versions.readers_before(kept, index)
  spec to = versions.readers_before(kept, index + 1)
  claim from <= to and versions.count_at(number_before(kept, from)) <= index
  claim if from < to {
    versions.count_at(kept[from]) == index + 1 and versions.count_at(kept[to - 1]) == index + 1
  }

  claim every size: Size {
    if from < to {
      versions.bytes_to_store(kept, to, size)
        == versions.bytes_to_store(kept, from, size)
          + versions.bytes_between(number_before(kept, from), kept[from], size)
    }
  }

  if from < to { unchanged_run(versions, kept, from + 1, to) }
}

// If these moments see every version, then storing them takes all of its bytes.
pub proof fn all_are_needed(versions: Versions, kept: [Int], count: Int, size: Size) {
  require are_in_order(kept), 0 <= count <= kept.size, versions.deletions_take(size)
  require every version in versions.list { version.since >= 1 }
  require every i in 0..kept.size { versions.count_between(number_before(kept, i), kept[i]) <= 1 }
  claim versions.bytes_to_store(kept, count, size)
    == versions.list[..versions.count_at(number_before(kept, count))].sum(
      version => version.entry.place.bytes
    )

  if count > 0 { all_are_needed(versions, kept, count - 1, size) }
}

// Storing some of the moments never takes more than the versions that were written by then.
pub proof fn no_more_is_needed(versions: Versions, kept: [Int], count: Int, size: Size) {
  require are_in_order(kept), 0 <= count <= kept.size, versions.deletions_take(size)
  claim versions.bytes_to_store(kept, count, size)
    <= versions.list[..versions.count_at(number_before(kept, count))].sum(
      version => version.entry.place.bytes
    )
  claim versions.bytes_to_store(kept, count, size) <= versions.bytes()

  if count > 0 { no_more_is_needed(versions, kept, count - 1, size) }
}

pub proof fn same_numbers(first: [Int], second: [Int]) {
  require are_in_order(first), are_in_order(second)
  require every number in first { second.has(number) }
  require every number in second { first.has(number) }
  claim first == second

  same_members_sorted(first, second, (a, b) => a < b)
}
