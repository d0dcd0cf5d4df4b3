// Undoes the difference between two moments.
part of store

// What a revert did. `kept` has the keys that it left alone because they've changed since, in
// order.
pub data Reverted { kept: List<Text>, outcome: Outcome }

// Undoes what `diff` shows as one new moment, but for the keys that have changed since.
pub fn Store.revert(edit self, from: Int, to: Int, prefix: Str, now: Moment) -> Reverted {
  // However it ends, it hasn't cost FROM or TO.
  claim if (old self).has_both(from, to) { @has_both(from, to) }
  claim if succeeds { @has_given_up(result.outcome.discarded, old self) }
  claim identical(@history.timeline.holds, old @history.timeline.holds)

  // It only touches keys that differ, and leaves each of those with a value just if FROM has one.
  claim every key: Text {
    if succeeds and @history.current(key) != (old @history).current(key) {
      (old @history).catalog.is_rewritten(key, from, to, prefix)
        and (@history.current(key) is none) == ((old @history).catalog.value_at(key, from) is none)
    }
  }

  // What it writes is just the batch that undoes the difference, and it keeps just FROM and TO.
  claim before Store.write(_, changes, _, keeping) {
    keeping == [from, to]
      and any Store.undoing(_, first, second, under) returned batch {
        first == from and second == to and under == prefix and identical(batch.0, changes)
      }
  }

  claim if succeeds { Store.write returned _ }

  (changes, kept) = @undoing(from, to, prefix)
  Reverted { kept, outcome: @write(changes, now, keeping: [from, to]) }
}

// Returns the batch that a revert writes, and the keys that it keeps.
fn Store.undoing(self, from: Int, to: Int, prefix: Str) -> (Changes, List<Text>) {
  claim (fails timeline.Unreadable) == not @has_both(from, to)
  claim if succeeds {
    every key, value in result.0 { @may_put_back(key, value, from, to, prefix) }
  }

  claim if succeeds {
    every key in result.1 { reads_differently(key, to, @latest()) }
  }

  // No key is passed over unless FROM already reads like TO, or like the present.
  claim every key: Text {
    if succeeds and @history.catalog.is_rewritten(key, from, to, prefix) {
      result.0.has(key) or result.1.has(key) or @needs_no_undoing(key, from, to)
    }
  }

  // It doesn't read a key that has one record at both moments.
  claim before Store.get(_, key, _) { @history.catalog.is_rewritten(key, from, to, prefix) }

  var changes = Changes(), kept = List<Text>()
  keys = @history.rewritten_between(from, to, prefix)
  for index, key in keys {
    // Each key so far is either rightly in the batch, kept, or in no need of undoing.
    invariant every done, value in changes { @may_put_back(done, value, from, to, prefix) }
    invariant every i in 0..index {
      changes.has(keys[i]) or kept.has(keys[i]) or @needs_no_undoing(keys[i], from, to)
    }

    difference = @compare(key, from, to) else continue
    current = @get(key, @latest())
    if current == difference.at_to {
      changes[key] = difference.at_from
    } else if current != difference.at_from {
      kept.push(key)
    }
  }

  (changes, kept)
}

// The value is what was read at FROM, and the key still reads as it did at TO.
spec fn Store.may_put_back(self, key: Str, value: Text?, from: Int, to: Int, prefix: Str) -> Bool {
  @history.catalog.is_rewritten(key, from, to, prefix)
    and (value is none) == (@history.catalog.value_at(key, from) is none)
    and was_read(key, from, value)
    and reads_alike(key, to, @latest())
}

spec fn Store.needs_no_undoing(self, key: Str, from: Int, to: Int) -> Bool {
  reads_alike(key, from, to) or reads_alike(key, from, @latest())
}

spec fn was_read(key: Str, moment: Int, value: Text?) -> Bool {
  Store.get(key: key, moment: moment) returned value
}

spec fn reads_alike(key: Str, first: Int, second: Int) -> Bool {
  any Store.get(_, read_key, moment) returned value {
    read_key == key and moment == first and was_read(key, second, value)
  }
}

spec fn reads_differently(key: Str, first: Int, second: Int) -> Bool {
  any Store.get(_, read_key, moment) returned value {
    read_key == key
      and moment == first
      and any Store.get(_, other_key, other_moment) returned other {
        other_key == key and other_moment == second and other != value
      }
  }
}
