// Counts how the budget is spent, and makes room in the file for a change.
part of store

// A change needs more bytes than would be free with every unprotected moment given up.
pub data Full { needed: Int, possible: Int }

// How the budget is spent. `reserved` is the file's own bookkeeping, and what's kept for deletions.
pub data Usage { budget: Int, used: Int, free: Int, reserved: Int }

// The free bytes beyond the two cells that are kept for deletions.
spec fn Store.room(self) -> Int { @file.free_bytes() - 2 * @file.layout.cell_bytes }

// Since `earlier`, it has given up just these moments.
spec fn Store.has_given_up(self, discarded: [Discarded], earlier: Store) -> Bool {
  every number: Int {
    discarded.any(gone => gone.number == number)
      == (earlier.history.timeline.has(number) and not @history.timeline.has(number))
  }
}

// Bytes that only deletions may use: a cell for one deletion, and a cell for its moment. Without
// them, a store that's full of current data could never be made smaller.
fn Store.reserve(self) -> Int { 2 * @file.layout.cell_bytes }

// Does the two things that have to come before `RecordFile.add`. It checks that no other copy has
// replaced the file, and makes room for the records. The check comes once it's known that they can
// fit, so that a refusal needn't look at the file.
//
// Making room is a commit of its own, since there may be nowhere to write the records until the
// discarded moments are gone for good.
fn Store.prepare_to_add(
  edit self,
  records: [Record],
  span: Span,
  keeping: [Int],
  may_use_reserve: Bool,
) -> List<Discarded> {
  proved require @history.timeline.has_all(keeping)

  claim if succeeds { RecordFile.check_unchanged returned _ }
  claim @history.timeline.has_all(keeping)
  claim if succeeds { @has_given_up(result, old self) }
  claim identical(@history.timeline.holds, old @history.timeline.holds)
  claim @latest() == (old self).latest() and @file.layout == old @file.layout

  spec space = record_file.space_for_all(old @file.layout, records)
  spec usable = if may_use_reserve { (old @file).free_bytes() } else { (old self).room() }
  claim (fails Full(_)) == (space > usable + max((old @history).freeable_bytes(keeping), 0))
  claim if fails Full(full) { full.needed == space }
  claim if succeeds {
    are_just_enough(result.map(gone => gone.total()), space - usable)
  }

  // No moment goes that could have been kept, given the others that go.
  claim if succeeds {
    every retained in old @history.timeline.moments {
      (old @history).has_no_room_for(
        retained,
        @history.timeline.numbers(),
        usable + result.sum(gone => gone.total()) - space,
      )
    }
  }

  // The file gets back just the bytes that are reported.
  claim if succeeds {
    @file.free_bytes() == (old @file).free_bytes() + result.sum(gone => gone.total())
  }

  needed = records.sum(record => @file.cost(record))
  free = @file.free_bytes() - if may_use_reserve { 0 } else { @reserve() }
  discarded = @history.free(needed - free, span, keeping) catch no_room {
    fail refusal(needed, free, no_room)
  }

  @file.check_unchanged()
  if not discarded.is_empty() {
    // If the disk is fuller than the budget, that has to come out before any history is gone.
    @file.grow_for(needed - discarded.sum(moment => moment.bytes()))
    @file.remove(discarded.flat_map(moment => moment.records))
  }

  discarded
}

// `free` is negative while a deletion has borrowed from the reserve.
fn refusal(needed: Int, free: Int, no_room: NoRoom) -> Full {
  Full { needed, possible: max(free + no_room.freeable, 0) }
}

// Returns what a write that needs this many bytes would give up, and changes nothing.
pub fn Store.plan(self, needed: Size, now: Moment) -> List<Planned> {
  claim fails == (needed > @room() + max(@history.freeable_bytes([]), 0))
  claim if succeeds {
    are_just_enough(result.map(step => step.bytes), needed - @room())
  }

  free = @file.free_bytes() - @reserve()
  @history.plan(needed - free, @span_until(now)) catch no_room {
    fail refusal(needed, free, no_room)
  }
}

pub fn Store.usage(self) -> Usage {
  budget = @file.layout.budget
  used = @file.layout.capacity() - @file.free_bytes()
  free = max(@file.free_bytes() - @reserve(), 0)
  Usage { budget, used, free, reserved: budget - used - free }
}
