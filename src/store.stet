// The storage engine: a history whose records are in a file.
part store/opening, store/reading, store/writing, store/reverting, store/holds, store/space

import io
import ./history { Discarded, History, NoRoom, Planned, are_just_enough }
import ./label { Label, Loader }
import ./layout { Budget }
import ./place { Place }
import ./policy { Span }
import ./record { Record }
import ./record_file { RecordFile }
import ./timeline { Hold, Number, Retained }
import ./versions { Entry }

// After an `io.Error` from a change, the store has to be opened again before it's used.
pub type Store {
  _lock: io.Lock,
  file: RecordFile,
  pub readonly history: History,
  began: Moment?,  // the time of the first write
}
  // Whatever is done, each earlier moment that remains has the records that it had.
  claim every method { @history.keeps_past_of(old @history) }

  // A pin or a snapshot lasts until it's ended by name, so the Timeline's claims keep its moment.
  claim every method except [unpin, close_snapshot] {
    every name, hold in old @history.timeline.holds { @hold_named(name) == hold }
  }

  // Only the need for room costs any history.
  claim every pub method except [write, revert, pin] {
    @history.timeline.moments == old @history.timeline.moments
  }

  // No space leaks: the file's free bytes change by just what the index gains or loses.
  claim every method {
    if succeeds { @counted_bytes() == (old self).counted_bytes() }
  }

  // Every change makes sure that the file is still the one that it knows, before it writes to it.
  claim every pub method {
    before io.File.write_at(_, _, _) { RecordFile.check_unchanged returned _ }
  }

  // A refusal leaves the store as it was, both in memory and in its file. The snapshots'
  // methods can't fail with an `io.Error`, so they have their own forms of this claim.
  claim every method except [open_snapshot, close_snapshot] {
    if fails and not fails io.Error(_) { @is_same_as(old self) and io.File.write_at never called }
  }

pub spec fn Store.counted_bytes(self) -> Int {
  @file.free_bytes() + @history.bytes() + @history.timeline.pin_bytes()
}

// True if nothing differs but whether the freeable bytes have been counted.
pub spec fn Store.is_same_as(self, other: Store) -> Bool {
  identical(@_lock, other._lock)
    and identical(@file, other.file)
    and @history.is_same_as(other.history)
    and @began == other.began
}
