// Pins and snapshots, which keep a moment from being given up.
part of store

// Pins and snapshots share one set of names.
pub type NameProblem = taken(Text) | unknown(Text) | no_such_pin(Text) | no_such_snapshot(Text)

// Returns each pin and snapshot, by its name.
pub fn Store.holds(self) -> read Map<Text, Hold> { @history.timeline.holds }

spec fn Store.hold_named(self, name: Str) -> Hold? { @history.timeline.holds.get(name) }

spec fn Store.is_pinned(self, moment: Int, name: Str) -> Bool {
  @hold_named(name) is some(hold) and hold.moment == moment and hold.kind is :pin(_)
}

// Protects a moment until it's unpinned, and returns what was given up to make room for the pin.
pub fn Store.pin(edit self, name: Str, moment: Int, now: Moment) -> List<Discarded> {
  claim if succeeds { @is_pinned(moment, name) }
  claim if succeeds { @has_given_up(result, old self) }
  claim if succeeds and (old self).hold_named(name) is none {
    @room() >= 0 and RecordFile.add returned _
  }

  // It's refused only for a name that's taken, a moment that's gone, or a failure to make room.
  claim if fails NameProblem(_) { (old self).hold_named(name) is not none }
  claim if fails timeline.Unreadable(_) { not (old @history).timeline.has(moment) }
  claim if fails Full(_) { Store.prepare_to_add failed Full(_) }

  if @history.timeline.holds.get(name) is some(Hold { moment: held, kind: :pin(_) }) {
    if held == moment { return [] }
  }

  @check_name_is_free(name)
  @check_retained(moment)
  record = Label.pin(name, moment).record()
  discarded = @prepare_to_add([record], @span_until(now), keeping: [moment], may_use_reserve: false)
  @save_pin(name, moment, record)
  discarded
}

fn Store.save_pin(edit self, name: Str, moment: Int, record: Record) {
  proved require @hold_named(name) is none, @history.timeline.has(moment)

  claim if succeeds {
    @is_pinned(moment, name) and RecordFile.add returned _
  } else {
    fails io.Error(_)
  }

  claim @history.timeline.moments == old @history.timeline.moments
  claim if succeeds {
    @room() == (old self).room() - record_file.space_for_all(@file.layout, [record])
  }

  @history.hold(name, Hold { moment, kind: :pin(@file.add([record])[0]) })
}

pub fn Store.unpin(edit self, name: Str) {
  claim (fails NameProblem) == ((old self).hold_named(name)?.kind is not some(:pin(_)))
  claim if succeeds { @hold_named(name) is none and RecordFile.remove returned _ }
  claim every other, hold in old @history.timeline.holds {
    @hold_named(other) == hold or (other == name and hold.kind is :pin(_))
  }

  some(:pin(record)) =
    @history.timeline.holds.get(name)?.kind else fail NameProblem.no_such_pin(name)
  @file.check_unchanged()
  @file.remove([record])
  @history.release(name)
}

// Protects a moment until the snapshot or the store is closed. It takes no space of its own.
pub fn Store.open_snapshot(edit self, name: Str, moment: Int) {
  claim succeeds == ((old self).hold_named(name) is none and @history.timeline.has(moment))
  claim if succeeds { @hold_named(name) == Hold { moment, kind: :snapshot } }
  claim if fails { identical(self, old self) }

  @check_name_is_free(name)
  @history.hold(name, Hold { moment, kind: :snapshot })
}

pub fn Store.close_snapshot(edit self, name: Str) {
  claim succeeds == ((old self).hold_named(name)?.kind is some(:snapshot))
  claim if succeeds { @hold_named(name) is none } else { identical(self, old self) }
  claim every other, hold in old @history.timeline.holds {
    @hold_named(other) == hold or (other == name and hold.kind is :snapshot)
  }

  if @history.timeline.holds.get(name)?.kind is not some(:snapshot) {
    fail NameProblem.no_such_snapshot(name)
  }

  @history.release(name)
}

fn Store.check_name_is_free(self, name: Str) {
  if @history.timeline.holds.has(name) { fail NameProblem.taken(name) }
}
