import ./place { Place }

fn timeline_of(numbers: [Number]) -> Timeline {
  var timeline = Timeline.new()
  record = Place { first_cell: 0, checksum: 0, bytes: 1 }
  for number in numbers {
    timeline.add(Retained { number, time: Moment.from_seconds(number), record, own_bytes: 1 })
  }

  timeline
}

test "a discarded moment is refused with its nearest neighbors" {
  timeline = timeline_of([3, 7, 8])
  expect timeline.find(7) == 1
  expect timeline.find(each(4..7)) fails :discarded(some(3), 7)
  expect timeline.find(2) fails :discarded(none, 3)
}

test "a moment that was never written isn't called discarded" {
  expect timeline_of([3, 7]).find(each(-1, 0, 8)) fails :never_written
  expect timeline_of([]).find(1) fails :never_written
}

test "a moment is protected until its last hold is released" {
  var timeline = timeline_of([3, 7, 8])
  for name in ["audit", "report"] { timeline.hold(name, Hold { moment: 3, kind: :snapshot }) }
  timeline.release("audit")
  expect timeline.protected() == Set.of([3, 8])
  timeline.release("report")
  expect timeline.protected() == Set.of([8])
}

test "a discarded moment can't be held" {
  var timeline = timeline_of([3, 7])
  expect timeline.hold("late", Hold { moment: 5, kind: :snapshot }) fails :discarded(some(3), 7)
  expect timeline.holds.is_empty()
}

// Moment n is written at second n, so the first write is at second 1.
fn Timeline.at_ms(self, ms: Int) -> Int { @moment_at(Moment.from_ms(ms), Moment.from_seconds(1)) }

test "a time means the last moment at or before it" {
  timeline = timeline_of([1, 2, 3])
  expect timeline.at_ms(each(-1, 0, 999)) fails :before_first_write
  expect [1000, 1999, 2000, 2999, 3000, 9000].map(ms => timeline.at_ms(ms)) == [1, 1, 2, 2, 3, 3]
  expect timeline_of([]).at_ms(1000) fails :never_written
}

test "a time that may mean a discarded moment is refused with the nearest that remain" {
  timeline = timeline_of([3, 7, 8])
  expect timeline.at_ms(999) fails :before_first_write
  expect timeline.at_ms(each(1000, 2999)) fails :discarded(none, 3)
  expect timeline.at_ms(each(3000, 3001, 4000, 6999)) fails :maybe_discarded(3, 7)
  expect timeline.at_ms(7000) == 7
}

// Steps that often keep moments in one millisecond, or put them at its very ends.
table Pause | length: Duration {
  least     | 1us
  half      | 499us
  nearly    | 998us
  whole     | 1ms
  long      | 2500us
}

data Written { pause: Pause, is_kept: Bool }
type Writes = List<Written> where 1 <= it.size <= 12

test "a time gets the moment that the whole history would give, unless that can't be known" (
  writes: Writes,
) {
  var timeline = Timeline.new(), times = List<Moment>(), clock = Moment.from_ms(-3)
  record = Place { first_cell: 0, checksum: 0, bytes: 1 }
  for written in writes {
    clock += written.pause.length
    times.push(clock)
    if written.is_kept or times.size == writes.size {
      timeline.add(Retained { number: times.size, time: clock, record, own_bytes: 1 })
    }
  }

  // The times that would look the same in the store, with each discarded moment as early as can be.
  kept = timeline.moments.map(retained => Int(retained.number))
  var earliest = copy times
  for index in 1..times.size {
    if not kept.has(index + 1) { earliest[index] = earliest[index - 1] + 1us }
  }

  for ms in -4..=clock.ms() + 1 {
    end = Moment.from_ms(ms + 1)
    (meant, possible) = (times.count(time => time < end), earliest.count(time => time < end))
    for time in [Moment.from_ms(ms), end - 1us] {
      if meant == 0 {
        expect timeline.moment_at(time, times[0]) fails :before_first_write
      } else if kept.has(meant) and possible == meant {
        expect timeline.moment_at(time, times[0]) == meant
      } else {
        before = kept.filter(number => number <= meant).max()
        after = kept.filter(number => number > meant).min() else panic("the latest is kept")
        if before is some(earlier) {
          expect timeline.moment_at(time, times[0]) fails :maybe_discarded(earlier, after)
        } else {
          expect timeline.moment_at(time, times[0]) fails :discarded(none, after)
        }
      }
    }
  }
}

test "a moment that ends its millisecond is known, though the next was discarded" {
  var timeline = Timeline.new()
  (record, time) = (Place { first_cell: 0, checksum: 0, bytes: 1 }, Moment.epoch() + 999us)
  timeline.add(Retained { number: 1, time, record, own_bytes: 1 })
  timeline.add(Retained { number: 3, time: time + 1s, record, own_bytes: 1 })
  expect timeline.moment_at(Moment.epoch(), time) == 1
  expect timeline.moment_at(Moment.from_ms(1), time) fails :maybe_discarded(1, 3)
}
