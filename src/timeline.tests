import ./place { Place }

fn timeline_of(numbers: [Number]) -> Timeline {
  var timeline = Timeline.new()
  record = Place { first_cell: 0, checksum: 0, bytes: 1 }
  for number in numbers {
    timeline.add(Retained { number, time: Moment.from_seconds(number), record, own_bytes: 1 })
  }

  timeline
}

test "a discarded moment is refused with its nearest neighbors" {
  timeline = timeline_of([3, 7, 8])
  expect timeline.find(7) == 1
  expect timeline.find(each(4..7)) fails :discarded(some(3), 7)
  expect timeline.find(2) fails :discarded(none, 3)
}

test "a moment that was never written isn't called discarded" {
  expect timeline_of([3, 7]).find(each(-1, 0, 8)) fails :never_written
  expect timeline_of([]).find(1) fails :never_written
}

test "a moment is protected until its last hold is released" {
  var timeline = timeline_of([3, 7, 8])
  for name in ["audit", "report"] { timeline.hold(name, Hold { moment: 3, kind: :snapshot }) }
  timeline.release("audit")
  expect timeline.protected() == Set.of([3, 8])
  timeline.release("report")
  expect timeline.protected() == Set.of([8])
}

test "a discarded moment can't be held" {
  var timeline = timeline_of([3, 7])
  expect timeline.hold("late", Hold { moment: 5, kind: :snapshot }) fails :discarded(some(3), 7)
  expect timeline.holds.is_empty()
}
