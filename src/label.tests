import ./history { History }
import ./layout { Layout, min_budget }
import ./place { Place }
import ./record_file { Damaged }
import ./timeline { Number }

fn place(cell: Int) -> Place { Place { first_cell: u32(cell), checksum: 0, bytes: 64 } }
fn moment(number: Number) -> Label { :moment(number, Moment.from_seconds(number), Moment.epoch()) }

fn load(labels: [Label]) -> History {
  var loader = Loader.new()
  for cell, label in labels { loader.add(place(cell), label.record().label) }
  loader.into_history(cell_bytes: 64)
}

test "records in any order give the history back" {
  history = load([
    :value(9, "b"),
    deletion_of("a", 6),
    moment(9),
    :pin("audit", 4),
    :value(2, "a"),
    moment(4),
  ])

  expect history.read("a", 4) == place(4) and history.read("b", 4) is none
  expect history.read("a", 9) is none and history.read("b", 9) == place(0)
  expect history.timeline.holds["audit"].moment == 4
  expect history.timeline.moments[0].own_bytes == 3 * 64
}

test "records that don't make a history are refused" {
  expect load([moment(1), moment(1)]) fails Damaged { .. }
  expect load([moment(1), :value(2, "a")]) fails Damaged { .. }
  expect load([moment(2), :value(1, "a"), :value(2, "a")]) fails Damaged { .. }
  expect load([moment(1), deletion_of("a", 1)]) fails Damaged { .. }
  expect load([moment(2), :pin("audit", 1)]) fails Damaged { .. }
}

test "moments whose times are out of order are refused" {
  expect load([moment(1), :moment(2, Moment.epoch(), Moment.epoch())]) fails Damaged {
    part: "the moments' times are out of order",
  }
}

test "a deletion is refused unless a value comes just before it" {
  versions: List<Label> = each(
    [deletion_of("a", 1), :value(2, "a")],
    [:value(1, "a"), deletion_of("a", 2), deletion_of("a", 3)],
  )

  expect load([moment(1), moment(2), moment(3)] + versions) fails Damaged {
    part: "a deletion hides no value",
  }
}

test "a deletion that takes two cells is refused" {
  var loader = Loader.new()
  for cell, label in [moment(1), moment(2), :value(1, "a")] {
    loader.add(place(cell), label.record().label)
  }

  loader.add(Place { ..place(3), bytes: 128 }, deletion_of("a", 2).record().label)
  expect loader.into_history(cell_bytes: 64) fails Damaged {
    part: "a deletion takes more than a cell",
  }
}

test "a moment and a deletion each take one cell" (key: Text, time: Moment, began: Moment) {
  for label in [Label.moment(Int.max_value(), time, began), deletion_of(key, Int.max_value())] {
    expect Layout.new(min_budget).cells_for(label.record().encoded_size()) == 1
  }
}
