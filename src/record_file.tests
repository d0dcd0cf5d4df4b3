import io
import system { FakeDisk }
import ./place { Place }
import ./record { Record }

with Fs, Disk, FileInfo, FileControl = FakeDisk.new()

// A label of up to 80 bytes and a body of up to 240, so that either may span cells.
fn sample(id: u8, size: u8) -> Record {
  Record { label: List.filled(1 + Int(size) % 80, id), body: List.filled(Int(size) % 241, id) }
}

// Opens the file, and returns it with the records that it has.
fn reopen() -> (RecordFile, Map<Place, Record>) {
  var labels = Map<Place, List<u8>>(), records = Map<Place, Record>()
  file =
    open(io.open_to_write("file", create: false), "file", (place, label) => labels[place] = label)
  for place, label in labels {
    records[place] = Record { label, body: file.read_body(place) else panic("a damaged body") }
  }

  (file, records)
}

type Step = add(List<(u8, u8)>) | remove(u8) | reopen

test "the file holds what was added and not removed, within its budget" (steps: List<Step>) {
  create("file", 2000)
  var file = reopen().0, expected = Map<Place, Record>()
  for step in steps {
    match step {
      :add(samples) => {
        records = samples.first_items(3).map(((id, size)) => sample(id, size))
        if records.sum(one => file.cost(one)) > file.free_bytes() { continue }
        for index, place in file.add(records) {
          expect place.bytes == file.cost(records[index])
          expected[place] = records[index]
        }
      }
      :remove(choice) => if not expected.is_empty() {
        place = expected.keys()[Int(choice) % expected.size]
        file.remove([place])
        _ = expected.swap_remove(place)
      }
      :reopen => file = reopen().0
    }

    expect Fs.files["file"].size <= 2000
    expect file.free_bytes() == file.layout.capacity() - expected.keys().sum(place => place.bytes)
  }

  expect reopen().1 == expected
}

test "a record takes whole cells, whose size depends on the budget" {
  (budget, cell_bytes) = each((1 << 30, 64), ((1 << 30) + 1, 128), (3 << 30, 192), (1 << 40, 65536))
  create("file", budget)
  var file = reopen().0, expected = Map<Place, Record>()
  free = file.free_bytes()

  // A cell's last 4 bytes are its link.
  for (size, cells) in [(cell_bytes - 4, 1), (cell_bytes - 3, 2), (3 * cell_bytes - 12, 3)] {
    one = record_of_size(size)
    place = file.add([one])[0]
    expect file.cost(one) == cells * cell_bytes and place.bytes == cells * cell_bytes
    expected[place] = one
  }

  (reopened, found) = reopen()
  expect found == expected and reopened.free_bytes() == free - 6 * cell_bytes
  file = reopened
  file.remove(expected.keys())
  expect file.free_bytes() == free
}

fn record_of_size(size: Int) -> Record {
  var one = Record { label: [1], body: List.filled(size, u8(7)) }
  while one.encoded_size() > size { _ = one.body.pop() }
  expect one.encoded_size() == size
  one
}

test "records in different pages of the bitmap survive commits that touch only one page" {
  create("file", 3 << 20)
  var file = reopen().0
  large = Record { label: [1], body: List.filled(2_000_000, u8(7)) }
  first = file.add([sample(1, 1), large])[0]
  last = file.add([sample(2, 2)])[0]
  expect last.first_cell >= 8 * page_bytes
  file.remove([first])
  expect reopen().1.values() == [large, sample(2, 2)]
  file.remove([last])
  expect reopen().1.values() == [large]
}

test "a session's first commit keeps what the last one changed in another page of the bitmap" {
  create("file", 3 << 20)
  var file = reopen().0
  large = Record { label: [1], body: List.filled(2_000_000, u8(7)) }
  first = file.add([sample(1, 1), large])[0]
  expect file.add([sample(2, 2)])[0].first_cell >= 8 * page_bytes

  file = reopen().0
  file.remove([first])
  expect reopen().1.values() == [large, sample(2, 2)]
}

test "a damaged byte is harmless or noticed, and never changes a record" {
  create("file", 1024)
  var file = reopen().0
  places = file.add([sample(1, 3), sample(2, 70), sample(3, 5)])
  file.remove([places[0]])
  good = copy Fs.files["file"]
  (_, expected) = reopen()

  for at in 0..good.size {
    var damaged = copy good, labels = Map<Place, List<u8>>()
    damaged[at] ^= u8(1) << (at % 8)
    Fs.files["file"] = damaged
    opened = open(
      io.open_to_write("file", create: false),
      "file",
      (place, label) => labels[place] = label,
    ) catch Damaged(_) {
      expect at >= 128 and Fs.files["file"] == damaged
      continue
    }

    expect labels.keys() == expected.keys()
    for place, one in expected {
      expect labels[place] == one.label and (opened.read_body(place) else one.body) == one.body
    }
  }
}

test "a file that was cut short is refused" {
  create("file", 1024)
  var file = reopen().0
  _ = file.add([sample(1, 70)])
  size = each(0, 100, 130, 200)
  Fs.files["file"].truncate(size)
  expect reopen() fails Damaged { part: "it has been cut short" }
}

test "after a failed write or sync, what the next run finds survives a power cut" {
  create("file", 1024)
  var file = reopen().0
  _ = file.add([sample(1, 70)])

  Disk.failing_changes = [each(0..6)]
  expect file.add([sample(2, 70)]) fails io.Error { .. }

  (_, found) = reopen()
  Disk.restart(each(0..4))
  expect reopen().1 == found
}

test "a power cut that garbles what was being written leaves the commit before or after it" {
  create("file", 4096)
  var file = reopen().0
  places = file.add([sample(1, 200), sample(2, 70)])
  file.remove([places[0]])

  Disk.garbles_torn_writes = true
  Disk.power_loss_after = each(0..8)
  _ = file.add([sample(3, 240)]) catch io.Error(_) {}
  Disk.restart(each(0..20))
  found = reopen().1.values()
  expect found == [sample(2, 70)] or found == [sample(3, 240), sample(2, 70)]
}

test "a second power cut, during recovery, loses no commit" {
  create("file", 4096)
  var file = reopen().0
  _ = file.add([sample(1, 70)])

  Disk.garbles_torn_writes = true
  Disk.power_loss_after = each(0..7)
  _ = file.add([sample(2, 70)]) catch io.Error(_) {}
  Disk.restart(each(0..8))

  for seed in 0..8 {
    for changes in 0..4 {
      Disk.power_loss_after = changes
      _ = reopen() catch io.Error(_) {}
      Disk.restart(seed)
    }
  }

  found = reopen().1.values()
  expect found == [sample(1, 70)] or found == [sample(1, 70), sample(2, 70)]
}

test "opening the file mends a damaged copy of its header, so the other may fail next" {
  create("file", 1024)
  var file = reopen().0
  _ = file.add([sample(1, 70)])
  for which in each([0, 1], [1, 0]) {
    Fs.files["file"][which * header_bytes + 20] ^= 1
    expect reopen().1.values() == [sample(1, 70)]
  }
}

test "a record that was removed is never read from the one that took its cells" {
  create("file", 1024)
  var file = reopen().0
  gone = file.add([sample(1, 70)])[0]
  file.remove([gone])
  expect file.add([sample(2, 70)])[0].first_cell == gone.first_cell
  expect file.read_body(gone) is none
}

// Returns a file that has these records, with a header as earlier versions wrote it.
fn file_without_trail(ids: [u8]) -> List<u8> {
  io.remove("file")
  create("file", 1024)
  var file = reopen().0
  _ = file.add(ids.map(id => sample(id, 3)))
  encoded = Header { ..file.header, trail: 0 }.encode()
  concat([encoded, encoded, io.read("file")[2 * header_bytes..]])
}

test "a file with no trail opens, and is told from a copy that has the same header" {
  (ours, theirs) = (file_without_trail([1, 2]), file_without_trail([2, 1]))
  expect ours[..2 * header_bytes] == theirs[..2 * header_bytes]
  Fs.files["file"] = ours
  var file = reopen().0
  expect file.check_unchanged() succeeds

  Fs.files["file"] = theirs
  expect file.check_unchanged() fails io.Error { reason: :changed, .. }

  Fs.files["file"] = ours
  _ = file.add([sample(3, 3)])
  expect file.check_unchanged() succeeds
  expect reopen().1.values() == [sample(1, 3), sample(2, 3), sample(3, 3)]
}
