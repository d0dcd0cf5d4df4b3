import ./place { Place }

// Each version's record takes as many bytes as its moment's number, so a size names a version.
fn place_of(moment: Int) -> Place { Place { first_cell: 0, checksum: 0, bytes: moment } }

// Builds versions from a letter for each moment: v for a value, d for a deletion, - for no change.
fn written(letters: Str) -> Versions {
  var versions = Versions.new()
  for index, letter in letters.bytes {
    if letter == '-' { continue }
    versions.add(index + 1, Entry { place: place_of(index + 1), is_deletion: letter == 'd' })
  }

  versions
}

// Discards a moment whose neighbors are both retained, and returns the versions that went.
fn released(letters: Str, moment: Int) -> List<Int> {
  var versions = written(letters)
  around = Neighbors { before: moment - 1, moment, after: moment + 1 }
  promised = versions.own_version_bytes(around)
  sizes = versions.discard(around).map(place => Int(place.bytes))
  expect sizes.sum() == promised
  sizes
}

test "a moment reads the last version that was written by then" {
  versions = written("-v-dv")
  expect versions.value_at(1) is none
  expect versions.value_at(2) == place_of(2)
  expect versions.value_at(3) == place_of(2)
  expect versions.value_at(4) is none
  expect versions.value_at(9) == place_of(5)
}

test "a version goes only if neither neighbor sees it" {
  expect released("vvv", 2) == [2]
  expect released("vdv", 2) == [2]
  expect released("v-v", 2).is_empty()
  expect released("vv-v", 2).is_empty()
  expect released("vv-", 2).is_empty()
  expect released("--v", 2).is_empty()
}

test "a deletion goes with the last value that it hides" {
  expect released("vd", 1) == [1, 2]
  expect released("vdvd", 3) == [3, 4]
  expect released("vvd", 2) == [2]
}
