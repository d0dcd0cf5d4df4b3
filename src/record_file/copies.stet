// Notices when another copy has been written over the file, or put in its place. The locks don't
// keep out a program such as `cp`.
//
// That's a different job from finding damage, which a record's `checksum` and the header's `digest`
// do. Another copy may be perfectly whole, so it's told by its `Fingerprint`.
part of record_file

// What tells the file from a copy that has come to the same records in other cells.
type Fingerprint =
  // The header's `trail` does.
  | trail
  // An earlier version wrote the file, and left no trail. This stands in until the next commit.
  | whole_file(crc: u32)

// The file has to be recovered first, since that may change its bytes.
fn RecordFile.take_fingerprint(self) -> Fingerprint {
  if @header.trail == 0 { :whole_file(crc_of(@file)) } else { :trail }
}

fn crc_of(file: io.File) -> u32 {
  var running: u32 = 0
  file.read_with(chunk => running = crc.crc32c(running, chunk))
  running
}

// Adds a commit's records and their cells to the trail, which is the fingerprint from then on.
fn RecordFile.extend_trail(edit self, places: [Place]) {
  var trail = @header.trail
  for place in places {
    trail = crc.crc32c(trail, place.checksum.le_bytes())
    for cell in @cells.chain(place.first_cell) { trail = crc.crc32c(trail, cell.le_bytes()) }
  }

  @header.trail = trail
  @fingerprint = :trail
}

// Fails with `changed` unless the file is as this session left it. Call it once at the start of
// each change, before any `grow_for`, `remove` or `add`. They can't check for themselves, since a
// file that `grow_for` has lengthened would look changed.
pub fn RecordFile.check_unchanged(self) {
  claim never uses files except [files.read]

  stat = @file.stat()
  encoded = @header.encode()
  is_unchanged = (io.stat(@path) else stat).is_same_file(stat)
    and stat.size == @layout.cell_offset(@cells.links.size)
    and @file.read_exact(0, 2 * header_bytes) == encoded + encoded
    and match @fingerprint {
      :trail => true  // It was compared with the rest of the header.
      :whole_file(expected) => crc_of(@file) == expected
    }

  if not is_unchanged { fail @file.error(:changed) }
}
