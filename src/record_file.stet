// A set of records in one file that never outgrows its budget. Each `add` or `remove` is a commit,
// which survives a kill or a power cut whole or not at all.
//
// A bitmap marks the first cell of each record, and the header says which of the two bitmaps is in
// force. A commit writes only to free cells and the other bitmap, syncs them, and then switches the
// header. So until that switch, nothing that the last commit needs has been touched.
part record_file/copies

import crc
import io
import ./cells { Cells, end_of_chain }
import ./header { Header }
import ./layout { Budget, Copy, Layout, header_bytes, header_offset }
import ./place { Place }
import ./record { Record }

// The bitmaps are written in pages of this many bytes.
const page_bytes = 4096

// The file doesn't hold what was written to it. `part` says what's wrong.
pub data Damaged { part: Text }

// After a failed `add` or `remove`, the file has to be opened again before it's used.
pub type RecordFile {
  file: io.File,
  path: Path,
  pub readonly layout: Layout,
  header: Header,
  cells: Cells,
  bitmap: List<u8>,

  // The pages in which the bitmap that isn't in force may differ from `bitmap`.
  stale_pages: Set<Int>,
  fingerprint: Fingerprint = :trail,
}
  claim @cells.limit == @layout.cell_count and @bitmap.size == @layout.bitmap_bytes
  claim @layout.budget == @header.budget
  claim every method { @layout == old @layout }

  // A header is only written once all that came before it is on the disk. So it never points to
  // what a power cut could lose, and the two copies are never both at risk.
  claim every pub method {
    before RecordFile.write_header(_, _) { is_synced() }
  }

spec fn is_synced() -> Bool {
  io.File.sync returned _ and after io.File.write_at(_, _, _) returned _ { io.File.sync returned _ }
}

// True once one commit has added, or removed, all of these records.
spec fn has_committed(places: [Place], are_added: Bool) -> Bool {
  any RecordFile.commit(_, committed, were_added) returned _ {
    committed == places and were_added == are_added
  }
}

// Fails with `exists` if there's a file already.
pub fn create(path: Path, budget: Budget) {
  claim before io.save_new(_, contents, _) { contents.size <= budget }
  claim before Header.encode(saved) { saved.budget == budget }
  claim never uses files except [io.save_new]

  header = Header { budget }.encode()
  io.save_new(path, concat([
    header,
    header,
    List.filled(2 * Layout.new(budget).bitmap_bytes, u8(0)),
  ]))
}

// Reads the file as its last commit left it, and passes `visit` each record's place and label. The
// caller has opened it from `path`, and locked it to keep other sessions out.
pub fn open<E>(take file: io.File, path: Path, visit: fn(Place, [u8]) fails E) -> RecordFile {
  (newest, header) = read_newest_header(file)
  layout = Layout.new(header.budget)
  bitmap = read_part(file, layout.bitmap_offset(Int(header.commits % 2)), layout.bitmap_bytes)
  starts = marked_cells(bitmap)
  cells = Cells.of(read_links(file, layout, header.cells), starts, layout.cell_count)
    else fail Damaged { part: "a record's cells don't link up" }
  stale_pages = Set.of(List.filled_by(bitmap.size.ceil_div(page_bytes), page => Int(page)))
  var opened = RecordFile { file, path, layout, header, cells, bitmap, stale_pages }

  var digest: u32 = 0
  for start in starts {
    (place, label) = opened.read_label(start)
    digest = digest +% place.checksum
    visit(place, label)
  }

  if digest != header.digest { fail Damaged { part: "a record is missing" } }
  opened.recover(newest)
  io.sync_parent(path)  // A `create` that was killed may not have saved the name.
  opened.fingerprint = opened.take_fingerprint()
  opened
}

// Returns the later of the two copies that are whole, and which one it is.
fn read_newest_header(file: io.File) -> (Copy, Header) {
  first = header.decode(read_part(file, header_offset(0), header_bytes))
  second = header.decode(read_part(file, header_offset(1), header_bytes))
  match (first, second) {
    (some(a), some(b)) => if a.commits >= b.commits { (0, a) } else { (1, b) }
    (some(a), none) => (0, a)
    (none, some(b)) => (1, b)
    (none, none) => fail Damaged { part: "it has no header that this program can read" }
  }
}

fn marked_cells(bitmap: [u8]) -> List<u32> {
  var marked = List<u32>()
  for index, byte in bitmap {
    if byte == 0 { continue }
    for bit in 0..8 {
      if (byte >> bit) & 1 == 1 { marked.push(u32(8 * index + bit)) }
    }
  }

  marked
}

fn read_links(file: io.File, layout: Layout, count: Int) -> List<u32> {
  cells_at_once = (1 << 20) / layout.cell_bytes
  var links = List<u32>()
  while links.size < count {
    size = min(cells_at_once, count - links.size) * layout.cell_bytes
    for cell in read_part(file, layout.cell_offset(links.size), size).chunks(layout.cell_bytes) {
      links.push(cell.le32(layout.payload_bytes()) else panic("a cell ends with its link"))
    }
  }

  links
}

fn read_part(file: io.File, at: Int, size: Int) -> List<u8> {
  file.read_exact(at, size) else fail Damaged { part: "it has been cut short" }
}

// Makes what was just read durable, before anything is built on it or shown. The last run may have
// been killed before its sync, or its sync may have failed, which leaves bytes that read back but
// aren't on the disk. Only writing them again saves those.
fn RecordFile.recover(self, newest: Copy) {
  // The newest copy may be the only whole one, so it's left alone.
  claim before RecordFile.write_header(_, which) { is_synced() and which != newest }
  claim before io.File.resize(_, size) { size <= @layout.budget }
  claim never uses files except [files.read, io.File.resize, io.File.sync, RecordFile.write]
  claim if succeeds {
    after RecordFile.write_header(_, _) returned _ { io.File.sync returned _ }
  }

  size = @layout.cell_offset(@cells.links.size)
  if @file.size() > size { @file.resize(size) }

  // One copy of the header has to be on the disk while the other is written.
  @file.sync()
  @write_header(1 - newest)
  @file.sync()
}

// Returns how many bytes of the budget this record would take.
pub fn RecordFile.cost(self, record: Record) -> Int {
  claim result == @layout.space_for(record.encoded_size())

  @layout.cells_for(record.encoded_size()) * @layout.cell_bytes
}

pub spec fn space_for_all(layout: Layout, records: [Record]) -> Int {
  records.sum(record => layout.space_for(record.encoded_size()))
}

pub fn RecordFile.free_bytes(self) -> Int { @cells.free_count() * @layout.cell_bytes }

// Returns the payloads of these cells, joined.
fn RecordFile.read_cells(self, chain: [u32]) -> List<u8> {
  var bytes = List<u8>()
  for run in cells.runs(chain) {
    whole = read_part(@file, @layout.cell_offset(run.first), Int(run.count) * @layout.cell_bytes)
    for cell in whole.chunks(@layout.cell_bytes) { bytes.extend(cell[..@layout.payload_bytes()]) }
  }

  bytes
}

fn RecordFile.read_label(self, start: u32) -> (Place, List<u8>) {
  chain = @cells.chain(start)
  var bytes = @read_cells(chain[..1])
  if record.read_prefix(bytes) is some(prefix) and @layout.cells_for(prefix.end) == chain.size {
    bytes.extend(@read_cells(chain[1..@layout.cells_for(prefix.body_start)]))
    place = Place {
      first_cell: start,
      checksum: prefix.checksum,
      bytes: chain.size * @layout.cell_bytes,
    }

    if prefix.label(bytes) is some(label) { return (place, label) }
  }

  fail Damaged { part: "the record in cell {start} fails its checksum" }
}

// Returns a record's body, or none if it's damaged. Another copy's bytes don't count as damage.
pub fn RecordFile.read_body(self, place: Place) -> List<u8>? {
  body = @body_at(place) catch Damaged(damaged) {
    @check_unchanged()
    fail damaged
  }

  if body is none { @check_unchanged() }
  body
}

fn RecordFile.body_at(self, place: Place) -> List<u8>? {
  bytes = @read_cells(@cells.chain(place.first_cell))
  prefix = try record.read_prefix(bytes)
  if prefix.checksum == place.checksum { prefix.body(bytes) } else { none }
}

// Takes from the disk now what the file will need when its records take `more_bytes` than they do.
// It writes zeros, since a resize would only leave a hole. Recovery cuts off any that go unused.
// The change that this is part of has to begin with `check_unchanged`.
pub fn RecordFile.grow_for(self, more_bytes: Int) {
  require more_bytes <= @free_bytes()

  start = @layout.cell_offset(@cells.links.size)
  end = @layout.cell_offset(@layout.cell_count) - (@free_bytes() - more_bytes)
  if end > start { @write(start, List.filled(end - start, u8(0))) }
}

// Adds records that fit in `free_bytes`, and returns their places in the same order.
// The change that this is part of has to begin with `check_unchanged`.
pub fn RecordFile.add(edit self, records: [Record]) -> List<Place> {
  claim if succeeds {
    result.size == records.size
      and result.sum(place => place.bytes) == space_for_all(@layout, records)
  }

  claim if succeeds {
    @free_bytes() == (old self).free_bytes() - result.sum(place => place.bytes)
  }

  // They're all written before their one commit, so a crash can't leave only some of them.
  claim before RecordFile.write_record(_, _) { RecordFile.commit never called }
  claim RecordFile.commit.calls.size <= 1
  claim if succeeds { has_committed(result, are_added: true) }

  var places = List<Place>()
  for index, each_record in records {
    invariant places.sum(place => place.bytes) == space_for_all(@layout, records[..index])
    invariant @free_bytes() == (old self).free_bytes() - places.sum(place => place.bytes)

    places.push(@write_record(each_record))
  }

  @commit(places, are_added: true)
  places
}

// Removes records, and frees their cells.
// The change that this is part of has to begin with `check_unchanged`.
pub fn RecordFile.remove(edit self, places: [Place]) {
  // A cell may be written over only once no crash can bring its record back.
  claim before Cells.release(_, _) { has_committed(places, are_added: false) }

  // This rests on the check below, since no claim says that a place's chain is still its own.
  claim if succeeds {
    @free_bytes() == (old self).free_bytes() + places.sum(place => place.bytes)
  }

  @commit(places, are_added: false)
  for index, place in places {
    invariant @free_bytes() == (old self).free_bytes() + places[..index].sum(done => done.bytes)

    freed = @cells.release(place.first_cell) * @layout.cell_bytes
    if freed != place.bytes {
      panic("a record didn't free the bytes that it was counted as")
    }
  }
}

fn RecordFile.write_record(edit self, record: Record) -> Place {
  claim if succeeds { result.bytes == @layout.space_for(record.encoded_size()) }
  claim if succeeds { @free_bytes() == (old self).free_bytes() - result.bytes }

  (checksum, bytes) = record.encode()
  chain = @cells.allocate(@layout.cells_for(bytes.size))
  payloads = bytes.chunks(@layout.payload_bytes()).list()
  var run = List<u8>(), run_start = chain[0]
  for index, cell in chain {
    invariant if index < chain.size {
      @layout.cell_offset(run_start) + run.size == @layout.cell_offset(chain[index])
    }

    next = chain.get(index + 1) else end_of_chain
    run.extend(payloads[index])
    run.grow_by(@layout.payload_bytes() - payloads[index].size, 0)
    run.put_le32(next)
    if next != cell + 1 {
      @write(@layout.cell_offset(run_start), run)
      run.clear()
      run_start = next
    }
  }

  Place { first_cell: chain[0], checksum, bytes: chain.size * @layout.cell_bytes }
}

// Crash safety rests on the order of the writes and syncs here.
fn RecordFile.commit(edit self, places: [Place], are_added: Bool) {
  // Both copies are written, so by the time that it returns, the first has been synced.
  claim if succeeds { RecordFile.write_header.calls.size == 2 }
  claim if succeeds {
    RecordFile.write_header(which: 0) returned _ and RecordFile.write_header(which: 1) returned _
  }

  // The header only switches to a bitmap that's finished.
  claim before RecordFile.write_bitmap_page(_, _) { RecordFile.write_header never called }

  pages = @update_bitmap(places, are_added)
  @update_header(places, are_added)

  for page in pages { @write_bitmap_page(page * page_bytes) }
  @file.sync()

  @write_header(0)
  @file.sync()

  // The next sync saves this copy, before the first is written again.
  @write_header(1)
}

// Marks or unmarks the records in memory, and returns the pages that the commit has to write.
fn RecordFile.update_bitmap(edit self, places: [Place], are_added: Bool) -> Set<Int> {
  var changed_pages = Set<Int>()
  for place in places {
    index = Int(place.first_cell / 8)
    bit: u8 = 1 << (place.first_cell % 8)
    if ((@bitmap[index] & bit) != 0) == are_added { panic("a record was added or removed twice") }
    @bitmap[index] ^= bit
    changed_pages.add(index / page_bytes)
  }

  pages = @stale_pages.union(changed_pages)
  @stale_pages = changed_pages
  pages
}

// Makes the header in memory the one that the commit will write.
fn RecordFile.update_header(edit self, places: [Place], are_added: Bool) {
  for place in places {
    @header.digest = if are_added {
      @header.digest +% place.checksum
    } else {
      @header.digest -% place.checksum
    }
  }

  @extend_trail(places)
  @header.commits += 1
  @header.cells = u32(@cells.links.size)
}

fn RecordFile.write_bitmap_page(self, start: Int) {
  page = @bitmap[start..].first_items(page_bytes)
  @write(@layout.bitmap_offset(Int(@header.commits % 2)) + start, page)
}

fn RecordFile.write_header(self, which: Copy) { @write(header_offset(which), @header.encode()) }

// Every write to an existing store's file goes through here.
fn RecordFile.write(self, at: Int, bytes: [u8]) {
  proved require at + bytes.size <= @layout.budget

  claim before io.File.write_at(_, start, written) { start + written.size <= @layout.budget }
  claim never uses files except [io.File.write_at]

  @file.write_at(at, bytes)
}
