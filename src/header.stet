// The header, which says what the file's last commit was. Writing it is what makes a commit count.
import crc
import cursor
import ./layout { Budget, header_bytes }

const magic = "annals 1"
const checked_bytes = header_bytes - 4

// - `commits`: how many there have been. The bitmap that's in force is number `commits % 2`.
// - `cells`: how many cells the file has.
// - `digest`: the wrapping sum of the records' checksums, which shows if one is missing.
// - `trail`: a running checksum of the records and cells of every commit. It tells apart two copies
//   that have come to the same records in other cells. Earlier versions left it 0.
pub data Header {
  budget: Budget,
  commits: u64 = 0,
  cells: u32 = 0,
  digest: u32 = 0,
  trail: u32 = 0,
}

pub fn Header.encode(self) -> List<u8> {
  claim result.size == header_bytes

  var out = copy magic.bytes
  out.put_le64(u64(@budget))
  out.put_le64(@commits)
  out.put_le32(@cells)
  out.put_le32(@digest)
  out.put_le32(@trail)
  out.grow_to(checked_bytes, 0)
  out.put_le32(crc.crc32c(0, out))
  out
}

// Returns none if the bytes are torn or damaged, or aren't a header of this format.
pub fn decode(bytes: [u8]) -> Header? {
  if bytes.size != header_bytes or not bytes.starts_with(magic) { return none }
  if bytes.le32(checked_bytes) != crc.crc32c(0, bytes[..checked_bytes]) { return none }

  var fields = cursor.new(bytes[magic.size..])
  Header {
    budget: try Budget.of(fields.le64()),
    commits: fields.le64(),
    cells: fields.le32(),
    digest: fields.le32(),
    trail: fields.le32(),
  } catch _ {
    panic("a header has room for its fields")
  }
}

test "a header reads back, and not with a byte changed" (header: Header, at: u8, flip: u8) {
  var bytes = header.encode()
  expect decode(bytes) == header
  bytes[Int(at) % header_bytes] ^= max(flip, 1)
  expect decode(bytes) is none
}
