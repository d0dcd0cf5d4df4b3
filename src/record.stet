// How a record is written, before it's cut into cells:
//
//     checksum | body's checksum | label's size | body's size | label | body
//
// The first checksum covers all but the body. So opening a store needs only the labels, and a
// damaged body spoils no other record.
import crc
import cursor
import leb128

pub data Record { label: List<u8>, body: List<u8> = [] }

// What comes before the label.
pub data Prefix {
  checksum: u32,
  body_checksum: u32,
  label_start: Size,
  body_start: Size,
  end: Size,
}

fn Record.sizes(self) -> List<u8> {
  var sizes = List<u8>()
  leb128.put(edit sizes, u64(@label.size))
  leb128.put(edit sizes, u64(@body.size))
  sizes
}

pub fn Record.encoded_size(self) -> Size { 8 + @sizes().size + @label.size + @body.size }

// Returns the record's checksum and its bytes.
pub fn Record.encode(self) -> (u32, List<u8>) {
  claim result.1.size == @encoded_size()

  checked = concat([crc.crc32c(0, @body).le_bytes(), @sizes(), @label])
  checksum = crc.crc32c(0, checked)
  (checksum, concat([checksum.le_bytes(), checked, @body]))
}

// Reads the prefix from a record's first cell. Nothing in it has been checked yet.
pub fn read_prefix(bytes: [u8]) -> Prefix? {
  var fields = cursor.new(bytes)
  (checksum, body_checksum, label_size, body_size) = (
    fields.le32(),
    fields.le32(),
    fields.varint_size(),
    fields.varint_size(),
  ) catch _ {
    return none
  }

  label_start = fields.position()
  body_start = try Size.of(label_start + label_size)
  Prefix {
    checksum,
    body_checksum,
    label_start,
    body_start,
    end: try Size.of(body_start + body_size),
  }
}

// Returns the label from the record's bytes, or none if it or the prefix is damaged.
pub fn Prefix.label(self, bytes: [u8]) -> [u8]? {
  if crc.crc32c(0, try bytes.slice(4, @body_start)) != @checksum { return none }
  bytes.slice(@label_start, @body_start)
}

// Returns the body from the record's bytes, or none if any part of the record is damaged.
pub fn Prefix.body(self, bytes: [u8]) -> [u8]? {
  _ = try @label(bytes)
  body = try bytes.slice(@body_start, @end)
  if crc.crc32c(0, body) == @body_checksum { body } else { none }
}

test "a record reads back, whatever follows it" (record: Record, padding: List<u8>) {
  (checksum, encoded) = record.encode()
  expect encoded.size == record.encoded_size()
  bytes = encoded + padding
  prefix = read_prefix(bytes) else panic("no prefix")
  expect prefix.checksum == checksum
  expect prefix.label(bytes) == record.label[..] and prefix.body(bytes) == record.body[..]
}

test "a changed byte is noticed, and one in the body leaves the label readable" {
  var bytes = Record { label: "label".bytes, body: "body".bytes }.encode().1
  at = each(0..19)
  bytes[at] ^= each(0x01, 0x80, 0xff)
  prefix = read_prefix(bytes) else return
  expect prefix.body(bytes) is none
  expect (prefix.label(bytes) is not none) == (at >= 15)
}
