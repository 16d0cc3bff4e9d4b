// Reads tagged values from TIFF, the structure of Exif data and of most raw files.

// The file has a TIFF header, but what follows it is cut off or makes no sense.
pub data Damaged {}

// All of a JPEG's Exif data fits in this, so a longer value is damage and isn't read into memory.
const max_value_size = 65_535
const field_size = 12

pub type ByteOrder = little | big

// Returns the byte order that a TIFF header gives, or none if `header` isn't one. Olympus and
// Panasonic put their own numbers in place of 42.
pub fn byte_order(header: [u8]) -> ByteOrder? {
  order: ByteOrder = if header.starts_with("II") {
    :little
  } else if header.starts_with("MM") {
    :big
  } else {
    return none
  }

  if order.u16(header, 2) is some(42 | 0x4f52 | 0x5352 | 0x55) { order } else { none }
}

fn ByteOrder.u16(self, bytes: [u8], at: Int) -> u16? {
  if self is :big { bytes.be16(at) } else { bytes.le16(at) }
}

pub fn ByteOrder.u32(self, bytes: [u8], at: Int) -> u32? {
  if self is :big { bytes.be32(at) } else { bytes.le32(at) }
}

// The values of some of a directory's tags, as bytes.
pub type Directory { order: ByteOrder, values: Map<u16, List<u8>> }

// Reads the `tags` of the directory at `offset`. `read(at, size)` returns fewer bytes only at the
// end of the data, so a large raw file is never read whole.
pub fn read_directory<E>(
  order: ByteOrder,
  offset: u32,
  tags: [u16],
  read: fn(Size, Size) -> List<u8> fails E,
) -> Directory fails E | Damaged {
  count = order.u16(read(offset, 2), 0) else fail Damaged {}
  fields = read_exactly(Int(offset) + 2, Int(count) * field_size, read)

  var values = Map<u16, List<u8>>()
  for field in fields.chunks(field_size) {
    tag = order.u16(field, 0) else panic("a field has 12 bytes")
    if not tags.has(tag) { continue }
    kind = order.u16(field, 2) else panic("a field has 12 bytes")
    items = order.u32(field, 4) else panic("a field has 12 bytes")
    elsewhere = order.u32(field, 8) else panic("a field has 12 bytes")
    size = Int(items) * (item_size(kind) else fail Damaged {})
    if size > max_value_size { fail Damaged {} }
    values[tag] = if size <= 4 {
      copy field[8..8 + size]
    } else {
      read_exactly(elsewhere, size, read)
    }
  }

  Directory { order, values }
}

// The sizes of TIFF's types, and of the UTF-8 type that Exif 3 adds.
table item_size(kind: u16) -> Size? {
  1 or 2 or 6 or 7 or 129 => 1
  3 or 8                  => 2
  4 or 9 or 11 or 13      => 4
  5 or 10 or 12           => 8
  else                    => none
}

pub fn read_exactly<E>(at: Size, size: Size, read: fn(Size, Size) -> List<u8> fails E) -> List<u8>
    fails E | Damaged {
  bytes = read(at, size)
  if bytes.size != size { fail Damaged {} }
  bytes
}

// Returns a text without its padding, or none if it's missing or blank.
pub fn Directory.text(self, tag: u16) -> Text? {
  bytes = try @values.get(tag)
  text = bytes[..bytes.find_or_end(0)].trim()
  if text.is_empty() { none } else { text.utf8_lossy() }
}

// Returns the offset of another directory.
pub fn Directory.offset(self, tag: u16) -> u32? { @order.u32(try @values.get(tag), 0) }

// Returns the fraction at `index`, or none if it's missing or its denominator is 0.
pub fn Directory.fraction(self, tag: u16, index: u8) -> F64? {
  bytes = try @values.get(tag)
  numerator = try @order.u32(bytes, Int(index) * 8)
  denominator = try @order.u32(bytes, Int(index) * 8 + 4)
  if denominator == 0 { none } else { F64(numerator) / F64(denominator) }
}

// What a `read` function returns for data that's in memory.
pub fn read_from(bytes: [u8], at: Size, size: Size) -> List<u8> {
  copy bytes[min(at, bytes.size)..].first_items(size)
}
