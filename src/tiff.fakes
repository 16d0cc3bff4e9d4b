// Writes TIFF directories, for tests and for fake photos.

pub type Value = text(Text) | offset(u32) | fractions(List<(u32, u32)>)

pub fn header(order: ByteOrder) -> List<u8> {
  var out = List<u8>()
  out.extend(if order is :big { "MM" } else { "II" })
  put_u16(edit out, order, 42)
  put_u32(edit out, order, 0)
  out
}

// Adds a directory and its values to the end of `out`, and returns the directory's offset.
pub fn add_directory(edit out: List<u8>, order: ByteOrder, fields: [(u16, Value)]) -> u32 {
  var directory = List<u8>()
  put_u16(edit directory, order, u16(fields.size))
  for (tag, value) in fields {
    (kind, items, bytes) = encode(order, value)
    put_u16(edit directory, order, tag)
    put_u16(edit directory, order, kind)
    put_u32(edit directory, order, u32(items))
    if bytes.size <= 4 {
      directory.extend(bytes)
      directory.grow_by(4 - bytes.size, 0)
    } else {
      put_u32(edit directory, order, u32(out.size))
      out.extend(bytes)
      out.grow_by(out.size % 2, 0)
    }
  }

  put_u32(edit directory, order, 0)
  offset = u32(out.size)
  out.extend(directory)
  offset
}

// Points the header at the first directory.
pub fn set_first_directory(edit out: List<u8>, order: ByteOrder, offset: u32) {
  for at, byte in if order is :big { offset.be_bytes() } else { offset.le_bytes() } {
    out[4 + at] = byte
  }
}

// Returns a value's TIFF type, its number of items and its bytes.
fn encode(order: ByteOrder, value: Value) -> (u16, Int, List<u8>) {
  var bytes = List<u8>()
  match value {
    :text(text) => {
      bytes.extend(text)
      bytes.push(0)
      (2, bytes.size, bytes)
    }
    :offset(offset) => {
      put_u32(edit bytes, order, offset)
      (4, 1, bytes)
    }
    :fractions(fractions) => {
      for (numerator, denominator) in fractions {
        put_u32(edit bytes, order, numerator)
        put_u32(edit bytes, order, denominator)
      }

      (5, fractions.size, bytes)
    }
  }
}

fn put_u16(edit out: List<u8>, order: ByteOrder, n: u16) {
  if order is :big { out.put_be16(n) } else { out.put_le16(n) }
}

fn put_u32(edit out: List<u8>, order: ByteOrder, n: u32) {
  if order is :big { out.put_be32(n) } else { out.put_le32(n) }
}
