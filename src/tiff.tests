fn directory_in(bytes: [u8], order: ByteOrder, offset: u32) -> Directory {
  read_directory(order, offset, [1, 2, 3, 4], (at, size) => read_from(bytes, at, size))
}

test byte_order {
  "II*\0"  => :little
  "MM\0*"  => :big
  "IIRO"   => :little
  "IIU\0"  => :little
  "II\0*"  => none
  "MM"     => none
  "GIF89a" => none
}

test "values read back in either byte order" {
  order = each(ByteOrder.all)
  var bytes = header(order)
  offset = add_directory(edit bytes, order, [
    (1, :text("N")),
    (2, :text(" 0123456  \0junk")),
    (3, :offset(70_000)),
    (4, :fractions([(3, 2), (1, 0)])),
    (5, :text("not asked for")),
  ])

  directory = directory_in(bytes, order, offset)
  expect directory.text(1) == "N" and directory.text(2) == "0123456" and directory.text(5) is none
  expect directory.offset(3) == 70_000
  expect [0, 1, 2].map(index => directory.fraction(4, u8(index))) == [1.5, none, none]
}

test "a directory that's cut off or outside the file is damaged" {
  var bytes = header(:big)
  offset = add_directory(edit bytes, :big, [(1, :text("N"))])
  expect directory_in(bytes[..bytes.size - 5], :big, offset) fails Damaged {}
  expect directory_in(bytes, :big, 0xffff_ffff) fails Damaged {}
}

test "a value that claims to be gigabytes long isn't read" {
  bytes: List<u8> = [0, 1, 0, 1, 0, 5, 0xff, 0xff, 0xff, 0xff, 0, 0, 0, 0]
  expect read_directory(:big, 0, [1], (at, size) => {
    expect size <= bytes.size
    read_from(bytes, at, size)
  }) fails Damaged {}
}
