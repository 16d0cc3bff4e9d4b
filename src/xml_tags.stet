// Goes through the tags of an XML text. It's enough for GPX, where the values that matter are
// numbers and times, so it doesn't expand entities or resolve namespaces.

// The markup that begins at this byte is cut off, or doesn't match the element that's open.
pub data Malformed { offset: Size }

pub data Tag {
  // The name without its prefix.
  name: Str,
  attributes: Str,
  // How many elements are around this one.
  depth: Size,
  // The text from this tag to the next markup.
  text: Str,
}

const name_end = ascii_set(" \t\r\n/")
const quote_or_end = ascii_set("\"'>")

// Markup that isn't an element: comments, CDATA, instructions and declarations.
const passed_over = [("<!--", "-->"), ("<![CDATA[", "]]>"), ("<?", "?>"), ("<!", ">")]

// Calls `visit` with each opening tag, in order.
pub fn each_tag<E>(source: Str, visit: fn(Tag) fails E) fails E | Malformed {
  var open = List<Str>(), at = source.find_or_end('<')
  while at < source.size {
    rest = source[at..]
    malformed = Malformed { offset: at }
    other = passed_over.first_where(((opening, _)) => rest.starts_with(opening))
    size = if other is some((_, closing)) {
      (rest.find_bytes(closing) else fail malformed) + closing.size
    } else {
      tag_size(rest) else fail malformed
    }

    text = rest[size..].cut('<').0
    at += size + text.size
    if other is not none { continue }

    inside = rest[1..size - 1]
    if inside.strip_prefix("/") is some(closed) {
      if open.pop() != closed.trim() { fail malformed }
      continue
    }

    name = inside[..inside.find_in(name_end) else inside.size]
    is_empty = inside.ends_with("/")
    visit(Tag {
      name: name.cut(':').1 else name,
      attributes: inside[name.size..],
      depth: open.size,
      text: if is_empty { "" } else { text },
    })

    if not is_empty { open.push(name) }
  }

  if not open.is_empty() { fail Malformed { offset: source.size } }
}

// Returns the size of the tag that `rest` begins with. A > in quotes doesn't end it.
fn tag_size(rest: Str) -> Size? {
  var at = 0
  loop {
    at += try rest[at..].find_in(quote_or_end)
    if rest[at] == '>' { return at + 1 }
    at += (try rest.bytes[at + 1..].find(rest[at])) + 2
  }
}

pub fn Tag.attribute(self, wanted: Str) -> Str? {
  var rest = @attributes
  loop {
    (name, after) = rest.cut('=')
    quoted = (try after).trim_start()
    (value, remaining) = if quoted.strip_prefix("'") is some(inside) {
      inside.cut('\'')
    } else {
      (try quoted.strip_prefix("\"")).cut('"')
    }

    if name.trim() == wanted { return value }
    rest = try remaining
  }
}
