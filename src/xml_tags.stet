// Goes through the tags of an XML text. It's enough for GPX, where the values that matter are
// numbers and times, so it doesn't expand entities or resolve namespaces.

// The markup that begins at this byte is cut off, or doesn't match the element that's open.
pub data Malformed { offset: Size }

pub data Tag {
  // For <g:time> these are "g" and "time". The prefix is empty if there's none.
  prefix: Str,
  name: Str,
  attributes: Str,
  // How many elements are around this one.
  depth: Size,
  // The rest of the source, or nothing if the element is empty.
  following: Str,
}

const name_end = ascii_set(" \t\r\n/")
const quote_or_end = ascii_set("\"'>")

// Markup that isn't an element: comments, CDATA, instructions and declarations.
const cdata = "<![CDATA["
const passed_over = [("<!--", "-->"), (cdata, "]]>"), ("<?", "?>"), ("<!", ">")]

// Calls `visit` with each opening tag, in order.
pub fn each_tag<E>(source: Str, visit: fn(Tag) fails E) fails E | Malformed {
  var open = List<Str>(), at = source.find_or_end('<')
  while at < source.size {
    rest = source[at..]
    malformed = Malformed { offset: at }
    other = passed_over.first_where(((opening, _)) => rest.starts_with(opening))
    size = if other is some((_, closing)) {
      (rest.find_bytes(closing) else fail malformed) + closing.size
    } else {
      tag_size(rest) else fail malformed
    }

    at += size + rest[size..].find_or_end('<')
    if other is not none { continue }

    inside = rest[1..size - 1]
    if inside.strip_prefix("/") is some(closed) {
      if open.pop() != closed.trim() { fail malformed }
      continue
    }

    name = inside[..inside.find_in(name_end) else inside.size]
    is_empty = inside.ends_with("/")
    (before_colon, after_colon) = name.cut(':')
    visit(Tag {
      prefix: if after_colon is none { "" } else { before_colon },
      name: after_colon else name,
      attributes: inside[name.size..],
      depth: open.size,
      following: if is_empty { "" } else { rest[size..] },
    })

    if not is_empty { open.push(name) }
  }

  if not open.is_empty() { fail Malformed { offset: source.size } }
}

// Returns the size of the tag that `rest` begins with. A > in quotes doesn't end it.
fn tag_size(rest: Str) -> Size? {
  var at = 0
  loop {
    at += try rest[at..].find_in(quote_or_end)
    if rest[at] == '>' { return at + 1 }
    at += (try rest.bytes[at + 1..].find(rest[at])) + 2
  }
}

// Returns the text from this tag to the next one, with its CDATA and without its comments.
pub fn Tag.text(self) -> Text {
  var text = "", rest = @following
  loop {
    plain = rest.cut('<').0
    text.add(plain)
    markup = rest[plain.size..]
    (opening, closing) =
      passed_over.first_where(((start, _)) => markup.starts_with(start)) else return text
    (inside, after) = markup[opening.size..].cut_text(closing)
    if opening == cdata { text.add(inside) }
    rest = after else return text
  }
}

pub fn Tag.attribute(self, wanted: Str) -> Str? {
  var rest = @attributes
  loop {
    (name, after) = rest.cut('=')
    quoted = (try after).trim_start()
    (value, remaining) = if quoted.strip_prefix("'") is some(inside) {
      inside.cut('\'')
    } else {
      (try quoted.strip_prefix("\"")).cut('"')
    }

    if name.trim() == wanted { return value }
    rest = try remaining
  }
}
