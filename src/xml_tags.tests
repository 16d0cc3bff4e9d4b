fn outline(source: Str) -> List<Text> {
  var lines = List<Text>()
  each_tag(
    source,
    tag => lines.push("{tag.depth} {tag.name} {tag.attribute("k") else "-"} {tag.text()}"),
  )
  lines
}

test "tags come with their depth, attributes and text" {
  expect outline(`<g:a ok="k='no'" k = '1>2'>é<b k="/"/>after<c>x</c ></g:a>`)
    == ["0 a 1>2 é", "1 b / ", "1 c - x"]
}

test "other markup is passed over" {
  source = `<?xml version="1.0"?><!DOCTYPE a><a><!-- <b> it's --><![CDATA[<c>]]></a>`
  expect outline("\u{feff}{source}") == ["0 a - <c>"]
}

test "markup that's cut off or doesn't match is refused" {
  expect outline(each("<a><b", "<a><b k='>", "<a><!-- x", "<a></b>", "<a>")) fails Malformed {
    offset: 3,
  }

  expect outline("</a>") fails Malformed { offset: 0 }
}

test "no mix of markup causes a panic" (picks: List<u8>) {
  pieces = ["<", ">", "/", "a", "é", " k=", "'", "\"", "<!", "--", "?", "<a>", "</a>", ":"]
  source = picks.map(pick => pieces[Int(pick) % pieces.size]).join("")
  expect (outline(source) catch _ { return }).size <= source.count("<")
}
