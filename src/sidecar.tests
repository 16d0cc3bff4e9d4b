import ./xml_tags

test "a sidecar has matching tags, and its time reads back" (ms: u32) {
  moment = Moment.from_ms(Int(ms) * 1001)
  expect xml_tags.each_tag(render(moment), _ => {}) succeeds
  expect time_in(render(moment)) == moment
}

test "a sidecar that anything was added to isn't this package's" {
  expect time_in(render(Moment.epoch()).replace("/>", ` xmp:Rating="5"/>`)) is none
}

// Earlier runs' sidecars are known by this text, so a change to it would lock them out.
test "a sidecar's exact text doesn't change" {
  saved = """
    <?xml version="1.0" encoding="UTF-8"?>
    <x:xmpmeta xmlns:x="adobe:ns:meta/" x:xmptk="Camera Clock 2, check ihgfeijfieejdga">
     <rdf:RDF xmlns:rdf="http://www.w3.org/1999/02/22-rdf-syntax-ns#">
      <rdf:Description rdf:about=""
        xmlns:exif="http://ns.adobe.com/exif/1.0/"
        xmlns:photoshop="http://ns.adobe.com/photoshop/1.0/"
        exif:DateTimeOriginal="2026-05-01T13:04:05.678Z"
        photoshop:DateCreated="2026-05-01T13:04:05.678Z"/>
     </rdf:RDF>
    </x:xmpmeta>

    """

  moment = Moment.from_ms(1_777_640_645_678)
  expect render(moment) == saved
  expect time_in(saved) == moment

  older = saved.replace("Camera Clock 2, check ihgfeijfieejdga", "camera_clock")
  expect time_in(older) == moment
}

type Millis = Int where time.min_millis <= it <= time.max_millis

test "any time in the years 0 to 9999 reads back" (ms: Millis) {
  for at, form in Form.all {
    text = render_as(form, Moment.from_ms(ms))
    expect time_in(text) == Moment.from_ms(ms) and text.size == form_sizes[at]
  }
}

test "a sidecar whose time was changed to any other isn't this package's" (ms: Millis, to: Millis) {
  (written, edited) = (Moment.from_ms(ms), Moment.from_ms(to))
  text = render(written).replace(time.format_ms(written), time.format_ms(edited))
  expect (time_in(text) is none) == (edited != written)
}

test "replacing a digit all through a sidecar doesn't change its check to suit" {
  expect time_in(render(Moment.from_ms(1_780_272_000_005)).replace("5", "0")) is none
}
