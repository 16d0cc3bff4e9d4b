import ./xml_tags

test "a sidecar has matching tags, and its time reads back" (ms: u32) {
  moment = Moment.from_ms(Int(ms) * 1001)
  expect xml_tags.each_tag(render(moment), _ => {}) succeeds
  expect time_in(render(moment)) == moment
}

test "a sidecar that anything was added to isn't this package's" {
  expect time_in(render(Moment.epoch()).replace("/>", ` xmp:Rating="5"/>`)) is none
}
