import xml

test "a sidecar is valid XML, and its time reads back" (ms: u32) {
  moment = Moment.from_ms(Int(ms) * 1001)
  expect xml.read_all(render(moment), xml.Limits {}) succeeds
  expect time_in(render(moment)) == moment
}

test "a sidecar that anything was added to isn't this package's" {
  expect time_in(render(Moment.epoch()).replace("/>", ` xmp:Rating="5"/>`)) is none
}
