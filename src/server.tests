const someone = Addr.v4(0x0a00_0001)

test "a flood of events is logged only up to the limit, and doesn't hide the other kind" {
  now = Clock.monotonic()
  var log = EventLog {}
  for _ in 0..100 { log.report(someone, none, now) }
  expect Log.line.calls.size == 20
  for _ in 0..100 { log.report(someone, :last_kiss(1s), now) }
  expect Log.line.calls.size == 40
  log.report(someone, none, now + 1m)
  expect Log.line.calls.size == 41
}
