type Event = full_table | drop | refusal | release

fn EventLog.report_one(edit self, event: Event, now: MonotonicTime) {
  decision: Decision? = match event {
    :full_table => none
    :drop => Decision { verdict: :last_kiss(1s) }
    :refusal => Decision { verdict: :refused }
    :release => Decision { verdict: :time, ended_drop: true }
  }

  line = if event is :refusal { some(Line { number: 2, rule: :refuse }) } else { none }
  @report(Addr.v4(0x0a00_0001), line, decision, now)
}

test "each kind of event is logged 20 times in a minute, however many there are of the others" {
  now = Clock.monotonic()
  var log = EventLog.new()
  events: [Event] = each(Event.all[..], Event.all.reversed()[..])
  for i, event in events {
    for _ in 0..100 { log.report_one(event, now) }
    expect Log.line.calls.size == 20 * (i + 1)
  }

  event = each(Event.all)
  log.report_one(event, now + 1m - 1us)
  expect Log.line.calls.size == 80
  log.report_one(event, now + 1m)
  expect Log.line.calls.size == 81
}
