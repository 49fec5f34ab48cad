const two_in_ten = Policy { polls: 2, window: 10s }

// The verdicts for a new client that polls at each of these times.
fn verdicts(policy: Policy, times: [Duration]) -> List<Verdict> {
  start = Clock.monotonic()
  var pace = Pace.new(), all = List<Verdict>()
  for time in times { all.push(pace.poll(policy, start + time)) }
  all
}

test "the window slides, and a kiss names the exact wait" {
  expect verdicts(two_in_ten, [0s, 4s, 5s, 10s - 1us, 10s, 11s, 14s])
    == [:time, :time, :kiss(5s), :kiss(1us), :time, :kiss(3s), :time]
}

test "polls at the same instant are each counted" {
  expect verdicts(two_in_ten, [0s, 0s, 0s]) == [:time, :time, :kiss(10s)]
}

test "the largest policy is counted exactly" {
  policy = Policy { polls: 4096, window: 8784h }
  all = verdicts(policy, List.filled_by(4097, i => i * 1s) + [8784h])
  expect all[..4096].all(verdict => verdict is :time)
  expect all[4096..] == [:kiss(8784h - 4096s), :time]
}

test "a client is quiet a window after its last answer, or after its kiss's wait" {
  start = Clock.monotonic()
  var pace = Pace.new()
  for _ in 0..2 { _ = pace.poll(two_in_ten, start) }
  expect not pace.is_quiet(two_in_ten, start + 10s - 1us)
  expect pace.is_quiet(two_in_ten, start + 10s)

  expect pace.poll(two_in_ten, start + 1s) == :kiss(9s)
  expect not pace.is_quiet(two_in_ten, start + 20s - 1us)
  expect pace.is_quiet(two_in_ten, start + 20s)
}
