const two_in_ten = Limit { polls: 2, window: 10s, drop_after: 3, drop_for: 60s }
const one_in_ten = Limit { ..two_in_ten, polls: 1 }

// The verdicts for a new client that polls at each of these times, under the limit beside it.
fn verdicts_under(polls: [(Limit, Duration)]) -> List<Verdict> {
  start = Clock.monotonic()
  var pace = Pace.new(), all = List<Verdict>()
  for (limit, time) in polls { all.push(pace.poll(limit, start + time).verdict) }
  all
}

fn under(limit: Limit, times: [Duration]) -> List<(Limit, Duration)> {
  times.map(time => (limit, time))
}

fn verdicts(limit: Limit, times: [Duration]) -> List<Verdict> {
  verdicts_under(under(limit, times))
}

test "the window slides, and a kiss names the exact wait" {
  expect verdicts(two_in_ten, [0s, 4s, 5s, 10s - 1us, 10s, 11s, 14s])
    == [:time, :time, :kiss(5s), :kiss(1us), :time, :kiss(3s), :time]
}

test "polls at the same instant are each counted" {
  expect verdicts(two_in_ten, [0s, 0s, 0s]) == [:time, :time, :kiss(10s)]
}

test "the largest limit is counted exactly" {
  limit = Limit { ..two_in_ten, polls: 4096, window: 8784h }
  all = verdicts(limit, List.filled_by(4097, i => i * 1s) + [8784h])
  expect all[..4096].all(verdict => verdict is :time)
  expect all[4096..] == [:kiss(8784h - 4096s), :time]
}

test "a client is quiet a window after its last answer, or after its kiss's wait" {
  start = Clock.monotonic()
  var pace = Pace.new()
  for _ in 0..2 { _ = pace.poll(two_in_ten, start) }
  expect not pace.is_quiet(start + 10s - 1us)
  expect pace.is_quiet(start + 10s)

  expect pace.poll(two_in_ten, start + 1s).verdict == :kiss(9s)
  expect not pace.is_quiet(start + 20s - 1us)
  expect pace.is_quiet(start + 20s)
}

test "a client that keeps ignoring kisses is told of its drop, which more polls don't extend" {
  expect verdicts(one_in_ten, [0s, 1s, 2s, 3s, 4s, 5s, 30s, 64s - 1us, 64s]) == [
    :time,
    :kiss(9s),
    :kiss(8s),
    :kiss(7s),
    :last_kiss(60s),
    :silence,
    :silence,
    :silence,
    :time,
  ]
}

test "a client starts afresh after a drop" {
  expect verdicts(one_in_ten, [0s, 0s, 0s, 0s, 0s, 60s, 60s, 60s, 60s, 60s])[5..]
    == [:time, :kiss(10s), :kiss(10s), :kiss(10s), :last_kiss(60s)]
}

test "a short drop lasts until the window opens" {
  limit = Limit { ..one_in_ten, drop_after: 1, drop_for: 1s }
  expect verdicts(limit, [0s, 1s, 2s, 9s, 10s])
    == [:time, :kiss(9s), :last_kiss(8s), :silence, :time]
}

test "a client that obeys every kiss is never dropped" {
  all = verdicts(one_in_ten, List.filled_by(100, i => i / 2 * 10s))
  expect all.chunks(2).all(pair => pair == [:time, :kiss(10s)])
}

test "ignored kisses add up across windows, until a whole window passes without one" {
  two_ignored = [0s, 1s, 2s, 3s]
  expect verdicts(one_in_ten, two_ignored + [19s, 20s - 1us, 21s])[4..]
    == [:time, :kiss(9s + 1us), :last_kiss(60s)]
  expect verdicts(one_in_ten, two_ignored + [19s, 20s, 21s])[4..] == [:time, :kiss(9s), :kiss(8s)]
}

test "an answer counts for the window that it was sent under" {
  four_a_minute = Limit { ..two_in_ten, polls: 4, window: 60s }
  expect verdicts_under(under(four_a_minute, [0s, 10s, 20s]) + under(two_in_ten, [30s, 70s, 71s]))
    == [:time, :time, :time, :kiss(40s), :time, :kiss(9s)]
}

test "a later answer under a shorter window stops counting first" {
  one_a_minute = Limit { ..one_in_ten, window: 60s }
  expect verdicts_under(under(one_a_minute, [0s]) + under(two_in_ten, [1s, 2s, 11s, 12s]))
    == [:time, :time, :kiss(9s), :time, :kiss(9s)]
}

test "a longer window doesn't bring back an answer that has stopped counting" {
  one_a_minute = Limit { ..one_in_ten, window: 60s }
  expect verdicts_under(under(one_in_ten, [0s]) + under(one_a_minute, [10s, 11s]))
    == [:time, :time, :kiss(59s)]
}

test "a kissed client stays under its limit up to and including its next answer" {
  one_a_minute = Limit { ..one_in_ten, window: 60s }
  polls = under(two_in_ten, [0s, 1s, 2s]) + under(one_a_minute, [10s, 12s, 20s, 21s])
  expect verdicts_under(polls) == [:time, :time, :kiss(8s), :time, :kiss(8s), :time, :kiss(59s)]
}

test "a kissed client that stays away is let go a window after its wait" {
  kissed = under(one_in_ten, [0s, 1s])
  one_a_minute = Limit { ..one_in_ten, window: 60s }
  expect verdicts_under(kissed + under(one_a_minute, [20s - 1us, 20s])).last() == :kiss(10s - 1us)
  expect verdicts_under(kissed + under(one_a_minute, [20s, 20s])).last() == :kiss(60s)
}

test "ignored kisses carry over to a lower drop-after, and a higher limit ends the drop" {
  patient = Limit { ..one_in_ten, drop_after: 4 }
  strict = Limit { ..one_in_ten, drop_after: 2, drop_for: 50s }
  generous = Limit { ..patient, polls: 100 }
  polls = under(patient, [0s, 1s, 2s, 3s, 4s])
    + under(strict, [10s, 11s, 12s])
    + under(generous, [30s, 62s])
  expect verdicts_under(polls)[4..] == [:kiss(6s), :time, :kiss(9s), :last_kiss(50s), :time, :time]
}

test "ignored kisses are forgiven by the window that the latest kiss was sent under" {
  two_ignored = under(one_in_ten, [0s, 1s, 2s, 3s])
  changed = Limit { ..one_in_ten, window: each(5s, 60s) }
  expect verdicts_under(two_ignored + under(changed, [19s, 20s - 1us, 21s])).last()
    == :last_kiss(60s)
  expect verdicts_under(two_ignored + under(changed, [19s, 20s, 21s])).last() == :kiss(8s)
}

test "a released client keeps its place for a window after its release, not after its drop" {
  start = Clock.monotonic()
  var pace = Pace.new()
  for _ in 0..5 { _ = pace.poll(one_in_ten, start) }
  expect pace.poll(Limit { ..two_in_ten, window: 1s }, start + 5s).verdict == :time
  expect not pace.is_quiet(start + 15s - 1us)
  expect pace.is_quiet(start + 15s)
}

test "a refusal releases nobody, and applies once the client's kiss is settled" {
  start = Clock.monotonic()
  var pace = Pace.new()
  for _ in 0..2 { _ = pace.poll(one_in_ten, start) }
  expect [1s, 10s, 10s].map(time => pace.poll(none, start + time).verdict)
    == [:kiss(9s), :time, :refused]
}
