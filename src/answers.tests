test "answers that no longer count take no room" {
  start = Clock.monotonic()
  var answers = Answers.new()
  answers.add(start, start + 1h)
  for n in 0..100 { answers.add(start + n * 1s, start + n * 1s + 2s) }
  expect answers.ends.into_list() == [start + 100s, start + 101s, start + 1h]
}
