const latest = Int.max_value()

fn of(
  origin: Timestamp,
  received: Timestamp,
  transmitted: Timestamp,
  arrived: Timestamp,
) -> Sample? {
  measure(Exchange { origin, received, transmitted, arrived })
}

// The server is 500 ahead or behind, holds the request for 5, and is 10 away.
expect of(1000, 1510, 1515, 1025) == Sample { offset: 500, delay: 20 }
expect of(1000, 510, 515, 1025) == Sample { offset: -500, delay: 20 }

// Half a nanosecond is rounded toward 0.
expect of(10, 12, 12, 11) == Sample { offset: 1, delay: 1 }
expect of(10, 9, 9, 11) == Sample { offset: -1, delay: 1 }

test "timestamps at the ends of the range don't overflow" {
  expect of(0, latest, latest, 0) == Sample { offset: latest, delay: 0 }
  expect of(latest, 0, 0, latest) == Sample { offset: -latest, delay: 0 }
  expect of(0, 0, 0, latest) == Sample { offset: -(latest / 2), delay: latest }
  expect of(latest, 0, latest, 0) is none
  expect of(0, latest, 0, latest) is none
}

test "timestamps that contradict each other give no sample" {
  expect of(100, 200, 211, 110) is none  // The server held it for longer than the round trip.
  expect of(100, 200, 199, 110) is none  // The server's clock went back.
  expect of(100, 200, 200, 99) is none   // The client's clock went back.
}

expect Sample { offset: 0, delay: 20 }.max_error() == 10
expect Sample { offset: 0, delay: 21 }.max_error() == 11

test "the best sample is the first with the shortest delay" {
  samples = [
    Sample { offset: 900, delay: 50 },
    Sample { offset: 7, delay: 10 },
    Sample { offset: 8, delay: 10 },
    Sample { offset: 0, delay: 11 },
  ]
  expect best(samples) == Sample { offset: 7, delay: 10 }
  expect best([]) is none
}
