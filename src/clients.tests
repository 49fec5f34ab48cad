const one_in_ten = Policy { polls: 1, window: 10s, drop_after: 3, drop_for: 60s }

test "each address has its own window" {
  now = Clock.monotonic()
  var clients = Clients.new(one_in_ten, 10)
  for client in [Addr.v4(1), Addr.v4(2), Addr.v6(0, 1), Addr.v6(0, 2)] {
    expect clients.poll(client, now) == :time
  }

  expect clients.poll(:v4(1), now) == :kiss(10s)
}

test "a flood of newcomers can't win a client a fresh allowance" {
  now = Clock.monotonic()
  var clients = Clients.new(one_in_ten, 2)
  expect clients.poll(:v4(0), now) == :time
  expect clients.poll(:v4(1), now) == :time
  for n in 2..100 { expect clients.poll(:v4(u32(n)), now + 1s) is none }
  expect clients.poll(:v4(0), now + 2s) == :kiss(8s)
}

test "a newcomer takes a quiet client's place, and not that of one who was told to come back" {
  now = Clock.monotonic()
  var clients = Clients.new(one_in_ten, 2)
  expect clients.poll(:v4(0), now) == :time
  expect clients.poll(:v4(0), now) == :kiss(10s)
  expect clients.poll(:v4(1), now) == :time

  expect clients.poll(:v4(2), now + 10s) == :time
  expect clients.poll(:v4(3), now + 10s) is none
  expect clients.poll(:v4(0), now + 11s) == :time
  expect clients.paces.size() == 2
}

test "a quiet client is found behind many that aren't" {
  now = Clock.monotonic()
  var clients = Clients.new(one_in_ten, max_eviction_tries + 1)
  for n in 0..max_eviction_tries {
    for _ in 0..2 { _ = clients.poll(:v4(u32(n)), now) }
  }

  expect clients.poll(:v4(100), now) == :time
  expect clients.poll(:v4(101), now + 10s) is none
  expect clients.poll(:v4(101), now + 10s) == :time
}

test "a dropped client isn't evicted, though its window is empty" {
  now = Clock.monotonic()
  var clients = Clients.new(one_in_ten, 1)
  for _ in 0..5 { _ = clients.poll(:v4(0), now) }
  expect clients.poll(:v4(1), now + 59s) is none
  expect clients.poll(:v4(0), now + 59s) == :silence
  expect clients.poll(:v4(1), now + 70s) == :time
}
