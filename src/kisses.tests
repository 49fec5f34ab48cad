// How `query` obeys kisses, however late they come and in whatever order.
import net
import tasks
import server/scenarios
import ./scripted_server {
  Request, Tenths, exit_time, expect_request, instant, next_request, query_against, report,
  run_query, server_offset,
}

with scenarios

// A kiss that the network holds up for `delay`.
data SlowKiss { delay: Duration, wait: Duration }

// Answers each request with the next kiss, while earlier ones may still be on their way.
fn kiss_slowly(socket: net.Socket, kisses: [SlowKiss]) -> List<Request> {
  kiss = kisses.first() else return []
  request = next_request(socket) else return []
  (_, later) = tasks.all(
    () => request.send(socket, request.kiss(kiss.wait), after: kiss.delay),
    () => kiss_slowly(socket, kisses[1..]),
  )

  [request] + later
}

// Lets request 1 time out, and kisses it and then request 2 as soon as that one comes. Returns when
// that was.
fn kiss_both(socket: net.Socket, first_wait: Duration, second_wait: Duration) -> MonotonicTime {
  first = expect_request(socket)
  second = expect_request(socket)
  first.send(socket, first.kiss(first_wait))
  second.send(socket, second.kiss(second_wait))
  second.at
}

test "a kiss is obeyed" {
  (result, requests) = query_against("", [instant, :kiss(10s), :kiss(1ms), instant])
  expect requests.map(request => request.at - requests[0].at) == [0s, 250ms, 10_260ms, 10_510ms]
  expect result.stdout == report(server_offset, 0, samples: 2)
}

test "a kiss that asks for too long a wait ends the polling" {
  (result, requests) = query_against("", [instant, :kiss(11s)])
  expect requests.size == 2
  expect result.exit_code == 0 and result.stdout == report(server_offset, 0, samples: 1)
  expect result.stderr == "request 2: the server asks for a wait of 11s\n"
}

test "a kiss's nanoseconds are rounded up" {
  (nanoseconds, shown) = each((1, "0.001ms"), (1000, "0.001ms"), (1001, "0.002ms"))
  (result, _) = query_against("--requests 1", [:kiss_in_nanoseconds(nanoseconds)])
  expect result.stderr.lines()[0] == "request 1: the server asks for a wait of {shown}"
}

test "a kiss that's over --max-wait by any amount ends the polling" {
  (option, limit) = each(("", 10_000_000_000), ("--max-wait 2s", 2_000_000_000))
  wait = each(limit, limit + 1, Int.max_value())
  (result, requests) = query_against("--requests 2 {option}", [:kiss_in_nanoseconds(wait), instant])
  expect (requests.size, result.exit_code) == if wait == limit { (2, 0) } else { (1, 1) }
}

test "a kiss that comes after its request has timed out is still obeyed" {
  kisses = [SlowKiss { delay: 1100ms, wait: 5s }, SlowKiss { delay: 0s, wait: 1s }]
  (result, requests) = run_query("--requests 2", (socket, _) => kiss_slowly(socket, kisses))
  expect requests[1].at - requests[0].at == 6105ms
  expect result.stderr.lines()[..2]
    == ["request 1: the server didn't reply", "request 1: the server asks for a wait of 5s"]
}

test "a late kiss that asks for too long a wait ends the polling at once" {
  kisses = [SlowKiss { delay: 1100ms, wait: 11s }, SlowKiss { delay: 0s, wait: 1s }]
  (result, requests) = run_query("--interval 1h", (socket, _) => kiss_slowly(socket, kisses))
  expect requests.size == 1 and result.exit_code == 1
}

test "a kiss over --max-wait ends the polling at once, whatever other kiss comes" {
  (first_wait, second_wait) = each((11s, 1s), (1s, 11s))
  (result, _) = run_query("--requests 3", (socket, command) => {
    kissed_at = kiss_both(socket, first_wait, second_wait)
    expect exit_time(command) == kissed_at
    expect next_request(socket) is none
  })

  expect result.exit_code == 1
}

test "waits that overlap don't add up" {
  (first_wait, second_wait) = each((5s, 3s), (3s, 5s))
  _ = run_query("--requests 3", (socket, _) => {
    kissed_at = kiss_both(socket, first_wait, second_wait)
    expect expect_request(socket).at - kissed_at == 5005ms
  })
}

test "a late kiss doesn't cost the request that's under way its sample" {
  (result, _) = query_against("--requests 2", [:kiss_after(1500ms, wait: 1ms), instant])
  expect result.stdout.lines().last() == "samples 1"
  expect result.stderr
    == "request 1: the server didn't reply\nrequest 1: the server asks for a wait of 1ms\n"
}

test "repeating a kiss doesn't lengthen its wait" {
  (result, requests) = query_against("--requests 2", [:kiss_twice(gap: 1s, wait: 2s), instant])
  expect requests[1].at - requests[0].at == 2002ms
  expect result.stderr == "request 1: the server asks for a wait of 2s\n"
}

test "no request is sent during the wait of a kiss that has arrived, whenever that was" (
  interval: Tenths,
  drawn: [(Tenths, Tenths); 4],
) {
  kisses = drawn.map(((delay, wait)) => SlowKiss { delay: delay * 100ms, wait: wait * 100ms })
  (_, requests) =
    run_query("--interval {interval * 100}ms", (socket, _) => kiss_slowly(socket, kisses))
  expect requests.size == 4
  for i, kiss in kisses {
    arrived = requests[i].at + kiss.delay
    for request in requests[i + 1..] { expect not (arrived < request.at < arrived + kiss.wait) }
  }
}

test "a late kiss that arrives just behind a time reply is obeyed" {
  wait = each(60s, 2s)
  (result, _) = run_query("--interval 0s --timeout 200ms", (socket, _) => {
    first = expect_request(socket)
    second = expect_request(socket)
    second.send(socket, second.time())
    first.send(socket, first.kiss(wait))
    third = next_request(socket)
    expect third.map(request => request.at - second.at) == if wait == 2s { 2002ms } else { none }
  })

  expect result.exit_code == 0 and result.stdout == report(server_offset, 0, samples: 1)
}

test "a kiss that arrives behind time replies while the command is held up is obeyed" {
  _ = run_query("--requests 2", (socket, command) => {
    first = expect_request(socket)
    _ = tasks.sleep(1100ms)
    command.signal(:stop)
    for _ in 0..each(1, 100) { first.send(socket, first.time()) }
    first.send(socket, first.kiss(60s))
    _ = tasks.sleep(500ms)
    command.signal(:cont)
    expect next_request(socket) is none and command.exit_code() == 1
  })
}

// A datagram that's about the first or the second request, or neither.
type Arrival =
  | time(is_for_first: Bool)
  | kiss(is_for_first: Bool, wait: Tenths)
  | long_kiss(is_for_first: Bool)
  | stray_kiss
  | junk(size: u8)

test "every kiss that has arrived when a request is due is obeyed, whatever came ahead of it" (
  interval: Tenths,
  stopped_after: Tenths,
  stopped_for: Tenths,
  arrivals: List<Arrival>,
) {
  options = "--requests 3 --timeout 1s --interval {interval * 100}ms"
  _ = run_query(options, (socket, command) => {
    first = expect_request(socket)
    second = expect_request(socket)

    // It's stopped while it awaits the reply, or in the pause after that.
    _ = tasks.sleep(min(stopped_after, 9 + interval) * 100ms)
    command.signal(:stop)
    var waits = Map<Bool, Duration>()  // what the first kiss for each request asks
    for arrival in arrivals {
      datagram = match arrival {
        :time(is_for_first) => (if is_for_first { first } else { second }).time()
        :kiss(is_for_first, wait) => {
          _ = waits.get_or_insert(is_for_first, wait * 100ms)
          (if is_for_first { first } else { second }).kiss(wait * 100ms)
        }
        :long_kiss(is_for_first) => {
          _ = waits.get_or_insert(is_for_first, 11s)
          (if is_for_first { first } else { second }).kiss(11s)
        }
        :stray_kiss => Request { ..first, origin: 7 }.kiss(11s)
        :junk(size) => List.filled(size, u8(0))
      }

      first.send(socket, datagram)
    }

    arrived = Clock.monotonic()
    _ = tasks.sleep(stopped_for * 100ms)
    command.signal(:cont)
    longest = waits.values().max() else 0s
    match next_request(socket) {
      some(third) => expect longest <= 10s and third.at >= arrived + longest
      none => expect longest > 10s
    }
  })
}
