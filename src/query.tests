// These tests run the command against a scripted server, on a simulated network and clock.
import server/scenarios { CommandResult, run_command }
import ./main
import ./scripted_server {
  Request, SteadyClocks, exit_time, expect_request, instant, ms, next_request, play, query_against,
  report, run_query, server_offset,
}

with scenarios

test "the sample with the shortest delay is reported" {
  (result, (there, back)) = run_query("", (socket, _) => {
    _ = expect_request(socket).answer(socket, 300ms, 0s)
    shortest = expect_request(socket).answer(socket, 30ms, 10ms)
    _ = play(socket, [:ignore, :answer(0s, 90ms)])
    shortest
  })

  expect result.exit_code == 0
  expect result.stdout == report(server_offset + (there - back) / 2, there + back, samples: 3)
  expect result.stderr == "request 3: the server didn't reply\n"
}

test "a sample whose delay would be negative is left out" {
  (result, _) = query_against("--requests 2", [:claim_to_hold(1s), instant])
  expect result.stdout == report(server_offset, 0, samples: 1)
  expect result.stderr == "request 1: the timestamps contradict each other\n"
}

test "a datagram that doesn't echo the request is skipped" {
  (result, _) = query_against("--requests 1", [:send_strays_first])
  expect result == CommandResult { stdout: report(server_offset, 0, samples: 1) }
}

test "a late reply isn't taken for the next request's" {
  (result, _) = query_against("--requests 2 --interval 0s", [:answer(0s, 1.5s), :ignore])
  expect result.exit_code == 1 and result.stdout == ""
}

test "each request waits for --timeout, and then for --interval" {
  (options, gap) = each(("", 1250ms), ("--timeout 3s", 3250ms), ("--interval 2s", 3s))
  (_, requests) = query_against(options, [:ignore, :ignore, :ignore, :ignore])
  expect requests.map(request => request.at - requests[0].at) == [0s, gap, gap * 2, gap * 3]
}

test "a kiss is obeyed" {
  (result, requests) = query_against("", [instant, :kiss(10s), :kiss(1ms), instant])
  expect requests.map(request => request.at - requests[0].at) == [0s, 250ms, 10_260ms, 10_510ms]
  expect result.stdout == report(server_offset, 0, samples: 2)
}

// A kiss that the network holds up for `delay`.
data SlowKiss { delay: Duration, wait: Duration }

// Answers each request with the next kiss, while earlier ones may still be on their way.
fn kiss_slowly(socket: net.Socket, kisses: [SlowKiss]) -> List<Request> {
  kiss = kisses.first() else return []
  request = next_request(socket) else return []
  (_, later) = tasks.all(
    () => request.send(socket, request.kiss(kiss.wait), after: kiss.delay),
    () => kiss_slowly(socket, kisses[1..]),
  )

  [request] + later
}

test "a kiss that comes after its request has timed out is still obeyed" {
  kisses = [SlowKiss { delay: 1100ms, wait: 5s }, SlowKiss { delay: 0s, wait: 1s }]
  (result, requests) = run_query("--requests 2", (socket, _) => kiss_slowly(socket, kisses))
  expect requests[1].at - requests[0].at == 6105ms
  expect result.stderr.lines()[..2]
    == ["request 1: the server didn't reply", "request 1: the server asks for a wait of 5s"]
}

test "a late kiss that asks for too long a wait ends the polling at once" {
  kisses = [SlowKiss { delay: 1100ms, wait: 11s }, SlowKiss { delay: 0s, wait: 1s }]
  (result, requests) = run_query("--interval 1h", (socket, _) => kiss_slowly(socket, kisses))
  expect requests.size == 1 and result.exit_code == 1
}

// Lets request 1 time out, and kisses it and then request 2 as soon as that one comes. Returns when
// that was.
fn kiss_both(socket: net.Socket, first_wait: Duration, second_wait: Duration) -> MonotonicTime {
  first = expect_request(socket)
  second = expect_request(socket)
  first.send(socket, first.kiss(first_wait))
  second.send(socket, second.kiss(second_wait))
  second.at
}

test "a kiss over --max-wait ends the polling at once, whatever other kiss comes" {
  (first_wait, second_wait) = each((11s, 1s), (1s, 11s))
  (result, _) = run_query("--requests 3", (socket, command) => {
    kissed_at = kiss_both(socket, first_wait, second_wait)
    expect exit_time(command) == kissed_at
    expect next_request(socket) is none
  })

  expect result.exit_code == 1
}

test "waits that overlap don't add up" {
  (first_wait, second_wait) = each((5s, 3s), (3s, 5s))
  _ = run_query("--requests 3", (socket, _) => {
    kissed_at = kiss_both(socket, first_wait, second_wait)
    expect expect_request(socket).at - kissed_at == 5005ms
  })
}

test "a late kiss doesn't cost the request that's under way its sample" {
  (result, _) = query_against("--requests 2", [:kiss_after(1500ms, wait: 1ms), instant])
  expect result.stdout.lines().last() == "samples 1"
  expect result.stderr
    == "request 1: the server didn't reply\nrequest 1: the server asks for a wait of 1ms\n"
}

test "repeating a kiss doesn't lengthen its wait" {
  (result, requests) = query_against("--requests 2", [:kiss_twice(gap: 1s, wait: 2s), instant])
  expect requests[1].at - requests[0].at == 2002ms
  expect result.stderr == "request 1: the server asks for a wait of 2s\n"
}

// Up to 3 s, so that a kiss can come during its own request, a pause, a wait or a later request.
type Tenths = Int where 0 <= it <= 30

test "no request is sent during the wait of a kiss that has arrived, whenever that was" (
  interval: Tenths,
  drawn: [(Tenths, Tenths); 4],
) {
  kisses = drawn.map(((delay, wait)) => SlowKiss { delay: delay * 100ms, wait: wait * 100ms })
  (_, requests) =
    run_query("--interval {interval * 100}ms", (socket, _) => kiss_slowly(socket, kisses))
  expect requests.size == 4
  for i, kiss in kisses {
    arrived = requests[i].at + kiss.delay
    for request in requests[i + 1..] { expect not (arrived < request.at < arrived + kiss.wait) }
  }
}

test "a late kiss that arrives just behind a time reply is obeyed" {
  wait = each(60s, 2s)
  (result, _) = run_query("--interval 0s --timeout 200ms", (socket, _) => {
    first = expect_request(socket)
    second = expect_request(socket)
    second.send(socket, second.time())
    first.send(socket, first.kiss(wait))
    third = next_request(socket)
    expect third.map(request => request.at - second.at) == if wait == 2s { 2002ms } else { none }
  })

  expect result.exit_code == 0 and result.stdout == report(server_offset, 0, samples: 1)
}

test "a kiss that arrives behind time replies while the command is held up is obeyed" {
  _ = run_query("--requests 2", (socket, command) => {
    first = expect_request(socket)
    _ = tasks.sleep(1100ms)
    command.signal(:stop)
    for _ in 0..each(1, 100) { first.send(socket, first.time()) }
    first.send(socket, first.kiss(60s))
    _ = tasks.sleep(500ms)
    command.signal(:cont)
    expect next_request(socket) is none and command.exit_code() == 1
  })
}

// A datagram that's about the first or the second request, or neither.
type Arrival =
  | time(is_for_first: Bool)
  | kiss(is_for_first: Bool, wait: Tenths)
  | long_kiss(is_for_first: Bool)
  | stray_kiss
  | junk(size: u8)

test "every kiss that has arrived when a request is due is obeyed, whatever came ahead of it" (
  interval: Tenths,
  stopped_after: Tenths,
  stopped_for: Tenths,
  arrivals: List<Arrival>,
) {
  options = "--requests 3 --timeout 1s --interval {interval * 100}ms"
  _ = run_query(options, (socket, command) => {
    first = expect_request(socket)
    second = expect_request(socket)

    // It's stopped while it awaits the reply, or in the pause after that.
    _ = tasks.sleep(min(stopped_after, 9 + interval) * 100ms)
    command.signal(:stop)
    var waits = Map<Bool, Duration>()  // what the first kiss for each request asks
    for arrival in arrivals {
      datagram = match arrival {
        :time(is_for_first) => (if is_for_first { first } else { second }).time()
        :kiss(is_for_first, wait) => {
          _ = waits.get_or_insert(is_for_first, wait * 100ms)
          (if is_for_first { first } else { second }).kiss(wait * 100ms)
        }
        :long_kiss(is_for_first) => {
          _ = waits.get_or_insert(is_for_first, 11s)
          (if is_for_first { first } else { second }).kiss(11s)
        }
        :stray_kiss => Request { ..first, origin: 7 }.kiss(11s)
        :junk(size) => List.filled(size, u8(0))
      }

      first.send(socket, datagram)
    }

    arrived = Clock.monotonic()
    _ = tasks.sleep(stopped_for * 100ms)
    command.signal(:cont)
    longest = waits.values().max() else 0s
    match next_request(socket) {
      some(third) => expect longest <= 10s and third.at >= arrived + longest
      none => expect longest > 10s
    }
  })
}

test "a kiss that asks for too long a wait ends the polling" {
  (result, requests) = query_against("", [instant, :kiss(11s)])
  expect requests.size == 2
  expect result.exit_code == 0 and result.stdout == report(server_offset, 0, samples: 1)
  expect result.stderr == "request 2: the server asks for a wait of 11s\n"
}

test "a kiss's nanoseconds are rounded up" {
  (nanoseconds, shown) = each((1, "0.001ms"), (1000, "0.001ms"), (1001, "0.002ms"))
  (result, _) = query_against("--requests 1", [:kiss_in_nanoseconds(nanoseconds)])
  expect result.stderr.lines()[0] == "request 1: the server asks for a wait of {shown}"
}

test "a kiss that's over --max-wait by any amount ends the polling" {
  (option, limit) = each(("", 10_000_000_000), ("--max-wait 2s", 2_000_000_000))
  wait = each(limit, limit + 1, Int.max_value())
  (result, requests) = query_against("--requests 2 {option}", [:kiss_in_nanoseconds(wait), instant])
  expect (requests.size, result.exit_code) == if wait == limit { (2, 0) } else { (1, 1) }
}

test "with no sample, the command fails and prints no estimate" {
  (result, _) = query_against("--requests 1", [each(:ignore, :kiss(5s), :claim_to_hold(-1us))])
  expect result.exit_code == 1 and result.stdout == ""
  expect result.stderr.contains("no request gave a usable sample")
}

test "a port that nothing listens on is reported for each request" {
  scenarios.run(main.main, autostart: false, () => {
    result = run_command("query --server 127.0.0.1:9000 --requests 2")
    expect result.exit_code == 1 and result.stdout == ""
    expect result.stderr.lines() == [
      "request 1: the server couldn't be reached",
      "request 2: the server couldn't be reached",
      "error: no request gave a usable sample",
    ]
  })
}

test "there's no pause after the last request, even if it's kissed" {
  _ = run_query("--requests 2 --interval 5s", (socket, command) => {
    start = Clock.monotonic()
    expect_request(socket).play(socket, instant)
    expect_request(socket).play(socket, :kiss(10s))
    expect exit_time(command) - start == 5s
    expect next_request(socket) is none
  })
}

test "a network error during a pause doesn't cut it short, but a broken socket ends it" {
  :ok(socket) = Udp.connect("127.0.0.1", 9000) else panic("no socket")
  options = Options { server: settings.parse_peer("127.0.0.1:9000") else panic("no address") }
  var kisses = Kisses.new()
  start = Clock.monotonic()
  Udp.receive.answer_next(:refused)
  expect wait_for_turn(socket, edit kisses, options)
  expect Clock.monotonic() - start == options.interval
  Udp.receive.answer_next(each(:closed, :malformed))
  expect wait_for_turn(socket, edit kisses, options) fails Error.socket_failed
}

// A monotonic clock that moves on each time that it's read, which is twice for each datagram.
shared type SlowClock { step: Duration, readings: Int = 0 }

SlowClock is Clock {
  fn monotonic(edit self) -> MonotonicTime {
    @readings += 1
    Clock.monotonic() + @step * @readings
  }

  forward now, monotonic_micros
}

// A socket that has this many empty datagrams waiting.
type Junk { left: Int }

Junk is Udp {
  fn receive_now(edit self, _s: net.Socket, edit _into: List<u8>, _max: Int) -> Udp.receive_now {
    if @left == 0 { return :empty }
    @left -= 1
    :ok(0, net.fake_sender([127, 0, 0, 1], 9000))
  }

  forward listen, connect, connect_public, write, write_all, send, send_public, receive, reply
  forward reply_all, close
}

fn with_no_interval() -> Options {
  Options { server: settings.parse_peer("127.0.0.1:9000") else panic("no address"), interval: 0s }
}

// Returns how long a request is held back by this many datagrams, and how many are left unread.
fn read_backlog(size: Int, each_takes: Duration) -> (Duration, Int) {
  :ok(socket) = Udp.connect("127.0.0.1", 9000) else panic("no socket")
  var kisses = Kisses.new(), junk = Junk { left: size }
  held = with Clock = SlowClock { step: each_takes / 2 }, Udp = edit junk {
    start = Clock.monotonic()
    expect wait_for_turn(socket, edit kisses, with_no_interval())
    Clock.monotonic() - start
  }

  (held, junk.left)
}

test "a flood holds a request back for under a second" {
  expect read_backlog(1_000_000, each_takes: each(10us, 100us, 900us)).0 < 1s
}

test "a backlog is read whole if that's quick, or if it's short of a flood however long it takes" {
  (size, each_takes) = each((10_000, 2us), (1000, 1s))
  expect read_backlog(size, each_takes).1 == 0
}

test "a network error doesn't hide a kiss that's waiting, and a broken socket ends the reading" {
  scenarios.run(main.main, autostart: false, () => {
    server = net.listen_udp("127.0.0.1", 9000)
    :ok(socket) = Udp.connect("127.0.0.1", 9000) else panic("no socket")
    var kisses = Kisses.new()
    kisses.add_request(7, 1)
    _ = Udp.write(socket, wire.encode(:request(7)))
    expect_request(server).play(server, :kiss(60s))
    Udp.receive_now.answer_next(:refused)
    expect not wait_for_turn(socket, edit kisses, with_no_interval())

    kisses = Kisses.new()
    Udp.receive_now.answer_next(:closed)
    expect wait_for_turn(socket, edit kisses, with_no_interval()) fails Error.socket_failed
  })
}

test "a request that can't be sent is a miss, unless the socket is broken" {
  :ok(socket) = Udp.connect("127.0.0.1", 9000) else panic("no socket")
  var kisses = Kisses.new()
  Udp.write.answer_next(:refused)
  expect take_sample(socket, edit kisses, 1) fails Miss.unreachable
  Udp.write.answer_next(:timed_out)
  expect take_sample(socket, edit kisses, 1) fails Miss.no_reply
  Udp.write.answer_next(each(:closed, :malformed))
  expect take_sample(socket, edit kisses, 1) fails Error.socket_failed
  Udp.receive.answer_next(each(:closed, :malformed))
  expect take_sample(socket, edit kisses, 1) fails Error.socket_failed
}

const hour = 3_600_000 * ms

// The sample that a request is to give, in nanoseconds.
data Reply { offset: Int, delay: Int }

fn reply(offset: Int, delay: Int) -> Reply { Reply { offset, delay } }

// Answers the next request after `delay`, saying that it came and went at `server_time(origin)`.
fn answer_after(socket: net.Socket, delay: Int, server_time: fn(Timestamp) -> Timestamp) {
  request = expect_request(socket)
  time = server_time(request.origin)
  request.send(socket, wire.encode(:time(request.origin, time, time)), after: delay / ms * 1ms)
}

fn give(socket: net.Socket, replies: [Reply]) {
  for Reply { offset, delay } in replies {
    answer_after(socket, delay, origin => origin + delay / 2 + offset)
  }
}

const steady = SteadyClocks {}

// What the command gives for exactly these samples.
fn result_for(options: Str, replies: [Reply], clocks: SteadyClocks = steady) -> CommandResult {
  run_query(options, clocks, (socket, _) => give(socket, replies)).0
}

fn clock_was_set(number: Int) -> Text {
  "request {number}: a clock has been set, so the earlier samples are left out\n"
}

// What the command gives if `best` is reported, and a clock is found to be set at these requests.
fn reporting(best: Reply, samples: Int, set_at: [Int]) -> CommandResult {
  CommandResult {
    stdout: report(best.offset, best.delay, samples),
    stderr: set_at.map(clock_was_set).join(""),
  }
}

test "a sample from before the server's clock was put right isn't reported" {
  replies = [reply(hour, 2 * ms), reply(0, 8 * ms), reply(0, 4 * ms), reply(0, 6 * ms)]
  expect result_for("", replies) == reporting(reply(0, 4 * ms), samples: 3, set_at: [2])
}

test "a sample from before this machine's clock was put right isn't reported" {
  (result, _) = run_query("", steady, (socket, _) => {
    give(socket, [reply(hour, 2 * ms), reply(hour, 4 * ms), reply(hour, 6 * ms)])
    _ = tasks.sleep(100ms)
    scenarios.move_clock(1h)
    give(socket, [reply(0, 8 * ms)])
  })

  expect result == reporting(reply(0, 8 * ms), samples: 1, set_at: [4])
}

test "a difference of exactly the limit isn't a conflict, but a nanosecond more is" {
  sign = each(1, -1)
  options = "--requests 2 --interval 990ms"
  first = reply(0, 4 * ms)
  expect result_for(options, [first, reply(sign * 6 * ms, 6 * ms)])
    == reporting(first, samples: 2, set_at: [])

  beyond = reply(sign * 6_000_001, 6 * ms)
  expect result_for(options, [first, beyond]) == reporting(beyond, samples: 1, set_at: [2])
}

test "a conflict with one kept sample leaves out all of them" {
  replies = [reply(0, 2 * ms), reply(40 * ms, 200 * ms), reply(80 * ms, 4 * ms)]
  expect result_for("--requests 3", replies)
    == reporting(reply(80 * ms, 4 * ms), samples: 1, set_at: [3])
}

test "a sample stays left out when the clock is set back again" {
  replies = [reply(0, 2 * ms), reply(-hour, 4 * ms), reply(0, 8 * ms), reply(0, 6 * ms)]
  expect result_for("", replies) == reporting(reply(0, 6 * ms), samples: 2, set_at: [2, 3])
}

test "offsets from the two ends of the protocol's range conflict, and don't overflow" {
  (result, _) = run_query("--requests 2", steady, (socket, _) => {
    answer_after(socket, 2 * ms, _ => Int.max_value())
    answer_after(socket, 4 * ms, _ => 0)
  })

  // The simulated date halfway through the second exchange, which is 2027-03-01 09:00:00.255.
  date = 1_803_891_600_255 * ms
  expect result == reporting(reply(-date, 4 * ms), samples: 1, set_at: [2])
}

test "time that this machine spends asleep counts toward the drift that's allowed" {
  (offset, samples) = each((3 * 1000 * ms, 2), (4 * 1000 * ms, 1))
  clocks = SteadyClocks { asleep_for: hour }
  result = result_for("--requests 2", [reply(0, 0), reply(offset, 0)], clocks)
  expect result.stdout.lines().last() == "samples {samples}"
}

// What happens around one request. Small changes are near the limit, so only some are noticed.
data Round {
  each_way: Milliseconds,
  is_lost: Bool,
  change: Change,
  is_ours: Bool,  // whether it's this machine's clock that's set, and not the server's
}

type Change = keep | ahead(Milliseconds) | behind(Milliseconds) | hour_ahead | hour_behind
type Milliseconds = Int where 0 <= it <= 8

fn Round.delay(self) -> Int { 2 * @each_way * ms }

// What the change of a clock, in the pause after the request, adds to the offset.
fn Round.step(self) -> Int {
  match @change {
    :keep => 0
    :ahead(count) => count * ms
    :behind(count) => -count * ms
    :hour_ahead => hour
    :hour_behind => -hour
  }
}

fn play_rounds(socket: net.Socket, rounds: [Round]) {
  var offset = 0
  for round in rounds {
    if round.is_lost {
      _ = expect_request(socket)
    } else {
      give(socket, [reply(offset, round.delay())])
    }

    _ = tasks.sleep(1ms)
    if round.is_ours { scenarios.move_clock(-round.step() / ms * 1ms) }
    offset += round.step()
  }
}

// A plain model of README.md's rule, which compares each sample with every one that's kept.
fn expected_result(rounds: [Round], interval: Int) -> CommandResult {
  var kept = List<(Reply, Int)>(), log = "", now = 0, offset = 0
  for i, round in rounds {
    sent = now
    if round.is_lost {
      now += 1000 * ms
      log.add("request {i + 1}: the server didn't reply\n")
    } else {
      now += round.delay()
      is_set = kept.any(((earlier, earlier_sent)) => {
        limit = earlier.delay / 2 + round.delay() / 2 + (now - earlier_sent) / 1000
        (offset - earlier.offset).abs() > limit
      })

      if is_set {
        kept.clear()
        log.add(clock_was_set(i + 1))
      }

      kept.push((reply(offset, round.delay()), sent))
    }

    now += interval
    offset += round.step()
  }

  best = kept.min_by(((earlier, _)) => earlier.delay) else return CommandResult {
    exit_code: 1,
    stderr: log + "error: no request gave a usable sample\n",
  }

  CommandResult { stdout: report(best.0.offset, best.0.delay, kept.size), stderr: log }
}

test "the report follows the rule for conflicts, whenever either clock is set and by how much" (
  tenths: Tenths,
  rounds: [Round; 6],
) {
  interval = 10 + tenths * 100
  options = "--requests 6 --interval {interval}ms"
  (result, _) = run_query(options, steady, (socket, _) => play_rounds(socket, rounds))
  expect result == expected_result(rounds, interval * ms)
}
