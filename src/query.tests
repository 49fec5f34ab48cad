// These tests run the command against a scripted server, on a simulated network and clock.
import server/scenarios { CommandResult, run_command }
import ./main
import ./scripted_server {
  exit_time, expect_request, instant, next_request, play, query_against, report, run_query,
  server_offset,
}

with scenarios

test "the sample with the shortest delay is reported" {
  (result, (there, back)) = run_query("", (socket, _) => {
    _ = expect_request(socket).answer(socket, 300ms, 0s)
    shortest = expect_request(socket).answer(socket, 30ms, 10ms)
    _ = play(socket, [:ignore, :answer(0s, 90ms)])
    shortest
  })

  expect result.exit_code == 0
  expect result.stdout == report(server_offset + (there - back) / 2, there + back, samples: 3)
  expect result.stderr == "request 3: the server didn't reply\n"
}

test "a sample whose delay would be negative is left out" {
  (result, _) = query_against("--requests 2", [:claim_to_hold(1s), instant])
  expect result.stdout == report(server_offset, 0, samples: 1)
  expect result.stderr == "request 1: the timestamps contradict each other\n"
}

test "a datagram that doesn't echo the request is skipped" {
  (result, _) = query_against("--requests 1", [:send_strays_first])
  expect result == CommandResult { stdout: report(server_offset, 0, samples: 1) }
}

test "a late reply isn't taken for the next request's" {
  (result, _) = query_against("--requests 2 --interval 0s", [:answer(0s, 1.5s), :ignore])
  expect result.exit_code == 1 and result.stdout == ""
}

test "each request waits for --timeout, and then for --interval" {
  (options, gap) = each(("", 1250ms), ("--timeout 3s", 3250ms), ("--interval 2s", 3s))
  (_, requests) = query_against(options, [:ignore, :ignore, :ignore, :ignore])
  expect requests.map(request => request.at - requests[0].at) == [0s, gap, gap * 2, gap * 3]
}

test "with no sample, the command fails and prints no estimate" {
  (result, _) = query_against("--requests 1", [each(:ignore, :kiss(5s), :claim_to_hold(-1us))])
  expect result.exit_code == 1 and result.stdout == ""
  expect result.stderr.contains("no request gave a usable sample")
}

test "a port that nothing listens on is reported for each request" {
  scenarios.run(main.main, autostart: false, () => {
    result = run_command("query --server 127.0.0.1:9000 --requests 2")
    expect result.exit_code == 1 and result.stdout == ""
    expect result.stderr.lines() == [
      "request 1: the server couldn't be reached",
      "request 2: the server couldn't be reached",
      "error: no request gave a usable sample",
    ]
  })
}

test "there's no pause after the last request, even if it's kissed" {
  _ = run_query("--requests 2 --interval 5s", (socket, command) => {
    start = Clock.monotonic()
    expect_request(socket).play(socket, instant)
    expect_request(socket).play(socket, :kiss(10s))
    expect exit_time(command) - start == 5s
    expect next_request(socket) is none
  })
}

test "a network error during a pause doesn't cut it short, but a broken socket ends it" {
  :ok(socket) = Udp.connect("127.0.0.1", 9000) else panic("no socket")
  options = Options { server: settings.parse_peer("127.0.0.1:9000") else panic("no address") }
  var kisses = Kisses.new()
  start = Clock.monotonic()
  Udp.receive.answer_next(:refused)
  expect wait_for_turn(socket, edit kisses, options)
  expect Clock.monotonic() - start == options.interval
  Udp.receive.answer_next(each(:closed, :malformed))
  expect wait_for_turn(socket, edit kisses, options) fails Error.socket_failed
}

// A monotonic clock that moves on each time that it's read, which is twice for each datagram.
shared type SlowClock { step: Duration, readings: Int = 0 }

SlowClock is Clock {
  fn monotonic(edit self) -> MonotonicTime {
    @readings += 1
    Clock.monotonic() + @step * @readings
  }

  forward now, monotonic_micros
}

// A socket that has this many empty datagrams waiting.
type Junk { left: Int }

Junk is Udp {
  fn receive_now(edit self, _s: net.Socket, edit _into: List<u8>, _max: Int) -> Udp.receive_now {
    if @left == 0 { return :empty }
    @left -= 1
    :ok(0, net.fake_sender([127, 0, 0, 1], 9000))
  }

  forward listen, connect, connect_public, write, write_all, send, send_public, receive, reply
  forward reply_all, close
}

fn with_no_interval() -> Options {
  Options { server: settings.parse_peer("127.0.0.1:9000") else panic("no address"), interval: 0s }
}

// Returns how long a request is held back by this many datagrams, and how many are left unread.
fn read_backlog(size: Int, each_takes: Duration) -> (Duration, Int) {
  :ok(socket) = Udp.connect("127.0.0.1", 9000) else panic("no socket")
  var kisses = Kisses.new(), junk = Junk { left: size }
  held = with Clock = SlowClock { step: each_takes / 2 }, Udp = edit junk {
    start = Clock.monotonic()
    expect wait_for_turn(socket, edit kisses, with_no_interval())
    Clock.monotonic() - start
  }

  (held, junk.left)
}

test "a flood holds a request back for under a second" {
  expect read_backlog(1_000_000, each_takes: each(10us, 100us, 900us)).0 < 1s
}

test "a backlog is read whole if that's quick, or if it's short of a flood however long it takes" {
  (size, each_takes) = each((10_000, 2us), (1000, 1s))
  expect read_backlog(size, each_takes).1 == 0
}

test "a network error doesn't hide a kiss that's waiting, and a broken socket ends the reading" {
  scenarios.run(main.main, autostart: false, () => {
    server = net.listen_udp("127.0.0.1", 9000)
    :ok(socket) = Udp.connect("127.0.0.1", 9000) else panic("no socket")
    var kisses = Kisses.new()
    kisses.add_request(7, 1)
    _ = Udp.write(socket, wire.encode(:request(7)))
    expect_request(server).play(server, :kiss(60s))
    Udp.receive_now.answer_next(:refused)
    expect not wait_for_turn(socket, edit kisses, with_no_interval())

    kisses = Kisses.new()
    Udp.receive_now.answer_next(:closed)
    expect wait_for_turn(socket, edit kisses, with_no_interval()) fails Error.socket_failed
  })
}

test "a request that can't be sent is a miss, unless the socket is broken" {
  :ok(socket) = Udp.connect("127.0.0.1", 9000) else panic("no socket")
  var kisses = Kisses.new()
  Udp.write.answer_next(:refused)
  expect take_sample(socket, edit kisses, 1) fails Miss.unreachable
  Udp.write.answer_next(:timed_out)
  expect take_sample(socket, edit kisses, 1) fails Miss.no_reply
  Udp.write.answer_next(each(:closed, :malformed))
  expect take_sample(socket, edit kisses, 1) fails Error.socket_failed
  Udp.receive.answer_next(each(:closed, :malformed))
  expect take_sample(socket, edit kisses, 1) fails Error.socket_failed
}
