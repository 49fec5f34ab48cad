import server/scenarios
import ./main
import ./query_errors { Error }
import ./scripted_server { expect_request }
import ./wire

with scenarios

const max_wait = 10s

test "a network error during a pause doesn't cut it short, but a broken socket ends it" {
  :ok(socket) = Udp.connect("127.0.0.1", 9000) else panic("no socket")
  var kisses = Kisses.new()
  start = Clock.monotonic()
  Udp.receive.answer_next(:refused)
  expect wait_for_turn(socket, edit kisses, 250ms, max_wait)
  expect Clock.monotonic() - start == 250ms
  Udp.receive.answer_next(each(:closed, :malformed))
  expect wait_for_turn(socket, edit kisses, 250ms, max_wait) fails Error.socket_failed
}

// A monotonic clock that moves on each time that it's read, which is twice for each datagram.
shared type SlowClock { step: Duration, readings: Int = 0 }

SlowClock is Clock {
  fn monotonic(edit self) -> MonotonicTime {
    @readings += 1
    Clock.monotonic() + @step * @readings
  }

  forward now, monotonic_micros
}

// A socket that has this many empty datagrams waiting.
type Junk { left: Int }

Junk is Udp {
  fn receive_now(edit self, _s: net.Socket, edit _into: List<u8>, _max: Int) -> Udp.receive_now {
    if @left == 0 { return :empty }
    @left -= 1
    :ok(0, net.fake_sender([127, 0, 0, 1], 9000))
  }

  forward listen, connect, connect_public, write, write_all, send, send_public, receive, reply
  forward reply_all, close
}

// Returns how long a request is held back by this many datagrams, and how many are left unread.
fn wait_behind_junk(size: Int, each_takes: Duration) -> (Duration, Int) {
  :ok(socket) = Udp.connect("127.0.0.1", 9000) else panic("no socket")
  var kisses = Kisses.new(), junk = Junk { left: size }
  held = with Clock = SlowClock { step: each_takes / 2 }, Udp = edit junk {
    start = Clock.monotonic()
    expect wait_for_turn(socket, edit kisses, 0s, max_wait)
    Clock.monotonic() - start
  }

  (held, junk.left)
}

test "a flood holds a request back for under a second" {
  expect wait_behind_junk(1_000_000, each_takes: each(10us, 100us, 900us)).0 < 1s
}

test "a backlog is read whole if that's quick, or if it's short of a flood however long it takes" {
  (size, each_takes) = each((10_000, 2us), (1000, 1s))
  expect wait_behind_junk(size, each_takes).1 == 0
}

test "a network error doesn't hide a kiss that's waiting, and a broken socket ends the reading" {
  scenarios.run(main.main, autostart: false, () => {
    server = net.listen_udp("127.0.0.1", 9000)
    :ok(socket) = Udp.connect("127.0.0.1", 9000) else panic("no socket")
    var kisses = Kisses.new()
    kisses.add_request(7, 1)
    _ = Udp.write(socket, wire.encode(:request(7)))
    expect_request(server).play(server, :kiss(60s))
    Udp.receive_now.answer_next(:refused)
    expect not wait_for_turn(socket, edit kisses, 0s, max_wait)

    kisses = Kisses.new()
    Udp.receive_now.answer_next(:closed)
    expect wait_for_turn(socket, edit kisses, 0s, max_wait) fails Error.socket_failed
  })
}
