import fake_net { Network }
import unix { FakeProcess }

with fake_net, Process = FakeProcess {}

const limit = Limit { polls: 2, window: 10s, drop_after: 3, drop_for: 30s }

// The server's socket, on a network with no faults, and its empty table.
fn new_server(max_clients: Capacity = 3) -> (net.Socket, Clients) {
  Network.set_faults(fake_net.no_faults)
  (net.listen_udp("127.0.0.1", 123), Clients.new(limit, max_clients))
}

// Sends a request from a new socket, and returns that.
fn send_request(origin: wire.Timestamp) -> net.Socket {
  :ok(socket) = Udp.connect("127.0.0.1", 123) else panic("no socket")
  _ = Udp.write(socket, wire.encode(:request(origin)))
  socket
}

// What a client heard, and when. Silence is none.
data Heard { at: MonotonicTime, reply: wire.Packet? }

// Polls for two minutes, pausing for as long as `pause_after` says after each reply.
fn run_client(address: Str, pause_after: fn(wire.Packet?) -> Duration) -> List<Heard> {
  fake_net.at(address)
  :ok(socket) = Udp.connect("127.0.0.1", 123) else panic("no socket")
  end = Clock.monotonic() + 2m
  var heard = List<Heard>()
  while Clock.monotonic() < end {
    origin = Int(heard.size)
    _ = Udp.write(socket, wire.encode(:request(origin)))
    var datagram = List<u8>()
    _ = tasks.limit_waits(100ms, () => Udp.receive(socket, edit datagram, 100))
    reply = wire.decode(datagram)
    if reply is some(:time(echo, _, _) | :kiss(echo, _)) { expect echo == origin }
    heard.push(Heard { at: Clock.monotonic(), reply })
    _ = tasks.sleep(pause_after(reply))
  }

  heard
}

fn obey(reply: wire.Packet?) -> Duration {
  if reply is some(:kiss(_, wait)) { wait.ceil_div(1000) * 1us } else { 0s }
}

fn answer_times(heard: [Heard]) -> List<MonotonicTime> {
  heard.filter(each => each.reply is some(:time(..))).map(each => each.at)
}

// Runs the server with room for three clients.
fn beside_server<R: Owned>(work: fn() -> R) -> R {
  (socket, empty) = new_server()
  tasks.cancel_when(work, () => {
    var clients = copy empty
    serve(socket, edit clients) catch e { panic("{e}") }
  })
}

test "misbehaving clients and a flood of forged senders don't disturb the others" {
  (polite, eager, rude, _) = beside_server(
    () => tasks.all(
      () => run_client("10.0.0.1", _ => 5s),
      () => run_client("10.0.0.2", obey),
      () => run_client("10.0.0.3", _ => 500ms),
      () => for n in 0..100 {
        _ = tasks.sleep(1s)
        fake_net.at("10.1.0.{n}")
        _ = send_request(0)
      },
    )
  )

  expect polite.size == 24 and answer_times(polite).size == 24
  expect answer_times(eager).size == 24 and eager.all(each => each.reply is not none)

  // Each round is two answers, four kisses and 30 s of silence.
  expect answer_times(rude).size == 8
  expect rude.count(each => each.reply is some(:kiss(..))) == 16
  for heard in [polite, eager, rude] {
    times = answer_times(heard)
    for i in 2..times.size { expect times[i] - times[i - 2] >= 10s }
  }
}

// Has the server answer one request that's already waiting, and returns the reply.
fn serve_one_request(socket: net.Socket, edit clients: Clients) -> wire.Packet? {
  client = send_request(7)
  tasks.limit_waits(1s, () => serve(socket, edit clients))
  var reply = List<u8>()
  _ = tasks.limit_waits(1s, () => Udp.receive(client, edit reply, 100))
  wire.decode(reply)
}

test "a receive that brings nothing doesn't stop the server, or give anyone a fresh allowance" {
  var (socket, clients) = new_server()
  for _ in 0..2 {
    expect serve_one_request(socket, edit clients) is some(:time(..))
  }

  Udp.receive.answer_next(each(:refused, :timed_out))
  expect serve_one_request(socket, edit clients) is some(:kiss(..))
}

test "a broken socket stops the server" {
  var (socket, clients) = new_server()
  Udp.receive.answer_next(each(:closed, :malformed))
  expect serve(socket, edit clients) fails SocketFailed {}
}

// The simulated clock stands still while the server works, so only a scripted one tells them apart.
test "a reply has a receive time and a transmit time of its own, to the nanosecond" {
  var (socket, clients) = new_server()

  // If the clock is set back in between, the reply shows that, so that the client can discard it.
  (received, transmitted) = each((1001, 1002), (0, Int.max_value()), (1002, 1001))
  for reading in [received, transmitted] { Process.read_clock.answer_next(reading) }
  expect serve_one_request(socket, edit clients) == :time(7, received, transmitted)
  expect Process.read_clock.calls.all(call => call.args.which is :wall)
}

test "a clock that's set before 1970 stops the server, and isn't sent" {
  var (socket, clients) = new_server()
  Process.read_clock.answer_next(-1)
  expect serve_one_request(socket, edit clients) fails wall_clock.OutOfRange {}
  expect Udp.reply never called
}

// Linux delivers an IPv6 datagram whose forged sender is all zeros, and std gives it no address.
test "a request from [::]:0 isn't answered, and doesn't stop the server" {
  var (socket, clients) = new_server(max_clients: 1)
  var log = EventLog.new()
  answer(socket, edit clients, edit log, net.fake_sender([0; 16], 0), wire.encode(:request(7)))
  expect Udp.reply never called
  expect serve_one_request(socket, edit clients) is some(:time(..))
}
