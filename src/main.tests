// These tests run the real main on a simulated network and clock.
import server/scenarios { checkpoint, move_clock, send_sigterm, udp_connect_to, write_bytes }
import ./wire { Packet, Timestamp }

with scenarios

fn with_server(options: Str = "", scenario: fn()) {
  arguments = "serve --listen 127.0.0.1:8090 {options}"
  scenarios.run(main, settings: arguments.words().list(), scenario)
}

// Sends a datagram from the named socket, and returns the reply, which is empty if there's none.
fn send(socket: Str, datagram: [u8]) -> List<u8> {
  udp_connect_to(socket, 8090)
  write_bytes(socket, datagram, 100ms).bytes()
}

fn ask(socket: Str, origin: Timestamp = 7) -> Packet? {
  reply = send(socket, wire.encode(:request(origin)))
  if reply.is_empty() { return none }
  wire.decode(reply) else panic("the reply is malformed")
}

test "a reply has the request's timestamp and the server's times" {
  with_server(() => {
    move_clock(each(0s, -1h))
    origin = each(0, 1_800_000_000_123_456_789, Int.max_value())
    before = Clock.now().micros() * 1000
    some(:time(echo, received, transmitted)) = ask("a", origin) else panic("no time")
    expect echo == origin
    expect before <= received <= transmitted <= Clock.now().micros() * 1000
  })
}

test "a datagram that isn't a request gets no reply" {
  with_server(() => {
    request = wire.encode(:request(7))
    expect send("a", request[..27]).is_empty()
    expect send("a", request + [0]).is_empty()
    expect send("a", "GET / HTTP/1.1\r\nHost: ab\r\n\r\n").is_empty()
    expect send("a", wire.encode(:time(1, 2, 3))).is_empty()
    expect ask("a") is some(:time(..))
  })
}

test "SIGTERM stops the server at once" {
  with_server(() => {
    since = checkpoint()
    send_sigterm()
    expect since.exit_codes() == [0] and checkpoint().at - since.at < 1000
  })
}
