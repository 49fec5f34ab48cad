// The `serve` command. One task answers the datagrams in turn, since no answer has to wait.
import cli
import net
import serving
import tasks
import ./clients { Capacity, Clients }
import ./event_log { EventLog }
import ./limits { InForce, no_rule }
import ./limits_file { Loaded }
import ./pace { Decision, Patience, Period, Limit, Polls, Verdict }
import ./wall_clock
import ./wire

pub data Options is cli.Cli {
  listen: net.Address,             // where to receive requests
  polls: Polls = 8,                // how many times one address is sent the time in any window
  window: Period = 64s,            // the length of that window
  drop_after: Patience = 4,        // how many ignored kisses get a client dropped
  drop_for: Period = 5m,           // how long a dropped client gets no reply
  max_clients: Capacity = 65_536,  // how many addresses to keep track of
  limits: cli.File?,               // a file of limits by address and network
}

// Serves until SIGTERM or SIGINT.
pub fn run(options: Options) {
  claim never uses Udp except [net.listen_udp, Udp.receive, answer]

  Options { listen, polls, window, drop_after, drop_for, max_clients, .. } = options
  path = options.limits?.path()
  file = path.map(given => limits_file.load(given))
  var clients = Clients.new(Limit { polls, window, drop_after, drop_for }, max_clients)
  _serving = serving.begin()
  ignore_sighup()
  socket = net.listen_udp(listen.host, listen.port)
  port = LocalPort.of_socket(socket) else fail SocketFailed {}
  Console.line("listening on {listen.line_with_port(port)}")
  tasks.cancel_when(() => serve(socket, edit clients), () => watch_until_term(file))
}

// This returns at once, and from then on SIGHUP is only counted. A changed file needs no signal.
fn ignore_sighup() { _ = Reload.wait(-1) }

fn watch_until_term(file: Loaded?) {
  if file is some(loaded) {
    _ = tasks.cancel_when(() => Signal.wait_for_term(), () => loaded.watch())
  } else {
    _ = Signal.wait_for_term()
  }
}

data SocketFailed {}

SocketFailed is Shown {
  fn text(self) -> LogLine { "the socket failed" }
}

fn serve(socket: net.Socket, edit clients: Clients) {
  // Each datagram is answered once, just as it arrived, before the next is received.
  claim before answer(_, _, _, sender, datagram) {
    last Udp.receive(_, into, _) returned :ok(_, from) and from == sender and into == datagram
  }

  claim before Udp.receive(_, into, max_bytes) {
    into.is_empty()
      and max_bytes >= wire.packet_size
      and answer.calls.size == Udp.receive.calls.count(call => call.result is some(:ok(..)))
  }

  // Nothing that a client sends can make it return, fail or panic.
  claim never panics except [clients.clock_is_broken]
  claim if succeeds { last Udp.receive returned :canceled }
  claim if fails {
    last Udp.receive returned :closed | :malformed or wall_clock.now failed _
  }

  var datagram = List<u8>(), log = EventLog.new()
  loop {
    datagram.clear()
    match Udp.receive(socket, edit datagram, wire.packet_size) {
      :ok(_, sender) => answer(socket, edit clients, edit log, sender, datagram)
      :refused | :timed_out => {}
      :canceled => return
      :closed | :malformed => fail SocketFailed {}
    }
  }
}

fn answer(
  socket: net.Socket,
  edit clients: Clients,
  edit log: EventLog,
  sender: net.Peer,
  datagram: [u8],
) {
  // A request gets one reply at most, which is no larger and echoes its timestamp.
  claim never uses Udp except [Udp.reply]
  claim Udp.reply.calls.size <= 1
  claim before Udp.reply(_, to, bytes) {
    to == sender
      and bytes.size == datagram.size
      and wire.decode(datagram) is some(:request(sent))
      and wire.decode(bytes) is some(:time(echo, _, _) | :kiss(echo, _))
      and echo == sent
      and bytes.be64(4) == datagram.be64(4)
  }

  // What's sent is what the table decided for the sender's address, and none of that is held back.
  claim before Udp.reply(_, _, bytes) {
    last Clients.poll(_, polled, _, _) returned decided
      and polled == sender.endpoint()?.address
      and carries(wire.decode(bytes), decided?.verdict)
  }

  claim if succeeds {
    after Clients.poll(_, _, _, _) returned some(Decision {
      verdict: :time | :kiss(_) | :last_kiss(_),
      ..,
    }) { Udp.reply called }
  }

  claim if succeeds
      and wire.decode(datagram) is some(:request(_))
      and sender.endpoint() is not none {
    Clients.poll.calls.size == 1
  }

  // The table is given the rule of that address's line, in the limits that are in force.
  claim before Clients.poll(_, polled, _, rule) {
    last InForce.line_for(asked) returned line
      and asked == polled
      and rule == (line?.rule else no_rule)
  }

  // The window is counted by the monotonic clock, as read for this request.
  claim before Clients.poll(_, _, now, _) {
    last Clock.monotonic returned reading and now == reading
  }

  // The receive time is read before the table is asked, and the transmit time after that. So a
  // client doesn't take the table's work for a delay in the network.
  claim before Clients.poll(_, _, _, _) { wall_clock.now.calls.size == 1 }
  claim before Udp.reply(_, _, bytes) {
    if wire.decode(bytes) is some(:time(_, received, transmitted)) {
      wall_clock.now.calls.map(call => call.result) == [received, transmitted]
    }
  }

  received = wall_clock.now()

  // Two servers that answered each other's replies would never stop.
  some(:request(origin)) = wire.decode(datagram) else return

  // A sender that's forged as [::]:0 has no endpoint, and can't be replied to.
  endpoint = sender.endpoint() else return

  // The port is left out, or a client could get a new allowance by opening a new socket.
  client = endpoint.address
  line = InForce.line_for(client)
  now = Clock.monotonic()
  decision = clients.poll(client, now, line?.rule else no_rule)
  log.report(client, line, decision, now)
  reply: wire.Packet = match (decision?.verdict else return) {
    :time => :time(origin, received, wall_clock.now())
    :kiss(wait) | :last_kiss(wait) => :kiss(origin, wait.micros() * 1000)
    :silence | :refused => return
  }

  // A reply that can't be sent is like one that the network lost: the client asks again.
  _ = Udp.reply(socket, sender, wire.encode(reply))
}

spec fn carries(packet: wire.Packet?, verdict: Verdict?) -> Bool {
  match verdict {
    some(:time) => packet is some(:time(..))
    some(:kiss(wait) | :last_kiss(wait)) =>
      packet is some(:kiss(_, named)) and named == wait.micros() * 1000
    some(:silence | :refused) | none => false
  }
}
