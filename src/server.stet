// The `serve` command. One task answers the datagrams in turn, since no answer has to wait.
import cli
import net
import serving
import tasks
import ./wall_clock
import ./wire

pub data Options is cli.Cli {
  listen: net.Address,  // where to receive requests
}

// Serves until SIGTERM or SIGINT.
pub fn run(options: Options) {
  _serving = serving.begin()
  socket = net.listen_udp(options.listen.host, options.listen.port)
  Console.line("listening on {options.listen}")
  tasks.cancel_when(() => serve(socket), () => { _ = Signal.wait_for_term() })
}

data SocketFailed {}

SocketFailed is Shown {
  fn text(self) -> LogLine { "the socket failed" }
}

fn serve(socket: net.Socket) {
  var datagram = List<u8>()
  loop {
    datagram.clear()
    match Udp.receive(socket, edit datagram, wire.packet_size) {
      :ok(_, sender) => answer(socket, sender, datagram)
      :refused | :timed_out => {}
      :canceled => return
      :closed | :malformed => fail SocketFailed {}
    }
  }
}

fn answer(socket: net.Socket, sender: net.Peer, datagram: [u8]) {
  received = wall_clock.now()

  // Two servers that answered each other's replies would never stop.
  some(:request(origin)) = wire.decode(datagram) else return

  // A reply that can't be sent is like one that the network lost: the client asks again.
  _ = Udp.reply(socket, sender, wire.encode(:time(origin, received, wall_clock.now())))
}
