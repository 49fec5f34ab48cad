// The two ways that `query` reads its socket. Both look at each datagram for a kiss.
import net
import ./kisses { ReceivedKiss, Kisses }
import ./query_errors { Error, Miss }
import ./wire

// Waits for a datagram that's no larger than a packet. The runtime drops any that's larger.
pub fn wait_for_packet(socket: net.Socket, edit kisses: Kisses) -> List<u8> {
  claim if succeeds {
    last Udp.receive(_, datagram, _) returned :ok(_, _) and result == datagram
  }

  // A kiss's wait is counted from a reading of the clock after it came.
  claim after Udp.receive(_, datagram, _) returned :ok(_, _) {
    last Clock.monotonic returned now and Kisses.note(_, datagram, now) called
  }

  var datagram = List<u8>()
  match Udp.receive(socket, edit datagram, wire.packet_size) {
    :ok(_, _) => {
      note_kiss(edit kisses, datagram)
      datagram
    }
    :refused => fail Miss.unreachable
    :timed_out | :canceled => fail Miss.no_reply
    :closed | :malformed => fail Error.socket_failed
  }
}

// `Udp.receive_now` may say `:empty` after dropping many datagrams for their size, so it's given
// room for any.
const max_datagram_size = 65_535

pub type Backlog = nothing_waiting | may_be_more

// Reads one datagram of any size, if one has already arrived. It never waits.
pub fn read_any_size_now(socket: net.Socket, edit kisses: Kisses) -> Backlog {
  // No datagram is too large to be read, and each is looked at just as it arrived.
  claim before Udp.receive_now(_, into, max_bytes) { into.is_empty() and max_bytes >= 65_535 }
  claim after Udp.receive_now(_, datagram, _) returned :ok(_, _) {
    last Clock.monotonic returned now and Kisses.note(_, datagram, now) called
  }

  var datagram = List<u8>()
  match Udp.receive_now(socket, edit datagram, max_datagram_size) {
    :ok(_, _) => note_kiss(edit kisses, datagram)
    :refused => {}  // This is about an earlier request, and a kiss may be behind it.
    :empty => return :nothing_waiting
    :closed => fail Error.socket_failed
  }

  :may_be_more
}

fn note_kiss(edit kisses: Kisses, datagram: [u8]) {
  if kisses.note(datagram, Clock.monotonic()) is some(ReceivedKiss { request_number, wait }) {
    Log.line("request {request_number}: the server asks for a wait of {wait}")
  }
}
