// Sends one of `query`'s requests, and makes a sample of its reply.
import net
import unix
import ./filter { Timed }
import ./inbox
import ./kisses { Kisses, covers_every_wait, forgets_nothing, remembers_every_request }
import ./query_errors { Error, Miss }
import ./sample { Exchange, Sample }
import ./wall_clock
import ./wire { Timestamp }

// Returns none if the request is kissed.
pub fn take_sample(socket: net.Socket, edit kisses: Kisses, number: Int) -> Timed? {
  // The request is stamped with the time, and the sample is measured from that stamp.
  claim before Udp.write(_, bytes) {
    last wall_clock.now returned now and wire.decode(bytes) == :request(now)
  }

  claim before await_sample(_, _, stamp) {
    last Udp.write(_, bytes) returned :sent and wire.decode(bytes) == :request(stamp)
  }

  claim if succeeds {
    last await_sample(_, _, _) returned measured and result?.sample == measured
  }

  // Its real times are read before that stamp and after the reply's, so they span the exchange.
  claim before real_time() { wall_clock.now never called or await_sample returned _ }
  claim before await_sample(_, _, _) { real_time.calls.size == 1 }
  claim if succeeds and result is some(timed) {
    real_time.calls.map(call => call.result) == [timed.sent, timed.answered]
  }

  claim covers_every_wait(kisses) and forgets_nothing(old kisses, kisses)
  claim remembers_every_request(kisses)

  sent = real_time()
  origin = wall_clock.now()
  match Udp.write(socket, wire.encode(:request(origin))) {
    :sent => {
      kisses.add_request(origin, number)
      measured = try await_sample(socket, edit kisses, origin)
      Timed { sample: measured, sent, answered: real_time() }
    }
    :refused => fail Miss.unreachable
    :timed_out | :canceled => fail Miss.no_reply
    :closed | :malformed => fail Error.socket_failed
  }
}

// `Clock.monotonic` may stop while the machine is asleep, though the clocks go on drifting.
fn real_time() -> Int { Process.read_clock(:since_boot) }

// Skips whatever doesn't echo `origin`, such as a late reply to an earlier request.
fn await_sample(socket: net.Socket, edit kisses: Kisses, origin: Timestamp) -> Sample? {
  // A sample is measured from a reply to this request, and from the clock as read after that came.
  claim before sample.measure(_) {
    after inbox.wait_for_packet(_) returned _ { wall_clock.now called }
  }

  claim if succeeds and result is not none {
    last inbox.wait_for_packet(_) returned datagram
      and wire.decode(datagram) is some(:time(echo, received, transmitted))
      and echo == origin
      and last wall_clock.now returned arrived
      and sample.measure(Exchange { origin, received, transmitted, arrived }) == result
  }

  // No reply to this request is skipped.
  claim before inbox.wait_for_packet(_) {
    every inbox.wait_for_packet(_) returned datagram { not is_reply_to(origin, datagram) }
  }

  claim if succeeds and result is none {
    last inbox.wait_for_packet(_) returned datagram
      and wire.decode(datagram) is some(:kiss(echo, _))
      and echo == origin
  }

  claim covers_every_wait(kisses) and forgets_nothing(old kisses, kisses)

  loop {
    invariant covers_every_wait(kisses) and forgets_nothing(old kisses, kisses)

    datagram = inbox.wait_for_packet(socket, edit kisses)
    arrived = wall_clock.now()
    match wire.decode(datagram) {
      some(:time(echo, received, transmitted)) if echo == origin => {
        exchange = Exchange { origin, received, transmitted, arrived }
        return sample.measure(exchange) else fail Miss.contradictory
      }
      some(:kiss(echo, _)) if echo == origin => return none
      else => {}
    }
  }
}

spec fn is_reply_to(origin: Timestamp, datagram: [u8]) -> Bool {
  wire.decode(datagram) is some(:time(echo, _, _) | :kiss(echo, _)) and echo == origin
}
