// The `query` command. It polls a server a few times, and reports the best sample.
import cli
import io
import net
import settings
import tasks
import unix
import ./filter { Filter, Timed }
import ./kisses { Kiss, Kisses }
import ./sample { Exchange, Sample }
import ./wall_clock
import ./wire { Timestamp }

type Count = Int where it >= 1
type Pause = Duration where it >= 0s, "can't be negative"
type Timeout = Duration where it > 0s, "has to be over 0s"

pub data Options is cli.Cli {
  server: settings.Peer,    // the server to ask
  requests: Count = 4,      // how many requests to send
  interval: Pause = 250ms,  // the pause between them
  timeout: Timeout = 1s,    // how long to wait for each reply
  max_wait: Pause = 10s,    // stop early if a kiss asks for a longer wait than this
}

// Why a request that wasn't kissed gave no sample.
type Miss = no_reply | unreachable | contradictory

Miss is Shown {
  fn text(self) -> LogLine {
    match self {
      :no_reply => "the server didn't reply"
      :unreachable => "the server couldn't be reached"
      :contradictory => "the timestamps contradict each other"
    }
  }
}

type Error = not_connected(reason: LogLine) | socket_failed | no_samples

Error is Shown {
  fn text(self) -> LogLine {
    match self {
      :not_connected(reason) => "couldn't connect: {reason}"
      :socket_failed => "the socket failed"
      :no_samples => "no request gave a usable sample"
    }
  }
}

pub fn run(options: Options) {
  // It prints the figures of the sample with the shortest delay, or else nothing.
  claim if fails { Console.print never called }
  claim if succeeds {
    last collect_samples(_, _) returned samples
      and sample.best(samples) is some(best)
      and io.printed() == concat([
        "offset_ns {best.offset}\n",
        "delay_ns {best.delay}\n",
        "max_error_ns {best.max_error()}\n",
        "samples {samples.size}\n",
      ])
  }

  socket = connect(options.server)
  samples = collect_samples(socket, options)
  best = sample.best(samples) else fail Error.no_samples
  Console.print("offset_ns {best.offset}")
  Console.print("delay_ns {best.delay}")
  Console.print("max_error_ns {best.max_error()}")
  Console.print("samples {samples.size}")
}

fn connect(server: settings.Peer) -> net.Socket {
  match Udp.connect(server.host, server.port) {
    :ok(socket) => socket
    :refused(reason) => fail Error.not_connected("{reason}")
    :denied => fail Error.not_connected("it isn't allowed")
    :too_many => fail Error.not_connected("no socket is free")
    :timed_out => fail Error.not_connected("looking up the name took too long")
    :canceled | :malformed => fail Error.socket_failed
  }
}

fn collect_samples(socket: net.Socket, options: Options) -> List<Sample> {
  // Nothing is sent until the wait of every kiss so far is over.
  claim before Udp.write(_, _) {
    every Kisses.note(_, _, arrived) returned noted {
      if noted is some(kiss) {
        last Clock.monotonic returned now and now >= arrived + kiss.wait
      }
    }
  }

  // A kiss over --max-wait ends the polling, whatever other kisses come.
  claim before Udp.write(_, _) {
    every Kisses.note(_, _, _) returned noted {
      if noted is some(kiss) { kiss.wait <= options.max_wait }
    }
  }

  // Short of a flood, no kiss is left unread when a request falls due.
  claim before Udp.write(_, _) {
    if Udp.write called { last wait_for_turn(_, _, _) returned true }
  }

  claim before Udp.write(_, _) {
    after Udp.write(_, _) returned _ { wait_for_turn returned true }
  }

  // No request is forgotten, so its kiss is noted however late that comes.
  claim before Kisses.note(kisses, _, _) { remembers_every_request(kisses) }

  // Every datagram that arrives is looked at for a kiss.
  claim never uses Udp except [Udp.write, receive, check_for_kiss]

  // Every sample that was taken is kept, unless a clock was then found to be set, and no other.
  claim if succeeds {
    result == filter.kept_of(samples_taken()).map(timed => timed.sample)
  }

  var samples = Filter.new(), kisses = Kisses.new()
  for number in 1..=options.requests {
    invariant remembers_every_request(kisses)
    invariant covers_every_wait(kisses)
    invariant if number > 1 {
      last Clock.monotonic returned now
        and now >= kisses.wait_ends
        and kisses.longest_wait <= options.max_wait
    }

    invariant samples.kept == filter.kept_of(samples_taken())
    invariant if number == 1 { Kisses.note never called }

    taken = tasks.limit_waits(
      options.timeout,
      () => take_sample(socket, edit kisses, number),
    ) catch Miss(miss) {
      Log.line("request {number}: {miss}")
      none
    }

    if taken is some(timed) and samples.add(timed) {
      Log.line("request {number}: a clock has been set, so the earlier samples are left out")
    }

    if number < options.requests and not wait_for_turn(socket, edit kisses, options) { break }
  }

  samples.kept.map(timed => timed.sample)
}

spec fn samples_taken() -> [Timed] { take_sample.calls.filter_map(call => call.result else none) }

spec fn covers_every_wait(kisses: Kisses) -> Bool {
  every Kisses.note(_, _, arrived) returned noted {
    if noted is some(kiss) {
      kisses.wait_ends >= arrived + kiss.wait and kisses.longest_wait >= kiss.wait
    }
  }
}

spec fn remembers_every_request(kisses: Kisses) -> Bool {
  every Udp.write(_, bytes) returned outcome {
    if outcome is :sent and wire.decode(bytes) is some(:request(origin)) {
      kisses.requests.has(origin)
    }
  }
}

spec fn forgets_nothing(earlier: Kisses, later: Kisses) -> Bool {
  later.wait_ends >= earlier.wait_ends
    and later.longest_wait >= earlier.longest_wait
    and every origin: Timestamp {
      if earlier.requests.has(origin) { later.requests.has(origin) }
    }
}

// Once a request is due, what has already arrived is read first. That's only given up for a flood,
// which takes both this many datagrams and this long, since the time alone may pass in a stall.
const flood_size = 1000
const flood_time = 250ms

// Waits until the next request may be sent, or returns false if a kiss asks for too long a wait.
// It listens instead of sleeping, since a kiss can come after its request has timed out.
fn wait_for_turn(socket: net.Socket, edit kisses: Kisses, options: Options) -> Bool {
  claim covers_every_wait(kisses) and forgets_nothing(old kisses, kisses)
  claim if succeeds { result == (kisses.longest_wait <= options.max_wait) }
  claim if succeeds and result {
    last Clock.monotonic returned now and now >= kisses.wait_ends
  }

  // Short of a flood, the socket was found empty after that reading of the clock.
  claim if succeeds and result and Udp.receive_now.calls.size < 1000 {
    last Udp.receive_now returned :empty
      and after Clock.monotonic() returned _ { Udp.receive_now returned :empty }
  }

  interval_ends = Clock.monotonic() + options.interval
  var reads_since_due = 0
  while kisses.longest_wait <= options.max_wait {
    invariant covers_every_wait(kisses) and forgets_nothing(old kisses, kisses)
    invariant reads_since_due <= Udp.receive_now.calls.size

    ends = max(interval_ends, kisses.wait_ends)
    now = Clock.monotonic()
    if now < ends {
      // The request has been reported already, so another miss is no news.
      _ = tasks.limit_waits(ends - now, () => receive(socket, edit kisses)) catch Miss(_) {}
      reads_since_due = 0
    } else {
      if reads_since_due >= flood_size and now - ends >= flood_time { return true }
      if check_for_kiss(socket, edit kisses) is :nothing_waiting { return true }
      reads_since_due += 1
    }
  }

  false
}

// Returns none if the request is kissed.
fn take_sample(socket: net.Socket, edit kisses: Kisses, number: Int) -> Timed? {
  // The request is stamped with the time, and the sample is measured from that stamp.
  claim before Udp.write(_, bytes) {
    last wall_clock.now returned now and wire.decode(bytes) == :request(now)
  }

  claim before await_sample(_, _, stamp) {
    last Udp.write(_, bytes) returned :sent and wire.decode(bytes) == :request(stamp)
  }

  claim if succeeds {
    last await_sample(_, _, _) returned measured and result?.sample == measured
  }

  // Its real times are read before that stamp and after the reply's, so they span the exchange.
  claim before real_time() { wall_clock.now never called or await_sample returned _ }
  claim before await_sample(_, _, _) { real_time.calls.size == 1 }
  claim if succeeds and result is some(timed) {
    real_time.calls.map(call => call.result) == [timed.sent, timed.answered]
  }

  claim covers_every_wait(kisses) and forgets_nothing(old kisses, kisses)
  claim remembers_every_request(kisses)

  sent = real_time()
  origin = wall_clock.now()
  match Udp.write(socket, wire.encode(:request(origin))) {
    :sent => {
      kisses.add_request(origin, number)
      measured = try await_sample(socket, edit kisses, origin)
      Timed { sample: measured, sent, answered: real_time() }
    }
    :refused => fail Miss.unreachable
    :timed_out | :canceled => fail Miss.no_reply
    :closed | :malformed => fail Error.socket_failed
  }
}

// `Clock.monotonic` may stop while the machine is asleep, though the clocks go on drifting.
fn real_time() -> Int { Process.read_clock(:since_boot) }

// Skips whatever doesn't echo `origin`, such as a late reply to an earlier request.
fn await_sample(socket: net.Socket, edit kisses: Kisses, origin: Timestamp) -> Sample? {
  // A sample is measured from a reply to this request, and from the clock as read after that came.
  claim before sample.measure(_) {
    after receive(_) returned _ { wall_clock.now called }
  }

  claim if succeeds and result is not none {
    last receive(_) returned datagram
      and wire.decode(datagram) is some(:time(echo, received, transmitted))
      and echo == origin
      and last wall_clock.now returned arrived
      and sample.measure(Exchange { origin, received, transmitted, arrived }) == result
  }

  // No reply to this request is skipped.
  claim before receive(_) {
    every receive(_) returned datagram { not is_reply_to(origin, datagram) }
  }

  claim if succeeds and result is none {
    last receive(_) returned datagram
      and wire.decode(datagram) is some(:kiss(echo, _))
      and echo == origin
  }

  claim covers_every_wait(kisses) and forgets_nothing(old kisses, kisses)

  loop {
    invariant covers_every_wait(kisses) and forgets_nothing(old kisses, kisses)

    datagram = receive(socket, edit kisses)
    arrived = wall_clock.now()
    match wire.decode(datagram) {
      some(:time(echo, received, transmitted)) if echo == origin => {
        exchange = Exchange { origin, received, transmitted, arrived }
        return sample.measure(exchange) else fail Miss.contradictory
      }
      some(:kiss(echo, _)) if echo == origin => return none
      else => {}
    }
  }
}

spec fn is_reply_to(origin: Timestamp, datagram: [u8]) -> Bool {
  wire.decode(datagram) is some(:time(echo, _, _) | :kiss(echo, _)) and echo == origin
}

fn receive(socket: net.Socket, edit kisses: Kisses) -> List<u8> {
  claim if succeeds {
    last Udp.receive(_, datagram, _) returned :ok(_, _) and result == datagram
  }

  // A kiss's wait is counted from a reading of the clock after it came.
  claim after Udp.receive(_, datagram, _) returned :ok(_, _) {
    last Clock.monotonic returned now and Kisses.note(_, datagram, now) called
  }

  var datagram = List<u8>()
  match Udp.receive(socket, edit datagram, wire.packet_size) {
    :ok(_, _) => {
      note_kiss(edit kisses, datagram)
      datagram
    }
    :refused => fail Miss.unreachable
    :timed_out | :canceled => fail Miss.no_reply
    :closed | :malformed => fail Error.socket_failed
  }
}

// `Udp.receive_now` may say `:empty` after dropping many datagrams for their size, so it's given
// room for any.
const max_datagram_size = 65_535

type Backlog = nothing_waiting | may_be_more

// Reads one datagram, if any has already arrived.
fn check_for_kiss(socket: net.Socket, edit kisses: Kisses) -> Backlog {
  // No datagram is too large to be read, and each is looked at just as it arrived.
  claim before Udp.receive_now(_, into, max_bytes) { into.is_empty() and max_bytes >= 65_535 }
  claim after Udp.receive_now(_, datagram, _) returned :ok(_, _) {
    last Clock.monotonic returned now and Kisses.note(_, datagram, now) called
  }

  var datagram = List<u8>()
  match Udp.receive_now(socket, edit datagram, max_datagram_size) {
    :ok(_, _) => note_kiss(edit kisses, datagram)
    :refused => {}  // This is about an earlier request, and a kiss may be behind it.
    :empty => return :nothing_waiting
    :closed => fail Error.socket_failed
  }

  :may_be_more
}

fn note_kiss(edit kisses: Kisses, datagram: [u8]) {
  if kisses.note(datagram, Clock.monotonic()) is some(Kiss { request_number, wait }) {
    Log.line("request {request_number}: the server asks for a wait of {wait}")
  }
}
