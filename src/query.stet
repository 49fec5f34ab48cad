// The `query` command. It polls a server a few times, and reports the best sample.
import cli
import io
import net
import settings
import tasks
import ./sample { Exchange, Sample }
import ./wall_clock
import ./wire { Timestamp }

type Count = Int where it >= 1
type Pause = Duration where it >= 0s, "can't be negative"
type Timeout = Duration where it > 0s, "has to be over 0s"

pub data Options is cli.Cli {
  server: settings.Peer,    // the server to ask
  requests: Count = 4,      // how many requests to send
  interval: Pause = 250ms,  // the pause between them
  timeout: Timeout = 1s,    // how long to wait for each reply
  max_wait: Pause = 10s,    // stop early if a kiss asks for a longer wait than this
}

// Why a request gave no sample.
type Miss = no_reply | unreachable | contradictory | kissed(wait: Duration)

Miss is Shown {
  fn text(self) -> LogLine {
    match self {
      :no_reply => "the server didn't reply"
      :unreachable => "the server couldn't be reached"
      :contradictory => "the timestamps contradict each other"
      :kissed(wait) => "the server asks for a wait of {wait}"
    }
  }
}

type Error = not_connected(reason: LogLine) | socket_failed | no_samples

Error is Shown {
  fn text(self) -> LogLine {
    match self {
      :not_connected(reason) => "couldn't connect: {reason}"
      :socket_failed => "the socket failed"
      :no_samples => "no request gave a usable sample"
    }
  }
}

pub fn run(options: Options) {
  // It prints the figures of the sample with the shortest delay, or else nothing.
  claim if fails { Console.print never called }
  claim if succeeds {
    last collect_samples(_, _) returned samples
      and sample.best(samples) is some(best)
      and io.printed() == concat([
        "offset_ns {best.offset}\n",
        "delay_ns {best.delay}\n",
        "max_error_ns {best.max_error()}\n",
        "samples {samples.size}\n",
      ])
  }

  socket = connect(options.server)
  samples = collect_samples(socket, options)
  best = sample.best(samples) else fail Error.no_samples
  Console.print("offset_ns {best.offset}")
  Console.print("delay_ns {best.delay}")
  Console.print("max_error_ns {best.max_error()}")
  Console.print("samples {samples.size}")
}

fn connect(server: settings.Peer) -> net.Socket {
  match Udp.connect(server.host, server.port) {
    :ok(socket) => socket
    :refused(reason) => fail Error.not_connected("{reason}")
    :denied => fail Error.not_connected("it isn't allowed")
    :too_many => fail Error.not_connected("no socket is free")
    :timed_out => fail Error.not_connected("looking up the name took too long")
    :canceled | :malformed => fail Error.socket_failed
  }
}

fn collect_samples(socket: net.Socket, options: Options) -> List<Sample> {
  // After a kiss, nothing more is sent until a sleep at least as long as its wait has ended.
  claim before Udp.write(_, _) {
    after await_sample(_, _) failed Miss.kissed(wait) {
      any Timer.sleep(time) returned :woke { time >= wait }
    }
  }

  // Every sample that was taken is kept, and no other.
  claim if succeeds { result == take_sample.calls.filter_map(call => call.result) }

  var samples = List<Sample>()
  for number in 1..=options.requests {
    var pause = options.interval
    samples.push(tasks.limit_waits(options.timeout, () => take_sample(socket))) catch Miss(miss) {
      Log.line("request {number}: {miss}")
      if miss is :kissed(wait) {
        if wait > options.max_wait { break }

        // The extra thousandth allows for this machine's clock running faster than the server's.
        pause = max(pause, wait + wait / 1000)
      }
    }

    if number < options.requests and Timer.sleep(pause) is not :woke { break }
  }

  samples
}

fn take_sample(socket: net.Socket) -> Sample {
  // The request is stamped with the time, and the sample is measured from that stamp.
  claim before Udp.write(_, bytes) {
    last wall_clock.now returned now and wire.decode(bytes) == :request(now)
  }

  claim before await_sample(_, stamp) {
    last Udp.write(_, bytes) returned :sent and wire.decode(bytes) == :request(stamp)
  }

  claim if succeeds {
    last await_sample(_, _) returned measured and result == measured
  }

  origin = wall_clock.now()
  match Udp.write(socket, wire.encode(:request(origin))) {
    :sent => await_sample(socket, origin)
    :refused => fail Miss.unreachable
    :timed_out | :canceled => fail Miss.no_reply
    :closed | :malformed => fail Error.socket_failed
  }
}

// Skips whatever doesn't echo `origin`, such as a late reply to an earlier request.
fn await_sample(socket: net.Socket, origin: Timestamp) -> Sample {
  // A sample is measured from a reply to this request, and from the clock as read after that came.
  claim before sample.measure(_) {
    after receive(_) returned _ { wall_clock.now called }
  }

  claim if succeeds {
    last receive(_) returned datagram
      and wire.decode(datagram) is some(:time(echo, received, transmitted))
      and echo == origin
      and last wall_clock.now returned arrived
      and sample.measure(Exchange { origin, received, transmitted, arrived }) == result
  }

  // No reply to this request is skipped.
  claim before receive(_) {
    every receive(_) returned datagram { not is_reply_to(origin, datagram) }
  }

  // A kiss's wait is rounded up to a whole microsecond, so that obeying it is enough.
  claim every receive(_) returned datagram {
    if wire.decode(datagram) is some(:kiss(echo, named)) and echo == origin {
      fails wall_clock.OutOfRange
        or fails Miss.kissed(wait) and named <= wait.micros() * 1000 < named + 1000
    }
  }

  loop {
    datagram = receive(socket)
    arrived = wall_clock.now()
    match wire.decode(datagram) {
      some(:time(echo, received, transmitted)) if echo == origin => {
        exchange = Exchange { origin, received, transmitted, arrived }
        return sample.measure(exchange) else fail Miss.contradictory
      }
      some(:kiss(echo, wait)) if echo == origin => fail Miss.kissed(wait.ceil_div(1000) * 1us)
      else => {}
    }
  }
}

spec fn is_reply_to(origin: Timestamp, datagram: [u8]) -> Bool {
  wire.decode(datagram) is some(:time(echo, _, _) | :kiss(echo, _)) and echo == origin
}

fn receive(socket: net.Socket) -> List<u8> {
  claim if succeeds {
    last Udp.receive(_, datagram, _) returned :ok(_, _) and result == datagram
  }

  var datagram = List<u8>()
  match Udp.receive(socket, edit datagram, wire.packet_size) {
    :ok(_, _) => datagram
    :refused => fail Miss.unreachable
    :timed_out | :canceled => fail Miss.no_reply
    :closed | :malformed => fail Error.socket_failed
  }
}
