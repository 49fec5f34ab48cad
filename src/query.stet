// The `query` command. It polls a server a few times, and reports the best sample.
import cli
import io
import net
import settings
import tasks
import ./filter { Filter, Timed }
import ./inbox
import ./kisses { Kisses, covers_every_wait, remembers_every_request }
import ./query_errors { Error, Miss }
import ./sample { Sample }
import ./sampling { take_sample }
import ./waiting { wait_for_turn }

type Count = Int where it >= 1
type Pause = Duration where it >= 0s, "can't be negative"
type Timeout = Duration where it > 0s, "has to be over 0s"

pub data Options is cli.Cli {
  server: settings.Peer,    // the server to ask
  requests: Count = 4,      // how many requests to send
  interval: Pause = 250ms,  // the pause between them
  timeout: Timeout = 1s,    // how long to wait for each reply
  max_wait: Pause = 10s,    // stop early if a kiss asks for a longer wait than this
}

pub fn run(options: Options) {
  // It prints the figures of the sample with the shortest delay, or else nothing.
  claim if fails { Console.print never called }
  claim if succeeds {
    last collect_samples(_, _) returned samples
      and sample.best(samples) is some(best)
      and io.printed() == concat([
        "offset_ns {best.offset}\n",
        "delay_ns {best.delay}\n",
        "max_error_ns {best.max_error()}\n",
        "samples {samples.size}\n",
      ])
  }

  socket = connect(options.server)
  samples = collect_samples(socket, options)
  best = sample.best(samples) else fail Error.no_samples
  Console.print("offset_ns {best.offset}")
  Console.print("delay_ns {best.delay}")
  Console.print("max_error_ns {best.max_error()}")
  Console.print("samples {samples.size}")
}

fn connect(server: settings.Peer) -> net.Socket {
  match Udp.connect(server.host, server.port) {
    :ok(socket) => socket
    :refused(reason) => fail Error.not_connected("{reason}")
    :denied => fail Error.not_connected("it isn't allowed")
    :too_many => fail Error.not_connected("no socket is free")
    :timed_out => fail Error.not_connected("looking up the name took too long")
    :canceled | :malformed => fail Error.socket_failed
  }
}

fn collect_samples(socket: net.Socket, options: Options) -> List<Sample> {
  // Nothing is sent until the wait of every kiss so far is over.
  claim before Udp.write(_, _) {
    every Kisses.note(_, _, arrived) returned noted {
      if noted is some(kiss) {
        last Clock.monotonic returned now and now >= arrived + kiss.wait
      }
    }
  }

  // A kiss over --max-wait ends the polling, whatever other kisses come.
  claim before Udp.write(_, _) {
    every Kisses.note(_, _, _) returned noted {
      if noted is some(kiss) { kiss.wait <= options.max_wait }
    }
  }

  // Short of a flood, no kiss is left unread when a request falls due. That's claimed of a
  // `wait_for_turn` that returns true, as the latest one did.
  claim before Udp.write(_, _) {
    if Udp.write called { last wait_for_turn(_, _, _, _) returned true }
  }

  // And it came after the previous request, so one turn can't let two requests through.
  claim before Udp.write(_, _) {
    after Udp.write(_, _) returned _ { wait_for_turn returned true }
  }

  // No request is forgotten, so its kiss is noted however late that comes.
  claim before Kisses.note(kisses, _, _) { remembers_every_request(kisses) }

  // Every datagram that arrives is looked at for a kiss.
  claim never uses Udp except [Udp.write, inbox.wait_for_packet, inbox.read_any_size_now]

  // Every sample that was taken is kept, unless a clock was then found to be set, and no other.
  claim if succeeds {
    result == filter.kept_of(samples_taken()).map(timed => timed.sample)
  }

  var samples = Filter.new(), kisses = Kisses.new()
  for number in 1..=options.requests {
    invariant remembers_every_request(kisses)
    invariant covers_every_wait(kisses)
    invariant if number > 1 {
      last Clock.monotonic returned now
        and now >= kisses.wait_ends
        and kisses.longest_wait <= options.max_wait
    }

    invariant samples.kept == filter.kept_of(samples_taken())
    invariant if number == 1 { Kisses.note never called }

    taken = tasks.limit_waits(
      options.timeout,
      () => take_sample(socket, edit kisses, number),
    ) catch Miss(miss) {
      Log.line("request {number}: {miss}")
      none
    }

    if taken is some(timed) and samples.add(timed) {
      Log.line("request {number}: a clock has been set, so the earlier samples are left out")
    }

    if number == options.requests { break }
    if not wait_for_turn(socket, edit kisses, options.interval, options.max_wait) { break }
  }

  samples.kept.map(timed => timed.sample)
}

spec fn samples_taken() -> [Timed] { take_sample.calls.filter_map(call => call.result else none) }
