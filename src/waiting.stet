// What `query` does between two requests.
import net
import tasks
import ./inbox
import ./kisses { Kisses, covers_every_wait, forgets_nothing }
import ./query_errors { Miss }

// Once a request is due, what has already arrived is read first. That's only given up for a flood,
// which takes both this many datagrams and this long, since the time alone may pass in a stall.
const flood_size = 1000
const flood_time = 250ms

// Waits until the next request may be sent, or returns false if a kiss asks for too long a wait.
// It listens instead of sleeping, since a kiss can come after its request has timed out.
pub fn wait_for_turn(
  socket: net.Socket,
  edit kisses: Kisses,
  interval: Duration,
  max_wait: Duration,
) -> Bool {
  claim covers_every_wait(kisses) and forgets_nothing(old kisses, kisses)
  claim if succeeds { result == (kisses.longest_wait <= max_wait) }
  claim if succeeds and result {
    last Clock.monotonic returned now and now >= kisses.wait_ends
  }

  // Short of a flood, the socket was found empty after that reading of the clock.
  claim if succeeds and result and Udp.receive_now.calls.size < 1000 {
    last Udp.receive_now returned :empty
      and after Clock.monotonic() returned _ { Udp.receive_now returned :empty }
  }

  interval_ends = Clock.monotonic() + interval
  var reads_since_due = 0
  while kisses.longest_wait <= max_wait {
    invariant covers_every_wait(kisses) and forgets_nothing(old kisses, kisses)
    invariant reads_since_due <= Udp.receive_now.calls.size

    ends = max(interval_ends, kisses.wait_ends)
    now = Clock.monotonic()
    if now < ends {
      // The request has been reported already, so another miss is no news.
      _ = tasks.limit_waits(
        ends - now,
        () => inbox.wait_for_packet(socket, edit kisses),
      ) catch Miss(_) {}
      reads_since_due = 0
    } else {
      if reads_since_due >= flood_size and now - ends >= flood_time { return true }
      if inbox.read_any_size_now(socket, edit kisses) is :nothing_waiting { return true }
      reads_since_due += 1
    }
  }

  false
}
