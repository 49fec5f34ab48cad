// What `query` does between two requests.
import net
import tasks
import ./inbox { read_any_size_now, wait_for_packet }
import ./kisses { Kisses, covers_every_wait, forgets_nothing }
import ./query_errors { Miss }

data Schedule { interval_ends: MonotonicTime, max_wait: Duration }

// A kiss can put this off, even once it has passed.
fn Schedule.next_request_due(self, kisses: Kisses) -> MonotonicTime {
  max(@interval_ends, kisses.wait_ends)
}

fn Schedule.is_over_max_wait(self, kisses: Kisses) -> Bool { kisses.longest_wait > @max_wait }

// Waits until the next request is due, and then reads the backlog, where a kiss may start another
// wait. Returns true once the request may be sent, or false if a kiss asks for too long a wait.
pub fn wait_for_turn(
  socket: net.Socket,
  edit kisses: Kisses,
  interval: Duration,
  max_wait: Duration,
) -> Bool {
  claim covers_every_wait(kisses) and forgets_nothing(old kisses, kisses)
  claim if succeeds { result == (kisses.longest_wait <= max_wait) }
  claim if succeeds and result {
    last Clock.monotonic returned now and now >= kisses.wait_ends
  }

  // Short of a flood, the socket was found empty after that reading of the clock.
  claim if succeeds and result and Udp.receive_now.calls.size < 1000 {
    last Udp.receive_now returned :empty
      and after Clock.monotonic() returned _ { Udp.receive_now returned :empty }
  }

  schedule = Schedule { interval_ends: Clock.monotonic() + interval, max_wait }
  while not schedule.is_over_max_wait(kisses) {
    invariant covers_every_wait(kisses) and forgets_nothing(old kisses, kisses)

    listen_until_due(socket, edit kisses, schedule)
    if read_backlog(socket, edit kisses, schedule) is :ready_to_send { return true }
  }

  false
}

// It listens instead of sleeping, since a kiss can come after its request has timed out.
fn listen_until_due(socket: net.Socket, edit kisses: Kisses, schedule: Schedule) {
  claim covers_every_wait(kisses) and forgets_nothing(old kisses, kisses)

  while not schedule.is_over_max_wait(kisses) {
    invariant covers_every_wait(kisses) and forgets_nothing(old kisses, kisses)

    time_left = schedule.next_request_due(kisses) - Clock.monotonic()
    if time_left <= 0s { return }

    // The request has been reported already, so another miss is no news.
    _ = tasks.limit_waits(time_left, () => wait_for_packet(socket, edit kisses)) catch Miss(_) {}
  }
}

// Reading the backlog is only given up for a flood, which takes both this many datagrams and this
// long, since the time alone may pass in a stall.
const flood_size = 1000
const flood_time = 250ms

type Progress = ready_to_send | held_by_kiss

// Reads what has already arrived, for as long as the request is still due.
fn read_backlog(socket: net.Socket, edit kisses: Kisses, schedule: Schedule) -> Progress {
  claim covers_every_wait(kisses) and forgets_nothing(old kisses, kisses)

  var reads = 0
  while not schedule.is_over_max_wait(kisses) {
    invariant covers_every_wait(kisses) and forgets_nothing(old kisses, kisses)
    invariant reads <= Udp.receive_now.calls.size

    overdue = Clock.monotonic() - schedule.next_request_due(kisses)
    if overdue < 0s { break }
    if reads >= flood_size and overdue >= flood_time { return :ready_to_send }
    if read_any_size_now(socket, edit kisses) is :nothing_waiting { return :ready_to_send }
    reads += 1
  }

  :held_by_kiss
}
