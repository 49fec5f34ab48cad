// What the server's kisses have asked of `query`. A kiss counts however late it comes, since the
// server drops a client for polling during the wait, whatever the reason.
import ./wire { Timestamp }

pub type Kisses {
  pub readonly requests: Map<Timestamp, Request> = Map(),  // by their timestamps
  pub readonly wait_ends: MonotonicTime = MonotonicTime.distant_past(),
  pub readonly longest_wait: Duration = 0s,
}

// Only a request's first kiss counts, so that repeating one can't hold us up forever.
pub data Request { number: Int, is_kissed: Bool = false }

pub data ReceivedKiss { request_number: Int, wait: Duration }

pub fn Kisses.new() -> Kisses { Kisses {} }

pub fn Kisses.add_request(edit self, origin: Timestamp, number: Int) {
  claim @requests.get(origin) == Request { number, is_kissed: false }

  @requests[origin] = Request { number }
}

// Returns none unless the datagram is the first kiss for one of our requests.
pub fn Kisses.note(edit self, datagram: [u8], now: MonotonicTime) -> ReceivedKiss? {
  // The wait is rounded up to a whole microsecond, so that obeying it is enough.
  claim if wire.decode(datagram) is some(:kiss(echo, named))
      and (old @requests).get(echo) is some(request)
      and not request.is_kissed {
    result is some(kiss) and named <= kiss.wait.micros() * 1000 < named + 1000
  } else {
    result is none
  }

  // Waits don't add up. A kiss holds us up for no more than its own wait, and a thousandth of that.
  claim @wait_ends == old @wait_ends
    or result is some(kiss) and 1000 * (@wait_ends - now).micros() <= 1001 * kiss.wait.micros()

  // No other request is affected.
  claim every origin: Timestamp {
    @requests.get(origin) == (old @requests).get(origin)
      or wire.decode(datagram) is some(:kiss(echo, _)) and echo == origin
  }

  some(:kiss(echo, nanoseconds)) = wire.decode(datagram) else return none
  edit request = @requests.get(echo) else return none
  if request.is_kissed { return none }
  request.is_kissed = true
  request_number = request.number
  wait = nanoseconds.ceil_div(1000) * 1us
  @longest_wait = max(@longest_wait, wait)

  // The extra thousandth allows for this machine's clock running faster than the server's.
  @wait_ends = max(@wait_ends, now + wait + wait / 1000)
  ReceivedKiss { request_number, wait }
}

// Whether it accounts for every kiss that the calling function has noted.
pub spec fn covers_every_wait(kisses: Kisses) -> Bool {
  every Kisses.note(_, _, arrived) returned noted {
    if noted is some(kiss) {
      kisses.wait_ends >= arrived + kiss.wait and kisses.longest_wait >= kiss.wait
    }
  }
}

// Whether it has every request that the calling function has sent.
pub spec fn remembers_every_request(kisses: Kisses) -> Bool {
  every Udp.write(_, bytes) returned outcome {
    if outcome is :sent and wire.decode(bytes) is some(:request(origin)) {
      kisses.requests.has(origin)
    }
  }
}

pub spec fn forgets_nothing(earlier: Kisses, later: Kisses) -> Bool {
  later.wait_ends >= earlier.wait_ends
    and later.longest_wait >= earlier.longest_wait
    and every origin: Timestamp {
      if earlier.requests.has(origin) { later.requests.has(origin) }
    }
}
