// What a client can work out from the four timestamps of an exchange. All amounts are nanoseconds.
must not panic

import ./wire { Timestamp }

pub data Exchange {
  origin: Timestamp,       // when the request left, by the client's clock
  received: Timestamp,     // when it arrived, by the server's
  transmitted: Timestamp,  // when the reply left, by the server's
  arrived: Timestamp,      // when it arrived, by the client's
}

// `offset` is what to add to the client's clock, and `delay` is the time spent in the network.
pub type Sample { pub readonly offset: Int, pub readonly delay: Int }
  claim @delay >= 0

// Returns none if the timestamps contradict each other, as when a clock was set partway through.
// Calling such a delay 0 would make the worst sample look like the best.
pub fn measure(exchange: Exchange) -> Sample? {
  spec there = exchange.received - exchange.origin
  spec back = exchange.arrived - exchange.transmitted
  claim (result is none) == (there + back < 0 or exchange.transmitted < exchange.received)
  claim if result is some(sample) {
    sample.delay == there + back and sample.offset == (there - back) / 2
  }

  Exchange { origin, received, transmitted, arrived } = exchange
  round_trip = arrived - origin
  held = transmitted - received
  if held < 0 or round_trip < held { return none }

  // The sum can need 65 bits, but half of it fits in an Int.
  twice_offset = i128(received - origin) + i128(transmitted - arrived)
  Sample { offset: Int(twice_offset / 2), delay: round_trip - held }
}

// How far `offset` can be from the truth, if all of the delay was in one direction.
pub fn Sample.max_error(self) -> Int {
  claim @delay <= 2 * result <= @delay + 1

  @delay.ceil_div(2)
}

// However the network splits the delay, an honest exchange is accepted and isn't misleading.
pub proof fn true_offset_is_within_max_error(exchange: Exchange, true_offset: Int) {
  require exchange.origin + true_offset <= exchange.received <= exchange.transmitted
  require exchange.transmitted <= exchange.arrived + true_offset

  claim measure(exchange) is some(sample)
    and sample.offset - sample.max_error() <= true_offset <= sample.offset + sample.max_error()
}

// Returns the sample with the shortest delay, which has the least room for error. An average would
// let one packet that sat in a queue spoil the rest.
pub fn best(samples: [Sample]) -> Sample? {
  claim (result is none) == samples.is_empty()
  claim if result is some(chosen) {
    samples.has(chosen) and every other in samples { chosen.delay <= other.delay }
  }

  samples.min_by(sample => sample.delay)
}
