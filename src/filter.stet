// Leaves out the samples from before a clock was set. All amounts are nanoseconds.
import ./sample { Exchange, Sample }
import ./wire { Timestamp }

// The times are by a clock that can't be set, so the gap between two of them is real time.
pub data Timed {
  sample: Sample,
  sent: Int,      // when its request left
  answered: Int,  // when its reply came
}

// README.md's rule: the offsets differ by more than the two maximum errors and drift can explain.
pub spec fn conflicts(earlier: Timed, later: Timed) -> Bool {
  difference = (later.sample.offset - earlier.sample.offset).abs()
  errors = earlier.sample.max_error() + later.sample.max_error()
  1000 * (difference - errors) > later.answered - earlier.sent
}

// The samples that are still kept, once all of these have been taken in order.
pub spec fn kept_of(taken: [Timed]) -> [Timed] {
  newest = taken.last() else return []
  before = kept_of(taken[..taken.size - 1])
  if any earlier in before { conflicts(earlier, newest) } { [newest] } else { before + [newest] }
}

// A sample puts the true offset within its maximum error, and the clocks may have drifted since by
// a thousandth of the time that has passed. So it leaves room, at the time `now`, for any offset
// from (floor - now) / 1000 to (ceiling + now) / 1000.
fn Timed.floor(self) -> i128 { 1000 * (i128(@sample.offset) - @sample.max_error()) + @sent }

fn Timed.ceiling(self) -> i128 { 1000 * (i128(@sample.offset) + @sample.max_error()) - @sent }

// All kept samples' room widens at the same rate, so a new one is only compared with the tightest
// bounds. Comparing it with each sample would slow a long run's requests down.
pub type Filter { pub readonly kept: List<Timed> = [], floor: i128 = 0, ceiling: i128 = 0 }
  claim every timed in @kept { timed.floor() <= @floor and @ceiling <= timed.ceiling() }
  claim @kept.is_empty() or any timed in @kept { timed.floor() == @floor }
  claim @kept.is_empty() or any timed in @kept { timed.ceiling() == @ceiling }

pub fn Filter.new() -> Filter { Filter {} }

// Keeps the sample. Returns true if it shows that a clock has been set, and is now the only one.
pub fn Filter.add(edit self, timed: Timed) -> Bool {
  claim result == any earlier in old @kept { conflicts(earlier, timed) }
  claim @kept == if result { [timed] } else { old @kept + [timed] }

  offset = i128(timed.sample.offset)
  error = timed.sample.max_error()
  is_set = not @kept.is_empty()
    and (1000 * (offset + error) < @floor - timed.answered
      or 1000 * (offset - error) > @ceiling + timed.answered)

  if is_set { @kept.clear() }
  @floor = if @kept.is_empty() { timed.floor() } else { max(@floor, timed.floor()) }
  @ceiling = if @kept.is_empty() { timed.ceiling() } else { min(@ceiling, timed.ceiling()) }
  @kept.push(timed)
  is_set
}

// A sample is only kept if all the later ones are, and none of them conflicts with it.
pub proof fn no_later_sample_conflicts_with_a_kept_one(taken: [Timed]) {
  spec first = taken.size - kept_of(taken).size
  claim 0 <= first and kept_of(taken) == taken[first..]
  claim every i in first..taken.size {
    every j in i + 1..taken.size { not conflicts(taken[i], taken[j]) }
  }

  if taken.size > 0 {
    no_later_sample_conflicts_with_a_kept_one(taken[..taken.size - 1])
  }
}

pub proof fn nothing_is_left_out_without_a_conflict(taken: [Timed]) {
  require every i in 0..taken.size {
    every j in i + 1..taken.size { not conflicts(taken[i], taken[j]) }
  }

  claim kept_of(taken) == taken

  if taken.size > 0 {
    nothing_is_left_out_without_a_conflict(taken[..taken.size - 1])
  }
}

// What really happened in an exchange. `got` and `replied` are what this machine's clock read at
// the moments when the server read its own.
pub data Truth { exchange: Exchange, got: Timestamp, replied: Timestamp }

spec fn Truth.gave(self, timed: Timed) -> Bool {
  sample.measure(@exchange) == timed.sample
    and @exchange.origin <= @got <= @replied <= @exchange.arrived
}

// Whether the two clocks moved on by the same amount, to within a thousandth.
spec fn kept_pace(ours: Int, servers: Int) -> Bool { 1000 * (servers - ours).abs() <= ours.abs() }

// Clocks that only drift never give a conflict, however the network splits either delay.
pub proof fn drift_is_no_conflict(earlier: Timed, later: Timed, first: Truth, second: Truth) {
  require first.gave(earlier), second.gave(later), first.exchange.arrived <= second.exchange.origin
  require later.answered - earlier.sent >= second.exchange.arrived - first.exchange.origin
  require kept_pace(
    second.replied - first.got,
    second.exchange.transmitted - first.exchange.received,
  )
  require kept_pace(
    second.got - first.replied,
    second.exchange.received - first.exchange.transmitted,
  )

  claim not conflicts(earlier, later)
}
