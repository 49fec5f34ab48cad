// The answers with the time that count against one client. Each counts for the window that it was
// sent under, so a `rate_limit.Window`, which has one length for all of them, won't do.
import rate_limit { micros_of }

// When each answer stops counting, soonest first.
pub type Answers { ends: Deque<MonotonicTime> = Deque() }

pub fn Answers.new() -> Answers { Answers {} }

pub spec fn Answers.count_at(self, now: Int) -> Int {
  @ends.items().count(end => now < micros_of(end))
}

// The first moment at which fewer than `polls` of them count.
pub fn Answers.fewer_from(self, polls: Int) -> MonotonicTime {
  require polls >= 1

  if @ends.size < polls { MonotonicTime.distant_past() } else { @ends[@ends.size - polls] }
}

// Counts one more until `end`, and forgets those that no longer count.
pub fn Answers.add(edit self, now: MonotonicTime, end: MonotonicTime) {
  while not @ends.is_empty() and @ends[0] <= now { @ends.pop_front() }

  // It goes last, unless the window has been shortened.
  var at = @ends.size
  while at > 0 and @ends[at - 1] > end { at -= 1 }
  @ends.insert(at, end)
}
