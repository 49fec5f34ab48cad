// The answers with the time that count against one client. Each counts for the window that it was
// sent under, so a `rate_limit.Window`, which has one length for all of them, won't do.
import rate_limit { micros_of }

// When each answer stops counting, soonest first.
pub type Answers { ends: Deque<MonotonicTime> = Deque() }
  claim is_in_order(@ends.items())

spec fn is_in_order(ends: [MonotonicTime]) -> Bool {
  every i in 0..ends.size {
    every j in i..ends.size { ends[i] <= ends[j] }
  }
}

pub fn Answers.new() -> Answers {
  claim every now: Int { result.count_at(now) == 0 }

  Answers {}
}

pub spec fn Answers.count_at(self, now: Int) -> Int {
  @ends.items().count(end => now < micros_of(end))
}

// The first moment at which fewer than `polls` of them count.
pub fn Answers.fewer_from(self, polls: Int) -> MonotonicTime {
  require polls >= 1
  claim every now: Int {
    if now >= micros_of(MonotonicTime.distant_past()) {
      (@count_at(now) < polls) == (now >= micros_of(result))
    }
  }

  if @ends.size < polls { MonotonicTime.distant_past() } else { @ends[@ends.size - polls] }
}

// Counts one more until `end`, and forgets those that no longer count.
pub fn Answers.add(edit self, now: MonotonicTime, end: MonotonicTime) {
  claim every later: Int {
    if later >= micros_of(now) {
      @count_at(later) == (old self).count_at(later) + Int(later < micros_of(end))
    }
  }

  while not @ends.is_empty() and @ends[0] <= now {
    invariant every later: Int {
      if later >= micros_of(now) { @count_at(later) == (old self).count_at(later) }
    }

    @ends.pop_front()
  }

  // It goes last, unless the window has been shortened.
  var at = @ends.size
  while at > 0 and @ends[at - 1] > end { at -= 1 }
  @ends.insert(at, end)
}
