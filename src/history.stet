// The rules for answering a client, in terms of everything that it has ever been sent. This is only
// for proofs, so the server doesn't keep it. Times are microseconds on the monotonic clock.
import addr { Addr }
import rate_limit { micros_of }
import ./pace { Policy, Verdict }

pub spec data History {
  answers: List<Int> = [],    // each time that the client was sent the time
  due: Int? = none,           // when its latest kiss said to come back, unless it has been answered
  is_dropped: Bool = false,   // whether that was a last kiss
  ignored: Int = 0,           // how many kisses it has ignored since it was last dropped
  ignored_in_a_row: Int = 0,  // how many of those were during the latest wait
} where ignored >= 0

pub spec fn History.after(self, verdict: Verdict, now: Int) -> History {
  match verdict {
    :time => History { answers: @answers + [now], ignored: @ignored }
    :kiss(wait) if @is_told_to_wait(now) => History {
      answers: @answers,
      due: now + wait.micros(),
      ignored: @ignored + 1,
      ignored_in_a_row: @ignored_in_a_row + 1,
    }
    :kiss(wait) => History { answers: @answers, due: now + wait.micros(), ignored: @ignored }
    :last_kiss(wait) => History { answers: @answers, due: now + wait.micros(), is_dropped: true }
    :silence | :refused => self
  }
}

pub spec fn History.answers_in_window(self, policy: Policy, now: Int) -> Int {
  @answers.count(at => now - at < policy.window.micros())
}

// The harm that the window is there to prevent: no period of its length, wherever that starts,
// holds more answers than the operator allowed.
pub spec fn History.is_within_allowance(self, policy: Policy) -> Bool {
  every start: Int {
    @answers.count(at => start <= at < start + policy.window.micros()) <= policy.polls
  }
}

pub spec fn History.is_told_to_wait(self, now: Int) -> Bool { @due is some(due) and now < due }

pub spec fn History.is_fair(self, verdict: Verdict, policy: Policy, now: Int) -> Bool {
  has_allowance = @answers_in_window(policy, now) < policy.polls

  // The time is sent exactly when the window has room, and no kiss is being ignored.
  (verdict is :time) == (has_allowance and not @is_told_to_wait(now))
    // A client that has waited as long as its latest kiss said is sent the time.
    and (if @due is some(due) and due <= now { verdict is :time })
    // Only a client that's ignoring a kiss is dropped.
    and (if verdict is :last_kiss(_) | :silence { @is_told_to_wait(now) })
    // No wait is longer than the operator chose.
    and if verdict is :kiss(wait) | :last_kiss(wait) {
      0s < wait <= max(policy.window, policy.drop_for)
    }
    and @drops_fairly(verdict, policy, now)
}

// This holds however soon the server forgives the kisses that were ignored in earlier waits.
spec fn History.drops_fairly(self, verdict: Verdict, policy: Policy, now: Int) -> Bool {
  time_left = (@due else now) - now

  // A client gets silence from its last kiss until that wait ends, and at no other time. So nothing
  // that it sends can extend a drop.
  (verdict is :silence) == (@is_dropped and @is_told_to_wait(now)) and match verdict {
    // A drop comes no sooner than the operator chose, and lasts as long.
    :last_kiss(wait) => @ignored + 1 >= policy.drop_after
      and wait.micros() == max(policy.drop_for.micros(), time_left)

    // It comes no later, either. Until then, ignoring a kiss doesn't lengthen the wait.
    :kiss(wait) if @is_told_to_wait(now) =>
      @ignored_in_a_row + 1 < policy.drop_after and wait.micros() == time_left
    :kiss(wait) => wait <= policy.window
    :time | :silence | :refused => true
  }
}

// Whether a full table may turn this client away: none of its answers still count, and any kiss's
// wait ended at least a window ago.
pub spec fn History.has_lapsed(self, policy: Policy, now: Int) -> Bool {
  (every later: Int {
    if later >= now { @answers_in_window(policy, later) == 0 }
  }) and if @due is some(due) { due + policy.window.micros() <= now }
}

pub data Event { client: Addr, verdict: Verdict, at: MonotonicTime }

// One client's part of everything that the server has done.
pub spec fn history_of(events: [Event], client: Addr) -> History {
  last = events.last() else return History {}
  before = history_of(events[..events.size - 1], client)
  if last.client == client { before.after(last.verdict, micros_of(last.at)) } else { before }
}
