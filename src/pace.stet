// Decides how to answer one client, by how often it has been asking.
import rate_limit { micros_of }
import ./answers { Answers }
import ./history { History }

pub type Polls = Int where 1 <= it <= 4096
pub type Period = Duration where 0s < it <= 8784h, "has to be over 0s, and at most 366 days"

// About 9,000 years on the monotonic clock, which leaves room to add any wait exactly.
pub const end_of_time = MonotonicTime.distant_future() - (1 << 58) * 1us

pub type Patience = Int where it >= 1

// A client is sent the time at most `polls` times in any period of length `window`. One that
// ignores `drop_after` kisses is dropped for `drop_for`.
pub data Policy { polls: Polls, window: Period, drop_after: Patience, drop_for: Period }

// A drop begins with a kiss that names its length. Without that, the client's latest kiss would
// promise an answer too soon.
pub type Verdict = time | kiss(wait: Duration) | last_kiss(wait: Duration) | silence

pub type Pace {
  answers: Answers = Answers.new(),

  // When the wait that the latest kiss named is over. A poll before then ignores that kiss.
  wait_ends: MonotonicTime = MonotonicTime.distant_past(),
  ignored_kisses: Int = 0,
}

// Whether this is a true summary, at `now`, of a client with that history.
pub spec fn Pace.sums_up(self, history: History, policy: Policy, now: Int) -> Bool {
  ends = micros_of(@wait_ends)
  ends <= now + max(policy.window, policy.drop_for).micros()
    and (every later: Int {
      if later >= now {
        @answers.count_at(later) == history.answers_in_window(policy, later)
      }
    })
    and (@has_been_dropped(policy) or @ignored_kisses <= history.ignored)
    and @ignored_kisses >= 0
    and (if history.is_told_to_wait(now) {
      @has_been_dropped(policy) == history.is_dropped
        and @ignored_kisses >= history.ignored_in_a_row
    })
    and match history.due {
      none => ends <= now
      some(due) => (ends == due or ends <= now and due + policy.window.micros() <= now)
        and every later: Int {
          if later >= max(now, due) { history.answers_in_window(policy, later) < policy.polls }
        }
    }
}

pub fn Pace.new() -> Pace {
  claim every history: History, policy: Policy, now: MonotonicTime {
    if history.has_lapsed(policy, micros_of(now)) {
      result.sums_up(history, policy, micros_of(now))
    }
  }

  Pace {}
}

pub fn Pace.poll(edit self, policy: Policy, now: MonotonicTime) -> Verdict {
  require now <= end_of_time
  spec at = micros_of(now)
  claim every history: History {
    if (old self).sums_up(history, policy, at) {
      history.is_fair(result, policy, at) and @sums_up(history.after(result, at), policy, at)
    }
  }

  if now < @wait_ends { return @poll_too_soon(policy, now) }
  if @has_been_dropped(policy) or @is_forgiven(policy, now) { @ignored_kisses = 0 }
  room_at = @answers.fewer_from(policy.polls)
  if now < room_at {
    @wait_ends = room_at
    return :kiss(room_at - now)
  }

  @answers.add(now, now + policy.window)
  :time
}

fn Pace.poll_too_soon(edit self, policy: Policy, now: MonotonicTime) -> Verdict {
  if @has_been_dropped(policy) { return :silence }
  @ignored_kisses += 1
  if not @has_been_dropped(policy) { return :kiss(@wait_ends - now) }

  // The window may open later than a short drop would end.
  @wait_ends = max(@wait_ends, now + policy.drop_for)
  :last_kiss(@wait_ends - now)
}

fn Pace.has_been_dropped(self, policy: Policy) -> Bool { @ignored_kisses >= policy.drop_after }

// Being sent the time isn't enough, since a client that ignores every kiss gets that once a window.
fn Pace.is_forgiven(self, policy: Policy, now: MonotonicTime) -> Bool {
  now >= @wait_ends + policy.window
}

// Whether the client would be treated just like a new one, and so can be forgotten. One that was
// kissed thus keeps its place for a window after its wait, and won't find the table full.
pub fn Pace.is_quiet(self, policy: Policy, now: MonotonicTime) -> Bool {
  require now <= end_of_time
  claim every history: History {
    if result and @sums_up(history, policy, micros_of(now)) {
      history.has_lapsed(policy, micros_of(now))
    }
  }

  now >= @answers.fewer_from(1) and @is_forgiven(policy, now)
}
