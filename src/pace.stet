// Decides how to answer one client, by how often it has been asking.
import rate_limit { micros_of }
import ./answers { Answers }
import ./history { History, Promise }

pub type Polls = Int where 1 <= it <= 4096
pub type Period = Duration where 0s < it <= 8784h, "has to be over 0s, and at most 366 days"

// About 9,000 years on the monotonic clock, which leaves room to add any wait exactly.
pub const end_of_time = MonotonicTime.distant_future() - (1 << 58) * 1us

pub type Patience = Int where it >= 1

// One client's limit. It's sent the time at most `polls` times in any period of length `window`. If
// it ignores `drop_after` kisses, it's dropped for `drop_for`.
pub data Limit { polls: Polls, window: Period, drop_after: Patience, drop_for: Period }

// A drop begins with a kiss that names its length. Without that, the client's latest kiss would
// promise an answer too soon.
pub type Verdict = time | kiss(wait: Duration) | last_kiss(wait: Duration) | silence | refused

pub data Decision {
  verdict: Verdict,
  ended_drop: Bool = false,  // whether this poll released the client from a drop
}

pub type Pace {
  answers: Answers = Answers.new(),
  latest_kiss: SentKiss? = none,
  ignored_kisses: Int = 0,
}

data SentKiss {
  limit: Limit,              // the one that it was sent under
  wait_ends: MonotonicTime,  // a poll before then ignores it
  is_last: Bool = false,     // whether it began a drop
  is_settled: Bool = false,  // whether the client has been sent the time since, or released
}

// A refusal, where `present` is none, is never a raise.
fn SentKiss.is_released_by(self, present: Limit?) -> Bool {
  present is some(given) and (given.polls > @limit.polls or given.drop_after > @limit.drop_after)
}

fn SentKiss.has_lapsed(self, now: MonotonicTime) -> Bool { now >= @wait_ends + @limit.window }

// Whether this is a true summary, at `now`, of a client with that history.
pub spec fn Pace.sums_up(self, history: History, now: Int) -> Bool {
  (every later: Int {
    if later >= now { @answers.count_at(later) == history.answers_in_window(later) }
  })
    and (every later: Int {
      if later >= now + history.longest_window { history.answers_in_window(later) == 0 }
    })
    and 0 <= @ignored_kisses <= history.ignored
    and (if history.is_told_to_wait(now) { @ignored_kisses >= history.ignored_in_a_row })
    and match history.kiss {
      none => if @latest_kiss is some(kiss) { kiss.is_settled and micros_of(kiss.wait_ends) <= now }
      some(promise) => @remembers(promise, history.is_dropped, now)
        and promise.due <= now + max(history.longest_window, promise.limit.drop_for.micros())
        and every later: Int {
          if later >= max(now, promise.due) {
            history.answers_in_window(later) < promise.limit.polls
          }
        }
    }
}

spec fn Pace.remembers(self, promise: Promise, is_last: Bool, now: Int) -> Bool {
  kiss = @latest_kiss else return promise.due + promise.limit.window.micros() <= now
  kiss.limit == promise.limit
    and micros_of(kiss.wait_ends) == promise.due
    and kiss.is_last == is_last
    and not kiss.is_settled
}

pub fn Pace.new() -> Pace {
  claim every history: History, now: MonotonicTime {
    if history.has_lapsed(micros_of(now)) { result.sums_up(history, micros_of(now)) }
  }

  Pace {}
}

// The limit of a kiss that the client is still under, whatever has changed since.
pub fn Pace.held_limit(self, now: MonotonicTime) -> Limit? {
  require now <= end_of_time
  claim every history: History {
    if @sums_up(history, micros_of(now)) { result == history.limit_at(none, micros_of(now)) }
  }

  kiss = try @latest_kiss
  if kiss.is_settled or kiss.has_lapsed(now) { none } else { kiss.limit }
}

// `present` is the limit that the file and the options now give the client, or none if they refuse
// it. The client goes by that, unless it's still under the limit of a kiss.
pub fn Pace.poll(edit self, present: Limit?, now: MonotonicTime) -> Decision {
  require now <= end_of_time
  spec at = micros_of(now)
  claim every history: History {
    if (old self).sums_up(history, at) {
      history.is_fair(result.verdict, present, at)
        and @sums_up(history.after(result.verdict, present, at), at)
        and result.ended_drop == (history.is_dropped and history.is_released(present, at))
    }
  }

  if @latest_kiss is some(kiss) and now < kiss.wait_ends {
    if not kiss.is_released_by(present) { return Decision { verdict: @ignore(kiss, now) } }
    @release(kiss, now)
    return Decision { verdict: @decide(present, now), ended_drop: kiss.is_last }
  }

  Decision { verdict: @decide(present, now) }
}

// Answers a poll from a client that has no wait to sit out.
fn Pace.decide(edit self, present: Limit?, now: MonotonicTime) -> Verdict {
  require now <= end_of_time

  limit = @held_limit(now) else present else return :refused
  if @is_forgiven(now) { @ignored_kisses = 0 }
  room_at = @answers.fewer_from(limit.polls)
  if now < room_at {
    prove @answers.count_at(micros_of(room_at) - 1) >= limit.polls
    @latest_kiss = SentKiss { limit, wait_ends: room_at }
    return :kiss(room_at - now)
  }

  @answers.add(now, now + limit.window)
  if edit @latest_kiss is some(kiss) { kiss.is_settled = true }
  :time
}

// Answers a poll that comes during the kiss's wait.
fn Pace.ignore(edit self, kiss: SentKiss, now: MonotonicTime) -> Verdict {
  if kiss.is_last { return :silence }
  if @ignored_kisses < kiss.limit.drop_after - 1 {
    @ignored_kisses += 1
    return :kiss(kiss.wait_ends - now)
  }

  // The window may open later than a short drop would end.
  wait_ends = max(kiss.wait_ends, now + kiss.limit.drop_for)
  @latest_kiss = SentKiss { limit: kiss.limit, wait_ends, is_last: true }
  @ignored_kisses = 0
  :last_kiss(wait_ends - now)
}

// Ends the kiss's wait early. The client's answers still count, so it may yet have to wait for
// room.
fn Pace.release(edit self, kiss: SentKiss, now: MonotonicTime) {
  @latest_kiss = SentKiss { ..kiss, wait_ends: now, is_settled: true }
  @ignored_kisses = 0
}

// Being sent the time isn't enough, since a client that ignores every kiss gets that once a window.
fn Pace.is_forgiven(self, now: MonotonicTime) -> Bool {
  kiss = @latest_kiss else return true
  kiss.has_lapsed(now)
}

// Whether the client would be treated just like a new one, and so can be forgotten. One that was
// kissed thus keeps its place for a window after its wait, and won't find the table full.
pub fn Pace.is_quiet(self, now: MonotonicTime) -> Bool {
  require now <= end_of_time
  claim every history: History {
    if result and @sums_up(history, micros_of(now)) { history.has_lapsed(micros_of(now)) }
  }

  now >= @answers.fewer_from(1) and @is_forgiven(now)
}
