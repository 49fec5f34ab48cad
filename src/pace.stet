// Decides how to answer one client, by how often it has been asking.
import rate_limit { Window, WindowLimit }

// These are the most that a Window can count exactly.
pub type Polls = Int where 1 <= it <= 4096
pub type Period = Duration where 0s < it <= 8784h, "has to be over 0s, and at most 366 days"

pub type Patience = Int where it >= 1

// A client is sent the time at most `polls` times in any period of length `window`. One that
// ignores `drop_after` kisses is dropped for `drop_for`.
pub data Policy { polls: Polls, window: Period, drop_after: Patience, drop_for: Period }

fn Policy.limit(self) -> WindowLimit { WindowLimit { n: @polls, per: @window, exact: @polls } }

// A drop begins with a kiss that names its length. Without that, the client's latest kiss would
// promise an answer too soon.
pub type Verdict = time | kiss(wait: Duration) | last_kiss(wait: Duration) | silence

pub type Pace {
  answers: Window = Window.new(),

  // When the wait that the latest kiss named is over. A poll before then ignores that kiss.
  wait_ends: MonotonicTime = MonotonicTime.distant_past(),
  ignored_kisses: Int = 0,
}

pub fn Pace.new() -> Pace { Pace {} }

pub fn Pace.poll(edit self, policy: Policy, now: MonotonicTime) -> Verdict {
  if now < @wait_ends { return @poll_too_soon(policy, now) }
  if @has_been_dropped(policy) or @is_forgiven(policy, now) { @ignored_kisses = 0 }
  match @answers.try_take(policy.limit(), now) {
    :allowed => :time
    :wait(wait) => {
      @wait_ends = now + wait
      :kiss(wait)
    }
  }
}

fn Pace.poll_too_soon(edit self, policy: Policy, now: MonotonicTime) -> Verdict {
  if @has_been_dropped(policy) { return :silence }
  @ignored_kisses += 1
  if not @has_been_dropped(policy) { return :kiss(@wait_ends - now) }

  // The window may open later than a short drop would end.
  @wait_ends = max(@wait_ends, now + policy.drop_for)
  :last_kiss(@wait_ends - now)
}

fn Pace.has_been_dropped(self, policy: Policy) -> Bool { @ignored_kisses >= policy.drop_after }

// Being sent the time isn't enough, since a client that ignores every kiss gets that once a window.
fn Pace.is_forgiven(self, policy: Policy, now: MonotonicTime) -> Bool {
  now >= @wait_ends + policy.window
}

// Whether the client would be treated just like a new one, and so can be forgotten. One that was
// kissed thus keeps its place for a window after its wait, and won't find the table full.
pub fn Pace.is_quiet(self, policy: Policy, now: MonotonicTime) -> Bool {
  @answers.is_idle(policy.limit(), now) and @is_forgiven(policy, now)
}
