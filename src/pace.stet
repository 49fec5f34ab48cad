// Decides how to answer one client, by how often it has been asking.
import rate_limit { Window, WindowLimit }

// These are the most that a Window can count exactly.
pub type Polls = Int where 1 <= it <= 4096
pub type Period = Duration where 0s < it <= 8784h, "has to be over 0s, and at most 366 days"

// A client is sent the time at most `polls` times in any period of length `window`.
pub data Policy { polls: Polls, window: Period }

fn Policy.limit(self) -> WindowLimit { WindowLimit { n: @polls, per: @window, exact: @polls } }

pub type Verdict = time | kiss(wait: Duration)

pub type Pace {
  answers: Window = Window.new(),

  // When the wait that the latest kiss named is over.
  wait_ends: MonotonicTime = MonotonicTime.distant_past(),
}

pub fn Pace.new() -> Pace { Pace {} }

pub fn Pace.poll(edit self, policy: Policy, now: MonotonicTime) -> Verdict {
  match @answers.try_take(policy.limit(), now) {
    :allowed => :time
    :wait(wait) => {
      @wait_ends = now + wait
      :kiss(wait)
    }
  }
}

// Whether the client can be forgotten. One that was kissed keeps its place for a window after its
// wait, or it might come back when it was told to and find the table full.
pub fn Pace.is_quiet(self, policy: Policy, now: MonotonicTime) -> Bool {
  @answers.is_idle(policy.limit(), now) and now >= @wait_ends + policy.window
}
