// The rules for answering a client, in terms of everything that it has ever been sent. This is only
// for proofs, so the server doesn't keep it. Times are microseconds on the monotonic clock.
import addr { Addr }
import rate_limit { micros_of }
import ./pace { Limit, Verdict }

pub spec data Answer { at: Int, limit: Limit }

// When a kiss said to come back, and the limit that it was sent under.
pub spec data Promise { due: Int, limit: Limit }

pub spec data History {
  answers: List<Answer> = [],  // each time that the client was sent the time
  longest_window: Int = 0,     // of those that the answers were sent under
  kiss: Promise? = none,       // its latest kiss, unless it has been answered or released
  is_dropped: Bool = false,    // whether that was a last kiss
  ignored: Int = 0,            // how many kisses it has ignored since its last drop or release
  ignored_in_a_row: Int = 0,   // how many of those were during the latest wait
} where ignored >= 0 and 0 <= longest_window <= 8784h.micros()

// The limit that the client is under. `present` is the one that the file and the options now
// give it, and either is none for a refusal.
pub spec fn History.limit_at(self, present: Limit?, now: Int) -> Limit? {
  if @kiss is some(kiss) and now < kiss.due + kiss.limit.window.micros() {
    kiss.limit
  } else {
    present
  }
}

// Whether a poll would release the client. A refusal is never a raise.
pub spec fn History.is_released(self, present: Limit?, now: Int) -> Bool {
  @kiss is some(kiss)
    and now < kiss.due
    and present is some(limit)
    and (limit.polls > kiss.limit.polls or limit.drop_after > kiss.limit.drop_after)
}

// What a poll is judged by. A release wipes out everything but the client's answers.
spec fn History.at_poll(self, present: Limit?, now: Int) -> History {
  if @is_released(present, now) { @answers_only() } else { self }
}

spec fn History.answers_only(self) -> History {
  History { answers: @answers, longest_window: @longest_window }
}

pub spec fn History.after(self, verdict: Verdict, present: Limit?, now: Int) -> History {
  @at_poll(present, now).with_verdict(verdict, present, now)
}

spec fn History.with_verdict(self, verdict: Verdict, present: Limit?, now: Int) -> History {
  limit = @limit_at(present, now) else return self
  kept = @answers_only()
  match verdict {
    :time => History {
      answers: @answers + [Answer { at: now, limit }],
      longest_window: max(@longest_window, limit.window.micros()),
      ignored: @ignored,
    }
    :kiss(wait) if @is_told_to_wait(now) => History {
      ..kept,
      kiss: Promise { due: now + wait.micros(), limit },
      ignored: @ignored + 1,
      ignored_in_a_row: @ignored_in_a_row + 1,
    }
    :kiss(wait) => History {
      ..kept,
      kiss: Promise { due: now + wait.micros(), limit },
      ignored: @ignored,
    }
    :last_kiss(wait) => History {
      ..kept,
      kiss: Promise { due: now + wait.micros(), limit },
      is_dropped: true,
    }
    :silence | :refused => self
  }
}

// Each answer counts for the window that it was sent under.
pub spec fn History.answers_in_window(self, now: Int) -> Int {
  @answers.count(answer => now < answer.at + answer.limit.window.micros())
}

// The harm that the window is there to prevent: no period of its length, wherever that starts,
// holds more answers than the operator allowed. However the limits change, that's true of all the
// answers that were sent under this limit or a stricter one, taken together.
pub spec fn History.is_within_allowance(self, limit: Limit) -> Bool {
  every start: Int { @answers_in_period(limit, start) <= limit.polls }
}

spec fn History.answers_in_period(self, limit: Limit, start: Int) -> Int {
  @answers.count(answer => {
    start <= answer.at < start + limit.window.micros()
      and answer.limit.polls <= limit.polls
      and answer.limit.window >= limit.window
  })
}

pub proof fn fairness_keeps_allowance(
  past: History,
  verdict: Verdict,
  present: Limit?,
  now: Int,
  limit: Limit,
) {
  require past.is_within_allowance(limit) and past.is_fair(verdict, present, now)
  claim past.after(verdict, present, now).is_within_allowance(limit)

  // The earlier answers of any period that holds `now` still count.
  prove every start: Int {
    if start <= now < start + limit.window.micros() {
      past.answers_in_period(limit, start) <= past.answers_in_window(now)
    }
  }
}

pub spec fn History.is_told_to_wait(self, now: Int) -> Bool {
  @kiss is some(kiss) and now < kiss.due
}

pub spec fn History.is_fair(self, verdict: Verdict, present: Limit?, now: Int) -> Bool {
  past = @at_poll(present, now)
  @keeps_promise(verdict, present, now) and match past.limit_at(present, now) {
    some(limit) => verdict is not :refused and past.is_fair_under(verdict, limit, now)
    none => verdict is :refused
  }
}

// A client that has waited as long as its latest kiss said is sent the time. That's so for a whole
// window whatever the limits now say, and after that unless they give it fewer polls.
spec fn History.keeps_promise(self, verdict: Verdict, present: Limit?, now: Int) -> Bool {
  if @kiss is some(kiss) and kiss.due <= now {
    if now < kiss.due + kiss.limit.window.micros()
        or present is some(limit) and limit.polls >= kiss.limit.polls {
      verdict is :time
    }
  }
}

spec fn History.is_fair_under(self, verdict: Verdict, limit: Limit, now: Int) -> Bool {
  has_allowance = @answers_in_window(now) < limit.polls

  // The time is sent exactly when the window has room, and no kiss is being ignored.
  (verdict is :time) == (has_allowance and not @is_told_to_wait(now))
    // Only a client that's ignoring a kiss is dropped.
    and (if verdict is :last_kiss(_) | :silence { @is_told_to_wait(now) })
    // No wait is longer than the operator chose.
    and if verdict is :kiss(wait) | :last_kiss(wait) {
      0 < wait.micros() <= max(@longest_window, limit.drop_for.micros())
    }
    and @drops_fairly(verdict, limit, now)
}

// This holds however soon the server forgives the kisses that were ignored in earlier waits.
spec fn History.drops_fairly(self, verdict: Verdict, limit: Limit, now: Int) -> Bool {
  time_left = (@kiss?.due else now) - now

  // A client gets silence from its last kiss until that wait ends, and at no other time. So nothing
  // that it sends can extend a drop.
  (verdict is :silence) == (@is_dropped and @is_told_to_wait(now)) and match verdict {
    // A drop comes no sooner than the operator chose, and lasts as long.
    :last_kiss(wait) =>
      @ignored + 1 >= limit.drop_after and wait.micros() == max(limit.drop_for.micros(), time_left)

    // It comes no later, either. Until then, ignoring a kiss doesn't lengthen the wait.
    :kiss(wait) if @is_told_to_wait(now) =>
      @ignored_in_a_row + 1 < limit.drop_after and wait.micros() == time_left

    // A new wait ends as soon as there's room.
    :kiss(wait) => wait.micros() <= @longest_window
      and @answers_in_window(now + wait.micros() - 1) >= limit.polls
    :time | :silence | :refused => true
  }
}

// Whether a full table may turn this client away: none of its answers still count, and any kiss's
// wait ended at least a window ago.
pub spec fn History.has_lapsed(self, now: Int) -> Bool {
  (every later: Int {
    if later >= now { @answers_in_window(later) == 0 }
  }) and if @kiss is some(kiss) { kiss.due + kiss.limit.window.micros() <= now }
}

// `present` is the client's present limit then, or none if it was refused.
pub data Event { client: Addr, verdict: Verdict, present: Limit?, at: MonotonicTime }

// One client's part of everything that the server has done.
pub spec fn history_of(events: [Event], client: Addr) -> History {
  last = events.last() else return History {}
  before = history_of(events[..events.size - 1], client)
  if last.client == client {
    before.after(last.verdict, last.present, micros_of(last.at))
  } else {
    before
  }
}

// While a client's limit doesn't change, as without `--limits`, it's never under any other, and
// is never released.
pub proof fn one_limit_covers_all(events: [Event], client: Addr, limit: Limit) {
  require every event in events {
    if event.client == client { event.present == limit }
  }

  spec history = history_of(events, client)
  claim every answer in history.answers { answer.limit == limit }
  claim if history.kiss is some(kiss) { kiss.limit == limit }
  claim history.longest_window <= limit.window.micros()
  claim every now: Int { not history.is_released(limit, now) }

  if events.size > 0 {
    one_limit_covers_all(events[..events.size - 1], client, limit)
  }
}
