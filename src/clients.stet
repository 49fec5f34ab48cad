// A bounded table of the clients that have polled lately.
import addr { Addr }
import lru { Lru }
import rate_limit { micros_of }
import ./history { Event, history_of }
import ./limits { Rule }
import ./pace { Decision, Pace, Limit, end_of_time }

// How many clients one newcomer may look through for a quiet one. This bounds the work that a
// datagram can cause, and the next newcomer carries on from there.
const max_eviction_tries = 16

pub type Capacity = Int where it >= 1

pub type Clients {
  pub readonly default_limit: Limit,  // for whatever a client's rule leaves out
  paces: Lru<Addr, Pace>,
  latest_poll: MonotonicTime = MonotonicTime.distant_past(),
  events: ProofOnly<List<Event>> = proof_only([]),
}
  claim lru.is_well_formed(@paces) and lru.is_within_limits(@paces) and @paces.max_weight == 0
  claim every entry in @paces.entries { lru.never_expires(entry) }
  claim every client: Addr { is_tracked(client, @paces, @events, @latest_poll) }
  claim every client: Addr, limit: Limit { history_of(@events, client).is_within_allowance(limit) }

// Whether the table has a true summary of the client's history, or else has no need of one.
spec fn is_tracked(
  client: Addr,
  paces: Lru<Addr, Pace>,
  events: [Event],
  now: MonotonicTime,
) -> Bool {
  match lru.value_of(paces, client) {
    some(pace) => pace.sums_up(history_of(events, client), micros_of(now))
    none => history_of(events, client).has_lapsed(micros_of(now))
  }
}

pub fn Clients.new(default_limit: Limit, capacity: Capacity) -> Clients {
  claim result.default_limit == default_limit
    and result.capacity() == capacity
    and result.verdicts() == []

  Clients { default_limit, paces: Lru.new(max_entries: capacity, max_weight: 0) }
}

pub spec fn Clients.capacity(self) -> Int { @paces.max_entries }

// Every verdict that this table has given, in order.
pub spec fn Clients.verdicts(self) -> [Event] { @events }

// Returns none if the client is new and there's no room for it.
pub fn Clients.poll(edit self, client: Addr, now: MonotonicTime, rule: Rule) -> Decision? {
  claim never panics except [clock_is_broken]
  claim before clock_is_broken { now < old @latest_poll or now > end_of_time }
  spec past = history_of(old @events, client)
  spec present = rule.limit(old @default_limit)
  claim match result {
    some(Decision { verdict, ended_drop }) => past.is_fair(verdict, present, micros_of(now))
      and ended_drop == (past.is_dropped and past.is_released(present, micros_of(now)))
      and @events == old @events + [Event { client, verdict, present, at: now }]
    none => rule is not :refuse
      and past.has_lapsed(micros_of(now))
      and @paces.size() == @paces.max_entries
      and @events == old @events
  }

  // A refused address is sent nothing, unless it's still under the limit of a kiss.
  claim if rule is :refuse and result?.verdict is not some(:refused) {
    past.kiss is some(kiss) and micros_of(now) < kiss.due + kiss.limit.window.micros()
  }

  // A wait or a drop ends early only for a client whose limit is raised.
  claim if past.kiss is some(kiss) and micros_of(now) < kiss.due {
    (present is some(limit)
        and (limit.polls > kiss.limit.polls or limit.drop_after > kiss.limit.drop_after))
      or match result?.verdict {
        some(:kiss(wait) | :last_kiss(wait)) =>
          not past.is_dropped and micros_of(now) + wait.micros() >= kiss.due
        some(:silence) => past.is_dropped
        some(:time | :refused) | none => false
      }
  }

  // A released client always hears back, and is sent the time exactly when it has room.
  claim if past.is_released(present, micros_of(now)) and present is some(limit) {
    if past.answers_in_window(micros_of(now)) < limit.polls {
      result?.verdict is some(:time)
    } else {
      result?.verdict is some(:kiss(_))
    }
  }

  // A refused request takes no place, and changes nothing about any client.
  claim if result?.verdict is some(:refused) { identical(@paces, old @paces) }
  claim @default_limit == old @default_limit and @paces.max_entries == old @paces.max_entries

  if now < @latest_poll or now > end_of_time { clock_is_broken() }
  @latest_poll = now
  given = rule.limit(@default_limit)  // the same as `present`, which is only for proofs

  // This comes first, so that a refused request neither takes a place nor helps to keep one.
  if given is none and not @is_under_a_kiss(client, now) {
    @events = proof_only(@events + [Event { client, verdict: :refused, present, at: now }])
    return Decision { verdict: :refused }
  }

  if @paces.peek_index(client) is none {
    if not @make_room() { return none }
    @add(client)
  }

  index = @paces.find_index(client) else panic("the client has an entry")
  spec before = @paces
  decision = @paces.value(index).poll(given, now)
  spec verdict = decision.verdict
  @events = proof_only(@events + [Event { client, verdict, present, at: now }])
  prove every other: Addr { is_tracked(other, @paces, @events, now) } by {
    lru.value_of_after_update(@paces, before, index, other)
  }

  proof lru.value_of_after_update(@paces, before, index, client)
  prove every any_limit: Limit { history_of(@events, client).is_within_allowance(any_limit) } by {
    history.fairness_keeps_allowance(past, verdict, present, micros_of(now), any_limit)
  }

  decision
}

// This only peeks, which doesn't count as hearing from the client.
fn Clients.is_under_a_kiss(self, client: Addr, now: MonotonicTime) -> Bool {
  require now <= end_of_time

  index = @paces.peek_index(client) else return false
  @paces.value(index).held_limit(now) is not none
}

fn clock_is_broken() -> never { panic("the monotonic clock went back, or ran out") }

fn Clients.add(edit self, client: Addr) {
  proved require lru.has_room_for(@paces, client, 0)
  claim identical(self, Clients { ..old self, paces: @paces })
  claim @paces.max_entries == old @paces.max_entries and lru.value_of(@paces, client) is not none

  spec before = @paces
  pace = Pace.new()
  spec added = pace
  _ = @paces.put(client, pace, weight: 0)
  prove every other: Addr { is_tracked(other, @paces, @events, @latest_poll) } by {
    lru.value_of_after_add(@paces, before, client, added, none, other)
  }
}

// Left to itself, the Lru would evict a client whose polls still count, and so give it a fresh
// allowance. The least recently heard needn't be quiet either, since it may be sitting out a kiss.
fn Clients.make_room(edit self) -> Bool {
  require @latest_poll <= end_of_time
  claim identical(self, Clients { ..old self, paces: @paces })
  claim @paces.max_entries == old @paces.max_entries
  claim result == (@paces.size() < @paces.max_entries)
  claim every client: Addr {
    if lru.value_of(old @paces, client) is none { lru.value_of(@paces, client) is none }
  }

  if @paces.size() < @paces.max_entries { return true }
  for _ in 0..max_eviction_tries {
    if @evict_oldest_if_quiet() { return true }
  }

  false
}

// If that client isn't quiet, it goes to the back of the line.
fn Clients.evict_oldest_if_quiet(edit self) -> Bool {
  require @latest_poll <= end_of_time
  proved require @paces.size() == @paces.max_entries
  claim identical(self, Clients { ..old self, paces: @paces })
  claim @paces.max_entries == old @paces.max_entries
  claim result == (@paces.size() < @paces.max_entries)
  claim every client: Addr {
    if lru.value_of(old @paces, client) is none { lru.value_of(@paces, client) is none }
  }

  spec full = @paces
  (client, pace) = @paces.pop_oldest() else panic("a full table isn't empty")

  if pace.is_quiet(@latest_poll) { return true }

  _ = @paces.put(client, pace, weight: 0)
  prove every other: Addr {
    identical(lru.value_of(@paces, other), lru.value_of(full, other))
  }

  false
}
