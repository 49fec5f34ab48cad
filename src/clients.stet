// A bounded table of the clients that have polled lately.
import addr { Addr }
import lru { Lru }
import ./pace { Pace, Policy, Verdict }

// How many clients one newcomer may look through for a quiet one. This bounds the work that a
// datagram can cause, and the next newcomer carries on from there.
const max_eviction_tries = 16

pub type Capacity = Int where it >= 1

pub type Clients { pub readonly policy: Policy, paces: Lru<Addr, Pace> }

pub fn Clients.new(policy: Policy, capacity: Capacity) -> Clients {
  Clients { policy, paces: Lru.new(max_entries: capacity, max_weight: 0) }
}

// Returns none if the client is new and there's no room for it.
pub fn Clients.poll(edit self, client: Addr, now: MonotonicTime) -> Verdict? {
  if @paces.peek_index(client) is none {
    if not @make_room(now) { return none }
    _ = @paces.put(client, Pace.new(), weight: 0)
  }

  index = @paces.find_index(client) else panic("the client has an entry")
  @paces.value(index).poll(@policy, now)
}

// Left to itself, the Lru would evict a client whose polls still count, and so give it a fresh
// allowance. The least recently heard needn't be quiet either, since it may be sitting out a kiss.
fn Clients.make_room(edit self, now: MonotonicTime) -> Bool {
  if @paces.size() < @paces.max_entries { return true }
  for _ in 0..max_eviction_tries {
    (client, pace) = @paces.pop_oldest() else panic("a full table isn't empty")
    if pace.is_quiet(@policy, now) { return true }
    _ = @paces.put(client, pace, weight: 0)
  }

  false
}
