// Tells the operator why a client is getting no replies, and when a release ends its drop.
import addr { Addr }
import rate_limit { Window, WindowLimit }
import ./limits { Line }
import ./pace { Verdict }

// Senders can be forged, so without a limit anyone could fill the operator's disk with lines.
const log_limit = WindowLimit { n: 20, per: 1m }

// Each kind of line is counted by itself, so that a flood of one can't hide the others.
pub type EventLog {
  drops: Window = Window.new(),
  full_table: Window = Window.new(),
  refusals: Window = Window.new(),
  releases: Window = Window.new(),
}

pub fn EventLog.new() -> EventLog { EventLog {} }

pub fn EventLog.report(
  edit self,
  client: Addr,
  verdict: Verdict?,
  now: MonotonicTime,
  line: Line?,
  was_dropped: Bool,
) {
  if verdict is some(:last_kiss(wait)) and @drops.try_take(log_limit, now) is :allowed {
    Log.line("{client} keeps ignoring kisses, and is dropped for {wait}")
  }

  if was_dropped
      and verdict is not some(:silence)
      and @releases.try_take(log_limit, now) is :allowed {
    Log.line("{client} is no longer dropped, since its limit was raised")
  }

  if verdict is none and @full_table.try_take(log_limit, now) is :allowed {
    Log.line("no room for {client}: no quiet client was found to evict (see --max-clients)")
  }

  if verdict is some(:refused)
      and line is some(by)
      and @refusals.try_take(log_limit, now) is :allowed {
    Log.line("{client} is refused by line {by.number} of the limits")
  }
}
