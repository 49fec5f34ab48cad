// Tells the operator why a client is getting no replies, and when a release ends its drop.
import addr { Addr }
import rate_limit { Window, WindowLimit }
import ./limits { Line }
import ./pace { Decision }

// Senders can be forged, so without a limit anyone could fill the operator's disk with lines.
const log_limit = WindowLimit { n: 20, per: 1m }

// Each kind of line is counted by itself, so that a flood of one can't hide the others.
pub type EventLog {
  drops: Window = Window.new(),
  full_table: Window = Window.new(),
  refusals: Window = Window.new(),
  releases: Window = Window.new(),
}

pub fn EventLog.new() -> EventLog { EventLog {} }

// `decision` is none if the table had no room for the client.
pub fn EventLog.report(
  edit self,
  client: Addr,
  line: Line?,
  decision: Decision?,
  now: MonotonicTime,
) {
  some(Decision { verdict, ended_drop }) = decision else {
    if may_log(edit @full_table, now) {
      Log.line("no room for {client}: no quiet client was found to evict (see --max-clients)")
    }

    return
  }

  if verdict is :last_kiss(wait) and may_log(edit @drops, now) {
    Log.line("{client} keeps ignoring kisses, and is dropped for {wait}")
  }

  if ended_drop and may_log(edit @releases, now) {
    Log.line("{client} is no longer dropped, since its limit was raised")
  }

  if verdict is :refused and line is some(by) and may_log(edit @refusals, now) {
    Log.line("{client} is refused by line {by.number} of the limits")
  }
}

fn may_log(edit logged: Window, now: MonotonicTime) -> Bool {
  logged.try_take(log_limit, now) is :allowed
}
