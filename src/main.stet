// A time server, and a command that asks one how far off this machine's clock is.
must only panic explicitly

import cli
import ./clients { Clients }
import ./explain
import ./limits { InForce }
import ./query
import ./server

// Keeps an office's clocks together over UDP.
type Command =
  | serve(server.Options)     // tell clients the time
  | query(query.Options)      // ask a server how far off this machine's clock is
  | explain(explain.Options)  // say which line of a limits file an address goes by

Command is cli.Cli

// The table's claims are about the verdicts that it remembers giving. So the server has to keep one
// table for its whole run, or a client could get a fresh allowance.
claim before Clients.poll(table, _, _, _) {
  if Clients.poll called {
    last Clients.poll(previous, _, _, _) returned _ and table.verdicts() == previous.verdicts()
  } else {
    table.verdicts() == []
  }
}

// That table has the size and the default limit that the operator asked for.
claim before Clients.poll(table, _, _, _) {
  last cli.read<Command> returned :serve(options)
    and table.capacity() == options.max_clients
    and table.default_limit.polls == options.polls
    and table.default_limit.window == options.window
    and table.default_limit.drop_after == options.drop_after
    and table.default_limit.drop_for == options.drop_for
}

// Without `--limits`, no client ever has a line.
claim before InForce.replace(_) {
  last cli.read<Command> returned :serve(options) and options.limits is not none
}

// The exit code is 2 for a bad option or limits file, and 1 for any other failure.
pub fn main() {
  match cli.read<Command>("timesync", reject_repeats: true) {
    :serve(options) => server.run(options)
    :query(options) => query.run(options)
    :explain(options) => explain.run(options)
  }
}
