// A time server, and a command that asks one how far off this machine's clock is.
import cli
import ./query
import ./server

// Keeps an office's clocks together over UDP.
type Command =
  | serve(server.Options)  // tell clients the time
  | query(query.Options)   // ask a server how far off this machine's clock is

Command is cli.Cli

// The exit code is 2 for a bad option, and 1 for any other failure.
pub fn main() {
  match cli.read<Command>("timesync") {
    :serve(options) => server.run(options)
    :query(options) => query.run(options)
  }
}
