// A time server, and a command that asks one how far off this machine's clock is.
import cli
import ./server

// Keeps an office's clocks together over UDP.
type Command =
  | serve(server.Options)  // tell clients the time

Command is cli.Cli

// The exit code is 2 for a bad option, and 1 for any other failure.
fn main() {
  match cli.read<Command>("timesync") {
    :serve(options) => server.run(options)
  }
}
