// Helpers that run the real main, and ask it the time, on a simulated network and clock.
import net
import tasks
import server/scenarios { HostProcess, becomes_true, checkpoint, write_file }
import ./main
import ./wire { Packet, Timestamp }

// Runs the scenario on a machine that has the program and these files, with nothing started.
pub fn with_program(files: [(Str, [u8])] = [], scenario: fn()) {
  scenarios.run(main.main, autostart: false, files: files, scenario)
}

// Runs the scenario beside a server, which has to shut down cleanly afterward. `limits` is what
// limits.txt starts with.
pub fn with_server(options: Str = "", limits: Str? = none, scenario: fn(HostProcess)) {
  with_program(() => {
    var all_options: Text = options
    if limits is some(contents) {
      write_file("limits.txt", contents)
      all_options.add(" --limits limits.txt")
    }

    server = start_server(all_options)
    scenario(server)
    shut_down(server)
  })
}

pub fn start_server(options: Str, listen: Str = ":8090") -> HostProcess {
  server = scenarios.start_command("serve --listen {listen} {options}")

  // After a round time, a test's own round times tie with the server's checks of its limits file.
  scenarios.wait(1s)
  expect server.stdout().contains("listening on")
  server
}

pub fn shut_down(server: HostProcess) {
  server.signal(:term)
  expect server.wait_for_exit(1s) == 0
}

pub fn change_limits(contents: Str) {
  since = checkpoint()
  write_file("limits.txt", contents)
  expect becomes_true(2s, () => since.was_logged("limits reloaded"))
}

// A client on the server's own machine. Any other name is a machine with an address of its own.
pub const local = "127.0.0.1"

// Sends a datagram from a new port of the client's, and returns the reply, or none if none comes.
pub fn send(client: Str, datagram: [u8], timeout: Duration = 100ms) -> Packet? {
  machine = if client == local { scenarios.main_host() } else { scenarios.host(client) }
  server: Text = if client == local { local } else { scenarios.main_host().address() }
  machine.run_function(() => {
    :ok(socket) = Udp.connect(net.any_host(server), 8090) else panic("no socket")
    _ = Udp.write(socket, datagram)
    var reply = List<u8>()
    :ok(_, _) =
      tasks.limit_waits(timeout, () => Udp.receive(socket, edit reply, 65_535)) else return none

    wire.decode(reply) else panic("the reply is malformed")
  })
}

pub fn ask(client: Str, origin: Timestamp = 7) -> Packet? {
  send(client, wire.encode(:request(origin)))
}

// Like `ask(local)`, for a server that's held up, as it can be for a second or two in `simulate`.
pub fn ask_patiently(origin: Timestamp) -> Packet? {
  send(local, wire.encode(:request(origin)), timeout: 10s)
}

// Asks, and returns the wait in the kiss that has to come back.
pub fn kissed_for(client: Str) -> Duration {
  some(:kiss(echo, nanoseconds)) = ask(client, 99) else panic("no kiss")
  expect echo == 99
  nanoseconds.ceil_div(1000) * 1us
}

// How many times in a row the client is sent the time, before a kiss.
pub fn allowance_of(client: Str) -> Int {
  var count = 0
  loop {
    reply = ask(client) else panic("no reply")
    if reply is :kiss(..) { return count }
    count += 1
  }
}
