// Helpers that run `query` against a scripted server, on a simulated network and clock.
import net
import tasks
import unix
import server/scenarios { CommandResult, HostProcess }
import ./main
import ./wire { Timestamp }

pub const ms = 1_000_000

// Tenths of a second. They go up to 3 s, so that a kiss can come during its own request,
// a pause, a wait or a later request.
pub type Tenths = Int where 0 <= it <= 30

// Starts the command, with `script` as its server. Returns what each of the two gave.
pub fn run_query<R: Owned>(
  options: Str,
  clocks: SteadyClocks? = none,
  script: fn(net.Socket, HostProcess) -> R,
) -> (CommandResult, R) {
  var outcome: (CommandResult, R)? = none
  scenarios.run(() => main_with(clocks), autostart: false, () => {
    socket = net.listen_udp("127.0.0.1", 9000)
    command = scenarios.start_command("query --server 127.0.0.1:9000 {options}")
    returned = script(socket, command)
    exit_code = command.wait_for_exit(1m) else panic("the command didn't end")
    result = CommandResult { exit_code, stdout: command.stdout(), stderr: command.stderr() }
    outcome = (result, returned)
  })

  outcome else panic("the scene didn't finish")
}

fn main_with(clocks: SteadyClocks?) -> u8 {
  steady = clocks else return main.main()
  with Process = steady { main.main() }
}

// This machine's clocks, read to the millisecond. That takes the wobble out of the simulated wall
// clock, so that a test can choose a sample exactly.
pub data SteadyClocks {
  asleep_for: Int = 0,  // in the first pause, which Clock.monotonic doesn't count
}

SteadyClocks is Process {
  fn read_clock(self, which: unix.SystemClock) -> Int {
    has_slept = Process.read_clock(:since_boot) > 100 * ms
    Process.read_clock(which) / ms * ms + if has_slept { @asleep_for } else { 0 }
  }

  forward pid, user, group, identity, groups, is_alive, resource_limit, priority, host_name
  forward program_name, program_path, system, uname, cpu_count, cpus, resource_usage
}

// What the command prints if the best of its samples has this offset and delay.
pub fn report(offset: Int, delay: Int, samples: Int) -> Text {
  "offset_ns {offset}\ndelay_ns {delay}\nmax_error_ns {delay / 2}\nsamples {samples}\n"
}

// A request that has reached the server, and when it did.
pub data Request { client: net.Peer, origin: Timestamp, at: MonotonicTime }

// Returns none if no request comes within a minute.
pub fn next_request(socket: net.Socket) -> Request? {
  var datagram = List<u8>()
  outcome = tasks.limit_waits(1m, () => Udp.receive(socket, edit datagram, 100))
  :ok(_, client) = outcome else return none
  some(:request(origin)) = wire.decode(datagram) else panic("that isn't a request")
  Request { client, origin, at: Clock.monotonic() }
}

pub fn expect_request(socket: net.Socket) -> Request {
  next_request(socket) else panic("no request came")
}

// How far the server's clock is ahead of this machine's, in nanoseconds.
pub const server_offset = 5000 * ms

fn server_time() -> Timestamp { Clock.now().micros() * 1000 + server_offset }

pub fn Request.time(self) -> List<u8> { wire.encode(:time(@origin, server_time(), server_time())) }

pub fn Request.kiss(self, wait: Duration) -> List<u8> {
  wire.encode(:kiss(@origin, wait.micros() * 1000))
}

// Sends the datagram to whoever sent the request.
pub fn Request.send(self, socket: net.Socket, datagram: [u8], after: Duration = 0s) {
  if after > 0s { _ = tasks.sleep(after) }
  _ = Udp.reply(socket, @client, datagram)
}

// Sends the time, as if over a network with these delays. Returns how many nanoseconds each really
// took, which isn't quite what was asked for, since the simulated wall clock wobbles.
pub fn Request.answer(self, socket: net.Socket, there: Duration, back: Duration) -> (Int, Int) {
  took_there = pause(there)
  reply = @time()
  took_back = pause(back)
  @send(socket, reply)
  (took_there, took_back)
}

fn pause(time: Duration) -> Int {
  start = Clock.now()
  _ = tasks.sleep(time)
  (Clock.now() - start).micros() * 1000
}

// How the server treats one request.
pub type Turn =
  | answer(there: Duration, back: Duration)
  | kiss(wait: Duration)
  | kiss_in_nanoseconds(wait: wire.Nanoseconds)
  | kiss_after(delay: Duration, wait: Duration)
  | kiss_twice(gap: Duration, wait: Duration)
  | ignore
  | claim_to_hold(time: Duration)
  | send_strays_first

pub const instant = Turn.answer(0s, 0s)

pub fn Request.play(self, socket: net.Socket, turn: Turn) {
  match turn {
    :answer(there, back) => _ = @answer(socket, there, back)
    :kiss(wait) => @send(socket, @kiss(wait))
    :kiss_in_nanoseconds(wait) => @send(socket, wire.encode(:kiss(@origin, wait)))
    :kiss_after(delay, wait) => @send(socket, @kiss(wait), after: delay)
    :kiss_twice(gap, wait) => for delay in [0s, gap] { @send(socket, @kiss(wait), after: delay) }
    :ignore => {}
    :claim_to_hold(time) =>
      @send(socket, wire.encode(:time(@origin, @origin, @origin + time.micros() * 1000)))
    :send_strays_first => {
      @send(socket, "noise")
      strays: List<wire.Packet> = [
        :time(@origin - 1, 0, 0),
        :kiss(@origin + 1, 1),
        :request(@origin),
      ]
      for stray in strays { @send(socket, wire.encode(stray)) }
      @send(socket, @time())
    }
  }
}

// Gives each request the next turn, one at a time, until no more come. There has to be a turn for
// each.
pub fn play(socket: net.Socket, turns: [Turn]) -> List<Request> {
  var requests = List<Request>()
  loop {
    request = next_request(socket) else return requests
    request.play(socket, turns[requests.size])
    requests.push(request)
  }
}

pub fn query_against(options: Str, turns: [Turn]) -> (CommandResult, List<Request>) {
  run_query(options, (socket, _) => play(socket, turns))
}

// Waits for the command to end, and returns when that was.
pub fn exit_time(command: HostProcess) -> MonotonicTime {
  expect command.wait_for_exit(1m) is not none
  Clock.monotonic()
}
