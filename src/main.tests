// These tests run the real main on a simulated network and clock.
import net
import tasks
import server/scenarios {
  becomes_true, checkpoint, move_clock, remove_file, send_sigterm, udp_connect_to, wait,
  write_bytes, write_file,
}
import ./limits { office }
import ./wire { Packet, Timestamp }

with scenarios

fn with_server(options: Str = "", scenario: fn()) {
  arguments = "serve --listen :8090 {options}"
  scenarios.run(main, settings: arguments.words().list(), scenario)
}

// Sends a datagram from the named socket, and returns the reply, which is empty if there's none.
fn send(socket: Str, datagram: [u8]) -> List<u8> {
  udp_connect_to(socket, 8090)
  write_bytes(socket, datagram, 100ms).bytes()
}

fn ask(socket: Str, origin: Timestamp = 7) -> Packet? {
  reply = send(socket, wire.encode(:request(origin)))
  if reply.is_empty() { return none }
  wire.decode(reply) else panic("the reply is malformed")
}

test "a reply has the request's timestamp and the server's times" {
  with_server(() => {
    move_clock(each(0s, -1h))
    origin = each(0, 1_800_000_000_123_456_789, Int.max_value())
    before = Clock.now().micros() * 1000
    some(:time(echo, received, transmitted)) = ask("a", origin) else panic("no time")
    expect echo == origin
    expect before <= received <= transmitted <= Clock.now().micros() * 1000
  })
}

test "a datagram that isn't a request gets no reply, and uses no allowance" {
  with_server("--polls 1", () => {
    request = wire.encode(:request(7))
    expect send("a", request[..27]).is_empty()
    expect send("a", request + [0]).is_empty()
    expect send("a", "GET / HTTP/1.1\r\nHost: ab\r\n\r\n").is_empty()
    expect send("a", wire.encode(:time(1, 2, 3))).is_empty()
    expect send("a", wire.encode(:kiss(1, 2))).is_empty()
    expect ask("a") is some(:time(..))
  })
}

// Asks, and returns the wait in the kiss that has to come back.
fn kissed_for(socket: Str) -> Duration {
  some(:kiss(echo, nanoseconds)) = ask(socket, 99) else panic("no kiss")
  expect echo == 99
  nanoseconds.ceil_div(1000) * 1us
}

test "a client that asks too often is kissed, whatever its port, and answered after the wait" {
  with_server("--polls 2 --window 30s", () => {
    for _ in 0..2 { expect ask("a") is some(:time(..)) }
    interval = kissed_for("b")
    expect 29s < interval <= 30s
    wait(interval)
    expect ask("a") is some(:time(..))
  })
}

test "a client that keeps ignoring kisses hears nothing for as long as its last kiss said" {
  with_server("--polls 1 --window 10s --drop-after 2 --drop-for 1m", () => {
    since = checkpoint()
    expect ask("a") is some(:time(..))
    for _ in 0..2 { expect kissed_for("a") <= 10s }
    expect kissed_for("a") == 1m
    for _ in 0..5 {
      wait(11s)
      expect ask("a") is none
    }

    wait(5s)
    expect ask("a") is some(:time(..))
    expect since.log_lines() == [`"127.0.0.1" keeps ignoring kisses, and is dropped for 60s`]
  })
}

test "by default a client has 8 polls in 64 s, and is dropped for 5 minutes after 4 ignored kisses" {
  with_server(() => {
    first_asked = Clock.monotonic()
    for _ in 0..8 { expect ask("a") is some(:time(..)) }
    for _ in 0..4 {
      time_left = first_asked + 64s - Clock.monotonic()
      expect kissed_for("a") == time_left
    }

    expect kissed_for("a") == 5m
    expect ask("a") is none
  })
}

// Like `ask`, from the named machine, which has an address of its own.
fn ask_from(machine: Str) -> Packet? {
  server = net.any_host(scenarios.main_host().address())
  scenarios.host(machine).run_function(() => {
    :ok(socket) = Udp.connect(server, 8090) else panic("no socket")
    _ = Udp.write(socket, wire.encode(:request(7)))
    var reply = List<u8>()
    _ = tasks.limit_waits(100ms, () => Udp.receive(socket, edit reply, 100))
    if reply.is_empty() { return none }
    wire.decode(reply) else panic("the reply is malformed")
  })
}

test "the table holds exactly --max-clients, and has room again once they're quiet" {
  max_clients = each(1, 3)
  with_server("--polls 1 --window 30s --max-clients {max_clients}", () => {
    since = checkpoint()
    for n in 0..max_clients { expect ask_from("member-{n}") is some(:time(..)) }
    expect ask_from("newcomer") is none
    address = scenarios.host("newcomer").address()
    expect since.log_lines()
      == ["no room for {address}: no quiet client was found to evict (see --max-clients)"]

    wait(30s)
    expect ask_from("newcomer") is some(:time(..))
  })
}

test "a newcomer that's turned away isn't blamed on clients that are quiet" {
  with_server("--polls 1 --window 30s --max-clients 40", () => {
    for n in 0..16 {
      for _ in 0..2 { _ = ask_from("kissed-{n}") }
    }

    for n in 0..24 { _ = ask_from("quiet-{n}") }
    wait(30s)
    since = checkpoint()
    expect ask_from("newcomer") is none
    expect since.was_logged("no quiet client was found") and not since.was_logged("active clients")
  })
}

test "a full table is logged 20 times in a minute, however often it turns a client away" {
  with_server("--window 1h --max-clients 1", () => {
    expect ask_from("member") is some(:time(..))
    since = checkpoint()
    for _ in 0..30 { expect ask_from("newcomer") is none }
    wait(55s)
    expect ask_from("newcomer") is none
    expect since.log_lines().size == 20
    wait(2s)
    expect ask_from("newcomer") is none
    expect since.log_lines().size == 21
  })
}

test "setting the server's clock doesn't open the window" {
  with_server("--polls 1 --window 30s", () => {
    expect ask("a") is some(:time(..))
    move_clock(each(1h, -1h))
    expect 29s < kissed_for("a") <= 30s
  })
}

test "sockets that ask at once share their address's allowance" {
  with_server("--polls 2", () => {
    replies = simulate(only: [], () => tasks.map_index(4, i => ask("socket-{i}", i)))
    expect replies.count(reply => reply is some(:time(..))) == 2
    for i, reply in replies {
      expect reply is some(:time(echo, _, _) | :kiss(echo, _)) and echo == i
    }
  })
}

test "the query command measures the real server, and obeys its kiss" {
  with_server("--polls 2 --window 5s --drop-after 1", () => {
    result = scenarios.run_command("query --server 127.0.0.1:8090")
    expect result.stdout == "offset_ns 0\ndelay_ns 0\nmax_error_ns 0\nsamples 3\n"
    expect result.stderr == "request 3: the server asks for a wait of 4.5s\n"
  })
}

test "the ready line names the port that the server really has" {
  scenarios.run(main, autostart: false, () => {
    since = checkpoint()
    scenarios.start(["serve", "--listen", "127.0.0.1:{each(8090, 0)}"])
    address = since.output().trim().strip_prefix("listening on ") else panic("no ready line")
    expect scenarios.run_command("query --server {address}").exit_code == 0
  })
}

test "a bad option is refused" {
  scenarios.run(main, autostart: false, () => {
    command = each(
      "serve --listen 127.0.0.1:8090 --polls 0",
      "serve --listen 127.0.0.1:8090 --window 0s",
      "serve --listen 127.0.0.1:8090 --polls 4097",
      "serve --listen 127.0.0.1:8090 --window 8785h",
      "serve --listen 127.0.0.1:8090 --drop-for 0s",
      "serve --listen 127.0.0.1:8090 --drop-for 8785h",
      "serve --listen 127.0.0.1:8090 --drop-after 0",
      "serve --listen 127.0.0.1:8090 --max-clients 0",
      "serve --listen ./timesync.sock",
      "query --server 127.0.0.1:8090 --requests 0",
      "query --server 127.0.0.1:8090 --timeout 0s",
    )
    expect scenarios.run_command(command).exit_code == 2
  })
}

// Runs the command where it would otherwise work, and expects it to do nothing but complain.
fn expect_repeat_refused(command: Str, option: Str) {
  scenarios.run(main, autostart: false, files: [("a", "127.0.0.2 refuse"), ("b", "::1")], () => {
    socket = net.listen_udp("127.0.0.1", 12300)
    process = scenarios.start_command(command)
    expect process.wait_for_exit(1m) == 2 and process.stdout() == ""
    expect process.stderr().contains("{option} was given twice")
    var datagram = List<u8>()
    expect Udp.receive_now(socket, edit datagram, 100) is :empty
  })
}

test "a repeated option is refused" {
  (command, option) = each(
    ("serve --listen 127.0.0.1:0 --limits a --limits b", "--limits"),
    ("serve --listen 127.0.0.1:0 --listen [::1]:0", "--listen"),
    ("serve --listen 127.0.0.1:0 --polls 4 --polls=4", "--polls"),
    ("query --server 127.0.0.1:12300 --requests 1 --requests 2", "--requests"),
    ("explain --limits a --limits b --address 127.0.0.2", "--limits"),
  )

  expect_repeat_refused(command, option)
}

test "no option of any command can be repeated, even with the same value" {
  command = each(
    "serve --listen=127.0.0.1:0 --polls=8 --window=64s --drop-after=4 --drop-for=5m"
      + " --max-clients=9 --limits=a",
    "query --server=127.0.0.1:12300 --requests=4 --interval=1s --timeout=1s --max-wait=10s",
    "explain --limits=a --address=::1",
  )

  words = command.words().list()
  repeat = words[each(1..words.size)]
  expect_repeat_refused("{command} {repeat}", repeat.cut('=').0)
}

test "SIGTERM stops the server at once" {
  with_server(() => {
    since = checkpoint()
    send_sigterm()
    expect since.exit_codes() == [0] and checkpoint().at - since.at < 1000
  })
}

fn explain_with(contents: [u8], address: Str = "10.0.0.1") -> scenarios.CommandResult {
  write_file("limits.txt", contents)
  scenarios.run_command("explain --limits limits.txt --address {address}")
}

test "explain names the line that an address goes by" {
  scenarios.run(main, autostart: false, () => {
    for (address, stdout) in [
      ("10.0.5.1", "line 3\n"),
      ("10.0.5.2", "line 2\n"),
      ("192.168.1.1", "line 4\n"),
      ("2001:db8::1", "no line\n"),
    ] {
      expect explain_with(office, address) == scenarios.CommandResult { stdout }
    }

    expect explain_with("# only a comment") == scenarios.CommandResult { stdout: "no line\n" }
    expect explain_with(office, "10.0.0.0/8").exit_code == 2
  })
}

test "explain takes an IPv4-mapped address as the IPv4 client that it stands for" {
  scenarios.run(main, autostart: false, () => {
    expect explain_with("10.0.0.0/8\n", "::ffff:10.0.0.1").stdout == "line 1\n"
  })
}

// Tries both of the commands that read a limits file.
fn run_with_limits(name: Str) -> scenarios.CommandResult {
  command = each("explain --address ::1", "serve --listen 127.0.0.1:8090")
  scenarios.run_command("{command} --limits {name}")
}

test "a bad line in the limits file is named" {
  scenarios.run(main, autostart: false, () => {
    line = each(
      "10.0.0.1/32 polls=2",
      "10.0.0.1/8",
      "::ffff:10.0.0.2",
      "10.0.0.2 polls=0",
      "10.0.0.2 polls=1 polls=1",
      "10.0.0.2 refuse polls=1",
      "10.0.0.2 burst=3",
    )
    write_file("limits.txt", "10.0.0.1\n{line}\n")
    result = run_with_limits("limits.txt")
    expect result.exit_code == 2 and result.stdout == ""
    expect result.stderr.contains(`"limits.txt", line 2: `)
  })
}

test "a line with two things wrong gets one message" {
  scenarios.run(main, autostart: false, () => {
    (contents, ending) = each(
      ("10.0.0.1/8 polls=0\n", `1: "10.0.0.1/8" has bits set after its prefix, unlike 10.0.0.0/8`),
      ("10.0.0.1 polls=0 polls=1\n", `1: "polls" is given twice`),
      ("10.0.0.1 polls=0 refuse\n", "1: refuse has to be alone"),
      ("10.0.0.1\n10.0.0.1/32 polls=0\n", "2: --polls must be 1 to 4096"),
    )
    result = explain_with(contents)
    expect result.exit_code == 2
    expect result.stderr.lines() is [message] and message.ends_with("line {ending}")
  })
}

const hidden_refusal = "# office\r127.0.0.2 refuse\r"

test "a carriage return with no line feed after it makes the file bad, in a comment too" {
  scenarios.run(main, autostart: false, () => {
    (contents, number) = each(
      (hidden_refusal, 1),
      ("127.0.0.3 refuse\r\n# office\r127.0.0.2 refuse\n", 2),
      ("127.0.0.2 refuse\n# end\r", 2),
    )
    write_file("limits.txt", contents)
    result = run_with_limits("limits.txt")
    expect result.exit_code == 2 and result.stdout == ""
    expect result.stderr.contains("line {number}: ") and result.stderr.contains("carriage return")
  })
}

const mark = "\u{feff}"

test "a byte order mark alone is an empty file, and a second one is a bad line" {
  scenarios.run(main, autostart: false, () => {
    (contents, problem) = each((mark, "the file is empty"), ("{mark}{mark}", "line 1: "))
    write_file("limits.txt", contents)
    result = run_with_limits("limits.txt")
    expect result.exit_code == 2 and result.stdout == "" and result.stderr.contains(problem)
  })
}

test "a byte order mark is skipped at the start of a file that has more in it" {
  scenarios.run(main, autostart: false, () => {
    (rest, stdout) = each(("# office\r\n127.0.0.2 refuse\r\n", "line 2\n"), ("\n", "no line\n"))
    expect explain_with("{mark}{rest}", "127.0.0.2") == scenarios.CommandResult { stdout }
  })
}

test "a later byte order mark is allowed only in a comment" {
  scenarios.run(main, autostart: false, () => {
    expect explain_with("# a{mark}\n10.0.0.1\n").stdout == "line 2\n"
    result = explain_with("# a\n{mark}10.0.0.1\n")
    expect result.exit_code == 2 and result.stderr.contains("line 2: ")
  })
}

test "a limits file that's empty, missing or a folder is refused" {
  scenarios.run(main, autostart: false, files: [("empty", ""), ("folder/file", "::1")], () => {
    (name, problem) = each(
      ("empty", "the file is empty"),
      ("missing", "no such file or folder"),
      ("folder", "it's a folder"),
    )
    result = run_with_limits(name)
    expect result.exit_code == 2 and result.stdout == ""
    expect result.stderr.contains("\"{name}\": {problem}")
  })
}

test "a limits file can have 1 MiB, and no more" {
  scenarios.run(main, autostart: false, () => {
    (start, extra) = each(("10.0.0.1 #", "\n"), ("{mark}10.0.0.1 refuse #", " "))
    largest = start + " ".repeat(1_048_576 - start.size)
    expect explain_with(largest).stdout == "line 1\n"
    result = explain_with(largest + extra)
    expect result.exit_code == 2 and result.stderr.contains(`"limits.txt": the file is over 1 MiB`)
  })
}

fn with_limits(contents: Str, options: Str = "", scenario: fn()) {
  arguments = "serve --listen :8090 --limits limits.txt {options}"
  files = [("limits.txt", contents.bytes)]
  scenarios.run(main, settings: arguments.words().list(), files: files, scenario)
}

test "a line's settings outrank the options, which fill in the rest" {
  with_limits("127.0.0.0/8 polls=3 drop-for=1h", "--polls 1 --window 30s --drop-after 1", () => {
    for _ in 0..3 { expect ask("a") is some(:time(..)) }
    expect 29s < kissed_for("a") <= 30s
    expect kissed_for("a") == 1h
    expect ask_from("unlisted") is some(:time(..))
    expect ask_from("unlisted") is some(:kiss(..))
  })
}

test "a refused address gets no reply and no place, and is logged 20 times in a minute" {
  with_limits("0.0.0.0/0\n127.0.0.1 refuse", "--max-clients 1", () => {
    since = checkpoint()
    for _ in 0..50 { expect ask("a") is none }
    expect ask_from("other") is some(:time(..))
    expect since.log_lines() == List.filled(20, `"127.0.0.1" is refused by line 2 of the limits`)
  })
}

// How many times in a row the machine is sent the time, before a kiss.
fn allowance_of(machine: Str) -> Int {
  var count = 0
  loop {
    reply = ask_from(machine) else panic("no reply")
    if reply is :kiss(..) { return count }
    count += 1
  }
}

fn change_limits(contents: Str) {
  since = checkpoint()
  write_file("limits.txt", contents)
  expect becomes_true(2s, () => since.was_logged("limits reloaded"))
}

test "a bad or missing file is logged once and changes nothing, and a good one is taken" {
  with_limits("0.0.0.0/0 polls=1", () => {
    since = checkpoint()
    wait(3s)
    write_file("limits.txt", "0.0.0.0/0 polls=5\nbad")
    wait(6s)
    expect since.log_lines() == [
      `the old limits stay: --limits: "limits.txt", line 2: "bad" isn't an IP address or a network`,
    ]
    expect allowance_of("first") == 1

    remove_file("limits.txt")
    wait(6s)
    expect since.log_lines()[1..]
      == [`the old limits stay: --limits: "limits.txt": no such file or folder`]
    expect allowance_of("second") == 1

    change_limits("0.0.0.0/0 polls=5")
    expect allowance_of("third") == 5
    wait(6s)
    expect since.log_lines()[2..] == ["limits reloaded"]
  })
}

test "a file that would lose a refusal unseen is logged once, and changes nothing" {
  with_limits("127.0.0.1 refuse\n", () => {
    for contents in [hidden_refusal, mark] {
      since = checkpoint()
      write_file("limits.txt", contents)
      wait(3s)
      expect since.log_lines() is [line] and line.starts_with("the old limits stay")
      expect ask("a") is none
    }
  })
}

test "each rewrite of the file is logged, even if it says the same" {
  with_limits("0.0.0.0/0 polls=1", () => {
    since = checkpoint()
    (contents, logged) =
      each(("0.0.0.0/0 polls=1", "limits reloaded"), ("bad", "line 1"), ("", "the file is empty"))

    for count in 1..=2 {
      wait(1s)
      write_file("limits.txt", contents)
      wait(2s)
      expect since.log_lines().size == count and since.log_lines()[count - 1].contains(logged)
    }

    expect allowance_of("client") == 1
  })
}

test "a reload gives no fresh allowance, and keeps a kiss's promise" {
  with_limits("0.0.0.0/0 polls=2 window=30s", () => {
    for _ in 0..2 { expect ask("a") is some(:time(..)) }
    change_limits("0.0.0.0/0 polls=3 window=20s")
    expect ask("a") is some(:time(..))
    due = Clock.monotonic() + kissed_for("a")
    change_limits("0.0.0.0/0 refuse")
    expect ask_from("other") is none
    wait(due - Clock.monotonic())
    expect ask("a") is some(:time(..))
    expect ask("a") is none
  })
}

test "sockets that ask while the file changes share one allowance" {
  with_limits("0.0.0.0/0 polls=3 drop-after=100", () => {
    (replies, _) = simulate(
      only: [],
      () => tasks.all(
        () => tasks.map_index(6, i => {
          wait(i / 2 * 500ms)
          ask("socket-{i}", i)
        }),
        () => change_limits("127.0.0.1 polls=3 drop-after=100 window=1h"),
      ),
    )

    expect replies.count(reply => reply is some(:time(..))) == 3
    expect replies.count(reply => reply is some(:kiss(..))) == 3
  })
}

// Runs the scenario once the socket "a" has been dropped for 300 s.
fn with_dropped_client(scenario: fn()) {
  with_limits("0.0.0.0/0 polls=2 window=60s drop-after=1 drop-for=300s", () => {
    for _ in 0..2 { expect ask("a") is some(:time(..)) }
    expect kissed_for("a") <= 60s
    expect kissed_for("a") == 300s
    scenario()
  })
}

const released = `"127.0.0.1" is no longer dropped, since its limit was raised`

test "a raise ends a drop at the next poll, which is logged once" {
  with_dropped_client(() => {
    change_limits("0.0.0.0/0 polls=5 window=60s drop-after=1 drop-for=300s")
    since = checkpoint()
    wait(10s)
    expect since.log_lines().is_empty()
    for _ in 0..3 { expect ask("a") is some(:time(..)) }
    expect kissed_for("a") <= 50s
    expect kissed_for("a") == 300s
    expect ask("a") is none
    expect since.log_lines()
      == [released, `"127.0.0.1" keeps ignoring kisses, and is dropped for 300s`]
  })
}

test "a release is logged even if the client has to wait for room" {
  with_dropped_client(() => {
    change_limits("0.0.0.0/0 polls=2 window=60s drop-after=3 drop-for=300s")
    since = checkpoint()
    interval = kissed_for("a")
    expect interval < 60s and since.log_lines() == [released]
    wait(interval)
    expect ask("a") is some(:time(..))
    expect since.log_lines() == [released]
  })
}

test "a tightened line releases a client if it leaves drop-after to a higher option" {
  with_limits("0.0.0.0/0 polls=2 window=60s drop-after=1", () => {
    start = Clock.monotonic()
    for _ in 0..2 {
      expect ask_from("client") is some(:time(..))
      wait(1s)
    }

    expect ask_from("client") == :kiss(7, 58_000_000_000)
    wait(1s)
    expect ask_from("client") == :kiss(7, 300_000_000_000)
    change_limits("0.0.0.0/0 polls=1 window=1h")
    since = checkpoint()
    wait(start + 10s - Clock.monotonic())
    expect ask_from("client") == :kiss(7, 51_000_000_000)
    expect since.log_lines() is [line] and line.contains("is no longer dropped")
    wait(51s)
    expect ask_from("client") is some(:time(..))
    wait(1s)
    expect ask_from("client") == :kiss(7, 3_599_000_000_000)
  })
}

test "a raise in a bad file, or one that's taken back, releases nobody" {
  with_dropped_client(() => {
    since = checkpoint()
    if each(true, false) {
      write_file("limits.txt", "0.0.0.0/0 polls=5\nbad")
    } else {
      change_limits("0.0.0.0/0 polls=5")
      change_limits("0.0.0.0/0 polls=2 window=60s drop-after=1 drop-for=300s")
    }

    wait(90s)
    expect ask("a") is none
    wait(210s)
    expect ask("a") is some(:time(..))
    expect not since.was_logged("is no longer dropped")
  })
}

test "a drop that runs out isn't logged as a release, though the limit was raised" {
  with_dropped_client(() => {
    change_limits("0.0.0.0/0 polls=5")
    since = checkpoint()
    wait(300s)
    expect ask("a") is some(:time(..))
    expect since.log_lines().is_empty()
  })
}

test "a release from a wait isn't logged" {
  with_limits("0.0.0.0/0 polls=1", () => {
    expect allowance_of("client") == 1
    change_limits("0.0.0.0/0 polls=2")
    since = checkpoint()
    expect allowance_of("client") == 1
    expect since.log_lines().is_empty()
  })
}

test "sockets that ask at once after a raise share one release and one allowance" {
  with_dropped_client(() => {
    change_limits("127.0.0.1 polls=5 drop-after=50")
    since = checkpoint()
    replies = simulate(only: [], () => tasks.map_index(4, i => ask("socket-{i}", i)))
    expect replies.count(reply => reply is some(:time(..))) == 3
    expect replies.count(reply => reply is some(:kiss(..))) == 1
    expect since.log_lines() == [released]
  })
}

test "SIGTERM stops a server that's watching its limits at once, with nothing logged" {
  with_limits("0.0.0.0/0", () => {
    wait(each(0s, 500ms, 700ms))
    since = checkpoint()
    send_sigterm()
    expect since.exit_codes() == [0] and checkpoint().at - since.at < 100
    expect since.log_lines().is_empty()
  })
}

// Starts the server as a process that can be sent any signal.
fn start_server(options: Str) -> scenarios.HostProcess {
  process = scenarios.start_command("serve --listen :8090 {options}")
  expect becomes_true(1s, () => process.stdout().contains("listening on"))
  process
}

test "SIGHUP doesn't end the server, or change an allowance, a wait or a drop" {
  scenarios.run(main, autostart: false, () => {
    process = start_server("--polls 1 --window 60s --drop-after 1")
    expect ask_from("client") is some(:time(..))
    wait(1s)
    process.signal(:hup)
    wait(1s)
    expect ask_from("client") == :kiss(7, 58_000_000_000)
    wait(1s)
    expect ask_from("client") == :kiss(7, 300_000_000_000)
    for _ in 0..2 { process.signal(:hup) }
    wait(2s)
    expect ask_from("client") is none
    expect ask_from("other") is some(:time(..))
    address = scenarios.host("client").address()
    expect process.stderr() == "\"{address}\" keeps ignoring kisses, and is dropped for 300s\n"
    process.signal(each(:term, :int))
    expect process.wait_for_exit(1s) == 0
  })
}

test "SIGHUP neither reloads the limits nor keeps a change from being taken" {
  scenarios.run(main, autostart: false, files: [("limits.txt", "127.0.0.1 refuse\n")], () => {
    process = start_server("--limits limits.txt")
    process.signal(:hup)
    wait(3s)
    expect ask("a") is none and not process.stderr().contains("limits reloaded")

    write_file("limits.txt", "{scenarios.host("other").address()} refuse\n")
    process.signal(:hup)
    expect becomes_true(2s, () => process.stderr().contains("limits reloaded"))
    expect ask("a") is some(:time(..))
    expect ask_from("other") is none
    wait(3s)
    expect process.stderr().count("limits reloaded") == 1
  })
}

test "a second server can't take the address, and names a bad limits file before it tries" {
  scenarios.run(main, autostart: false, files: [("bad.txt", "bad\n")], () => {
    _ = start_server("")
    (options, exit_code, problem) =
      each(("", 1, "the address is already in use"), ("--limits bad.txt", 2, "line 1"))

    result = scenarios.run_command("serve --listen :8090 {options}")
    expect result.exit_code == exit_code and result.stdout == ""
    expect result.stderr.lines() is [message] and message.contains(problem)
    expect ask("a") is some(:time(..))
  })
}

test "requests that pile up while the server is stopped count as a burst" {
  scenarios.run(main, autostart: false, () => {
    process = start_server("--polls 1 --window 500ms")
    process.signal(:stop)
    :ok(socket) = Udp.connect("127.0.0.1", 8090) else panic("no socket")
    for origin in 0..7 {
      _ = Udp.write(socket, wire.encode(:request(origin)))
      wait(600ms)
    }

    process.signal(:cont)
    var replies = List<Packet?>()
    for _ in 0..7 {
      var reply = List<u8>()
      _ = tasks.limit_waits(100ms, () => Udp.receive(socket, edit reply, 100))
      replies.push(wire.decode(reply))
    }

    expect replies[0] is some(:time(0, _, _))
    for i in 1..5 { expect replies[i] == :kiss(i, 500_000_000) }
    expect replies[5..] == [:kiss(5, 300_000_000_000), none]
    expect process.stderr() == "\"127.0.0.1\" keeps ignoring kisses, and is dropped for 300s\n"
  })
}

test "a restart ends a drop" {
  scenarios.run(main, autostart: false, () => {
    process = start_server("--polls 1 --drop-after 1")
    expect ask_from("client") is some(:time(..))
    expect ask_from("client") == :kiss(7, 64_000_000_000)
    expect ask_from("client") == :kiss(7, 300_000_000_000)
    expect ask_from("client") is none
    process.signal(:term)
    expect process.wait_for_exit(1s) == 0
    _ = start_server("--polls 1 --drop-after 1")
    expect ask_from("client") is some(:time(..))
  })
}

test "a server on an IPv6 address names its port, and kisses a query" {
  scenarios.run(main, autostart: false, () => {
    process = scenarios.start_command("serve --listen [::1]:0 --polls 2")
    expect becomes_true(1s, () => process.stdout().contains("listening on"))
    ready = process.stdout()
    port = ready.trim().strip_prefix("listening on [::1]:") else panic("no ready line")
    result = scenarios.run_command("query --server [::1]:{port}")
    expect result.exit_code == 0 and result.stdout.lines().last() == "samples 2"
    expect result.stderr.lines() is [line]
      and line.starts_with("request 3: the server asks for a wait of")
  })
}
