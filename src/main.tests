// These tests run the real main on a simulated network and clock.
import net
import sim
import tasks
import server/scenarios { checkpoint, becomes_true, move_clock, remove_file, wait, write_file }
import ./running_server {
  allowance_of, ask, ask_patiently, change_limits, kissed_for, local, send, shut_down, start_server,
  with_program, with_server,
}
import ./wire

with scenarios

test "a reply has the request's timestamp and the server's times" {
  with_server(_ => {
    move_clock(each(0s, -1h))
    origin = each(0, 1_800_000_000_123_456_789, Int.max_value())
    before = Clock.now().micros() * 1000
    some(:time(echo, received, transmitted)) = ask(local, origin) else panic("no time")
    expect echo == origin
    expect before <= received <= transmitted <= Clock.now().micros() * 1000
  })
}

test "a datagram that isn't a request gets no reply, and uses no allowance" {
  with_server("--polls 1", _ => {
    request = wire.encode(:request(7))
    expect send(local, request[..27]) is none
    expect send(local, request + [0]) is none
    expect send(local, "GET / HTTP/1.1\r\nHost: ab\r\n\r\n") is none
    expect send(local, wire.encode(:time(1, 2, 3))) is none
    expect send(local, wire.encode(:kiss(1, 2))) is none
    expect ask(local) is some(:time(..))
  })
}

test "a client that asks too often is kissed, whatever its port, and answered after the wait" {
  with_server("--polls 2 --window 30s", _ => {
    for _ in 0..2 { expect ask(local) is some(:time(..)) }
    interval = kissed_for(local)
    expect 29s < interval <= 30s
    wait(interval)
    expect ask(local) is some(:time(..))
  })
}

test "a client that keeps ignoring kisses hears nothing for as long as its last kiss said" {
  with_server("--polls 1 --window 10s --drop-after 2 --drop-for 1m", _ => {
    since = checkpoint()
    expect ask(local) is some(:time(..))
    for _ in 0..2 { expect kissed_for(local) <= 10s }
    expect kissed_for(local) == 1m
    for _ in 0..5 {
      wait(11s)
      expect ask(local) is none
    }

    wait(5s)
    expect ask(local) is some(:time(..))
    expect since.log_lines() == [`"127.0.0.1" keeps ignoring kisses, and is dropped for 60s`]
  })
}

test "by default a client has 8 polls in 64 s, and is dropped for 5 minutes after 4 ignored kisses" {
  with_server(_ => {
    first_asked = Clock.monotonic()
    for _ in 0..8 { expect ask(local) is some(:time(..)) }
    for _ in 0..4 {
      time_left = first_asked + 64s - Clock.monotonic()
      expect kissed_for(local) == time_left
    }

    expect kissed_for(local) == 5m
    expect ask(local) is none
  })
}

test "the table holds exactly --max-clients, and has room again once they're quiet" {
  max_clients = each(1, 3)
  with_server("--polls 1 --window 30s --max-clients {max_clients}", _ => {
    since = checkpoint()
    for n in 0..max_clients { expect ask("member-{n}") is some(:time(..)) }
    expect ask("newcomer") is none
    address = scenarios.host("newcomer").address()
    expect since.log_lines()
      == ["no room for {address}: no quiet client was found to evict (see --max-clients)"]

    wait(30s)
    expect ask("newcomer") is some(:time(..))
  })
}

test "a newcomer that's turned away isn't blamed on clients that are quiet" {
  with_server("--polls 1 --window 30s --max-clients 40", _ => {
    for n in 0..16 {
      for _ in 0..2 { _ = ask("kissed-{n}") }
    }

    for n in 0..24 { _ = ask("quiet-{n}") }
    wait(30s)
    since = checkpoint()
    expect ask("newcomer") is none
    expect since.was_logged("no quiet client was found") and not since.was_logged("active clients")
  })
}

test "a full table is logged 20 times in a minute, however often it turns a client away" {
  with_server("--window 1h --max-clients 1", _ => {
    expect ask("member") is some(:time(..))
    since = checkpoint()
    for _ in 0..30 { expect ask("newcomer") is none }
    wait(55s)
    expect ask("newcomer") is none
    expect since.log_lines().size == 20
    wait(2s)
    expect ask("newcomer") is none
    expect since.log_lines().size == 21
  })
}

test "setting the server's clock doesn't open the window" {
  with_server("--polls 1 --window 30s", _ => {
    expect ask(local) is some(:time(..))
    move_clock(each(1h, -1h))
    expect 29s < kissed_for(local) <= 30s
  })
}

test "sockets that ask at once share their address's allowance" {
  with_server("--polls 2", _ => {
    replies = simulate(only: [], () => tasks.map_index(4, i => ask_patiently(i)))
    expect replies.count(reply => reply is some(:time(..))) == 2
    for i, reply in replies {
      expect reply is some(:time(echo, _, _) | :kiss(echo, _)) and echo == i
    }
  })
}

test "the query command measures the real server, and obeys its kiss" {
  with_server("--polls 2 --window 5s --drop-after 1", _ => {
    result = scenarios.run_command("query --server 127.0.0.1:8090")
    expect result.stdout == "offset_ns 0\ndelay_ns 0\nmax_error_ns 0\nsamples 3\n"
    expect result.stderr == "request 3: the server asks for a wait of 4.5s\n"
  })
}

test "the ready line names the port that the server really has" {
  with_program(() => {
    server = start_server("", listen: "127.0.0.1:{each(8090, 0)}")
    address = server.stdout().trim().strip_prefix("listening on ") else panic("no ready line")
    expect scenarios.run_command("query --server {address}").exit_code == 0
  })
}

test "a bad option is refused" {
  with_program(() => {
    command = each(
      "serve --listen 127.0.0.1:8090 --polls 0",
      "serve --listen 127.0.0.1:8090 --window 0s",
      "serve --listen 127.0.0.1:8090 --polls 4097",
      "serve --listen 127.0.0.1:8090 --window 8785h",
      "serve --listen 127.0.0.1:8090 --drop-for 0s",
      "serve --listen 127.0.0.1:8090 --drop-for 8785h",
      "serve --listen 127.0.0.1:8090 --drop-after 0",
      "serve --listen 127.0.0.1:8090 --max-clients 0",
      "serve --listen ./timesync.sock",
      "query --server 127.0.0.1:8090 --requests 0",
      "query --server 127.0.0.1:8090 --timeout 0s",
    )
    expect scenarios.run_command(command).exit_code == 2
  })
}

// Runs the command where it would otherwise work, and expects it to do nothing but complain.
fn expect_repeat_refused(command: Str, option: Str) {
  with_program([("a", "127.0.0.2 refuse"), ("b", "::1")], () => {
    socket = net.listen_udp("127.0.0.1", 12300)
    process = scenarios.start_command(command)
    expect process.wait_for_exit(1m) == 2 and process.stdout() == ""
    expect process.stderr().contains("{option} was given twice")
    var datagram = List<u8>()
    expect Udp.receive_now(socket, edit datagram, 100) is :empty
  })
}

test "a repeated option is refused" {
  (command, option) = each(
    ("serve --listen 127.0.0.1:0 --limits a --limits b", "--limits"),
    ("serve --listen 127.0.0.1:0 --listen [::1]:0", "--listen"),
    ("serve --listen 127.0.0.1:0 --polls 4 --polls=4", "--polls"),
    ("query --server 127.0.0.1:12300 --requests 1 --requests 2", "--requests"),
    ("explain --limits a --limits b --address 127.0.0.2", "--limits"),
  )

  expect_repeat_refused(command, option)
}

test "no option of any command can be repeated, even with the same value" {
  command = each(
    "serve --listen=127.0.0.1:0 --polls=8 --window=64s --drop-after=4 --drop-for=5m"
      + " --max-clients=9 --limits=a",
    "query --server=127.0.0.1:12300 --requests=4 --interval=1s --timeout=1s --max-wait=10s",
    "explain --limits=a --address=::1",
  )

  words = command.words().list()
  repeat = words[each(1..words.size)]
  expect_repeat_refused("{command} {repeat}", repeat.cut('=').0)
}

test "SIGTERM stops the server at once" {
  with_server(server => {
    server.signal(:term)
    expect server.wait_for_exit(999ms) == 0
  })
}

test "a line's settings outrank the options, which fill in the rest" {
  limits = "127.0.0.0/8 polls=3 drop-for=1h"
  with_server("--polls 1 --window 30s --drop-after 1", limits, _ => {
    for _ in 0..3 { expect ask(local) is some(:time(..)) }
    expect 29s < kissed_for(local) <= 30s
    expect kissed_for(local) == 1h
    expect ask("unlisted") is some(:time(..))
    expect ask("unlisted") is some(:kiss(..))
  })
}

test "a refused address gets no reply and no place, and is logged 20 times in a minute" {
  with_server("--max-clients 1", limits: "0.0.0.0/0\n127.0.0.1 refuse", _ => {
    since = checkpoint()
    for _ in 0..50 { expect ask(local) is none }
    expect ask("other") is some(:time(..))
    expect since.log_lines() == List.filled(20, `"127.0.0.1" is refused by line 2 of the limits`)
  })
}

test "a bad or missing file is logged once and changes nothing, and a good one is taken" {
  with_server(limits: "0.0.0.0/0 polls=1", _ => {
    since = checkpoint()
    wait(3s)
    write_file("limits.txt", "0.0.0.0/0 polls=5\nbad")
    wait(6s)
    expect since.log_lines() == [
      `the old limits stay: --limits: "limits.txt", line 2: "bad" isn't an IP address or a network`,
    ]
    expect allowance_of("first") == 1

    remove_file("limits.txt")
    wait(6s)
    expect since.log_lines()[1..]
      == [`the old limits stay: --limits: "limits.txt": no such file or folder`]
    expect allowance_of("second") == 1

    change_limits("0.0.0.0/0 polls=5")
    expect allowance_of("third") == 5
    wait(6s)
    expect since.log_lines()[2..] == ["limits reloaded"]
  })
}

test "a file that would lose a refusal unseen is logged once, and changes nothing" {
  with_server(limits: "127.0.0.1 refuse\n", _ => {
    for contents in ["# office\r127.0.0.2 refuse\r", "\u{feff}"] {
      since = checkpoint()
      write_file("limits.txt", contents)
      wait(3s)
      expect since.log_lines() is [line] and line.starts_with("the old limits stay")
      expect ask(local) is none
    }
  })
}

test "each rewrite of the file is logged, even if it says the same" {
  with_server(limits: "0.0.0.0/0 polls=1", _ => {
    since = checkpoint()
    (contents, logged) =
      each(("0.0.0.0/0 polls=1", "limits reloaded"), ("bad", "line 1"), ("", "the file is empty"))

    for count in 1..=2 {
      wait(1s)
      write_file("limits.txt", contents)
      wait(2s)
      expect since.log_lines().size == count and since.log_lines()[count - 1].contains(logged)
    }

    expect allowance_of("client") == 1
  })
}

test "a reload gives no fresh allowance, and keeps a kiss's promise" {
  with_server(limits: "0.0.0.0/0 polls=2 window=30s", _ => {
    for _ in 0..2 { expect ask(local) is some(:time(..)) }
    change_limits("0.0.0.0/0 polls=3 window=20s")
    expect ask(local) is some(:time(..))
    due = Clock.monotonic() + kissed_for(local)
    change_limits("0.0.0.0/0 refuse")
    expect ask("other") is none
    wait(due - Clock.monotonic())
    expect ask(local) is some(:time(..))
    expect ask(local) is none
  })
}

test "sockets that ask while the file changes share one allowance" {
  with_server(limits: "0.0.0.0/0 polls=3 drop-after=100", _ => {
    // The simulation could otherwise pause the whole server for longer than a reload may take.
    sim.set_max_delay(100ms)
    (replies, _) = simulate(
      only: [],
      () => tasks.all(
        () => tasks.map_index(6, i => {
          wait(i / 2 * 500ms)
          ask_patiently(i)
        }),
        () => change_limits("127.0.0.1 polls=3 drop-after=100 window=1h"),
      ),
    )

    expect replies.count(reply => reply is some(:time(..))) == 3
    expect replies.count(reply => reply is some(:kiss(..))) == 3
  })
}

// Runs the scenario once the socket "a" has been dropped for 300 s.
fn with_dropped_client(scenario: fn()) {
  with_server(limits: "0.0.0.0/0 polls=2 window=60s drop-after=1 drop-for=300s", _ => {
    for _ in 0..2 { expect ask(local) is some(:time(..)) }
    expect kissed_for(local) <= 60s
    expect kissed_for(local) == 300s
    scenario()
  })
}

const released = `"127.0.0.1" is no longer dropped, since its limit was raised`

test "a raise ends a drop at the next poll, which is logged once" {
  with_dropped_client(() => {
    change_limits("0.0.0.0/0 polls=5 window=60s drop-after=1 drop-for=300s")
    since = checkpoint()
    wait(10s)
    expect since.log_lines().is_empty()
    for _ in 0..3 { expect ask(local) is some(:time(..)) }
    expect kissed_for(local) <= 50s
    expect kissed_for(local) == 300s
    expect ask(local) is none
    expect since.log_lines()
      == [released, `"127.0.0.1" keeps ignoring kisses, and is dropped for 300s`]
  })
}

test "a release is logged even if the client has to wait for room" {
  with_dropped_client(() => {
    change_limits("0.0.0.0/0 polls=2 window=60s drop-after=3 drop-for=300s")
    since = checkpoint()
    interval = kissed_for(local)
    expect interval < 60s and since.log_lines() == [released]
    wait(interval)
    expect ask(local) is some(:time(..))
    expect since.log_lines() == [released]
  })
}

test "a tightened line releases a client if it leaves drop-after to a higher option" {
  with_server(limits: "0.0.0.0/0 polls=2 window=60s drop-after=1", _ => {
    start = Clock.monotonic()
    for _ in 0..2 {
      expect ask("client") is some(:time(..))
      wait(1s)
    }

    expect kissed_for("client") == 58s
    wait(1s)
    expect kissed_for("client") == 300s
    change_limits("0.0.0.0/0 polls=1 window=1h")
    since = checkpoint()
    wait(start + 10s - Clock.monotonic())
    expect kissed_for("client") == 51s
    expect since.log_lines() is [line] and line.contains("is no longer dropped")
    wait(51s)
    expect ask("client") is some(:time(..))
    wait(1s)
    expect kissed_for("client") == 3599s
  })
}

test "a raise in a bad file, or one that's taken back, releases nobody" {
  with_dropped_client(() => {
    since = checkpoint()
    if each(true, false) {
      write_file("limits.txt", "0.0.0.0/0 polls=5\nbad")
    } else {
      change_limits("0.0.0.0/0 polls=5")
      change_limits("0.0.0.0/0 polls=2 window=60s drop-after=1 drop-for=300s")
    }

    wait(90s)
    expect ask(local) is none
    wait(210s)
    expect ask(local) is some(:time(..))
    expect not since.was_logged("is no longer dropped")
  })
}

test "a drop that runs out isn't logged as a release, though the limit was raised" {
  with_dropped_client(() => {
    change_limits("0.0.0.0/0 polls=5")
    since = checkpoint()
    wait(300s)
    expect ask(local) is some(:time(..))
    expect since.log_lines().is_empty()
  })
}

test "a release from a wait isn't logged" {
  with_server(limits: "0.0.0.0/0 polls=1", _ => {
    expect allowance_of("client") == 1
    change_limits("0.0.0.0/0 polls=2")
    since = checkpoint()
    expect allowance_of("client") == 1
    expect since.log_lines().is_empty()
  })
}

test "sockets that ask at once after a raise share one release and one allowance" {
  with_dropped_client(() => {
    change_limits("127.0.0.1 polls=5 drop-after=50")
    since = checkpoint()
    replies = simulate(only: [], () => tasks.map_index(4, i => ask_patiently(i)))
    expect replies.count(reply => reply is some(:time(..))) == 3
    expect replies.count(reply => reply is some(:kiss(..))) == 1
    expect since.log_lines() == [released]
  })
}

test "SIGTERM stops a server that's watching its limits at once, with nothing logged" {
  with_server(limits: "0.0.0.0/0", server => {
    wait(each(0s, 500ms, 700ms))
    server.signal(:term)
    expect server.wait_for_exit(99ms) == 0 and server.stderr() == ""
  })
}

test "SIGHUP doesn't end the server, or change an allowance, a wait or a drop" {
  with_server("--polls 1 --window 60s --drop-after 1", server => {
    expect ask("client") is some(:time(..))
    wait(1s)
    server.signal(:hup)
    wait(1s)
    expect kissed_for("client") == 58s
    wait(1s)
    expect kissed_for("client") == 300s
    for _ in 0..2 { server.signal(:hup) }
    wait(2s)
    expect ask("client") is none
    expect ask("other") is some(:time(..))
    address = scenarios.host("client").address()
    expect server.stderr() == "\"{address}\" keeps ignoring kisses, and is dropped for 300s\n"
    server.signal(each(:term, :int))
    expect server.wait_for_exit(1s) == 0
  })
}

test "SIGHUP neither reloads the limits nor keeps a change from being taken" {
  with_server(limits: "127.0.0.1 refuse\n", server => {
    server.signal(:hup)
    wait(3s)
    expect ask(local) is none and not server.stderr().contains("limits reloaded")

    write_file("limits.txt", "{scenarios.host("other").address()} refuse\n")
    server.signal(:hup)
    expect becomes_true(2s, () => server.stderr().contains("limits reloaded"))
    expect ask(local) is some(:time(..))
    expect ask("other") is none
    wait(3s)
    expect server.stderr().count("limits reloaded") == 1
  })
}

test "a second server can't take the address, and names a bad limits file before it tries" {
  with_server(_ => {
    write_file("bad.txt", "bad\n")
    (options, exit_code, problem) =
      each(("", 1, "the address is already in use"), ("--limits bad.txt", 2, "line 1"))

    result = scenarios.run_command("serve --listen :8090 {options}")
    expect result.exit_code == exit_code and result.stdout == ""
    expect result.stderr.lines() is [message] and message.contains(problem)
    expect ask(local) is some(:time(..))
  })
}

test "requests that pile up while the server is stopped count as a burst" {
  with_server("--polls 1 --window 500ms", server => {
    server.signal(:stop)
    (replies, _) = tasks.all(
      () => tasks.map_index(7, i => {
        wait(i * 600ms)
        ask_patiently(i)
      }),
      () => {
        wait(4s)
        server.signal(:cont)
      },
    )

    expect replies[0] is some(:time(0, _, _))
    for i in 1..5 { expect replies[i] == :kiss(i, 500_000_000) }
    expect replies[5..] == [:kiss(5, 300_000_000_000), none]
    expect server.stderr() == "\"127.0.0.1\" keeps ignoring kisses, and is dropped for 300s\n"
  })
}

test "a restart ends a drop" {
  with_server("--polls 1 --drop-after 1", server => {
    expect ask("client") is some(:time(..))
    expect kissed_for("client") == 64s
    expect kissed_for("client") == 300s
    expect ask("client") is none
    shut_down(server)
    _ = start_server("--polls 1 --drop-after 1")
    expect ask("client") is some(:time(..))
  })
}

test "a server on an IPv6 address names its port, and kisses a query" {
  with_program(() => {
    ready = start_server("--polls 2", listen: "[::1]:0").stdout()
    port = ready.trim().strip_prefix("listening on [::1]:") else panic("no ready line")
    result = scenarios.run_command("query --server [::1]:{port}")
    expect result.exit_code == 0 and result.stdout.lines().last() == "samples 2"
    expect result.stderr.lines() is [line]
      and line.starts_with("request 3: the server asks for a wait of")
  })
}
