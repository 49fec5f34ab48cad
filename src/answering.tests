// How the running server answers, kisses and drops its clients.
import tasks
import server/scenarios { checkpoint, move_clock, wait }
import ./running_server {
  allowance_of, ask, ask_patiently, kissed_for, local, send, start_server, with_program,
  with_server,
}
import ./wire

with scenarios

test "a reply has the request's timestamp and the server's times" {
  with_server(_ => {
    move_clock(each(0s, -1h))
    origin = each(0, 1_800_000_000_123_456_789, Int.max_value())
    before = Clock.now().micros() * 1000
    some(:time(echo, received, transmitted)) = ask(local, origin) else panic("no time")
    expect echo == origin
    expect before <= received <= transmitted <= Clock.now().micros() * 1000
  })
}

test "a datagram that isn't a request gets no reply, and uses no allowance" {
  with_server("--polls 1", _ => {
    request = wire.encode(:request(7))
    expect send(local, request[..27]) is none
    expect send(local, request + [0]) is none
    expect send(local, "GET / HTTP/1.1\r\nHost: ab\r\n\r\n") is none
    expect send(local, wire.encode(:time(1, 2, 3))) is none
    expect send(local, wire.encode(:kiss(1, 2))) is none
    expect ask(local) is some(:time(..))
  })
}

test "a client that asks too often is kissed, whatever its port, and answered after the wait" {
  with_server("--polls 2 --window 30s", _ => {
    for _ in 0..2 { expect ask(local) is some(:time(..)) }
    interval = kissed_for(local)
    expect 29s < interval <= 30s
    wait(interval)
    expect ask(local) is some(:time(..))
  })
}

test "a client that keeps ignoring kisses hears nothing for as long as its last kiss said" {
  with_server("--polls 1 --window 10s --drop-after 2 --drop-for 1m", _ => {
    since = checkpoint()
    expect ask(local) is some(:time(..))
    for _ in 0..2 { expect kissed_for(local) <= 10s }
    expect kissed_for(local) == 1m
    for _ in 0..5 {
      wait(11s)
      expect ask(local) is none
    }

    wait(5s)
    expect ask(local) is some(:time(..))
    expect since.log_lines() == [`"127.0.0.1" keeps ignoring kisses, and is dropped for 60s`]
  })
}

test "by default a client has 8 polls in 64 s, and is dropped for 5 minutes after 4 ignored kisses" {
  with_server(_ => {
    first_asked = Clock.monotonic()
    for _ in 0..8 { expect ask(local) is some(:time(..)) }
    for _ in 0..4 {
      time_left = first_asked + 64s - Clock.monotonic()
      expect kissed_for(local) == time_left
    }

    expect kissed_for(local) == 5m
    expect ask(local) is none
  })
}

test "the table holds exactly --max-clients, and has room again once they're quiet" {
  max_clients = each(1, 3)
  with_server("--polls 1 --window 30s --max-clients {max_clients}", _ => {
    since = checkpoint()
    for n in 0..max_clients { expect ask("member-{n}") is some(:time(..)) }
    expect ask("newcomer") is none
    address = scenarios.host("newcomer").address()
    expect since.log_lines()
      == ["no room for {address}: no quiet client was found to evict (see --max-clients)"]

    wait(30s)
    expect ask("newcomer") is some(:time(..))
  })
}

test "a newcomer that's turned away isn't blamed on clients that are quiet" {
  with_server("--polls 1 --window 30s --max-clients 40", _ => {
    for n in 0..16 {
      for _ in 0..2 { _ = ask("kissed-{n}") }
    }

    for n in 0..24 { _ = ask("quiet-{n}") }
    wait(30s)
    since = checkpoint()
    expect ask("newcomer") is none
    expect since.was_logged("no quiet client was found") and not since.was_logged("active clients")
  })
}

test "a full table is logged 20 times in a minute, however often it turns a client away" {
  with_server("--window 1h --max-clients 1", _ => {
    expect ask("member") is some(:time(..))
    since = checkpoint()
    for _ in 0..30 { expect ask("newcomer") is none }
    wait(55s)
    expect ask("newcomer") is none
    expect since.log_lines().size == 20
    wait(2s)
    expect ask("newcomer") is none
    expect since.log_lines().size == 21
  })
}

test "setting the server's clock doesn't open the window" {
  with_server("--polls 1 --window 30s", _ => {
    expect ask(local) is some(:time(..))
    move_clock(each(1h, -1h))
    expect 29s < kissed_for(local) <= 30s
  })
}

test "sockets that ask at once share their address's allowance" {
  with_server("--polls 2", _ => {
    replies = simulate(only: [], () => tasks.map_index(4, i => ask_patiently(i)))
    expect replies.count(reply => reply is some(:time(..))) == 2
    for i, reply in replies {
      expect reply is some(:time(echo, _, _) | :kiss(echo, _)) and echo == i
    }
  })
}

test "the query command measures the real server, and obeys its kiss" {
  with_server("--polls 2 --window 5s --drop-after 1", _ => {
    result = scenarios.run_command("query --server 127.0.0.1:8090")
    expect result.stdout == "offset_ns 0\ndelay_ns 0\nmax_error_ns 0\nsamples 3\n"
    expect result.stderr == "request 3: the server asks for a wait of 4.5s\n"
  })
}

test "requests that pile up while the server is stopped count as a burst" {
  with_server("--polls 1 --window 500ms", server => {
    server.signal(:stop)
    (replies, _) = tasks.all(
      () => tasks.map_index(7, i => {
        wait(i * 600ms)
        ask_patiently(i)
      }),
      () => {
        wait(4s)
        server.signal(:cont)
      },
    )

    expect replies[0] is some(:time(0, _, _))
    for i in 1..5 { expect replies[i] == :kiss(i, 500_000_000) }
    expect replies[5..] == [:kiss(5, 300_000_000_000), none]
    expect server.stderr() == "\"127.0.0.1\" keeps ignoring kisses, and is dropped for 300s\n"
  })
}

test "a line's settings outrank the options, which fill in the rest" {
  limits = "127.0.0.0/8 polls=3 drop-for=1h"
  with_server("--polls 1 --window 30s --drop-after 1", limits, _ => {
    for _ in 0..3 { expect ask(local) is some(:time(..)) }
    expect 29s < kissed_for(local) <= 30s
    expect kissed_for(local) == 1h
    expect ask("unlisted") is some(:time(..))
    expect ask("unlisted") is some(:kiss(..))
  })
}

test "a refused address gets no reply and no place, and is logged 20 times in a minute" {
  with_server("--max-clients 1", limits: "0.0.0.0/0\n127.0.0.1 refuse", _ => {
    since = checkpoint()
    for _ in 0..50 { expect ask(local) is none }
    expect ask("other") is some(:time(..))
    expect since.log_lines() == List.filled(20, `"127.0.0.1" is refused by line 2 of the limits`)
  })
}

// A real socket like this would be open on every interface, so no script has one.
test "a socket for both IPv4 and IPv6 gives each client the lines of its own family" {
  with_program([("limits.txt", "::/0 refuse\n")], () => {
    server = start_server("--limits limits.txt --max-clients 1", listen: "[::]:8090")
    expect scenarios.run_command("query --server [::1]:8090 --requests 1").exit_code == 1
    expect allowance_of(local) == 8
    expect server.stderr() == "\"::1\" is refused by line 1 of the limits\n"
  })
}
