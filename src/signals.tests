// What each signal does to the running server.
import server/scenarios { becomes_true, wait, write_file }
import ./running_server { ask, kissed_for, local, shut_down, start_server, with_server }

with scenarios

test "SIGTERM stops the server at once" {
  with_server(server => {
    server.signal(:term)
    expect server.wait_for_exit(999ms) == 0
  })
}

test "SIGTERM stops a server that's watching its limits at once, with nothing logged" {
  with_server(limits: "0.0.0.0/0", server => {
    wait(each(0s, 500ms, 700ms))
    server.signal(:term)
    expect server.wait_for_exit(99ms) == 0 and server.stderr() == ""
  })
}

test "SIGHUP doesn't end the server, or change an allowance, a wait or a drop" {
  with_server("--polls 1 --window 60s --drop-after 1", server => {
    expect ask("client") is some(:time(..))
    wait(1s)
    server.signal(:hup)
    wait(1s)
    expect kissed_for("client") == 58s
    wait(1s)
    expect kissed_for("client") == 300s
    for _ in 0..2 { server.signal(:hup) }
    wait(2s)
    expect ask("client") is none
    expect ask("other") is some(:time(..))
    address = scenarios.host("client").address()
    expect server.stderr() == "\"{address}\" keeps ignoring kisses, and is dropped for 300s\n"
    server.signal(each(:term, :int))
    expect server.wait_for_exit(1s) == 0
  })
}

test "SIGHUP neither reloads the limits nor keeps a change from being taken" {
  with_server(limits: "127.0.0.1 refuse\n", server => {
    server.signal(:hup)
    wait(3s)
    expect ask(local) is none and not server.stderr().contains("limits reloaded")

    write_file("limits.txt", "{scenarios.host("other").address()} refuse\n")
    server.signal(:hup)
    expect becomes_true(2s, () => server.stderr().contains("limits reloaded"))
    expect ask(local) is some(:time(..))
    expect ask("other") is none
    wait(3s)
    expect server.stderr().count("limits reloaded") == 1
  })
}

test "a restart ends a drop" {
  with_server("--polls 1 --drop-after 1", server => {
    expect ask("client") is some(:time(..))
    expect kissed_for("client") == 64s
    expect kissed_for("client") == 300s
    expect ask("client") is none
    shut_down(server)
    _ = start_server("--polls 1 --drop-after 1")
    expect ask("client") is some(:time(..))
  })
}
