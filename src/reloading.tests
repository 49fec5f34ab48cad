// What the running server does when its limits file changes.
import sim
import tasks
import server/scenarios { checkpoint, remove_file, wait, write_file }
import ./running_server {
  allowance_of, ask, ask_patiently, change_limits, kissed_for, local, with_server,
}

with scenarios

test "a bad or missing file is logged once and changes nothing, and a good one is taken" {
  with_server(limits: "0.0.0.0/0 polls=1", _ => {
    since = checkpoint()
    wait(3s)
    write_file("limits.txt", "0.0.0.0/0 polls=5\nbad")
    wait(6s)
    expect since.log_lines() == [
      `the old limits stay: --limits: "limits.txt", line 2: "bad" isn't an IP address or a network`,
    ]
    expect allowance_of("first") == 1

    remove_file("limits.txt")
    wait(6s)
    expect since.log_lines()[1..]
      == [`the old limits stay: --limits: "limits.txt": no such file or folder`]
    expect allowance_of("second") == 1

    change_limits("0.0.0.0/0 polls=5")
    expect allowance_of("third") == 5
    wait(6s)
    expect since.log_lines()[2..] == ["limits reloaded"]
  })
}

test "a file that would lose a refusal unseen is logged once, and changes nothing" {
  with_server(limits: "127.0.0.1 refuse\n", _ => {
    for contents in ["# office\r127.0.0.2 refuse\r", "\u{feff}"] {
      since = checkpoint()
      write_file("limits.txt", contents)
      wait(3s)
      expect since.log_lines() is [line] and line.starts_with("the old limits stay")
      expect ask(local) is none
    }
  })
}

test "each rewrite of the file is logged, even if it says the same" {
  with_server(limits: "0.0.0.0/0 polls=1", _ => {
    since = checkpoint()
    (contents, logged) =
      each(("0.0.0.0/0 polls=1", "limits reloaded"), ("bad", "line 1"), ("", "the file is empty"))

    for count in 1..=2 {
      wait(1s)
      write_file("limits.txt", contents)
      wait(2s)
      expect since.log_lines().size == count and since.log_lines()[count - 1].contains(logged)
    }

    expect allowance_of("client") == 1
  })
}

test "a reload gives no fresh allowance, and keeps a kiss's promise" {
  with_server(limits: "0.0.0.0/0 polls=2 window=30s", _ => {
    for _ in 0..2 { expect ask(local) is some(:time(..)) }
    change_limits("0.0.0.0/0 polls=3 window=20s")
    expect ask(local) is some(:time(..))
    due = Clock.monotonic() + kissed_for(local)
    change_limits("0.0.0.0/0 refuse")
    expect ask("other") is none
    wait(due - Clock.monotonic())
    expect ask(local) is some(:time(..))
    expect ask(local) is none
  })
}

test "sockets that ask while the file changes share one allowance" {
  with_server(limits: "0.0.0.0/0 polls=3 drop-after=100", _ => {
    // The simulation could otherwise pause the whole server for longer than a reload may take.
    sim.set_max_delay(100ms)
    (replies, _) = simulate(
      only: [],
      () => tasks.all(
        () => tasks.map_index(6, i => {
          wait(i / 2 * 500ms)
          ask_patiently(i)
        }),
        () => change_limits("127.0.0.1 polls=3 drop-after=100 window=1h"),
      ),
    )

    expect replies.count(reply => reply is some(:time(..))) == 3
    expect replies.count(reply => reply is some(:kiss(..))) == 3
  })
}
