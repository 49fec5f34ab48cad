// How the running server releases a client whose limit is raised, and what it logs.
import tasks
import server/scenarios { checkpoint, wait, write_file }
import ./running_server {
  allowance_of, ask, ask_patiently, change_limits, kissed_for, local, with_server,
}

with scenarios

// Runs the scenario once the local client has been dropped for 300 s.
fn with_dropped_client(scenario: fn()) {
  with_server(limits: "0.0.0.0/0 polls=2 window=60s drop-after=1 drop-for=300s", _ => {
    for _ in 0..2 { expect ask(local) is some(:time(..)) }
    expect kissed_for(local) <= 60s
    expect kissed_for(local) == 300s
    scenario()
  })
}

const released = `"127.0.0.1" is no longer dropped, since its limit was raised`

test "a raise ends a drop at the next poll, which is logged once" {
  with_dropped_client(() => {
    change_limits("0.0.0.0/0 polls=5 window=60s drop-after=1 drop-for=300s")
    since = checkpoint()
    wait(10s)
    expect since.log_lines().is_empty()
    for _ in 0..3 { expect ask(local) is some(:time(..)) }
    expect kissed_for(local) <= 50s
    expect kissed_for(local) == 300s
    expect ask(local) is none
    expect since.log_lines()
      == [released, `"127.0.0.1" keeps ignoring kisses, and is dropped for 300s`]
  })
}

test "a release is logged even if the client has to wait for room" {
  with_dropped_client(() => {
    change_limits("0.0.0.0/0 polls=2 window=60s drop-after=3 drop-for=300s")
    since = checkpoint()
    interval = kissed_for(local)
    expect interval < 60s and since.log_lines() == [released]
    wait(interval)
    expect ask(local) is some(:time(..))
    expect since.log_lines() == [released]
  })
}

test "a tightened line releases a client if it leaves drop-after to a higher option" {
  with_server(limits: "0.0.0.0/0 polls=2 window=60s drop-after=1", _ => {
    start = Clock.monotonic()
    for _ in 0..2 {
      expect ask("client") is some(:time(..))
      wait(1s)
    }

    expect kissed_for("client") == 58s
    wait(1s)
    expect kissed_for("client") == 300s
    change_limits("0.0.0.0/0 polls=1 window=1h")
    since = checkpoint()
    wait(start + 10s - Clock.monotonic())
    expect kissed_for("client") == 51s
    expect since.log_lines() is [line] and line.contains("is no longer dropped")
    wait(51s)
    expect ask("client") is some(:time(..))
    wait(1s)
    expect kissed_for("client") == 3599s
  })
}

test "a raise in a bad file, or one that's taken back, releases nobody" {
  with_dropped_client(() => {
    since = checkpoint()
    if each(true, false) {
      write_file("limits.txt", "0.0.0.0/0 polls=5\nbad")
    } else {
      change_limits("0.0.0.0/0 polls=5")
      change_limits("0.0.0.0/0 polls=2 window=60s drop-after=1 drop-for=300s")
    }

    wait(90s)
    expect ask(local) is none
    wait(210s)
    expect ask(local) is some(:time(..))
    expect not since.was_logged("is no longer dropped")
  })
}

test "a drop that runs out isn't logged as a release, though the limit was raised" {
  with_dropped_client(() => {
    change_limits("0.0.0.0/0 polls=5")
    since = checkpoint()
    wait(300s)
    expect ask(local) is some(:time(..))
    expect since.log_lines().is_empty()
  })
}

test "a release from a wait isn't logged" {
  with_server(limits: "0.0.0.0/0 polls=1", _ => {
    expect allowance_of("client") == 1
    change_limits("0.0.0.0/0 polls=2")
    since = checkpoint()
    expect allowance_of("client") == 1
    expect since.log_lines().is_empty()
  })
}

test "sockets that ask at once after a raise share one release and one allowance" {
  with_dropped_client(() => {
    change_limits("127.0.0.1 polls=5 drop-after=50")
    since = checkpoint()
    replies = simulate(only: [], () => tasks.map_index(4, i => ask_patiently(i)))
    expect replies.count(reply => reply is some(:time(..))) == 3
    expect replies.count(reply => reply is some(:kiss(..))) == 1
    expect since.log_lines() == [released]
  })
}
