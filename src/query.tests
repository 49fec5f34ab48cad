// These tests run the command against a scripted server, on a simulated network and clock.
import server/scenarios { CommandResult, run_command }
import ./main
import ./scripted_server {
  exit_time, expect_request, instant, next_request, play, query_against, report, run_query,
  server_offset,
}

with scenarios

test "the sample with the shortest delay is reported" {
  (result, (there, back)) = run_query("", (socket, _) => {
    _ = expect_request(socket).answer(socket, 300ms, 0s)
    shortest = expect_request(socket).answer(socket, 30ms, 10ms)
    _ = play(socket, [:ignore, :answer(0s, 90ms)])
    shortest
  })

  expect result.exit_code == 0
  expect result.stdout == report(server_offset + (there - back) / 2, there + back, samples: 3)
  expect result.stderr == "request 3: the server didn't reply\n"
}

test "a sample whose delay would be negative is left out" {
  (result, _) = query_against("--requests 2", [:claim_to_hold(1s), instant])
  expect result.stdout == report(server_offset, 0, samples: 1)
  expect result.stderr == "request 1: the timestamps contradict each other\n"
}

test "a datagram that doesn't echo the request is skipped" {
  (result, _) = query_against("--requests 1", [:send_strays_first])
  expect result == CommandResult { stdout: report(server_offset, 0, samples: 1) }
}

test "a late reply isn't taken for the next request's" {
  (result, _) = query_against("--requests 2 --interval 0s", [:answer(0s, 1.5s), :ignore])
  expect result.exit_code == 1 and result.stdout == ""
}

test "each request waits for --timeout, and then for --interval" {
  (options, gap) = each(("", 1250ms), ("--timeout 3s", 3250ms), ("--interval 2s", 3s))
  (_, requests) = query_against(options, [:ignore, :ignore, :ignore, :ignore])
  expect requests.map(request => request.at - requests[0].at) == [0s, gap, gap * 2, gap * 3]
}

test "with no sample, the command fails and prints no estimate" {
  (result, _) = query_against("--requests 1", [each(:ignore, :kiss(5s), :claim_to_hold(-1us))])
  expect result.exit_code == 1 and result.stdout == ""
  expect result.stderr.contains("no request gave a usable sample")
}

test "a port that nothing listens on is reported for each request" {
  scenarios.run(main.main, autostart: false, () => {
    result = run_command("query --server 127.0.0.1:9000 --requests 2")
    expect result.exit_code == 1 and result.stdout == ""
    expect result.stderr.lines() == [
      "request 1: the server couldn't be reached",
      "request 2: the server couldn't be reached",
      "error: no request gave a usable sample",
    ]
  })
}

test "there's no pause after the last request, even if it's kissed" {
  _ = run_query("--requests 2 --interval 5s", (socket, command) => {
    start = Clock.monotonic()
    expect_request(socket).play(socket, instant)
    expect_request(socket).play(socket, :kiss(10s))
    expect exit_time(command) - start == 5s
    expect next_request(socket) is none
  })
}
