// What `query` reports when either clock is set between its samples.
import net
import tasks
import server/scenarios { CommandResult }
import ./scripted_server { SteadyClocks, Tenths, expect_request, ms, report, run_query }
import ./wire

with scenarios

const hour = 3_600_000 * ms

// The sample that a request is to give, in nanoseconds.
data Reply { offset: Int, delay: Int }

fn reply(offset: Int, delay: Int) -> Reply { Reply { offset, delay } }

// Answers the next request after `delay`, saying that it came and went at `server_time(origin)`.
fn answer_after(socket: net.Socket, delay: Int, server_time: fn(Timestamp) -> Timestamp) {
  request = expect_request(socket)
  time = server_time(request.origin)
  request.send(socket, wire.encode(:time(request.origin, time, time)), after: delay / ms * 1ms)
}

fn give(socket: net.Socket, replies: [Reply]) {
  for Reply { offset, delay } in replies {
    answer_after(socket, delay, origin => origin + delay / 2 + offset)
  }
}

const steady = SteadyClocks {}

// What the command gives for exactly these samples.
fn result_for(options: Str, replies: [Reply], clocks: SteadyClocks = steady) -> CommandResult {
  run_query(options, clocks, (socket, _) => give(socket, replies)).0
}

fn clock_was_set(number: Int) -> Text {
  "request {number}: a clock has been set, so the earlier samples are left out\n"
}

// What the command gives if `best` is reported, and a clock is found to be set at these requests.
fn reporting(best: Reply, samples: Int, set_at: [Int]) -> CommandResult {
  CommandResult {
    stdout: report(best.offset, best.delay, samples),
    stderr: set_at.map(clock_was_set).join(""),
  }
}

test "a sample from before the server's clock was put right isn't reported" {
  replies = [reply(hour, 2 * ms), reply(0, 8 * ms), reply(0, 4 * ms), reply(0, 6 * ms)]
  expect result_for("", replies) == reporting(reply(0, 4 * ms), samples: 3, set_at: [2])
}

test "a sample from before this machine's clock was put right isn't reported" {
  (result, _) = run_query("", steady, (socket, _) => {
    give(socket, [reply(hour, 2 * ms), reply(hour, 4 * ms), reply(hour, 6 * ms)])
    _ = tasks.sleep(100ms)
    scenarios.move_clock(1h)
    give(socket, [reply(0, 8 * ms)])
  })

  expect result == reporting(reply(0, 8 * ms), samples: 1, set_at: [4])
}

test "a difference of exactly the limit isn't a conflict, but a nanosecond more is" {
  sign = each(1, -1)
  options = "--requests 2 --interval 990ms"
  first = reply(0, 4 * ms)
  expect result_for(options, [first, reply(sign * 6 * ms, 6 * ms)])
    == reporting(first, samples: 2, set_at: [])

  beyond = reply(sign * 6_000_001, 6 * ms)
  expect result_for(options, [first, beyond]) == reporting(beyond, samples: 1, set_at: [2])
}

test "a conflict with one kept sample leaves out all of them" {
  replies = [reply(0, 2 * ms), reply(40 * ms, 200 * ms), reply(80 * ms, 4 * ms)]
  expect result_for("--requests 3", replies)
    == reporting(reply(80 * ms, 4 * ms), samples: 1, set_at: [3])
}

test "a sample stays left out when the clock is set back again" {
  replies = [reply(0, 2 * ms), reply(-hour, 4 * ms), reply(0, 8 * ms), reply(0, 6 * ms)]
  expect result_for("", replies) == reporting(reply(0, 6 * ms), samples: 2, set_at: [2, 3])
}

test "offsets from the two ends of the protocol's range conflict, and don't overflow" {
  (result, _) = run_query("--requests 2", steady, (socket, _) => {
    answer_after(socket, 2 * ms, _ => Int.max_value())
    answer_after(socket, 4 * ms, _ => 0)
  })

  // The simulated date halfway through the second exchange, which is 2027-03-01 09:00:00.255.
  date = 1_803_891_600_255 * ms
  expect result == reporting(reply(-date, 4 * ms), samples: 1, set_at: [2])
}

test "time that this machine spends asleep counts toward the drift that's allowed" {
  (offset, samples) = each((3 * 1000 * ms, 2), (4 * 1000 * ms, 1))
  clocks = SteadyClocks { asleep_for: hour }
  result = result_for("--requests 2", [reply(0, 0), reply(offset, 0)], clocks)
  expect result.stdout.lines().last() == "samples {samples}"
}

// What happens around one request. Small changes are near the limit, so only some are noticed.
data Round {
  each_way: Milliseconds,
  is_lost: Bool,
  change: Change,
  is_ours: Bool,  // whether it's this machine's clock that's set, and not the server's
}

type Change = keep | ahead(Milliseconds) | behind(Milliseconds) | hour_ahead | hour_behind
type Milliseconds = Int where 0 <= it <= 8

fn Round.delay(self) -> Int { 2 * @each_way * ms }

// What the change of a clock, in the pause after the request, adds to the offset.
fn Round.step(self) -> Int {
  match @change {
    :keep => 0
    :ahead(count) => count * ms
    :behind(count) => -count * ms
    :hour_ahead => hour
    :hour_behind => -hour
  }
}

fn play_rounds(socket: net.Socket, rounds: [Round]) {
  var offset = 0
  for round in rounds {
    if round.is_lost {
      _ = expect_request(socket)
    } else {
      give(socket, [reply(offset, round.delay())])
    }

    _ = tasks.sleep(1ms)
    if round.is_ours { scenarios.move_clock(-round.step() / ms * 1ms) }
    offset += round.step()
  }
}

// A plain model of README.md's rule, which compares each sample with every one that's kept.
fn expected_result(rounds: [Round], interval: Int) -> CommandResult {
  var kept = List<(Reply, Int)>(), log = "", now = 0, offset = 0
  for i, round in rounds {
    sent = now
    if round.is_lost {
      now += 1000 * ms
      log.add("request {i + 1}: the server didn't reply\n")
    } else {
      now += round.delay()
      is_set = kept.any(((earlier, earlier_sent)) => {
        limit = earlier.delay / 2 + round.delay() / 2 + (now - earlier_sent) / 1000
        (offset - earlier.offset).abs() > limit
      })

      if is_set {
        kept.clear()
        log.add(clock_was_set(i + 1))
      }

      kept.push((reply(offset, round.delay()), sent))
    }

    now += interval
    offset += round.step()
  }

  best = kept.min_by(((earlier, _)) => earlier.delay) else return CommandResult {
    exit_code: 1,
    stderr: log + "error: no request gave a usable sample\n",
  }

  CommandResult { stdout: report(best.0.offset, best.0.delay, kept.size), stderr: log }
}

test "the report follows the rule for conflicts, whenever either clock is set and by how much" (
  tenths: Tenths,
  rounds: [Round; 6],
) {
  interval = 10 + tenths * 100
  options = "--requests 6 --interval {interval}ms"
  (result, _) = run_query(options, steady, (socket, _) => play_rounds(socket, rounds))
  expect result == expected_result(rounds, interval * ms)
}
