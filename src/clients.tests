import ./limits { Settings, no_rule, office }
import ./pace { Verdict }

const one_in_ten = Limit { polls: 1, window: 10s, drop_after: 3, drop_for: 60s }

fn Clients.ask(edit self, client: Addr, now: MonotonicTime, rule: Rule = no_rule) -> Verdict? {
  @poll(client, now, rule)?.verdict
}

test "each address has its own window" {
  now = Clock.monotonic()
  var clients = Clients.new(one_in_ten, 10)
  for client in [Addr.v4(1), Addr.v4(2), Addr.v6(0, 1), Addr.v6(0, 2)] {
    expect clients.ask(client, now) == :time
  }

  expect clients.ask(:v4(1), now) == :kiss(10s)
}

test "a flood of newcomers can't win a client a fresh allowance" {
  now = Clock.monotonic()
  var clients = Clients.new(one_in_ten, 2)
  expect clients.ask(:v4(0), now) == :time
  expect clients.ask(:v4(1), now) == :time
  for n in 2..100 { expect clients.ask(:v4(u32(n)), now + 1s) is none }
  expect clients.ask(:v4(0), now + 2s) == :kiss(8s)
}

test "a newcomer takes a quiet client's place, and not that of one who was told to come back" {
  now = Clock.monotonic()
  var clients = Clients.new(one_in_ten, 2)
  expect clients.ask(:v4(0), now) == :time
  expect clients.ask(:v4(0), now) == :kiss(10s)
  expect clients.ask(:v4(1), now) == :time

  expect clients.ask(:v4(2), now + 10s) == :time
  expect clients.ask(:v4(3), now + 10s) is none
  expect clients.ask(:v4(0), now + 11s) == :time
  expect clients.paces.size() == 2
}

test "a quiet client is found behind many that aren't" {
  now = Clock.monotonic()
  var clients = Clients.new(one_in_ten, max_eviction_tries + 1)
  for n in 0..max_eviction_tries {
    for _ in 0..2 { _ = clients.ask(:v4(u32(n)), now) }
  }

  expect clients.ask(:v4(100), now) == :time
  expect clients.ask(:v4(101), now + 10s) is none
  expect clients.ask(:v4(101), now + 10s) == :time
}

test "a newcomer looks at 16 clients for a quiet one" {
  now = Clock.monotonic()
  kissed = each(15, 16)
  var clients = Clients.new(one_in_ten, kissed + 1)
  for n in 0..kissed {
    for _ in 0..2 { _ = clients.ask(:v4(u32(n)), now) }
  }

  expect clients.ask(:v4(100), now) == :time
  expect (clients.ask(:v4(101), now + 10s) == :time) == (kissed == 15)
}

test "a dropped client isn't evicted, though its window is empty" {
  now = Clock.monotonic()
  var clients = Clients.new(one_in_ten, 1)
  for _ in 0..5 { _ = clients.ask(:v4(0), now) }
  expect clients.ask(:v4(1), now + 59s) is none
  expect clients.ask(:v4(0), now + 59s) == :silence
  expect clients.ask(:v4(1), now + 70s) == :time
}

const defaults = Limit { polls: 8, window: 64s, drop_after: 4, drop_for: 5m }

// The verdict for a client that goes by this limits file.
fn Clients.poll_under(edit self, file: Str, address: Str, now: MonotonicTime) -> Verdict? {
  client = addr.parse(address) else panic("not an address")
  @ask(client, now, limits.parse(file).line_for(client)?.rule else no_rule)
}

test "each address goes by its own line and the options, whatever the order of the lines" {
  now = Clock.monotonic()
  file = each(office, office.lines().reversed().join("\n"))
  var clients = Clients.new(defaults, 10)
  for (address, polls, wait) in [
    ("10.0.5.1", 200, 64s),
    ("10.0.5.2", 4, 30s),
    ("10.0.5.3", 4, 30s),
    ("2001:db8::1", 8, 64s),
  ] {
    for _ in 0..polls { expect clients.poll_under(file, address, now) == :time }
    expect clients.poll_under(file, address, now) == :kiss(wait)
  }

  expect clients.poll_under(file, "192.168.1.1", now) == :refused
  expect clients.paces.size() == 4
}

// One client's verdicts. Each stage has the rest of the file's one line, and the seconds at which
// the client polls under it.
fn verdicts(stages: [(Str, List<Int>)]) -> List<Verdict?> {
  start = Clock.monotonic()
  var clients = Clients.new(defaults, 1), all = List<Verdict?>()
  for (line, times) in stages {
    for time in times {
      all.push(clients.poll_under("0.0.0.0/0 {line}", "10.0.0.1", start + time * 1s))
    }
  }

  all
}

test "a kissed client is refused only after its next answer, or a window after its wait" {
  kissed: (Str, List<Int>) = ("polls=2 window=10s", [0, 1, 2])
  expect verdicts([kissed, ("refuse", [5, 10, 12])])
    == [:time, :time, :kiss(8s), :kiss(5s), :time, :refused]
  expect verdicts([kissed, ("refuse", [19, 19])])[3..] == [:time, :refused]
  expect verdicts([kissed, ("refuse", [20])])[3..] == [:refused]
}

test "a kissed client that's now refused can still be dropped, and is answered afterward" {
  kissed: (Str, List<Int>) = ("polls=1 window=10s drop-after=1 drop-for=30s", [0, 1])
  expect verdicts([kissed, ("refuse", [2, 31, 32, 33])])[2..]
    == [:last_kiss(30s), :silence, :time, :refused]
}

test "refused requests don't count" {
  expect verdicts([("polls=2", [0]), ("refuse", [1, 1, 1, 1, 1, 1]), ("polls=2", [2, 2])])[7..]
    == [:time, :kiss(62s)]
}

test "a refusal and a shorter window don't win a client a fresh allowance" {
  start = Clock.monotonic()
  var clients = Clients.new(defaults, 1)
  for time in [0s, 1s] {
    expect clients.poll_under("0.0.0.0/0 polls=2 window=60s", "10.0.0.1", start + time) == :time
  }

  expect clients.poll_under("0.0.0.0/0 refuse", "10.0.0.1", start + 10s) == :refused
  short = "0.0.0.0/0 polls=2 window=1s"
  expect clients.poll_under(short, "10.0.0.2", start + 19s) is none
  expect clients.poll_under(short, "10.0.0.1", start + 20s) == :kiss(40s)
}

test "a refused request doesn't hide its quiet client from a newcomer" {
  now = Clock.monotonic()
  var clients = Clients.new(one_in_ten, max_eviction_tries + 1)
  expect clients.ask(:v4(100), now) == :time
  for n in 0..max_eviction_tries { expect clients.ask(:v4(u32(n)), now + 10s) == :time }
  expect clients.ask(:v4(100), now + 10s, :refuse) == :refused
  expect clients.ask(:v4(101), now + 10s) == :time
}

const strict = "polls=2 window=60s drop-after=1 drop-for=300s"

// The verdicts for these stages, once the client has been dropped from 3 until 303.
fn verdicts_after_drop(stages: [(Str, List<Int>)]) -> List<Verdict?> {
  dropped: (Str, List<Int>) = (strict, [0, 1, 2, 3])
  all = verdicts([dropped] + stages)
  expect all[..4] == [:time, :time, :kiss(58s), :last_kiss(300s)]
  all[4..]
}

test "more polls end a drop, and the client can be dropped again under them" {
  expect verdicts_after_drop([(strict.replace("polls=2", "polls=5"), [20, 21, 22, 23, 24, 25])])
    == [:time, :time, :time, :kiss(37s), :last_kiss(300s), :silence]
}

test "a higher drop-after ends a drop" {
  patient = strict.replace("drop-after=1", "drop-after=3")
  expect verdicts_after_drop([(patient, [100, 101, 102, 103, 104, 105])])
    == [:time, :time, :kiss(58s), :kiss(57s), :kiss(56s), :last_kiss(300s)]
}

test "no other change ends a drop" {
  line = each(
    strict,
    "polls=1 window=60s drop-after=1 drop-for=300s",
    "polls=2 window=10s drop-after=1 drop-for=300s",
    "polls=2 window=60s drop-after=1 drop-for=5s",
    "refuse",
  )
  expect verdicts_after_drop([(line, [100, 303])]) == [:silence, :time]
}

test "a raise that's taken back before the client polls releases nobody" {
  expect verdicts_after_drop([("polls=5", []), (strict, [100])]) == [:silence]
}

test "a raise can come from the options" {
  start = Clock.monotonic()
  var clients = Clients.new(defaults, 1)
  for time in 0..4 {
    _ = clients.poll_under("0.0.0.0/0 {strict}", "10.0.0.1", start + time * 1s)
  }

  for time in 20..=25 {
    expect clients.poll_under("#", "10.0.0.1", start + time * 1s) == :time
  }

  expect clients.poll_under("#", "10.0.0.1", start + 26s) == :kiss(34s)
}

test "a raise for one address releases no other" {
  start = Clock.monotonic()
  file = "0.0.0.0/0 {strict}"
  var clients = Clients.new(defaults, 2)
  for time in 0..4 {
    for address in ["10.0.0.1", "10.0.0.2"] {
      _ = clients.poll_under(file, address, start + time * 1s)
    }
  }

  raised = "{file}\n10.0.0.1 polls=5"
  expect clients.poll_under(raised, "10.0.0.1", start + 20s) == :time
  expect clients.poll_under(raised, "10.0.0.2", start + 20s) == :silence
}

test "a raise ends a wait, and forgives the kisses that were ignored" {
  expect verdicts([
    ("polls=1 window=60s drop-after=3", [0, 1, 2, 3]),
    ("polls=2 window=60s drop-after=3", [5, 6, 7, 8, 9]),
  ])[3..] == [:kiss(57s), :time, :kiss(54s), :kiss(53s), :kiss(52s), :last_kiss(300s)]
}

test "a release settles the kiss, so a refusal or a lower limit then applies at once" {
  expect verdicts_after_drop([("polls=5", [20]), ("refuse", [20, 303])])
    == [:time, :refused, :refused]
  expect verdicts_after_drop([("polls=5", [20]), ("polls=1", [21])]) == [:time, :kiss(63s)]
}

test "a client that sits out its wait is answered under its old limit, despite a raise" {
  expect verdicts([("polls=1 window=10s", [0, 1]), ("polls=2 window=60s", [10, 10, 10])])[2..]
    == [:time, :time, :kiss(10s)]
}

test "a released client whose window is full is kissed under its present limit" {
  patient = strict.replace("drop-after=1", "drop-after=3")
  expect verdicts_after_drop([(patient, [20, 21, 22, 60])])
    == [:kiss(40s), :kiss(39s), :kiss(38s), :time]
  expect verdicts_after_drop([("polls=1 drop-after=3", [60, 61])]) == [:kiss(1s), :time]

  // Here `polls` is raised, but not past the answers that still count.
  expect verdicts([("polls=4", [0, 1, 2, 3]), ("polls=1", [4]), ("polls=2", [5, 66])])[4..]
    == [:kiss(63s), :kiss(61s), :time]
}

test "raising drop-after again and again wins a client no extra answer" {
  lines = List.filled_by(50, n => "polls=2 drop-after={n + 1}")
  var stages = List<(Str, List<Int>)>()
  for time, line in lines { stages.push((line, [time, time])) }
  expect verdicts(stages).count(verdict => verdict == :time) == 2
}

// A plain version of the rules for one client, which remembers every answer and is never evicted.
// Its times count from the start of the test.
type Model {
  counts_until: List<Duration> = [],
  come_back_at: Duration = 0s,
  kissed_under: Limit? = none,
  is_settled: Bool = false,
  is_dropped: Bool = false,
  ignored: Int = 0,
}

fn Model.was_kissed_lately(self, now: Duration) -> Bool {
  @kissed_under is some(limit) and now < @come_back_at + limit.window
}

fn Model.release_if_raised(edit self, present: Limit?, now: Duration) {
  (some(was), some(limit)) = (@kissed_under, present) else return
  if now < @come_back_at and (limit.polls > was.polls or limit.drop_after > was.drop_after) {
    @come_back_at = now
    @is_settled = true
    @is_dropped = false
    @ignored = 0
  }
}

// Both limits are none for a client that's refused.
fn Model.limit(self, present: Limit?, now: Duration) -> Limit? {
  if @was_kissed_lately(now) and not @is_settled { @kissed_under } else { present }
}

fn Model.poll(edit self, limit: Limit, now: Duration) -> Verdict {
  if now < @come_back_at {
    if @is_dropped { return :silence }
    @ignored += 1
    if @ignored < limit.drop_after { return :kiss(@come_back_at - now) }
    wait = max(@come_back_at - now, limit.drop_for)
    @come_back_at = now + wait
    @is_dropped = true
    return :last_kiss(wait)
  }

  if @is_dropped or not @was_kissed_lately(now) { @ignored = 0 }
  @is_dropped = false
  var wait = 0s
  while @counts_until.count(end => now + wait < end) >= limit.polls { wait += 1s }
  @is_settled = wait == 0s
  if @is_settled {
    @counts_until.push(now + limit.window)
    return :time
  }

  @come_back_at = now + wait
  @kissed_under = limit
  :kiss(wait)
}

fn Model.is_owed_a_place(self, now: Duration) -> Bool {
  @counts_until.any(end => now < end) or @was_kissed_lately(now)
}

// Small numbers make ties, and clients that get in each other's way.
type Few = Int where 1 <= it <= 3
type Gap = Int where 0 <= it <= 7
data Burst { after_seconds: Gap, client: Few, polls: Few }

test "the table agrees with a model that never forgets" (
  polls: Few,
  drop_after: Few,
  drop_for: Few,
  capacity: Few,
  bursts: List<Burst>,
) {
  limit = Limit { polls, window: 4s, drop_after, drop_for: drop_for * 3s }
  start = Clock.monotonic()
  var clients = Clients.new(limit, capacity), models = Map<Int, Model>(), now = 0s
  for burst in bursts {
    now += burst.after_seconds * 1s
    for _ in 0..burst.polls {
      rivals =
        models.count((other, model) => { other != burst.client and model.is_owed_a_place(now) })

      verdict = clients.ask(:v4(u32(burst.client)), start + now)
      if rivals == capacity {
        expect verdict is none
      } else {
        expect verdict == models.get_or_insert(burst.client, Model {}).poll(limit, now)
      }

      expect clients.paces.size() <= capacity
    }
  }
}

data SmallLine { polls: Few, window: Few, drop_after: Few, drop_for: Few }
type Step = wait(seconds: Few) | poll(client: Bool, times: Few) | allow(SmallLine) | refuse

test "the table agrees with the model however the limits change" (
  first: SmallLine,
  has_room_for_both: Bool,
  steps: List<Step>,
) {
  start = Clock.monotonic()
  var clients = Clients.new(defaults, if has_room_for_both { 2 } else { 1 })
  var models = [Model {}, Model {}], now = 0s, rule = no_rule, present: Limit? = none
  for step in [Step.allow(first)] + steps {
    match step {
      :wait(seconds) => now += seconds * 1s
      :refuse => (rule, present) = (:refuse, none)
      :allow(SmallLine { polls, window, drop_after, drop_for }) => {
        rule = :allow(Settings {
          polls,
          window: window * window * 1s,
          drop_after,
          drop_for: drop_for * 3s,
        })

        present = Limit { polls, window: window * window * 1s, drop_after, drop_for: drop_for * 3s }
      }
      :poll(client, times) => for _ in 0..times {
        is_full = not has_room_for_both and models[Int(not client)].is_owed_a_place(now)
        edit model = models[Int(client)]
        verdict = clients.ask(:v4(u32(Int(client))), start + now, rule)
        model.release_if_raised(present, now)
        match model.limit(present, now) {
          none => expect verdict == :refused
          some(_) if is_full => expect verdict is none
          some(limit) => expect verdict == model.poll(limit, now)
        }
      }
    }
  }
}
