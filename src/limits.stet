// What a limits file says, and which of its lines a client goes by. README.md has the format.
import addr { Addr, Net, Table }
import cli
import ./pace { Patience, Period, Limit, Polls }

pub data Settings is cli.Cli {
  polls: Polls? = none,
  window: Period? = none,
  drop_after: Patience? = none,
  drop_for: Period? = none,
}

pub type Rule = allow(Settings) | refuse

// The rule for a client with no line.
pub const no_rule = Rule.allow(Settings {})

// A client's present limit, which has the options' value for whatever its rule leaves out. Returns
// none for a refusal.
pub fn Rule.limit(self, default_limit: Limit) -> Limit? {
  claim (result is none) == (self is :refuse)
  claim if self == no_rule { result == default_limit }
  claim if self is :allow(settings) and result is some(limit) {
    limit.polls == (settings.polls else default_limit.polls)
      and limit.window == (settings.window else default_limit.window)
      and limit.drop_after == (settings.drop_after else default_limit.drop_after)
      and limit.drop_for == (settings.drop_for else default_limit.drop_for)
  }

  :allow(settings) = self else return none
  Limit {
    polls: settings.polls else default_limit.polls,
    window: settings.window else default_limit.window,
    drop_after: settings.drop_after else default_limit.drop_after,
    drop_for: settings.drop_for else default_limit.drop_for,
  }
}

pub data Line { number: Int, rule: Rule }

// The whole file, as parsed. What one client goes by is a `Limit`.
pub type LimitsFile { lines: Table<Line> = Table.new() }

pub fn LimitsFile.empty() -> LimitsFile {
  claim every client: Addr { result.line_for(client) is none }

  LimitsFile {}
}

// The line with the smallest network that holds the client.
pub fn LimitsFile.line_for(self, client: Addr) -> Line? {
  claim never panics

  @lines.longest_match(client)
}

pub fn LimitsFile.replace(edit self, take new: LimitsFile) { self = new }

// The limits that the server is going by.
pub shared port InForce = LimitsFile { line_for, replace }

default InForce = LimitsFile.empty()

pub data BadLine { number: Int, problem: LogLine }

const blank = ascii_set(" \t")

// A comment can be in any encoding. Elsewhere, what isn't UTF-8 makes its word a bad one.
// `lines` skips one byte order mark at the very start.
pub fn parse(contents: [u8]) -> LimitsFile {
  claim never panics

  var limits = LimitsFile {}
  text = contents.utf8_lossy()
  for index, line in text.lines() {
    number = index + 1

    // An editor may show this as the end of a line, where a comment would run on past it.
    if line.has('\r') {
      fail BadLine { number, problem: "a carriage return has to be followed by a line feed" }
    }

    words = line.cut('#').0.split_in(blank).filter(word => not word.is_empty())
    if words.is_empty() { continue }
    network = parse_network(words[0], number)
    rule = parse_rule(words[1..], number)
    if limits.lines.put(network, Line { number, rule }) is some(earlier) {
      fail BadLine { number, problem: "the network {words[0]} is already on line {earlier.number}" }
    }
  }

  limits
}

fn parse_network(word: Str, number: Int) -> Net {
  network = addr.parse_net(word) else {
    if addr.parse_net_masked(word) is some(masked) {
      fail BadLine { number, problem: "{word} has bits set after its prefix, unlike {masked}" }
    }

    fail BadLine { number, problem: "{word} isn't an IP address or a network" }
  }

  if network.first.unmapped() != network.first {
    fail BadLine { number, problem: "{word} is IPv4-mapped, so write it as IPv4" }
  }

  network
}

fn parse_rule(words: [Str], number: Int) -> Rule {
  if words.is_empty() { return no_rule }
  if words is ["refuse"] { return :refuse }
  for index, word in words {
    if word == "refuse" { fail BadLine { number, problem: "refuse has to be alone" } }
    (name, value) = word.cut('=')
    if value is none or name is not ("polls" | "window" | "drop-after" | "drop-for") {
      fail BadLine {
        number,
        problem: "{word} isn't refuse, polls=N, window=TIME, drop-after=N or drop-for=TIME",
      }
    }

    if words[..index].any(earlier => earlier.cut('=').0 == name) {
      fail BadLine { number, problem: "{name} is given twice" }
    }
  }

  // Reading the settings as options keeps them to exactly what those take.
  options = words.map(word => "--{word}")
  settings = cli.parse<Settings>("timesync", options.map(option => option[..])) catch e {
    fail BadLine { number, problem: "{e}" }
  }

  :allow(settings)
}
