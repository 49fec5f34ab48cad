// What `explain` says of a limits file. `serve` has to refuse the same files as it starts.
import server/scenarios { CommandResult, run_command, write_file }
import ./limits { office }
import ./running_server { with_program }

with scenarios

const mark = "\u{feff}"

fn explain(contents: [u8], address: Str = "10.0.0.1") -> CommandResult {
  write_file("limits.txt", contents)
  run_command("explain --limits limits.txt --address {address}")
}

// Expects either command to refuse the file at this path, and returns its message.
fn refusal_at(path: Str) -> Text {
  command = each("explain --address 10.0.0.1", "serve --listen 127.0.0.1:8090")
  result = run_command("{command} --limits {path}")
  expect result.exit_code == 2 and result.stdout == ""
  [message] = result.stderr.lines() else panic("there should be one line")
  message
}

fn refusal_of(contents: [u8]) -> Text {
  write_file("limits.txt", contents)
  refusal_at("limits.txt")
}

test "explain names the line that an address goes by" {
  with_program(() => {
    for (address, stdout) in [
      ("10.0.5.1", "line 3\n"),
      ("10.0.5.2", "line 2\n"),
      ("192.168.1.1", "line 4\n"),
      ("2001:db8::1", "no line\n"),
    ] {
      expect explain(office, address) == CommandResult { stdout }
    }

    expect explain("# only a comment") == CommandResult { stdout: "no line\n" }
    expect explain(office, "10.0.0.0/8").exit_code == 2
  })
}

test "explain takes an IPv4-mapped address as the IPv4 client that it stands for" {
  with_program(() => {
    expect explain("10.0.0.0/8\n", "::ffff:10.0.0.1").stdout == "line 1\n"
  })
}

test "a bad line in the limits file is named" {
  line = each(
    "10.0.0.1/32 polls=2",
    "10.0.0.1/8",
    "::ffff:10.0.0.2",
    "10.0.0.2 polls=0",
    "10.0.0.2 polls=1 polls=1",
    "10.0.0.2 refuse polls=1",
    "10.0.0.2 burst=3",
  )
  with_program(() => {
    expect refusal_of("10.0.0.1\n{line}\n").contains(`"limits.txt", line 2: `)
  })
}

test "a line with two things wrong gets one message" {
  (contents, ending) = each(
    ("10.0.0.1/8 polls=0\n", `1: "10.0.0.1/8" has bits set after its prefix, unlike 10.0.0.0/8`),
    ("10.0.0.1 polls=0 polls=1\n", `1: "polls" is given twice`),
    ("10.0.0.1 polls=0 refuse\n", "1: refuse has to be alone"),
    ("10.0.0.1\n10.0.0.1/32 polls=0\n", "2: --polls must be 1 to 4096"),
  )
  with_program(() => { expect refusal_of(contents).ends_with("line {ending}") })
}

test "a carriage return with no line feed after it makes the file bad, in a comment too" {
  (contents, number) = each(
    ("# office\r127.0.0.2 refuse\r", 1),
    ("127.0.0.3 refuse\r\n# office\r127.0.0.2 refuse\n", 2),
    ("127.0.0.2 refuse\n# end\r", 2),
  )
  with_program(() => {
    expect refusal_of(contents).contains("line {number}: a carriage return")
  })
}

test "a byte order mark alone is an empty file, and a second one is a bad line" {
  (contents, problem) = each((mark, "the file is empty"), ("{mark}{mark}", "line 1: "))
  with_program(() => { expect refusal_of(contents).contains(problem) })
}

test "a byte order mark is skipped at the start of a file that has more in it" {
  (rest, stdout) = each(("# office\r\n127.0.0.2 refuse\r\n", "line 2\n"), ("\n", "no line\n"))
  with_program(() => {
    expect explain("{mark}{rest}", "127.0.0.2") == CommandResult { stdout }
  })
}

test "a later byte order mark is allowed only in a comment" {
  with_program(() => {
    expect explain("# a{mark}\n10.0.0.1\n").stdout == "line 2\n"
    expect refusal_of("# a\n{mark}10.0.0.1\n").contains("line 2: ")
  })
}

test "a limits file that's empty, missing or a folder is refused" {
  (path, problem) = each(
    ("empty", "the file is empty"),
    ("missing", "no such file or folder"),
    ("folder", "it's a folder"),
  )
  with_program([("empty", ""), ("folder/file", "::1")], () => {
    expect refusal_at(path).contains("\"{path}\": {problem}")
  })
}

test "a limits file can have 1 MiB, and no more" {
  (start, extra) = each(("10.0.0.1 #", "\n"), ("{mark}10.0.0.1 refuse #", " "))
  largest = start + " ".repeat(1_048_576 - start.size)
  with_program(() => {
    expect explain(largest).stdout == "line 1\n"
    expect refusal_of(largest + extra).contains(`"limits.txt": the file is over 1 MiB`)
  })
}
