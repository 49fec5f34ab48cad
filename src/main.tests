// The commands' options, and how the server starts.
import net
import server/scenarios { write_file }
import ./running_server { ask, local, start_server, with_program, with_server }

with scenarios

test "a bad option is refused" {
  with_program(() => {
    command = each(
      "serve --listen 127.0.0.1:8090 --polls 0",
      "serve --listen 127.0.0.1:8090 --window 0s",
      "serve --listen 127.0.0.1:8090 --polls 4097",
      "serve --listen 127.0.0.1:8090 --window 8785h",
      "serve --listen 127.0.0.1:8090 --drop-for 0s",
      "serve --listen 127.0.0.1:8090 --drop-for 8785h",
      "serve --listen 127.0.0.1:8090 --drop-after 0",
      "serve --listen 127.0.0.1:8090 --max-clients 0",
      "serve --listen ./timesync.sock",
      "query --server 127.0.0.1:8090 --requests 0",
      "query --server 127.0.0.1:8090 --timeout 0s",
    )
    expect scenarios.run_command(command).exit_code == 2
  })
}

// Runs the command where it would otherwise work, and expects it to do nothing but complain.
fn expect_repeat_refused(command: Str, option: Str) {
  with_program([("a", "127.0.0.2 refuse"), ("b", "::1")], () => {
    socket = net.listen_udp("127.0.0.1", 12300)
    process = scenarios.start_command(command)
    expect process.wait_for_exit(1m) == 2 and process.stdout() == ""
    expect process.stderr().contains("{option} was given twice")
    var datagram = List<u8>()
    expect Udp.receive_now(socket, edit datagram, 100) is :empty
  })
}

test "a repeated option is refused" {
  (command, option) = each(
    ("serve --listen 127.0.0.1:0 --limits a --limits b", "--limits"),
    ("serve --listen 127.0.0.1:0 --listen [::1]:0", "--listen"),
    ("serve --listen 127.0.0.1:0 --polls 4 --polls=4", "--polls"),
    ("query --server 127.0.0.1:12300 --requests 1 --requests 2", "--requests"),
    ("explain --limits a --limits b --address 127.0.0.2", "--limits"),
  )

  expect_repeat_refused(command, option)
}

test "no option of any command can be repeated, even with the same value" {
  command = each(
    "serve --listen=127.0.0.1:0 --polls=8 --window=64s --drop-after=4 --drop-for=5m"
      + " --max-clients=9 --limits=a",
    "query --server=127.0.0.1:12300 --requests=4 --interval=1s --timeout=1s --max-wait=10s",
    "explain --limits=a --address=::1",
  )

  words = command.words().list()
  repeat = words[each(1..words.size)]
  expect_repeat_refused("{command} {repeat}", repeat.cut('=').0)
}

test "the ready line names the port that the server really has" {
  with_program(() => {
    server = start_server("", listen: "127.0.0.1:{each(8090, 0)}")
    address = server.stdout().trim().strip_prefix("listening on ") else panic("no ready line")
    expect scenarios.run_command("query --server {address}").exit_code == 0
  })
}

test "a server on an IPv6 address names its port, and kisses a query" {
  with_program(() => {
    ready = start_server("--polls 2", listen: "[::1]:0").stdout()
    port = ready.trim().strip_prefix("listening on [::1]:") else panic("no ready line")
    result = scenarios.run_command("query --server [::1]:{port}")
    expect result.exit_code == 0 and result.stdout.lines().last() == "samples 2"
    expect result.stderr.lines() is [line]
      and line.starts_with("request 3: the server asks for a wait of")
  })
}

test "a second server can't take the address, and names a bad limits file before it tries" {
  with_server(_ => {
    write_file("bad.txt", "bad\n")
    (options, exit_code, problem) =
      each(("", 1, "the address is already in use"), ("--limits bad.txt", 2, "line 1"))

    result = scenarios.run_command("serve --listen :8090 {options}")
    expect result.exit_code == exit_code and result.stdout == ""
    expect result.stderr.lines() is [message] and message.contains(problem)
    expect ask(local) is some(:time(..))
  })
}
