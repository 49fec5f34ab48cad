pub const office = """
  # the office, its NAT and other IPv4 clients
  10.0.0.0/8   polls=4 window=30s
  10.0.5.1     polls=200 drop-after=50
  0.0.0.0/0    refuse
  """

fn line_in(contents: [u8], client: Str) -> Line? {
  parse(contents).line_for(addr.parse(client) else panic("not an address"))
}

test "a client goes by the smallest network that holds it" {
  expect line_in(office, "10.0.5.1")
    == Line { number: 3, rule: :allow(Settings { polls: 200, drop_after: 50 }) }
  expect line_in(office, "10.0.5.2")
    == Line { number: 2, rule: :allow(Settings { polls: 4, window: 30s }) }
  expect line_in(office, "192.168.1.1") == Line { number: 4, rule: :refuse }
  expect line_in(office, "2001:db8::1") is none
}

test "an IPv4 client matches only IPv4 lines, however its address is written" {
  client = each("10.0.0.1", "::ffff:10.0.0.1")
  expect line_in("::/0\n::/64\n::fffe:0:0/95\n::10.0.0.1", client) is none
  expect line_in("0.0.0.0/0\n::/80", client)?.number == 1
  expect line_in("0.0.0.0/0", each("::10.0.0.1", "64:ff9b::10.0.0.1", "2002:a00:1::")) is none
}

test "blanks, comments and CRLF are skipped" {
  contents = concat(["\r\n \t\n# caf", [0xe9], "\r\n\t::1 \t drop-for=1h30m#polls=0\r\n::2\r\n"])
  expect line_in(contents, "::1") == Line { number: 4, rule: :allow(Settings { drop_for: 90m }) }
  expect line_in(contents, "::2") == Line { number: 5, rule: :allow(Settings {}) }
  expect line_in("# only a comment", "::1") is none
}

test "a setting takes the least and the most that its option does" {
  expect line_in("::1 polls=1 window=1us drop-after=1 drop-for=1us", "::1")?.rule
    == :allow(Settings { polls: 1, window: 1us, drop_after: 1, drop_for: 1us })
  expect line_in(
    "::1 drop-for=366d drop-after={Int.max_value()} window=8784h polls=4096",
    "::1",
  )?.rule
    == :allow(Settings { polls: 4096, window: 8784h, drop_after: Int.max_value(), drop_for: 8784h })
}

test "the first bad line is named, with what's wrong" {
  (line, problem) = each(
    ("10.0.0.1/32 polls=2", "already on line 1"),
    ("10.0.0.1/8", "bits set after its prefix"),
    ("::ffff:10.0.0.2", "IPv4-mapped"),
    ("::ffff:0:0/96", "IPv4-mapped"),
    ("10.0.0.2 polls=0", "polls must be 1 to 4096"),
    ("10.0.0.2 polls=4097", "polls must be 1 to 4096"),
    ("10.0.0.2 polls=1 polls=1", `"polls" is given twice`),
    ("10.0.0.2 refuse polls=1", "alone"),
    ("10.0.0.2 polls=1 refuse", "alone"),
    ("10.0.0.2 refuse refuse", "alone"),
    ("10.0.0.2 burst=3", "burst=3"),
    ("10.0.0.2 polls 3", "isn't refuse"),
    ("10.0.0.2 drop_after=3", "isn't refuse"),
    ("10.0.0.2 help", "isn't refuse"),
    ("10.0.0.2 polls=", "polls"),
    ("10.0.0.2 window=30", "window"),
    ("10.0.0.2 window=1500ns", "window"),
    ("10.0.0.2 window=8785h", "window"),
    ("10.0.0.2 drop-after=0", "drop-after"),
    ("10.0.0.2 drop-for=0s", "drop-for"),
    ("10.0.0.2\rrefuse", "carriage return"),
    ("10.0.0.2 refuse\r\r", "carriage return"),
    ("10.0.0.2\u{c}refuse", "isn't an IP address"),
    ("10.0.0.0/33", "isn't an IP address"),
    ("fe80::1%eth0", "isn't an IP address"),
    ("refuse", "isn't an IP address"),
  )

  expect parse("10.0.0.1\n{line}\nalso bad\n") fails e
    and e.number == 2
    and e.problem.unquoted().contains(problem)
}

test "any bytes are either taken or refused" (contents: List<u8>, setting: Text) {
  _ = parse(contents) catch _ {}
  _ = parse("::1 {each("polls", "window")}={setting}") catch _ {}
}

// A line as an editor shows it, which may refuse an address of its own.
data ShownLine { refuses: Bool, has_comment: Bool, ending: Ending }

table Ending | text: Str {
  lf         | "\n"
  crlf       | "\r\n"
  cr         | "\r"
}

test "a file is taken with every line that an editor shows, or else its lone CR is named" (
  lines: List<ShownLine>,
) {
  var contents = ""
  for i, line in lines {
    if line.refuses { contents.add("::{i} refuse") }
    if line.has_comment { contents.add("# office") }
    contents.add(line.ending.text)
  }

  // Only a lone CR is left, on the same line as before.
  (before, after) = contents.replace("\r\n", "\n").cut('\r')
  limits = parse(contents) catch e {
    expect after is not none and e.number == before.count("\n") + 1
    expect e.problem.unquoted().contains("carriage return")
    return
  }

  for i, line in lines {
    address = addr.parse("::{i}") else panic("not an address")
    expect (limits.line_for(address)?.rule == :refuse) == line.refuses
  }

  expect after is none
}

// A network that holds the client, or else differs from it in one bit.
data Nearby { prefix_length: u8, flipped_bit: u8? }

test "the lookup agrees with trying every line" (client: Addr, nearby: List<Nearby>) {
  var networks = List<Net>()
  for each in nearby {
    var bytes = client.bytes()
    width = bytes.size * 8
    if each.flipped_bit is some(bit) { bytes[bit % width / 8] ^= 1 << (bit % 8) }
    address = addr.from_bytes(bytes) else panic("not an address")
    network = Net.new(address, each.prefix_length % (width + 1)) else panic("not a network")
    if network.first.unmapped() == network.first { networks.push_unique(network) }
  }

  smallest = networks
    .filter(network => network.contains_exact(client.unmapped()))
    .max_by(network => network.prefix_length)
  line = parse(networks.map(network => "{network}\n").join("")).line_for(client)
  expect line.map(found => networks[found.number - 1]) == smallest
}
