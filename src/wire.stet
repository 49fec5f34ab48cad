// The protocol's packets. All of them are the same size, so a request with a forged sender can't
// be used to amplify a flood. README.md has the layout.
must not panic

pub const packet_size = 28

// "TS", and the protocol's version.
const magic: [u8; 3] = ['T', 'S', 1]

// One of the three numbers in a packet. It takes 8 bytes, and its top bit is clear.
type Field = Int where it >= 0

// Nanoseconds since the start of 1970 (UTC), which reaches into the year 2262.
pub type Timestamp = Int where 0 <= it <= 0x7fff_ffff_ffff_ffff

pub type Nanoseconds = Int where it >= 0

// `origin` is always the client's transmit time, which ties a reply to its request.
pub type Packet =
  | request(origin: Timestamp)
  | time(origin: Timestamp, received: Timestamp, transmitted: Timestamp)
  | kiss(origin: Timestamp, wait: Nanoseconds)

// README.md's table. It shares nothing with the code, so that the server's claims, which read
// packets by `decode`, are about the published protocol.
spec fn is_layout_of(bytes: [u8], packet: Packet) -> Bool {
  match packet {
    :request(origin) => is_row(bytes, 'Q', origin, 0, 0)
    :time(origin, received, transmitted) => is_row(bytes, 'T', origin, received, transmitted)
    :kiss(origin, wait) => is_row(bytes, 'K', origin, wait, 0)
  }
}

spec fn is_row(bytes: [u8], kind: u8, origin: Int, first: Int, second: Int) -> Bool {
  bytes.size == 28
    and bytes[..4] == ['T', 'S', 1, kind]
    and bytes.be64(4) == origin
    and bytes.be64(12) == first
    and bytes.be64(20) == second
}

pub fn encode(packet: Packet) -> List<u8> {
  claim result.size == packet_size
  claim decode(result) == packet
  claim is_layout_of(result, packet)

  match packet {
    :request(origin) => lay_out('Q', origin, 0, 0)
    :time(origin, received, transmitted) => lay_out('T', origin, received, transmitted)
    :kiss(origin, wait) => lay_out('K', origin, wait, 0)
  }
}

fn lay_out(kind: u8, origin: Field, first: Field, second: Field) -> List<u8> {
  var bytes = List<u8>()
  bytes.extend(magic)
  bytes.push(kind)
  bytes.put_be64(u64(origin))
  bytes.put_be64(u64(first))
  bytes.put_be64(u64(second))
  bytes
}

// Returns none for anything that `encode` couldn't have written.
pub fn decode(bytes: [u8]) -> Packet? {
  claim every packet: Packet { (result == packet) == is_layout_of(bytes, packet) }

  if bytes.size != packet_size or not bytes.starts_with(magic) { return none }
  origin = try field_at(bytes, 4)
  first = try field_at(bytes, 12)
  second = try field_at(bytes, 20)
  match bytes[3] {
    'Q' if first == 0 and second == 0 => :request(origin)
    'T' => :time(origin, first, second)
    'K' if second == 0 => :kiss(origin, first)
    else => none
  }
}

fn field_at(bytes: [u8], at: Int) -> Field? { Field.of(try bytes.be64(at)) }
