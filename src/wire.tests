import codec

fn hex(text: Str) -> List<u8> { codec.from_hex(text.replace(" ", "")) else panic("bad hex") }

expect encode(:request(0x0102_0304_0506_0708))
  == hex("54530151 0102030405060708 0000000000000000 0000000000000000")

expect encode(:time(1, 2, 0x7fff_ffff_ffff_ffff))
  == hex("54530154 0000000000000001 0000000000000002 7fffffffffffffff")

expect encode(:kiss(1, 1_000_000_000))
  == hex("5453014b 0000000000000001 000000003b9aca00 0000000000000000")

test "a packet of the wrong size is refused" (packet: Packet) {
  bytes = encode(packet)
  expect decode(bytes) == packet
  for size in 0..packet_size { expect decode(bytes[..size]) is none }
  expect decode(bytes + [0]) is none
}

test "a damaged packet is refused, or read as exactly what it now says" (packet: Packet, byte: u8) {
  for at in 0..packet_size {
    var bytes = encode(packet)
    bytes[at] = byte
    if decode(bytes) is some(other) { expect encode(other) == bytes }
  }
}

test "a timestamp past the protocol's range is refused" {
  var bytes = encode(:time(0, 0, 0))
  bytes[each(4, 12, 20)] = 0x80
  expect decode(bytes) is none
}
