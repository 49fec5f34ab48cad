import server/scenarios

with scenarios

test "a request that can't be sent is a miss, unless the socket is broken" {
  :ok(socket) = Udp.connect("127.0.0.1", 9000) else panic("no socket")
  var kisses = Kisses.new()
  Udp.write.answer_next(:refused)
  expect take_sample(socket, edit kisses, 1) fails Miss.unreachable
  Udp.write.answer_next(:timed_out)
  expect take_sample(socket, edit kisses, 1) fails Miss.no_reply
  Udp.write.answer_next(each(:closed, :malformed))
  expect take_sample(socket, edit kisses, 1) fails Error.socket_failed
  Udp.receive.answer_next(each(:closed, :malformed))
  expect take_sample(socket, edit kisses, 1) fails Error.socket_failed
}
