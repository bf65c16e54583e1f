// Does what README.md tells a user to do.
import interleave { Message, Receiver, Sender }

test "after reconnecting, a message has its own kind and time, and an old ticket stops nothing" {
  upload = Message { channel: 1, kind: 7, time: 1000, body: copy "one".bytes }
  greeting = Message { channel: 1, kind: 0, time: 2000, body: copy "two".bytes }

  var connection: u64 = 0
  var sender = Sender.new(connection), receiver = Receiver.new()
  ticket = sender.send(upload)
  receiver.push(sender.next_bytes(1500))
  expect receiver.next() == :message(upload)

  // The connection is lost, and you open another.
  connection += 1
  sender = Sender.new(connection)
  sender.send(greeting)
  was_stopped = sender.abandon(ticket)  // This is false, and the greeting goes out.

  receiver.push(sender.next_bytes(1500))
  expect not was_stopped and receiver.next() == :message(greeting)
}
