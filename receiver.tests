import sim
import ./helpers { everything, plain, run }
import ./message { Abandoned, Message }
import ./sender { Sender }

// Returns the messages that are ready, in a test that abandons none.
fn Receiver.drain(edit self) -> List<Message> {
  var messages = List<Message>()
  while @next() is some(event) {
    :message(message) = event else panic("a message was abandoned")
    messages.push(message)
  }

  messages
}

fn given(stream: [u8]) -> Receiver {
  var receiver = Receiver.new()
  receiver.push(stream)
  receiver
}

test "a header inherits what it leaves out" {
  var receiver = given(concat([[0xe1, 8, 2, 20], "ab", [0x11], "cd", [0x41, 1], "e"]))
  expect receiver.drain() == [
    Message { channel: 1, kind: 8, time: 20, body: ['a', 'b'] },
    Message { channel: 1, kind: 8, time: 40, body: ['c', 'd'] },
    Message { channel: 1, kind: 8, time: 40, body: ['e'] },
  ]

  receiver.finish()
}

test "a message is returned as soon as it's complete" {
  var receiver = given(concat([[0x41, 0x81, 0x08], run('a', 1024), [0x42, 2], "hi", [0x03]]))
  expect receiver.drain() == [plain(2, "hi"), plain(3, "")]
  receiver.push([0x01, 'a'])
  expect receiver.drain() == [plain(1, run('a', 1025))]
}

test "the piece size can change while messages are open" {
  var receiver = given(concat([[0x0f, 1, 0x41, 4], "a", [0x42, 3], "x", [0x0f, 2, 0x01], "bc"]))
  receiver.push(concat([[0x02], "yz", [0x01], "d"]))
  expect receiver.drain() == [plain(2, "xyz"), plain(1, "abcd")]
  expect receiver.piece_size == 2
}

test "an abandoned message is reported, and its header is still inherited" {
  var receiver = given(concat([[0x0f, 1, 0xe1, 8, 2, 20], "a", [0x42, 2], "x", [0x1f, 1]]))
  expect receiver.next() == :abandoned(Abandoned { channel: 1, kind: 8, time: 20 })
  receiver.push(concat([[0x11], "c", [0x02], "y", [0x01], "d"]))
  expect receiver.drain()
    == [plain(2, "xy"), Message { channel: 1, kind: 8, time: 40, body: ['c', 'd'] }]

  receiver.finish()
}

test "each abandoned message is reported once and in its place, behind events that are unread" {
  var receiver = given(concat([[0x0f, 1, 0x41, 2], "a", [0x42, 2], "x", [0x03, 0x1f, 2, 0x1f, 1]]))
  receiver.push(concat([[0x1f, 2, 0x03, 0x01], "b", [0x1f, 1]]))
  expect receiver.next() == :message(plain(3, ""))
  expect receiver.next() == :abandoned(Abandoned { channel: 2, kind: 0, time: 0 })
  expect receiver.next() == :abandoned(Abandoned { channel: 1, kind: 0, time: 0 })
  expect receiver.next() == :message(plain(3, ""))
  expect receiver.next() == :abandoned(Abandoned { channel: 1, kind: 0, time: 0 })
  expect receiver.next() is none
}

test "a notice that abandons nothing is ignored" {
  var receiver = given([0x1f, 1, 0x01, 0x1f, 1])
  expect receiver.drain() == [plain(1, "")]
}

test "a closed channel inherits from zeros again, and the others from what they said last" {
  var receiver = given(concat([[0xe1, 8, 1, 20], "a", [0xe2, 9, 1, 30], "b"]))
  expect receiver.drain().size == 2
  receiver.push([0x2f, 1])
  expect receiver.next() is none and receiver.channel_count() == 1

  receiver.push([0x11, 0x12, 'c'])
  expect receiver.drain() == [plain(1, ""), Message { channel: 2, kind: 9, time: 60, body: ['c'] }]
  receiver.finish()
}

test "a notice that closes an unknown channel is ignored" {
  var receiver = given([0x2f, 1, 0x01, 0x2f, 1, 0x2f, 1])
  expect receiver.drain() == [plain(1, "")] and receiver.channel_count() == 0
  receiver.finish()
}

test "a channel can't be closed inside a message" {
  var receiver = given(concat([[0x0f, 1, 0x41, 2], "a", [0x2f, 1]]))
  expect receiver.next() fails :interrupted_message(1)
}

test "the longest header can be split anywhere" {
  most = u64.max_value()
  message = Message { channel: most, kind: most, time: Int.min_value(), body: run('a', 200) }
  var sender = Sender.new()
  sender.send(message)
  stream = sender.next_bytes(everything)
  for at in 0..stream.size {
    var receiver = given(stream[..at])
    expect receiver.next() is none
    if at > 0 { expect receiver.finish() fails :cut_short }
    receiver.push(stream[at..])
    expect receiver.drain() == [message]
    receiver.finish()
  }
}

test "a stream that ends between a message's pieces is cut short" {
  expect given(concat([[0x41, 0x81, 0x08], run('a', 1024)])).finish() fails :cut_short
}

test "what came before damage is returned, and nothing after it" {
  var receiver = given(concat([[0x41, 1], "a", [0xff], [0x01], "b"]))
  expect receiver.next() == :message(plain(1, "a"))
  expect receiver.next() fails :unknown_notice(0xff)
  receiver.push([0x01, 'c'])
  expect receiver.next() fails :unknown_notice(0xff)
  expect receiver.finish() fails :unknown_notice(0xff)
}

test "a message can't begin inside another" {
  var receiver = given(concat([[0x41, 0x81, 0x08], run('a', 1024), [0x41, 1], "b"]))
  expect receiver.next() fails :interrupted_message(1)
}

test "a later piece is refused if it states or steps any field, even to the value that it has" {
  // These are the flags and the bytes of each way to put a field.
  kind: (u8, List<u8>) = each((0, []), (0x80, [8]), (0x80, [9]))
  size: (u8, List<u8>) = each((0, []), (0x40, [2]), (0x40, [1]))
  time: (u8, List<u8>) =
    each((0, []), (0x10, []), (0x20, [0]), (0x20, [5]), (0x30, [0]), (0x30, [5]))
  flags = kind.0 | size.0 | time.0

  var receiver = given(concat([[0x0f, 1, 0xe1, 8, 2, 20], "a"]))
  receiver.push(concat([[flags | 1], kind.1, size.1, time.1, "b"]))
  if flags == 0 {
    expect receiver.drain() == [Message { channel: 1, kind: 8, time: 20, body: ['a', 'b'] }]
  } else {
    expect receiver.next() fails :interrupted_message(1)
  }
}

test "a time that overflows is damage" {
  var receiver = given(concat([[0x21], [0xff; 9], [0x01]]))
  expect receiver.next() fails :time_out_of_range(1)
}

test "a huge size costs nothing until its bytes come" {
  var receiver = given(concat([[0x41], [0xff; 7], [0x7f], "a"]))
  expect receiver.next() is none
  expect receiver.held_bytes == 1
}

// The bytes that a receiver asks the heap for, when a peer states a size for its pieces and for a
// message on each of 20 channels, and then sends only some of the last message's bytes.
fn allocated_for(stated_size: Size, sent_size: Size) -> Int {
  var stream = List<u8>()
  for channel in 0..20 {
    wire.write(edit stream, :piece_size(if channel < 19 { 1 } else { stated_size }))
    wire.write(edit stream, :piece(Header { ..Header.bare(u64(channel)), size: stated_size }))
    stream.extend(run('a', if channel < 19 { 1 } else { sent_size }))
  }

  var receiver = Receiver.new()
  allocated = sim.bytes_allocated(() => receiver.push(stream))
  expect receiver.next() is none and receiver.held_bytes == 19 + sent_size
  allocated
}

test "the memory that's taken doesn't depend on the sizes that a peer states" {
  sent_size = each(0, 1, 500)
  expect allocated_for(1 << each(10..=56), sent_size) == allocated_for(501, sent_size)
}

test "the memory that's taken grows no faster than the bytes of a message come" {
  var receiver = given(concat([[0x41], [0xff; 7], [0x7f], run('a', 1024)]))
  piece = concat([[0x01], run('a', 1024)])
  var allocated = 0
  for _ in 0..1000 {
    allocated += sim.bytes_allocated(() => receiver.push(piece))

    // A list that doubles has asked for less than four times its size in all.
    expect allocated <= 4 * receiver.held_bytes
  }
}

test "bytes are held until their message is complete or abandoned" {
  var receiver = given(concat([[0x0f, 2, 0x41, 3], "ab", [0x42, 3], "xy"]))
  expect receiver.held_bytes == 4 and receiver.channel_count() == 2
  receiver.push([0x01, 'c'])
  expect receiver.held_bytes == 2
  receiver.push([0x1f, 2, 0x1f, 3])
  expect receiver.held_bytes == 0 and receiver.channel_count() == 2
}

test "a channel is counted once, from its first header" {
  var receiver = Receiver.new()
  for channel in 0..1000 {
    var header = List<u8>()
    wire.write(edit header, :piece(Header { ..Header.bare(u64(channel)), size: channel % 2 }))
    receiver.push(header)
    expect receiver.channel_count() == channel + 1
    receiver.push(concat([run('a', channel % 2), [0x00]]))
    expect receiver.channel_count() == channel + 1
  }
}

test "any bytes give the same answers whole as one at a time" (stream: List<u8>) {
  whole = given(stream)
  var trickled = Receiver.new()
  for byte in stream { trickled.push([byte]) }
  expect trickled.ready == whole.ready and trickled.damage == whole.damage
}

test "each channel's messages arrive in order" (messages: List<Message>, limit: u8) {
  var sender = Sender.new(), receiver = Receiver.new()
  for message in messages { sender.send(message) }
  loop {
    bytes = sender.next_bytes(Int(limit) + 1)
    if bytes.is_empty() { break }
    receiver.push(bytes)
  }

  expect receiver.drain().sorted_by(message => message.channel)
    == messages.sorted_by(message => message.channel)
}
