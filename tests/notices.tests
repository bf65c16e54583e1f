// How the notices of closing and abandoning take turns with pieces.
import interleave { Abandoned, Event, Message }
import ../helpers { everything, plain, run }
import ./ends { Ends, arrival }

// Expects the rest of the stream, whether it's asked for all at once or a byte at a time. Returns
// its events.
fn expect_rest(edit ends: Ends, expected: [u8]) -> List<Event> {
  var twin = copy ends.sender, stream = List<u8>()
  while not twin.is_idle() { stream += twin.next_bytes(1) }
  expect stream == expected
  twin = copy ends.sender
  expect twin.next_bytes(everything) == expected

  events = ends.move()
  ends.receiver.finish()
  events
}

test "an urgent message doesn't wait for thousands of closings" {
  var ends = Ends {}
  ends.sender.set_priority(0, 9)
  for channel in u64(1)..=10_000 { ends.sender.send(plain(channel, "a")) }
  _ = ends.move()
  for channel in u64(1)..=10_000 { expect ends.sender.close(channel) }

  voice = Message { channel: 0, kind: 8, time: 0, body: run('v', 160) }
  ends.sender.send(voice)
  expect ends.move(125) == []
  expect ends.move(125) == [:message(voice)]
  expect ends.move() == [] and ends.receiver.channel_count() == 1
  ends.receiver.finish()
}

fn five_closings() -> Ends {
  var ends = Ends {}
  for channel in u64(1)..=5 {
    ends.sender.send(Message { channel, kind: 7, time: 1000, body: ['a'] })
  }

  _ = ends.move()
  for channel in u64(1)..=5 { expect ends.sender.close(channel) }
  ends
}

test "two notices go between one piece and the next" {
  var ends = five_closings()
  for body in ["x", "y"] { ends.sender.send(plain(6, body)) }
  stream = concat([[0x2f, 1, 0x2f, 2, 0x46, 1, 'x'], [0x2f, 3, 0x2f, 4, 0x06, 'y'], [0x2f, 5]])
  expect expect_rest(edit ends, stream) == [arrival(6, "x"), arrival(6, "y")]
}

test "a channel's own closing goes just before its next piece" {
  var ends = five_closings()
  again = Message { channel: 5, kind: 0, time: 2000, body: ['b'] }
  ends.sender.send(again)
  stream = concat([[0x2f, 1, 0x2f, 2], [0x2f, 5, 0x65, 1, 0xd0, 0x0f, 'b'], [0x2f, 3, 0x2f, 4]])
  expect expect_rest(edit ends, stream) == [:message(again)]
  expect ends.receiver.channel_count() == 1
}

// Channels 1 to 4 have each had one piece of a message, and then given it up.
fn four_abandonings() -> Ends {
  var ends = Ends {}
  ends.sender.set_piece_size(4)
  tickets = [1, 2, 3, 4].map(channel => ends.sender.send(plain(u64(channel), run('x', 8))))
  expect ends.move(26) == []
  for ticket in tickets { expect ends.sender.abandon(ticket) }
  ends
}

fn loss(channel: u64) -> Event { :abandoned(Abandoned { channel, kind: 0, time: 0 }) }

test "the receiver hears of an abandoned message before its channel's next one" {
  var ends = four_abandonings()
  ends.sender.send(plain(4, "hi"))
  stream = concat([[0x1f, 1, 0x1f, 2], [0x1f, 4, 0x44, 2], "hi", [0x1f, 3]])
  expect expect_rest(edit ends, stream) == [loss(1), loss(2), loss(4), arrival(4, "hi"), loss(3)]
}

test "a channel's own notices go in order, and before that of a new size" {
  var ends = four_abandonings()
  expect ends.sender.close(4)
  ends.sender.set_piece_size(5)
  ends.sender.send(plain(4, "hi"))
  stream = concat([[0x1f, 1, 0x1f, 2], [0x1f, 4, 0x2f, 4, 0x0f, 5, 0x44, 2], "hi", [0x1f, 3]])
  expect expect_rest(edit ends, stream) == [loss(1), loss(2), loss(4), arrival(4, "hi"), loss(3)]
}

test "a piece begins with the first byte of its channel's own notices" {
  (taken, has_begun) = each((4, false), (5, true))
  var ends = four_abandonings()
  ticket = ends.sender.send(plain(4, "hi"))
  _ = ends.move(taken)
  expect ends.sender.abandon(ticket) != has_begun
}

test "but not with one that goes in its turn, as the oldest" {
  var ends = four_abandonings()
  ticket = ends.sender.send(plain(1, "hi"))
  expect ends.move(2) == [loss(1)] and ends.sender.abandon(ticket)
}

test "notices that went while there was no piece count too, and one that has begun is finished" {
  var ends = five_closings()
  expect ends.move(5) == [] and not ends.sender.is_idle()
  ends.sender.send(plain(6, "x"))
  expect expect_rest(edit ends, [3, 0x46, 1, 'x', 0x2f, 4, 0x2f, 5]) == [arrival(6, "x")]
}

test "asking for a notice costs no channel its place in line" {
  var ends = five_closings()
  expect ends.sender.abandon(ends.sender.send(plain(6, "x")))
  expect ends.move(10) == [] and ends.sender.is_idle()
  for channel in [7, 6] { ends.sender.send(plain(u64(channel), "")) }
  expect expect_rest(edit ends, [0x06, 0x07]) == [arrival(6, ""), arrival(7, "")]
}
