// How the notices of closing and abandoning alternate with pieces.
import interleave { Abandoned, Event, Message, Sender }
import sim
import ../helpers { everything, plain, run }
import ./ends { Ends, arrival }

test "an urgent message doesn't wait for thousands of closings" {
  var ends = Ends {}
  ends.sender.set_priority(0, 9)
  for channel in u64(1)..=10_000 { ends.sender.send(plain(channel, "a")) }
  _ = ends.move()
  for channel in u64(1)..=10_000 { expect ends.sender.close(channel) }

  voice = Message { channel: 0, kind: 8, time: 0, body: run('v', 160) }
  ends.sender.send(voice)
  expect ends.move(125) == []
  expect ends.move(125) == [:message(voice)]
  expect ends.move() == [] and ends.receiver.channel_count() == 1
  ends.receiver.finish()
}

fn five_closings() -> Ends {
  var ends = Ends {}
  for channel in u64(1)..=5 {
    ends.sender.send(Message { channel, kind: 7, time: 1000, body: ['a'] })
  }

  _ = ends.move()
  for channel in u64(1)..=5 { expect ends.sender.close(channel) }
  ends
}

test "two notices go between one piece and the next" {
  var ends = five_closings()
  for body in ["x", "y"] { ends.sender.send(plain(6, body)) }
  stream = concat([[0x2f, 1, 0x2f, 2, 0x46, 1, 'x'], [0x2f, 3, 0x2f, 4, 0x06, 'y'], [0x2f, 5]])
  expect ends.finish_with(stream) == [arrival(6, "x"), arrival(6, "y")]
}

test "a channel's own closing goes just before its next piece" {
  var ends = five_closings()
  again = Message { channel: 5, kind: 0, time: 2000, body: ['b'] }
  ends.sender.send(again)
  stream = concat([[0x2f, 1, 0x2f, 2], [0x2f, 5, 0x65, 1, 0xd0, 0x0f, 'b'], [0x2f, 3, 0x2f, 4]])
  expect ends.finish_with(stream) == [:message(again)]
  expect ends.receiver.channel_count() == 1
}

test "a channel that's closed again before it has another piece takes no second notice" {
  var ends = five_closings()
  expect ends.sender.abandon(ends.sender.send(plain(5, "b"))) and ends.sender.close(5)
  expect ends.finish_with([0x2f, 1, 0x2f, 2, 0x2f, 3, 0x2f, 4, 0x2f, 5]) == []
  expect ends.sender.channel_count() == 0 and ends.receiver.channel_count() == 0
}

test "the notice of a new size isn't one of the two between pieces" {
  var ends = five_closings()
  ends.sender.set_piece_size(2)
  ends.sender.send(plain(6, "xyz"))
  first = concat([[0x2f, 1, 0x2f, 2], [0x0f, 2, 0x46, 3], "xy"])
  rest = concat([[0x2f, 3, 0x2f, 4], [0x06], "z", [0x2f, 5]])
  expect ends.finish_with(first + rest) == [arrival(6, "xyz")]
}

test "notices neither use up a channel's turn nor end it" {
  var ends = five_closings()
  ends.sender.set_piece_size(7)
  for body in ["p", "q", "r", "s"] { ends.sender.send(plain(6, body)) }
  ends.sender.send(plain(7, "z"))
  first = concat([[0x2f, 1, 0x2f, 2], [0x0f, 7, 0x46, 1, 'p']])
  rest_of_turn = concat([[0x2f, 3, 0x2f, 4], [0x06, 'q'], [0x2f, 5], [0x06, 'r']])
  expect ends.finish_with(concat([first, rest_of_turn, [0x47, 1, 'z'], [0x06, 's']]))
    == [arrival(6, "p"), arrival(6, "q"), arrival(6, "r"), arrival(7, "z"), arrival(6, "s")]
}

// Channels 1 to 4 have each had one piece of a message, and then given it up.
fn four_abandonings() -> Ends {
  var ends = Ends {}
  ends.sender.set_piece_size(4)
  tickets = [1, 2, 3, 4].map(channel => ends.sender.send(plain(u64(channel), run('x', 8))))
  expect ends.move(26) == []
  for ticket in tickets { expect ends.sender.abandon(ticket) }
  ends
}

fn loss(channel: u64) -> Event { :abandoned(Abandoned { channel, kind: 0, time: 0 }) }

test "the receiver hears of an abandoned message before its channel's next one" {
  var ends = four_abandonings()
  ends.sender.send(plain(4, "hi"))
  stream = concat([[0x1f, 1, 0x1f, 2], [0x1f, 4, 0x44, 2], "hi", [0x1f, 3]])
  expect ends.finish_with(stream) == [loss(1), loss(2), loss(4), arrival(4, "hi"), loss(3)]
}

test "notices of abandoning and closing wait in one queue, in the order that they were caused" {
  var ends = Ends {}
  ends.sender.set_piece_size(4)
  tickets = [1, 2].map(channel => ends.sender.send(plain(u64(channel), run('x', 8))))
  expect ends.move(14) == []
  for ticket in tickets { expect ends.sender.abandon(ticket) }
  expect ends.sender.close(1) and ends.sender.close(2)
  ends.sender.send(plain(3, run('y', 8)))
  stream = concat([[0x1f, 1, 0x1f, 2], [0x43, 8], "yyyy", [0x2f, 1, 0x2f, 2], [0x03], "yyyy"])
  expect ends.finish_with(stream) == [loss(1), loss(2), arrival(3, run('y', 8))]
  expect ends.receiver.channel_count() == 1
}

test "a channel's own notices go in order, and before that of a new size" {
  var ends = four_abandonings()
  expect ends.sender.close(4)
  ends.sender.set_piece_size(5)
  ends.sender.send(plain(4, "hi"))
  stream = concat([[0x1f, 1, 0x1f, 2], [0x1f, 4, 0x2f, 4, 0x0f, 5, 0x44, 2], "hi", [0x1f, 3]])
  expect ends.finish_with(stream) == [loss(1), loss(2), loss(4), arrival(4, "hi"), loss(3)]
}

test "a piece begins with the first byte of its channel's own notices" {
  (taken, has_begun) = each((4, false), (5, true))
  var ends = four_abandonings()
  ticket = ends.sender.send(plain(4, "hi"))
  _ = ends.move(taken)
  expect ends.sender.abandon(ticket) != has_begun
}

test "a notice that goes because it's the oldest doesn't begin its channel's piece" {
  var ends = four_abandonings()
  ticket = ends.sender.send(plain(1, "hi"))
  expect ends.move(2) == [loss(1)] and ends.sender.abandon(ticket)
}

test "notices that went while there was no piece count too, and one that has begun is finished" {
  var ends = five_closings()
  expect ends.move(5) == [] and not ends.sender.is_idle()
  ends.sender.send(plain(6, "x"))
  expect ends.finish_with([3, 0x46, 1, 'x', 0x2f, 4, 0x2f, 5]) == [arrival(6, "x")]
}

test "asking for a notice costs no channel its place in line" {
  var ends = five_closings()
  expect ends.sender.abandon(ends.sender.send(plain(6, "x")))
  expect ends.move(10) == [] and ends.sender.is_idle()
  for channel in [7, 6] { ends.sender.send(plain(u64(channel), "")) }
  expect ends.finish_with([0x06, 0x07]) == [arrival(6, ""), arrival(7, "")]
}

type Ending = closed | abandoned | abandoned_and_closed

// Whatever the rule is, other channels mustn't be able to hold up the top priority. This lets them
// end in any mix of ways, and measures the wait in bytes.
test "an urgent message's wait doesn't depend on how many channels have ended" (
  endings: List<Ending>,
  taken: u8,
  urgent_size: u8,
) {
  var ends = Ends {}
  ends.sender.set_piece_size(16)
  ends.sender.set_priority(0, 1)

  // Each channel has one piece, and a message that's to be abandoned needs more.
  kinds = endings.flat_map(ending => List.filled(10, ending))
  tickets = List.filled_by(kinds.size, i => {
    ends.sender.send(plain(u64(1 + i), run('x', if kinds[i] is :closed { 16 } else { 32 })))
  })

  left = 16 * kinds.count(ending => ending is not :closed)
  while ends.sender.queued_bytes > left { _ = ends.move(1) }
  for i, ending in kinds {
    if ending is not :closed { expect ends.sender.abandon(tickets[i]) }
    if ending is not :abandoned { expect ends.sender.close(u64(1 + i)) }
  }

  _ = ends.move(taken % 32)
  urgent = plain(0, run('u', 1 + urgent_size % 64))
  ends.sender.send(urgent)

  // It may wait for the piece in progress, and for two notices before each of its own.
  (longest_piece, longest_notice) = (4 + 16, 3)
  pieces = urgent.body.size.ceil_div(16)
  events = ends.move(longest_piece + pieces * (2 * longest_notice + longest_piece))
  expect events.has(:message(urgent))
}

// What the sender asks the heap for while a thousand messages each begin, are abandoned and have
// their channels closed. It's given no more time than it takes to begin them.
fn allocated_for_losses(edit sender: Sender, first: u64, channel_count: u64) -> Int {
  sim.bytes_allocated(() => {
    for number in first..first + 1000 {
      channel = 100_000 + number % channel_count
      ticket = sender.send(plain(channel, run('x', 32)))
      while sender.queued_bytes_on(channel) == 32 { _ = sender.next_bytes(1) }
      expect sender.abandon(ticket) and sender.close(channel)
    }
  })
}

// Each piece here causes two notices, so they would pile up if any fewer went with it.
test "notices don't pile up, however many messages are abandoned and channels closed" {
  channel_count = u64(each(1, 2, 1_000_000))
  var sender = Sender.new()
  sender.set_piece_size(16)
  _ = allocated_for_losses(edit sender, 0, channel_count)
  usual = allocated_for_losses(edit sender, 1000, channel_count)
  for first in u64(2000)..10_000 by 1000 {
    expect allocated_for_losses(edit sender, first, channel_count) == usual
  }

  // All that's left is the last piece without its first byte, and two notices.
  expect sender.next_bytes(everything).size == 4 + 16 + 2 * 4
}
