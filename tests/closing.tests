// What closing a channel does at both ends.
import interleave { Abandoned, Message, Sender }
import sim
import ../helpers { everything, plain, run }
import ./ends { Ends, arrival }

test "a closed channel is like one that was never used" {
  var ends = Ends {}
  ends.sender.set_priority(1, 2)
  ends.sender.set_share(1, 3)
  hello = ends.sender.send(plain(1, "hello"))
  ends.sender.send(plain(2, "hi"))
  expect ends.move() == [arrival(1, "hello"), arrival(2, "hi")]
  expect ends.sender.channel_count() == 2

  expect ends.sender.close(1) and ends.sender.channel_count() == 1
  expect ends.sender.priority(1) == 0 and ends.sender.share(1) == 1
  expect ends.sender.queued_bytes_on(1) == 0
  expect ends.sender.close(1) and ends.sender.close(9) and not ends.sender.abandon(hello)
  expect ends.sender.channel_count() == 1

  ends.sender.send(plain(2, "again"))
  expect ends.move() == [arrival(2, "again")]
  ends.receiver.finish()
}

test "a channel can't be closed until its last piece has begun" {
  var ends = Ends {}
  ends.sender.set_piece_size(4)
  ends.sender.set_priority(1, 2)
  ends.sender.send(plain(1, run('x', 8)))
  expect not ends.sender.close(1)
  expect ends.move(5) == []
  expect not ends.sender.close(1) and ends.sender.priority(1) == 2
  expect ends.move(4) == []
  expect ends.sender.close(1)
  expect ends.move() == [arrival(1, run('x', 8))]
  ends.receiver.finish()
}

test "an empty message keeps its channel open too" {
  var ends = Ends {}
  ends.sender.send(plain(1, ""))
  expect ends.sender.queued_bytes_on(1) == 0 and not ends.sender.close(1)
  expect ends.move() == [arrival(1, "")]
  expect ends.sender.close(1)
  expect ends.move() == [] and ends.receiver.channel_count() == 0
}

test "the receiver still hears of a message that was abandoned before the closing" {
  var ends = Ends {}
  ends.sender.set_piece_size(4)
  xs = ends.sender.send(plain(1, run('x', 8)))
  ends.sender.send(plain(2, run('y', 8)))
  expect ends.move(5) == []
  expect ends.sender.abandon(xs) and ends.sender.close(1)
  expect ends.move()
    == [:abandoned(Abandoned { channel: 1, kind: 0, time: 0 }), arrival(2, run('y', 8))]
  expect ends.sender.channel_count() == 1
  ends.receiver.finish()
}

test "a closed channel loses its place in line, and its old tickets stop nothing" {
  var ends = Ends {}
  a = ends.sender.send(plain(1, "a"))
  ends.sender.send(plain(2, "b"))
  expect ends.sender.abandon(a) and ends.sender.close(1)
  ends.sender.send(plain(1, "c"))
  expect not ends.sender.abandon(a)
  expect ends.move() == [arrival(2, "b"), arrival(1, "c")]
}

test "a channel whose setting has changed is remembered until it's closed" {
  var sender = Sender.new()
  sender.set_priority(7, 0)
  sender.set_share(7, 1)
  expect sender.channel_count() == 0
  sender.set_share(7, 3)
  expect sender.channel_count() == 1
  sender.set_share(7, 1)
  expect sender.channel_count() == 1
  expect sender.close(7) and sender.channel_count() == 0
}

test "closing ends a turn whose other messages were abandoned" {
  var ends = Ends {}
  ends.sender.send(plain(1, "a"))
  ticket = ends.sender.send(plain(1, "b"))
  ends.sender.send(plain(2, "c"))
  expect ends.move(3) == [arrival(1, "a")]
  expect ends.sender.abandon(ticket) and ends.sender.close(1)
  ends.sender.send(plain(1, "d"))
  expect ends.move() == [arrival(2, "c"), arrival(1, "d")]
}

test "a channel that's used again has exact kinds and times, and an unused one's header" (
  first: Message,
  second: Message,
  limit: u8,
) {
  again = Message { ..second, channel: first.channel }
  var ends = Ends {}, unused = Sender.new()
  ends.sender.send(first)
  expect ends.move() == [:message(first)] and ends.sender.close(first.channel)

  var drained = copy ends.sender
  _ = drained.next_bytes(everything)
  drained.send(again)
  unused.send(again)
  expect drained.next_bytes(everything) == unused.next_bytes(everything)

  // Any part of the notice may have been taken by the time of the next message.
  expect ends.move(limit % 12) == []
  ends.sender.send(again)
  expect ends.move() == [:message(again)]
  ends.receiver.finish()
}

test "only a channel that has had a piece takes a notice to close, and only once" {
  var sender = Sender.new()
  sender.set_share(1, 2)
  expect sender.abandon(sender.send(plain(2, "x")))
  expect sender.close(1) and sender.close(2) and sender.close(3) and sender.is_idle()

  sender.send(plain(1, "a"))
  expect sender.next_bytes(1) == [0x41]
  expect sender.close(1) and sender.close(1)
  sender.set_share(1, 2)
  expect sender.close(1)
  expect sender.next_bytes(everything) == [1, 'a', 0x2f, 1]
}

test "the longest notice closes its channel only with its last byte" {
  channel = u64.max_value()
  var ends = Ends {}
  ends.sender.send(plain(channel, ""))
  expect ends.move() == [arrival(channel, "")] and ends.sender.close(channel)

  start = ends.sender.next_bytes(10)
  ends.receiver.push(start)
  expect start == concat([[0x2f], run(0xff, 9)])
  expect not ends.sender.is_idle() and ends.receiver.channel_count() == 1
  expect ends.receiver.finish() fails :cut_short

  expect ends.finish_with([0x01]) == [] and ends.receiver.channel_count() == 0
}

// What the sender asks the heap for while it sends a thousand replies, and closes the channel of
// each once `overlap` later ones have been sent.
fn allocated_for_replies(edit sender: Sender, first: u64, overlap: u64) -> Int {
  sim.bytes_allocated(() => {
    for channel in first..first + 1000 {
      sender.set_priority(channel, Int(channel % 2))
      sender.send(plain(channel, run('x', 32)))
      _ = sender.next_bytes(everything)
      expect sender.close(channel - overlap)
    }
  })
}

// A list or a map that kept anything for a closed channel would have to grow now and then.
test "each thousand replies take the same memory, however many channels have been closed" {
  overlap = u64(each(0, 100))
  var sender = Sender.new()
  _ = allocated_for_replies(edit sender, 100_000, overlap)
  usual = allocated_for_replies(edit sender, 101_000, overlap)
  for first in u64(102_000)..150_000 by 1000 {
    expect allocated_for_replies(edit sender, first, overlap) == usual
    expect sender.channel_count() == overlap
  }
}
