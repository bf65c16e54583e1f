import ./helpers { everything, expect_rest, plain, run, series_and_upload }

test "a sender with no messages has no bytes" {
  var sender = Sender.new()
  expect sender.next_bytes(everything) == []
}

test "a steady series of messages needs one byte of header each" {
  var sender = Sender.new()
  for time in [20, 40, 60] {
    sender.send(Message { channel: 1, kind: 8, time, body: ['h', 'i'] })
  }

  expect sender.next_bytes(everything)
    == concat([[0xe1, 8, 2, 20], "hi", [0x11], "hi", [0x11], "hi"])
}

test "each channel inherits only from itself" {
  var sender = Sender.new()
  sender.set_piece_size(1)  // The channels alternate, since a turn holds just one piece.
  for channel in [1, 2, 1, 2] {
    sender.send(Message { channel: u64(channel), kind: u64(channel), time: 0, body: [] })
  }

  expect sender.next_bytes(everything) == [0x0f, 1, 0x81, 1, 0x82, 2, 0x01, 0x02]
}

test "a message that fills its last piece isn't followed by an empty one" {
  var sender = Sender.new()
  sender.send(plain(1, run('a', 2048)))
  expect sender.next_bytes(everything)
    == concat([[0x41, 0x80, 0x10], run('a', 1024), [0x01], run('a', 1024)])
}

test "a short message overtakes a large one on another channel" {
  var sender = Sender.new()
  sender.send(plain(1, run('a', 2050)))
  expect sender.next_bytes(3) == [0x41, 0x82, 0x10]
  sender.send(plain(2, "hi"))
  expect sender.next_bytes(everything)
    == concat([run('a', 1024), [0x01], run('a', 1024), [0x42, 2], "hi", [0x01], "aa"])
}

test "asking for nothing settles nothing" {
  var sender = Sender.new()
  sender.send(plain(1, "a"))
  before = sender
  expect sender.next_bytes(0) == []
  expect sender.lines.first() == before.lines.first() and sender.backlog == before.backlog
}

test "the stream is the same however it's asked for" (messages: List<Message>, limits: List<u8>) {
  var sender = Sender.new()
  for message in messages { sender.send(message) }
  var twin = copy sender
  whole = twin.next_bytes(everything)

  var stream = List<u8>()
  for limit in limits {
    bytes = sender.next_bytes(limit)
    expect bytes.size == min(Int(limit), whole.size - stream.size)
    stream.extend(bytes)
  }

  expect stream + sender.next_bytes(everything) == whole
}

test "a new piece size applies from the next piece, even inside a message" {
  var sender = Sender.new()
  sender.set_piece_size(2)
  sender.send(plain(1, "abcdefg"))
  expect sender.next_bytes(5) == [0x0f, 2, 0x41, 7, 'a']
  sender.set_piece_size(4)
  expect sender.next_bytes(everything) == concat(["b", [0x0f, 4, 0x01], "cdef", [0x01], "g"])
}

test "a piece size that no piece uses isn't announced" {
  var sender = Sender.new()
  sender.set_piece_size(2)
  expect sender.next_bytes(everything) == []
  sender.set_piece_size(1024)
  sender.send(plain(1, "abc"))
  expect sender.next_bytes(everything) == concat([[0x41, 3], "abc"])
}

test "a message that's abandoned before it begins leaves no trace" {
  var sender = Sender.new()
  first = sender.send(Message { channel: 1, kind: 7, time: 99, body: ['x'] })
  sender.send(plain(1, "a"))
  third = sender.send(Message { channel: 1, kind: 7, time: 99, body: ['y'] })
  sender.send(plain(1, "b"))
  expect sender.abandon(third) and sender.abandon(first)
  expect sender.next_bytes(everything) == concat([[0x41, 1], "a", [0x01], "b"])
}

test "an abandoned message's piece is finished, and then the receiver is told" {
  var sender = Sender.new()
  sender.set_piece_size(2)
  ticket = sender.send(plain(1, "abcde"))
  sender.send(plain(2, "x"))
  expect sender.next_bytes(3) == [0x0f, 2, 0x41]
  expect sender.abandon(ticket) and not sender.abandon(ticket)
  expect sender.next_bytes(everything) == concat([[5], "ab", [0x1f, 1], [0x42, 1], "x"])
}

test "it's too late to abandon a message once its last piece has begun" {
  var sender = Sender.new()
  ticket = sender.send(plain(1, "ab"))
  sender.send(plain(1, "cd"))
  expect sender.next_bytes(1) == [0x41]
  expect not sender.abandon(ticket)
  expect sender.next_bytes(everything) == concat([[2], "ab", [0x01], "cd"])
}

test "a piece that has a new size begins with that size's notice" {
  var sender = Sender.new()
  sender.set_piece_size(2)
  ticket = sender.send(plain(1, "ab"))
  expect sender.next_bytes(2) == [0x0f, 2]
  sender.set_piece_size(1)
  expect not sender.abandon(ticket)
  expect sender.next_bytes(everything) == concat([[0x41, 2], "ab"])
}

test "abandoning and sending again doesn't win a channel extra turns" {
  var sender = Sender.new()
  sender.set_piece_size(1)
  for _ in 0..3 { expect sender.abandon(sender.send(plain(1, "x"))) }
  for channel in [1, 1, 2] { sender.send(plain(u64(channel), "")) }
  expect sender.next_bytes(everything) == [0x0f, 1, 0x01, 0x02, 0x01]
}

test "a channel whose messages were abandoned keeps its place until its turn comes" {
  var sender = Sender.new()
  expect sender.abandon(sender.send(plain(1, "x")))
  for channel in [2, 1] { sender.send(plain(u64(channel), "")) }
  expect sender.next_bytes(everything) == [0x01, 0x02]
}

test "the sender says how much it has left" {
  var sender = Sender.new()
  sender.set_piece_size(2)
  begun = sender.send(plain(1, "abcde"))
  waiting = sender.send(plain(1, "xyz"))
  expect sender.queued_bytes == 8
  _ = sender.next_bytes(3)
  expect sender.queued_bytes == 6
  expect sender.abandon(waiting) and sender.queued_bytes == 3
  expect sender.abandon(begun) and sender.queued_bytes == 0
  expect not sender.is_idle()
  _ = sender.next_bytes(everything)
  expect sender.is_idle()
}

test "the sender says how much each channel has left" {
  var sender = Sender.new()
  sender.set_piece_size(2)
  begun = sender.send(plain(1, "abcde"))
  sender.send(plain(1, "xyz"))
  sender.send(plain(2, "hi"))
  expect [1, 2, 3].map(channel => sender.queued_bytes_on(u64(channel))) == [8, 2, 0]
  _ = sender.next_bytes(3)
  expect sender.queued_bytes_on(1) == 6
  expect sender.abandon(begun)
  expect [1, 2, 3].map(channel => sender.queued_bytes_on(u64(channel))) == [3, 2, 0]
}

test "an empty message keeps the sender busy, and an abandoned one doesn't" {
  var sender = Sender.new()
  ticket = sender.send(plain(1, ""))
  expect not sender.is_idle()
  expect sender.abandon(ticket) and sender.is_idle()
}

test "another connection's ticket stops nothing" {
  is_numbered = each(true, false)
  var first = if is_numbered { Sender.new(1) } else { Sender.new() }
  var second = Sender.new(if is_numbered { 2 } else { u64.max_value() })
  ticket = first.send(plain(1, "old"))
  second.send(plain(1, "new"))
  expect not second.abandon(ticket)
  expect second.queued_bytes == 3
  expect second.next_bytes(everything) == concat([[0x41, 3], "new"])
  expect first.abandon(ticket)
}

test "a sender has the number 0 unless it's given another" {
  var unnumbered = Sender.new(), zero = Sender.new(0)
  zero.send(plain(1, "new"))
  expect zero.abandon(unnumbered.send(plain(1, "old")))
}

test "the connection number never enters the stream" (connection: u64, messages: List<Message>) {
  var numbered = Sender.new(connection), unnumbered = Sender.new()
  for message in messages {
    numbered.send(message)
    unnumbered.send(message)
  }

  expect numbered.next_bytes(everything) == unnumbered.next_bytes(everything)
}

test "a turn holds as many pieces as fit in the piece size, with their headers" {
  var sender = series_and_upload().0
  first_turn = concat([[0x41, 2], "aa", [0x01], "bb", [0x01], "cc"])
  rest = concat([[0x42, 12], run('x', 10), [0x01], "dd", [0x01], "ee", [0x02], "xx"])
  expect_rest(edit sender, concat([[0x0f, 10], first_turn, rest]))
}

test "a turn's next piece can be abandoned until it's asked for" {
  var (sender, second) = series_and_upload()
  _ = sender.next_bytes(6)
  expect sender.abandon(second)
  expect sender.next_bytes(everything)
    == concat([[0x01], "cc", [0x01], "dd", [0x42, 12], run('x', 10), [0x01], "ee", [0x02], "xx"])
}

test "a turn ends if its next piece no longer fits when it's asked for" {
  var sender = series_and_upload().0
  _ = sender.next_bytes(6)
  sender.set_piece_size(6)
  expect sender.next_bytes(everything)
    == concat([[0x0f, 6, 0x42, 12], run('x', 6), [0x01], "bb", [0x01], "cc"])
      + concat([[0x02], run('x', 6), [0x01], "dd", [0x01], "ee"])
}

test "a larger piece size lengthens a turn that goes on, but not one that has ended" {
  (taken, expected) =
    each((9, concat([[0x01], "cc", [0x01], "dd"])), (12, concat([[0x42, 12], "xxxx"])))
  var sender = series_and_upload().0
  _ = sender.next_bytes(taken)
  sender.set_piece_size(100)
  expect sender.next_bytes(8) == concat([[0x0f, 100], expected])
}

test "empty messages use up a turn with their headers" {
  var sender = Sender.new()
  for _ in 0..3000 { sender.send(plain(1, "")) }
  sender.send(plain(2, "hi"))
  expect sender.next_bytes(everything) == concat([run(1, 1024), [0x42, 2], "hi", run(1, 1976)])
}

test "a turn ends when a piece leaves its channel with nothing queued" {
  var sender = Sender.new()
  sender.send(plain(1, "aa"))
  _ = sender.next_bytes(4)
  sender.send(plain(2, "x"))
  sender.send(plain(1, "bb"))
  expect sender.next_bytes(everything) == concat([[0x42, 1], "x", [0x01], "bb"])
}

test "a turn whose other messages are abandoned goes on until more bytes are asked for" {
  var sender = Sender.new()
  sender.send(plain(1, ""))
  ticket = sender.send(plain(1, ""))
  _ = sender.next_bytes(1)
  expect sender.abandon(ticket) and sender.is_idle()

  limit = each(0, 1)
  expect sender.next_bytes(limit) == []
  for channel in [2, 1] { sender.send(plain(u64(channel), "")) }
  expect sender.next_bytes(everything) == if limit == 0 { [0x01, 0x02] } else { [0x02, 0x01] }
}

test "a channel is remembered once it's sent on or a setting changes, and not when one is read" {
  var sender = Sender.new()
  sender.set_priority(1, sender.priority(1))
  sender.set_share(1, sender.share(1))
  expect sender.queued_bytes_on(1) == 0 and sender.channel_count() == 0

  sender.set_priority(1, 2)
  sender.set_share(2, 3)
  for channel in [1, 3, 3] { sender.send(plain(u64(channel), "")) }
  expect sender.channel_count() == 3
  _ = sender.next_bytes(everything)
  expect sender.channel_count() == 3
}
