// The exact bytes that priorities and shares lead to.
import interleave { Abandoned, Receiver, Sender, Share }
import ../helpers { everything, expect_rest, plain, run, series_and_upload }

fn sender_with_piece_size(size: Int) -> Sender {
  var sender = Sender.new()
  sender.set_piece_size(size)
  sender
}

test "the piece in progress is finished, and then the priorities go from highest to lowest" {
  var sender = sender_with_piece_size(4)
  sender.send(plain(1, run('x', 8)))
  sender.send(plain(2, run('y', 8)))
  expect sender.next_bytes(5) == [0x0f, 4, 0x41, 8, 'x']
  sender.set_priority(3, 1)
  sender.set_priority(4, -1)
  sender.send(plain(4, "z"))
  sender.send(plain(3, run('u', 6)))
  expect [1, 2, 3, 4, 5].map(channel => sender.queued_bytes_on(u64(channel))) == [4, 8, 6, 1, 0]
  expect sender.queued_bytes == 19

  urgent = concat([[0x43, 6], "uuuu", [0x03], "uu"])
  ordinary = concat([[0x42, 8], "yyyy", [0x01], "xxxx", [0x02], "yyyy"])
  expect_rest(edit sender, concat(["xxx", urgent, ordinary, [0x44, 1], "z"]))
  expect sender.priority(4) == -1 and sender.priority(5) == 0 and sender.share(5) == 1
}

// Takes one piece of the series' first turn.
fn series_in_its_turn() -> Sender {
  var sender = series_and_upload().0
  expect sender.next_bytes(6) == concat([[0x0f, 10, 0x41, 2], "aa"])
  sender
}

test "a paused turn is neither lost nor begun afresh" {
  var sender = series_in_its_turn()
  sender.set_priority(3, 1)
  sender.send(plain(3, "u"))
  resumed = concat([[0x01], "bb", [0x01], "cc"])
  rest = concat([[0x42, 12], run('x', 10), [0x01], "dd", [0x01], "ee", [0x02], "xx"])
  expect_rest(edit sender, concat([[0x43, 1], "u", resumed, rest]))
}

test "a paused turn's next piece is judged only when it resumes" {
  var sender = series_in_its_turn()
  sender.set_priority(3, 1)
  sender.send(plain(3, "u"))
  sender.set_piece_size(1)
  expect sender.next_bytes(5) == [0x0f, 1, 0x43, 1, 'u']

  (size, next) = each<(Int, List<u8>)>((10, [0x01, 'b']), (6, [0x42, 12]))
  sender.set_piece_size(size)
  expect sender.next_bytes(4) == concat([[0x0f, u8(size)], next])
}

test "a change of priority ends a turn" {
  var sender = series_in_its_turn()
  sender.set_priority(1, 5)
  sender.set_priority(1, 0)
  turn = concat([[0x01], "bb", [0x01], "cc", [0x01], "dd"])
  rest = concat([[0x02], "xx", [0x01], "ee"])
  expect_rest(edit sender, concat([[0x42, 12], run('x', 10), turn, rest]))
}

test "a lone notice of the lowest priority goes before the highest one's piece" {
  var sender = sender_with_piece_size(4), receiver = Receiver.new()
  sender.set_priority(1, Int.min_value())
  sender.set_priority(2, Int.max_value())
  expect sender.is_idle()
  ticket = sender.send(plain(1, run('x', 8)))
  receiver.push(sender.next_bytes(5))
  sender.send(plain(2, run('u', 6)))
  expect sender.abandon(ticket) and sender.priority(1) == Int.min_value()

  rest = concat(["xxx", [0x1f, 1, 0x42, 6], "uuuu", [0x02], "uu"])
  expect_rest(edit sender, rest)
  receiver.push(rest)
  expect receiver.next() == :abandoned(Abandoned { channel: 1, kind: 0, time: 0 })
  expect receiver.next() == :message(plain(2, run('u', 6)))
  expect receiver.next() is none
}

test "a channel with nothing left loses its place to a lower piece, but not to a higher one" {
  (priority, rest) = each<(Int, List<u8>)>((1, [0x01, 0x02]), (-1, [0x02, 0x01]))
  var sender = Sender.new()
  expect sender.abandon(sender.send(plain(1, "x")))
  sender.set_priority(3, priority)
  sender.send(plain(3, ""))
  expect sender.next_bytes(1) == [0x03]
  for channel in [2, 1] { sender.send(plain(u64(channel), "")) }
  expect_rest(edit sender, rest)
}

test "a channel with nothing left doesn't join its new priority's line" {
  var sender = Sender.new()
  expect sender.abandon(sender.send(plain(1, "x")))
  for channel in [1, 2] { sender.set_priority(u64(channel), 1) }
  for channel in [2, 1] { sender.send(plain(u64(channel), "")) }
  expect_rest(edit sender, [0x02, 0x01])
}

test "a share is from 1 to 65,535" {
  expect Share.of(each(Int.min_value(), -1, 0, 65_536)) is none
  share = Share.of(each(1, 65_535)) else panic("that's a share")
  var sender = Sender.new()
  sender.set_share(1, share)
  expect sender.share(1) == share and sender.is_idle() and sender.next_bytes(everything) == []
}

// Two uploads, where channel 1 has had the first of its three turns.
fn uploads_after_one_turn() -> Sender {
  var sender = sender_with_piece_size(4)
  sender.set_share(1, 3)
  sender.send(plain(1, run('x', 20)))
  sender.send(plain(2, run('y', 12)))
  expect sender.next_bytes(8) == concat([[0x0f, 4, 0x41, 20], "xxxx"])
  sender
}

// The bytes of those uploads' pieces, where Y is channel 2's first, and x and y are later ones.
fn pieces(order: Str) -> List<u8> {
  order.bytes.flat_map(letter => match letter {
    'x' => concat([[0x01], "xxxx"])
    'y' => concat([[0x02], "yyyy"])
    else => concat([[0x42, 12], "yyyy"])
  })
}

test "a channel takes its share of turns in a row" {
  var sender = uploads_after_one_turn()
  expect_rest(edit sender, pieces("xxYxxyy"))
}

test "a paused channel resumes with the turns that it had used" {
  var sender = uploads_after_one_turn()
  sender.set_priority(3, 1)
  sender.send(plain(3, "u"))
  expect_rest(edit sender, concat([[0x43, 1], "u", pieces("xxYxxyy")]))
}

test "setting the priority that a channel has changes nothing" {
  var sender = uploads_after_one_turn()
  sender.set_priority(1, 0)
  expect_rest(edit sender, pieces("xxYxxyy"))
}

test "a change of priority sends a channel to the back, with no turns used" {
  var sender = uploads_after_one_turn()
  sender.set_priority(1, 5)
  sender.set_priority(1, 0)
  expect_rest(edit sender, pieces("Yxxxyxy"))
}

test "a waiting channel that's raised goes next" {
  var sender = uploads_after_one_turn()
  sender.set_priority(2, 1)
  expect_rest(edit sender, pieces("Yyyxxxx"))
}

test "a lower share takes away a turn that hasn't begun" {
  var sender = uploads_after_one_turn()
  sender.set_share(1, 1)
  expect_rest(edit sender, pieces("Yxyxyxx"))
}

test "a share that's lowered and restored moves nothing" {
  var sender = uploads_after_one_turn()
  sender.set_share(1, 1)
  sender.set_share(1, 3)
  expect_rest(edit sender, pieces("xxYxxyy"))
}

test "a higher share doesn't bring back a channel that has gone to the back" {
  var sender = uploads_after_one_turn()
  expect sender.next_bytes(10) == pieces("xx")
  sender.set_share(1, 4)
  expect_rest(edit sender, pieces("Yxxyy"))
}

test "a lower share doesn't cut short a turn that has begun" {
  var sender = series_in_its_turn()
  sender.set_share(1, 2)
  expect sender.next_bytes(9) == concat([[0x01], "bb", [0x01], "cc", [0x01], "dd"])
  sender.set_share(1, 1)
  expect_rest(edit sender, concat([[0x01], "ee", [0x42, 12], run('x', 10), [0x02], "xx"]))
}

test "unused turns aren't saved, and a share lasts while its channel is idle" {
  var sender = sender_with_piece_size(4)
  sender.set_share(1, 3)
  sender.send(plain(1, "a"))
  expect sender.next_bytes(5) == [0x0f, 4, 0x41, 1, 'a'] and sender.is_idle()
  sender.send(plain(2, run('y', 8)))
  sender.send(plain(1, run('x', 16)))
  expect_rest(edit sender, concat([[0x42, 8], "yyyy", [0x41, 16], "xxxx", pieces("xxyx")]))
}

test "the largest share is taken in full, and no more" {
  var sender = sender_with_piece_size(1)
  sender.set_share(1, 65_535)
  for _ in 0..65_536 { sender.send(plain(1, "")) }
  sender.send(plain(2, ""))
  expect sender.next_bytes(everything) == concat([[0x0f, 1], run(0x01, 65_535), [0x02, 0x01]])
}
