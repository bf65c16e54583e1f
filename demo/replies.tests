import interleave { Receiver }
import ../helpers { plain, run }

// Some replies of one size and priority.
data Batch { count: u8, size: u8, is_long: Bool, is_urgent: Bool }

type Batches = List<Batch> where it.size <= 4

test "a finished reply is closed within a write for each hundred that are open" (batches: Batches) {
  var sender = Sender.new(), receiver = Receiver.new(), replying = Deque<Channel>()
  for batch in batches {
    for _ in 0..batch.count {
      channel = u64(replying.size)
      sender.set_priority(channel, Int(batch.is_urgent))
      sender.send(plain(channel, run('r', 1 + batch.size + if batch.is_long { 2000 } else { 0 })))
      replying.push_back(channel)
    }
  }

  // The write after which each finished reply has to be closed.
  var deadlines = Map<Channel, Int>(), writes = 0
  while not sender.is_idle() {
    receiver.push(sender.next_bytes(1500))
    writes += 1
    deadline = writes - 1 + replying.size.ceil_div(100)
    close_finished(edit sender, edit replying)
    expect sender.channel_count() == replying.size
    for channel in replying {
      if sender.queued_bytes_on(channel) == 0 {
        expect writes < deadlines.get_or_insert(channel, deadline)
      }
    }
  }

  receiver.finish()
  expect replying.is_empty() and receiver.channel_count() == 0
}
