// Times both ends together on large loads, and checks all that arrives.
import interleave { Event, Message, Receiver, Sender, Ticket }
import random
import ../demo/replies { close_finished }

// Times some work, which returns a description of what it did.
fn timed<E>(work: fn() -> Text fails E) fails E {
  start = Clock.monotonic()
  description = work()
  Console.print("{description} in {(Clock.monotonic() - start).ms()} ms")
}

data Ends { sender: Sender = Sender.new(), receiver: Receiver = Receiver.new() }

// Carries one write from the sender to the receiver, and returns its size.
fn Ends.carry(edit self, limit: Size = 1500) -> ignorable Size {
  bytes = @sender.next_bytes(limit)
  @receiver.push(bytes)
  bytes.size
}

fn Ends.carry_all(edit self) {
  while not @sender.is_idle() { @carry() }
}

// Carries the last notices, which should leave the receiver with nothing.
fn Ends.finish_closing(edit self) {
  @carry_all()
  if @receiver.next() is not none { panic("closing caused an event") }
  if @receiver.channel_count() > 0 { panic("the receiver remembers a closed channel") }
  @receiver.finish()
}

fn plain(channel: Int, take body: List<u8>) -> Message {
  Message { channel: u64(channel), kind: 0, time: 0, body }
}

data Load {
  name: Text,
  channels: Int,
  count: Int,  // How many messages are sent.
  size: Int,
  batch: Int,  // How many are queued before any bytes are taken.
  piece_size: Int = 1024,
  limit: Int = 65_536,
}

const loads: List<Load> = [
  Load { name: "one huge message", channels: 1, count: 1, size: 1 << 28, batch: 1 },
  Load { name: "large messages", channels: 8, count: 4000, size: 250_000, batch: 8 },
  Load { name: "short messages", channels: 8, count: 5_000_000, size: 32, batch: 8 },
  Load { name: "one at a time", channels: 8, count: 5_000_000, size: 32, batch: 1 },
  Load { name: "a long queue", channels: 1, count: 1_000_000, size: 32, batch: 1_000_000 },
  Load {
    name: "one long turn",
    channels: 1,
    count: 1_000_000,
    size: 0,
    batch: 1_000_000,
    piece_size: 1 << 56,
    limit: 1,
  },
  Load { name: "many channels", channels: 500_000, count: 500_000, size: 32, batch: 500_000 },
  Load { name: "one-byte pieces", channels: 2, count: 2, size: 5_000_000, batch: 2, piece_size: 1 },
  Load {
    name: "a huge piece, a byte at a time",
    channels: 1,
    count: 1,
    size: 5_000_000,
    batch: 1,
    piece_size: 1 << 40,
    limit: 1,
  },
]

fn run(load: Load) {
  body = List.filled_by(load.size, i => u8.wrap(i % 251))
  var ends = Ends {}
  ends.sender.set_piece_size(load.piece_size)

  // The messages are of one size and are dealt to the channels in turn, so they arrive in order.
  var arrived = 0, stream_size = 0
  timed(() => {
    for first in 0..load.count by load.batch {
      for time in first..first + load.batch {
        ends.sender.send(Message { channel: u64(time % load.channels), kind: 1, time, body })
      }

      while not ends.sender.is_idle() {
        stream_size += ends.carry(load.limit)
        while ends.receiver.next() is some(event) {
          :message(message) = event else panic("a message was abandoned")
          if message.time != arrived or message.body != body { panic("message {arrived} is wrong") }
          arrived += 1
        }
      }
    }

    ends.receiver.finish()
    if arrived != load.count { panic("only {arrived} messages arrived") }
    overhead = stream_size - load.count * load.size
    "{load.name}: {load.count} x {load.size} bytes and {overhead} of headers"
  })
}

// Abandons a long queue from the middle outward, which is the worst order for a list.
fn abandon_queue(count: Int) {
  var sender = Sender.new(), tickets = List<Ticket>()
  timed(() => {
    for time in 0..count {
      tickets.push(sender.send(Message { channel: 0, kind: 1, time, body: [1] }))
    }

    for i in 0..count / 2 {
      if not (sender.abandon(tickets[count / 2 + i])
          and sender.abandon(tickets[count / 2 - 1 - i])) {
        panic("a waiting message couldn't be abandoned")
      }
    }

    if not sender.is_idle() { panic("an abandoned message is still queued") }
    "abandoning: {count} messages"
  })
}

// Gives up a message on each of many channels, and asks after each whether there's anything to
// send.
fn abandon_channels(count: Int) {
  var sender = Sender.new()
  timed(() => {
    for channel in 0..count {
      ticket = sender.send(Message { channel: u64(channel), kind: 1, time: 0, body: [1] })
      if not (sender.abandon(ticket) and sender.is_idle()) { panic("channel {channel} is busy") }
    }

    "abandoning: {count} channels"
  })
}

// The order in which channels are given their priorities, or closed.
type Layout = rising | falling | shuffled

fn Layout.channels(self, count: Int) -> List<u64> {
  var rng = random.new(1), channels = List.filled_by(count, i => u64(i))
  match self {
    :rising => {}
    :falling => channels.reverse()
    :shuffled => rng.shuffle(edit channels)
  }

  channels
}

// Queues a message on each of many channels, and moves them all to one priority and
// then to one each. It does that several times, and checks that the last priorities are followed.
fn rank_channels(count: Int, layout: Layout) {
  channels = layout.channels(count)
  var ends = Ends {}
  timed(() => {
    for channel in 0..count {
      ends.sender.send(Message { channel: u64(channel), kind: 1, time: 0, body: [1] })
    }

    for round in 0..3 {
      for channel in channels { ends.sender.set_priority(channel, round) }
      for channel in channels {
        ends.sender.set_priority(channel, Int(channel) - count / 2)
        ends.sender.set_share(channel, 65_535 - round)
      }
    }

    ends.carry_all()
    for channel in reverse 0..count {
      :message(message) = (ends.receiver.next() else panic("a message is missing"))
        else panic("a message was abandoned")
      if message.channel != channel { panic("channel {message.channel} went before {channel}") }
    }

    "priorities, {layout}: {count} channels"
  })
}

// Gives each reply a channel of its own, and closes that once its bytes have been taken.
fn send_replies(count: Int) {
  body = List.filled_by(32, i => u8(i))
  var ends = Ends {}
  timed(() => {
    for channel in 0..count {
      reply = Message { channel: u64(channel), kind: 0, time: 0, body }
      ends.sender.send(reply)
      ends.carry()
      if not ends.sender.close(reply.channel) { panic("channel {channel} is busy") }
      if ends.receiver.next() != :message(reply) { panic("reply {channel} is wrong") }
    }

    if ends.sender.channel_count() > 0 { panic("the sender remembers a closed channel") }
    ends.finish_closing()
    "replies: {count} channels"
  })
}

// Queues 100 MB of long replies and then many short ones, and closes them as README.md shows. The
// layout is the order in which they're listed for that, whatever order they finish in.
fn serve_replies(long_count: Int, short_count: Int, layout: Layout) {
  count = long_count + short_count
  var ends = Ends {}, replying = Deque.of(layout.channels(count))
  deadline = Clock.monotonic() + 20s
  timed(() => {
    for channel in 0..count {
      size = if channel < long_count { 100_000_000 / long_count } else { 32 }
      ends.sender.send(plain(channel, List.filled(size, u8(1))))
    }

    var arrived = 0
    while not ends.sender.is_idle() {
      ends.carry()
      if ends.sender.queued_bytes_on(0) == 0 and ends.sender.channel_count() > long_count {
        panic("a long reply has kept a short one open")
      }

      close_finished(edit ends.sender, edit replying)
      while ends.receiver.next() is some(:message(_)) { arrived += 1 }
      if Clock.monotonic() > deadline { panic("closing has stalled the server") }
    }

    if arrived != count { panic("only {arrived} replies arrived") }
    ends.finish_closing()
    "serving, {layout}: {long_count} long and {short_count} short replies"
  })
}

// Sends a message of one byte on each of some channels, and reads them all at the other end.
fn Ends.deliver_a_byte_on_each(edit self, first: Int, count: Int) {
  for channel in first..first + count { @sender.send(plain(channel, [1])) }
  @carry_all()
  for _ in 0..count {
    if @receiver.next() is none { panic("a message is missing") }
  }
}

// Closes every channel that the sender remembers, in the order given.
fn Ends.close_all(edit self, channels: [u64]) {
  for index, channel in channels {
    if not @sender.close(channel) { panic("channel {channel} is busy") }
    if @sender.channel_count() != channels.size - index - 1 { panic("the count didn't drop by 1") }
  }

  @finish_closing()
}

// Closes many channels that have each carried a byte.
fn close_idle_channels(count: Int, layout: Layout) {
  channels = layout.channels(count)
  var ends = Ends {}
  ends.deliver_a_byte_on_each(first: 0, count)
  timed(() => {
    ends.close_all(channels)
    "closing, {layout}: {count} idle channels"
  })
}

// Closes many channels that have each carried a byte and then given up a message, and so still have
// a place in one of a thousand lines.
fn close_waiting_channels(count: Int, layout: Layout) {
  channels = layout.channels(count)
  var ends = Ends {}
  ends.deliver_a_byte_on_each(first: 0, count)
  for channel in 0..count {
    ends.sender.set_priority(u64(channel), channel % 1000)
    _ = ends.sender.abandon(ends.sender.send(plain(channel, [])))
  }

  timed(() => {
    ends.close_all(channels)
    "closing, {layout}: {count} waiting channels"
  })
}

// Channel 0 is kept for voice, and each piece holds one byte until that's sent.
fn Ends.before_voice() -> Ends {
  var ends = Ends {}
  ends.sender.set_priority(0, 9)
  ends.sender.set_piece_size(1)
  ends
}

// Sends 160 bytes of voice, which have to arrive within two writes of 125 bytes, and then ends the
// stream. Returns how many other events there were.
fn Ends.finish_with_voice(edit self) -> Int {
  voice = Message { channel: 0, kind: 8, time: 0, body: List.filled(160, u8(2)) }
  @sender.set_piece_size(1024)
  @sender.send(voice)
  for _ in 0..2 { @carry(125) }
  var others = 0
  heard = Event.message(voice)
  while (@receiver.next() else panic("the voice is late")) != heard { others += 1 }

  @carry_all()
  while @receiver.next() is not none { others += 1 }
  @receiver.finish()
  others
}

// Closes many channels at once, and then sends voice.
fn overtake_closings(count: Int) {
  var ends = Ends.before_voice()
  ends.deliver_a_byte_on_each(first: 1, count)
  timed(() => {
    for channel in 1..=count {
      if not ends.sender.close(u64(channel)) { panic("channel {channel} is busy") }
    }

    if ends.finish_with_voice() > 0 { panic("closing caused an event") }
    if ends.receiver.channel_count() != 1 { panic("a notice is missing") }
    "voice after closing: {count} channels"
  })
}

// Abandons a begun message on each of many channels at once, and then sends voice.
fn overtake_abandonings(count: Int) {
  var ends = Ends.before_voice()
  tickets = List.filled_by(count, i => ends.sender.send(plain(1 + i, [1, 1])))

  // The channels take turns, so when `count` bytes are left, each has had the first of its two
  // pieces. A longer write could cut a second one, and then it would be too late to abandon it.
  while ends.sender.queued_bytes > count { ends.carry(1) }

  timed(() => {
    for ticket in tickets {
      if not ends.sender.abandon(ticket) { panic("a begun message couldn't be abandoned") }
    }

    if ends.finish_with_voice() != count { panic("a notice is missing") }
    if ends.receiver.channel_count() != count + 1 { panic("the receiver has the wrong channels") }
    "voice after abandoning: {count} channels"
  })
}

// Gives up each of many messages once it has begun, and closes its channel.
fn abandon_and_close(count: Int) {
  var ends = Ends {}, lost = 0
  ends.sender.set_piece_size(16)
  timed(() => {
    for channel in u64(0)..u64(count) {
      ticket = ends.sender.send(Message { channel, kind: 0, time: 0, body: List.filled(32, u8(1)) })
      while ends.sender.queued_bytes > 16 { ends.carry(1) }  // Until its first piece has begun.
      if not (ends.sender.abandon(ticket) and ends.sender.close(channel)) {
        panic("channel {channel} is busy")
      }

      while ends.receiver.next() is some(:abandoned(_)) { lost += 1 }
    }

    // Notices that had piled up wouldn't fit in this.
    ends.carry(32)
    if ends.receiver.next() is not some(:abandoned(_)) or lost + 1 != count {
      panic("a notice is late")
    }

    ends.finish_closing()
    "abandoning and closing: {count} channels"
  })
}

fn main() {
  for load in loads { run(load) }
  abandon_queue(1_000_000)
  abandon_channels(500_000)
  for layout in Layout.all { rank_channels(500_000, layout) }
  send_replies(1_000_000)
  for layout in Layout.all {
    for long_count in [1, 10_000] { serve_replies(long_count, 500_000, layout) }
  }

  for layout in Layout.all {
    close_idle_channels(500_000, layout)
    close_waiting_channels(500_000, layout)
  }

  overtake_closings(500_000)
  overtake_abandonings(500_000)
  abandon_and_close(1_000_000)
}
