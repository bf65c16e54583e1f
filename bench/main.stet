// Times both ends together on large loads, and checks all that arrives.
import interleave { Event, Message, Receiver, Sender, Ticket }
import random
import ../demo/replies { close_finished }

// Times some work, which returns a description of what it did.
fn timed<E>(work: fn() -> Text fails E) fails E {
  start = Clock.monotonic()
  description = work()
  Console.print("{description} in {(Clock.monotonic() - start).ms()} ms")
}

data Ends { sender: Sender = Sender.new(), receiver: Receiver = Receiver.new() }

// Carries one write from the sender to the receiver, and returns its size.
fn Ends.carry(edit self, limit: Size = 1500) -> ignorable Size {
  bytes = @sender.next_bytes(limit)
  @receiver.push(bytes)
  bytes.size
}

fn Ends.carry_all(edit self) {
  while not @sender.is_idle() { @carry() }
}

// Carries the last notices, which should leave the receiver with nothing.
fn Ends.finish_closing(edit self) {
  @carry_all()
  if @receiver.next() is not none { panic("closing caused an event") }
  if @receiver.channel_count() > 0 { panic("the receiver remembers a closed channel") }
  @receiver.finish()
}

data Load {
  name: Text,
  channels: Int,
  count: Int,  // How many messages are sent.
  size: Int,
  batch: Int,  // How many are queued before any bytes are taken.
  piece_size: Int = 1024,
  limit: Int = 65_536,
}

const loads: List<Load> = [
  Load { name: "one huge message", channels: 1, count: 1, size: 1 << 28, batch: 1 },
  Load { name: "large messages", channels: 8, count: 4000, size: 250_000, batch: 8 },
  Load { name: "short messages", channels: 8, count: 5_000_000, size: 32, batch: 8 },
  Load { name: "one at a time", channels: 8, count: 5_000_000, size: 32, batch: 1 },
  Load { name: "a long queue", channels: 1, count: 1_000_000, size: 32, batch: 1_000_000 },
  Load {
    name: "one long turn",
    channels: 1,
    count: 1_000_000,
    size: 0,
    batch: 1_000_000,
    piece_size: 1 << 56,
    limit: 1,
  },
  Load { name: "many channels", channels: 500_000, count: 500_000, size: 32, batch: 500_000 },
  Load { name: "one-byte pieces", channels: 2, count: 2, size: 5_000_000, batch: 2, piece_size: 1 },
  Load {
    name: "a huge piece, a byte at a time",
    channels: 1,
    count: 1,
    size: 5_000_000,
    batch: 1,
    piece_size: 1 << 40,
    limit: 1,
  },
]

fn run(load: Load) {
  body = List.filled_by(load.size, i => u8.wrap(i % 251))
  var ends = Ends {}
  ends.sender.set_piece_size(load.piece_size)

  // The messages are of one size and are dealt to the channels in turn, so they arrive in order.
  var arrived = 0, stream_size = 0
  timed(() => {
    for first in 0..load.count by load.batch {
      for time in first..first + load.batch {
        ends.sender.send(Message { channel: u64(time % load.channels), kind: 1, time, body })
      }

      while not ends.sender.is_idle() {
        stream_size += ends.carry(load.limit)
        while ends.receiver.next() is some(event) {
          :message(message) = event else panic("a message was abandoned")
          if message.time != arrived or message.body != body { panic("message {arrived} is wrong") }
          arrived += 1
        }
      }
    }

    ends.receiver.finish()
    if arrived != load.count { panic("only {arrived} messages arrived") }
    overhead = stream_size - load.count * load.size
    "{load.name}: {load.count} x {load.size} bytes and {overhead} of headers"
  })
}

// Abandons a long queue from the middle outward, which is the worst order for a list.
fn abandon_queue(count: Int) {
  var sender = Sender.new(), tickets = List<Ticket>()
  timed(() => {
    for time in 0..count {
      tickets.push(sender.send(Message { channel: 0, kind: 1, time, body: [1] }))
    }

    for i in 0..count / 2 {
      if not (sender.abandon(tickets[count / 2 + i])
          and sender.abandon(tickets[count / 2 - 1 - i])) {
        panic("a waiting message couldn't be abandoned")
      }
    }

    if not sender.is_idle() { panic("an abandoned message is still queued") }
    "abandoning: {count} messages"
  })
}

// Gives up a message on each of many channels, and asks after each whether there's anything to
// send.
fn abandon_channels(count: Int) {
  var sender = Sender.new()
  timed(() => {
    for channel in 0..count {
      ticket = sender.send(Message { channel: u64(channel), kind: 1, time: 0, body: [1] })
      if not (sender.abandon(ticket) and sender.is_idle()) { panic("channel {channel} is busy") }
    }

    "abandoning: {count} channels"
  })
}

// The order in which channels are given their priorities, or closed.
type Layout = rising | falling | shuffled

fn Layout.channels(self, count: Int) -> List<u64> {
  var rng = random.new(1), channels = List.filled_by(count, i => u64(i))
  match self {
    :rising => {}
    :falling => channels.reverse()
    :shuffled => rng.shuffle(edit channels)
  }

  channels
}

// Queues a message on each of many channels, and moves them all to one priority and
// then to one each. It does that several times, and checks that the last priorities are followed.
fn rank_channels(count: Int, layout: Layout) {
  channels = layout.channels(count)
  var ends = Ends {}
  timed(() => {
    for channel in 0..count {
      ends.sender.send(Message { channel: u64(channel), kind: 1, time: 0, body: [1] })
    }

    for round in 0..3 {
      for channel in channels { ends.sender.set_priority(channel, round) }
      for channel in channels {
        ends.sender.set_priority(channel, Int(channel) - count / 2)
        ends.sender.set_share(channel, 65_535 - round)
      }
    }

    ends.carry_all()
    for channel in reverse 0..count {
      :message(message) = (ends.receiver.next() else panic("a message is missing"))
        else panic("a message was abandoned")
      if message.channel != channel { panic("channel {message.channel} went before {channel}") }
    }

    "priorities, {layout}: {count} channels"
  })
}

// Gives each reply a channel of its own, and closes that once its bytes have been taken.
fn send_replies(count: Int) {
  body = List.filled_by(32, i => u8(i))
  var ends = Ends {}
  timed(() => {
    for channel in 0..count {
      reply = Message { channel: u64(channel), kind: 0, time: 0, body }
      ends.sender.send(reply)
      ends.carry()
      if not ends.sender.close(reply.channel) { panic("channel {channel} is busy") }
      if ends.receiver.next() != :message(reply) { panic("reply {channel} is wrong") }
    }

    if ends.sender.channel_count() > 0 { panic("the sender remembers a closed channel") }
    ends.finish_closing()
    "replies: {count} channels"
  })
}

// Queues 100 MB of long replies and then many short ones, and closes them as README.md shows. The
// layout is the order in which they're listed for that, whatever order they finish in.
fn serve_replies(long_count: Int, short_count: Int, layout: Layout) {
  count = long_count + short_count
  var ends = Ends {}, replying = Deque.of(layout.channels(count))
  deadline = Clock.monotonic() + 20s
  timed(() => {
    for channel in 0..count {
      size = if channel < long_count { 100_000_000 / long_count } else { 32 }
      ends.sender.send(Message {
        channel: u64(channel),
        kind: 0,
        time: 0,
        body: List.filled(size, u8(1)),
      })
    }

    var arrived = 0
    while not ends.sender.is_idle() {
      ends.carry()
      if ends.sender.queued_bytes_on(0) == 0 and ends.sender.channel_count() > long_count {
        panic("a long reply has kept a short one open")
      }

      close_finished(edit ends.sender, edit replying)
      while ends.receiver.next() is some(:message(_)) { arrived += 1 }
      if Clock.monotonic() > deadline { panic("closing has stalled the server") }
    }

    if arrived != count { panic("only {arrived} replies arrived") }
    ends.finish_closing()
    "serving, {layout}: {long_count} long and {short_count} short replies"
  })
}

// Closes many channels that have each carried a byte. If `are_in_line`, each has also given up a
// message, and so still has a place in one of a thousand lines.
fn close_channels(count: Int, layout: Layout, are_in_line: Bool) {
  var ends = Ends {}
  for channel in 0..count {
    ends.sender.send(Message { channel: u64(channel), kind: 0, time: 0, body: [1] })
  }

  ends.carry_all()
  for channel in 0..count {
    if ends.receiver.next() is none { panic("a message is missing") }
    if are_in_line {
      ends.sender.set_priority(u64(channel), channel % 1000)
      _ = ends.sender.abandon(ends.sender.send(Message {
        channel: u64(channel),
        kind: 0,
        time: 0,
        body: [],
      }))
    }
  }

  channels = layout.channels(count)
  timed(() => {
    for index, channel in channels {
      if not ends.sender.close(channel) { panic("channel {channel} is busy") }
      if ends.sender.channel_count() != count - index - 1 { panic("the count didn't drop by 1") }
    }

    ends.finish_closing()
    place = if are_in_line { "waiting" } else { "idle" }
    "closing, {layout}: {count} {place} channels"
  })
}

// Closes many channels at once, or abandons a begun message on each, and then sends 160 bytes of
// voice over a link that carries 125 bytes at a time.
fn overtake_notices(count: Int, is_abandoning: Bool) {
  var ends = Ends {}
  ends.sender.set_priority(0, 9)
  ends.sender.set_piece_size(1)
  body = List.filled(if is_abandoning { 2 } else { 1 }, u8(1))
  tickets = List.filled_by(count, i => ends.sender.send(Message {
    channel: u64(1 + i),
    kind: 0,
    time: 0,
    body,
  }))

  while ends.sender.queued_bytes > count * (body.size - 1) { ends.carry(1) }
  if not is_abandoning { ends.carry() }
  while ends.receiver.next() is not none {}

  timed(() => {
    for i, ticket in tickets {
      has_ended = if is_abandoning {
        ends.sender.abandon(ticket)
      } else {
        ends.sender.close(u64(1 + i))
      }

      if not has_ended { panic("channel {1 + i} is busy") }
    }

    voice = Message { channel: 0, kind: 8, time: 0, body: List.filled(160, u8(2)) }
    ends.sender.set_piece_size(1024)
    ends.sender.send(voice)
    for _ in 0..2 { ends.carry(125) }
    var lost = 0
    heard = Event.message(voice)
    while (ends.receiver.next() else panic("the voice is late")) != heard { lost += 1 }

    ends.carry_all()
    while ends.receiver.next() is not none { lost += 1 }
    ends.receiver.finish()
    if (lost, ends.receiver.channel_count())
        != if is_abandoning { (count, count + 1) } else { (0, 1) } {
      panic("a notice is missing")
    }

    way = if is_abandoning { "abandoning" } else { "closing" }
    "voice after {way}: {count} channels"
  })
}

// Gives up each of many messages once it has begun, and closes its channel.
fn abandon_and_close(count: Int) {
  var ends = Ends {}, lost = 0
  ends.sender.set_piece_size(16)
  timed(() => {
    for channel in u64(0)..u64(count) {
      ticket = ends.sender.send(Message { channel, kind: 0, time: 0, body: List.filled(32, u8(1)) })
      while ends.sender.queued_bytes > 16 { ends.carry(1) }
      if not (ends.sender.abandon(ticket) and ends.sender.close(channel)) {
        panic("channel {channel} is busy")
      }

      while ends.receiver.next() is some(:abandoned(_)) { lost += 1 }
    }

    // Notices that had piled up wouldn't fit in this.
    ends.carry(32)
    if ends.receiver.next() is not some(:abandoned(_)) or lost + 1 != count {
      panic("a notice is late")
    }

    ends.finish_closing()
    "abandoning and closing: {count} channels"
  })
}

fn main() {
  for load in loads { run(load) }
  abandon_queue(1_000_000)
  abandon_channels(500_000)
  for layout in Layout.all { rank_channels(500_000, layout) }
  send_replies(1_000_000)
  for layout in Layout.all {
    for long_count in [1, 10_000] { serve_replies(long_count, 500_000, layout) }
  }

  for layout in Layout.all {
    for are_in_line in [false, true] { close_channels(500_000, layout, are_in_line) }
  }

  for is_abandoning in [false, true] { overtake_notices(500_000, is_abandoning) }
  abandon_and_close(1_000_000)
}
