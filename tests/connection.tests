// Runs both ends through any series of calls, and compares every answer with the plain sender's.
import interleave { Abandoned, Message, PieceSize, Receiver, Sender, Share, Ticket }
import random
import ./plain_sender { PlainSender }

// There are few of each, so that messages often share a channel or repeat a field.
const channels: List<u64> = [0, 13, 14, 0xffff_ffff_ffff_ffff]
const times: List<Int> = [0, 40, 80, 120, -40, Int.min_value(), Int.max_value()]
const sizes: List<Int> = [0, 1, 6, 6, 7, 130]
const priorities: List<Int> = [0, 0, 0, 1, 1, Int.min_value(), Int.max_value()]
const shares: List<Share> = [1, 2, 2, 3, 5, 65_535]

type Pick = Int where 0 <= it < 84  // A multiple of those lists' sizes.

data Draft { channel: Pick, kind: Bool, time: Pick, size: Pick }

// A transfer also reads the receiver's events, and a push leaves them to pile up.
type Step =
  | send(Draft)
  | abandon(Pick)
  | set_piece_size(Pick)
  | set_priority(Pick, Pick)
  | set_share(Pick, Pick)
  | close(Pick)
  | transfer(u8)
  | push(u8)

type Sent { message: Message, ticket: Ticket, was_stopped: Bool = false }

type Connection {
  sender: Sender = Sender.new(),
  plain: PlainSender = PlainSender.new(),
  receiver: Receiver = Receiver.new(),
  sent: List<Sent> = [],
  arrived: List<Message> = [],
  abandoned: List<Abandoned> = [],
}

// Takes a step, and expects the sender to do just what the plain one does.
fn Connection.take_step(edit self, step: Step) {
  match step {
    :send(draft) => @send(draft)
    :abandon(pick) => if pick < @sent.size { @abandon(@sent.size - 1 - pick) }
    :set_piece_size(pick) => @set_piece_size(pick + 1)
    :set_priority(channel, pick) =>
      @set_priority(channels[channel % channels.size], priorities[pick % priorities.size])
    :set_share(channel, pick) =>
      @set_share(channels[channel % channels.size], shares[pick % shares.size])
    :close(channel) => @close(channels[channel % channels.size])
    :transfer(limit) => @transfer(limit)
    :push(limit) => @push(limit)
  }

  expect @sender.queued_bytes == @plain.queued_bytes() and @sender.is_idle() == @plain.is_idle()
  expect @sender.channel_count() == @plain.channel_count()
  for channel in channels {
    expect @sender.queued_bytes_on(channel) == @plain.queued_bytes_on(channel)
    expect @sender.priority(channel) == @plain.priority(channel)
    expect @sender.share(channel) == @plain.share(channel)
  }
}

fn Connection.send(edit self, draft: Draft) {
  number = @sent.size
  @queue(Message {
    channel: channels[draft.channel % channels.size],
    kind: if draft.kind { 200 } else { 0 },
    time: times[draft.time % times.size],
    body: List.filled_by(sizes[draft.size % sizes.size], i => u8.wrap(31 * number + i)),
  })
}

fn Connection.queue(edit self, message: Message) {
  @plain.send(@sent.size, message)
  @sent.push(Sent { message, ticket: @sender.send(message) })
}

fn Connection.abandon(edit self, number: Int) {
  was_stopped = @sender.abandon(@sent[number].ticket)
  expect was_stopped == @plain.abandon(number)
  if was_stopped { @sent[number].was_stopped = true }
}

fn Connection.set_piece_size(edit self, size: PieceSize) {
  @sender.set_piece_size(size)
  @plain.piece_size = size
}

fn Connection.set_priority(edit self, channel: u64, priority: Int) {
  @sender.set_priority(channel, priority)
  @plain.set_priority(channel, priority)
}

fn Connection.set_share(edit self, channel: u64, share: Share) {
  @sender.set_share(channel, share)
  @plain.set_share(channel, share)
}

fn Connection.close(edit self, channel: u64) {
  expect @sender.close(channel) == @plain.close(channel)
}

fn Connection.push(edit self, limit: Size) {
  bytes = @sender.next_bytes(limit)
  expect bytes == @plain.next_bytes(limit)
  @receiver.push(bytes)
}

// Expects each event that's due, once and in its place, as soon as its last byte has come.
fn Connection.transfer(edit self, limit: Size) {
  @push(limit)
  while @receiver.next() is some(event) {
    expect @plain.next_event() == event
    match event {
      :message(message) => @arrived.push(message)
      :abandoned(abandoned) => @abandoned.push(abandoned)
    }
  }

  expect @plain.next_event() is none
}

// Sends all that's left, and expects exactly the messages that weren't stopped to have arrived.
fn Connection.finish(edit self) {
  while not @sender.is_idle() { @transfer(1000) }
  @transfer(0)
  @receiver.finish()
  expect @receiver.held_bytes == 0
  expect @receiver.channel_count() == @plain.begun_channel_count()

  wanted = @sent.filter(sent => not sent.was_stopped).map(sent => sent.message)
  expect @arrived.sorted_by(message => message.channel)
    == wanted.sorted_by(message => message.channel)

  var stopped = @sent.filter(sent => sent.was_stopped).map(sent => sent.message)
  for Abandoned { channel, kind, time } in @abandoned {
    index = stopped.find_where(m => m.channel == channel and m.kind == kind and m.time == time)
    stopped.remove(index else panic("a message was reported that nobody abandoned"))
  }
}

test "every message that isn't stopped arrives, in the plain sender's bytes" (steps: List<Step>) {
  var connection = Connection {}
  for step in steps { connection.take_step(step) }
  connection.finish()
}

fn random_draft(edit rng: random.Rng) -> Draft {
  Draft {
    channel: rng.below(84),
    kind: rng.below(2) == 0,
    time: rng.below(84),
    size: rng.below(84),
  }
}

// Generated lists are short, and seldom have several channels in the middle of a message at once.
test "both ends agree with the plain sender on a long, busy connection" {
  var rng = random.new(each(0..20)), connection = Connection {}
  has_settings = each(false, true)
  for _ in 0..1000 {
    if has_settings and rng.below(8) == 0 {
      connection.take_step(:set_priority(rng.below(84), rng.below(84)))
    }

    if has_settings and rng.below(8) == 0 {
      connection.take_step(:set_share(rng.below(84), rng.below(84)))
    }

    connection.take_step(match rng.below(10) {
      0..=2 => :send(random_draft(edit rng))
      3 => :abandon(rng.below(8))
      4 => :set_piece_size(rng.below(8))
      5 => :push(u8(rng.below(50)))
      else => :transfer(u8(rng.below(50)))
    })
  }

  connection.finish()
  expect connection.abandoned.size > 0
}

// The load is lighter, so that a channel often has nothing left while others are still busy.
test "both ends agree with the plain sender while channels keep being closed and used again" {
  var rng = random.new(each(0..20)), connection = Connection {}, closed_count = 0
  for _ in 0..2000 {
    count = connection.sender.channel_count()
    connection.take_step(match rng.below(16) {
      0..=2 => :send(random_draft(edit rng))
      3..=4 => :abandon(rng.below(3))
      5 => :set_piece_size(rng.below(16))
      6 => :set_priority(rng.below(84), rng.below(84))
      7 => :set_share(rng.below(84), rng.below(84))
      8..=11 => :close(rng.below(84))
      12 => :push(u8(rng.below(20)))
      else => :transfer(u8(rng.below(150)))
    })

    if connection.sender.channel_count() < count { closed_count += 1 }
  }

  connection.finish()
  expect closed_count > 100 and connection.abandoned.size > 0
}

// Many channels give up and close at once, so that notices queue up while the channels are reused.
test "both ends agree with the plain sender when notices come in bursts" {
  var rng = random.new(each(0..20)), connection = Connection {}
  for _ in 0..40 {
    connection.set_piece_size(1 + rng.below(6))
    for _ in 0..12 {
      channel = u64(8 + rng.below(12))
      if rng.below(8) == 0 { connection.set_priority(channel, rng.below(2)) }
      connection.queue(Message { ..counting(channel, rng.below(20)), time: rng.below(3) })
      connection.transfer(rng.below(10))
    }

    for _ in 0..30 {
      connection.abandon(connection.sent.size - 1 - rng.below(min(connection.sent.size, 16)))
      connection.close(u64(8 + rng.below(12)))
    }

    connection.take_step(:transfer(u8(rng.below(4))))
  }

  connection.finish()
  expect connection.abandoned.size > 40
}

fn counting(channel: u64, size: Size) -> Message {
  Message { channel, kind: 0, time: 0, body: List.filled_by(size, i => u8.wrap(i % 251)) }
}

test "both ends cut at exactly the piece size, around each power of two" {
  size = (1 << each(1..=17)) + each(-1, 0, 1)
  var connection = Connection {}
  connection.set_piece_size(size)
  connection.queue(counting(1, 2 * size + 1))
  connection.queue(counting(2, size))
  connection.transfer(4 * size + 100)
  connection.finish()
}

fn expect_announced(size: PieceSize) {
  var connection = Connection {}
  connection.set_piece_size(size)
  connection.queue(counting(1, 3))
  connection.finish()
  expect connection.sender.piece_size == size and connection.receiver.piece_size == size
}

test "any piece size reaches the receiver unchanged" (size: PieceSize) { expect_announced(size) }

test "a piece size at or just below any power of two reaches the receiver unchanged" {
  expect_announced((1 << each(1..=56)) - each(0, 1))
}
