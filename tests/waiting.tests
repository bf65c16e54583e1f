// Measures how long messages wait beside others, and how much of the stream they get.
import interleave { Message, Receiver, Sender }
import ../helpers { run }

test "a short message waits for one piece of each large transfer, and for the piece in progress" {
  transfers = each(1, 5)
  var sender = Sender.new(), receiver = Receiver.new()
  for channel in 1..=transfers {
    sender.send(Message {
      channel: u64(channel),
      kind: 0,
      time: 0,
      body: List.filled(50_000, u8(1)),
    })
  }

  receiver.push(sender.next_bytes(each(0, 1, 1028, 1029, 9999)))
  short = Message { channel: 0, kind: 0, time: 0, body: ['h', 'i'] }
  sender.send(short)

  longest_piece = 4 + 1024
  receiver.push(sender.next_bytes((transfers + 1) * longest_piece + 4))
  expect receiver.next() == :message(short)
}

// A message whose bytes name its channel. No header in the next test has such a byte.
fn marked(channel: Int, size: Size) -> Message {
  Message { channel: u64(channel), kind: 0, time: 0, body: List.filled(size, u8(0xf0 + channel)) }
}

test "a message of several pieces waits for one turn of each other channel for each" {
  piece_size = 4
  pieces = each(1, 2, 5)
  rival_size = each(1, 4, 100)  // The other channels send many short messages, or large ones.
  var sender = Sender.new(), receiver = Receiver.new()
  sender.set_piece_size(piece_size)
  for channel in 1..=3 {
    for _ in 0..10 { sender.send(marked(channel, rival_size)) }
  }

  receiver.push(sender.next_bytes(each(0..20)))
  short = marked(0, pieces * piece_size)
  sender.send(short)

  // The others keep sending and abandoning, and two of them only start now.
  var passed = List<u8>(), has_arrived = false
  while not has_arrived {
    rival = marked(1 + passed.size % 5, rival_size)
    expect sender.abandon(sender.send(rival))
    sender.send(rival)

    byte = sender.next_bytes(1)
    passed.extend(byte)
    receiver.push(byte)
    while receiver.next() is some(event) { has_arrived = has_arrived or event == :message(short) }

    // Only the piece in progress may add to a channel's turns.
    counts = [1, 2, 3, 4, 5].map(channel => passed.count(each => each == 0xf0 + channel))
    expect counts.sum(count => max(count - pieces * piece_size, 0)) <= piece_size
  }
}

// The sizes that a series repeats.
type Pattern = List<u8> where it.size <= 200

type Pick = Int where 0 <= it < 84

// Any two turns in a row of a busy channel come to more than the piece size, however its bytes are
// divided into messages.
test "a series gets at least half the bytes that an upload does" (pattern: Pattern, pick: Pick) {
  piece_size = 10 * pick + 1
  var sender = Sender.new()
  sender.set_piece_size(piece_size)
  for _ in 0..10 {
    for size in pattern { sender.send(marked(0, size)) }
  }

  var alone = copy sender
  series_size = alone.next_bytes(1 << 40).size
  upload = marked(1, 2 * series_size + 1)
  sender.send(upload)

  var receiver = Receiver.new()
  receiver.push(sender.next_bytes(1 << 40))
  for _ in 0..10 * pattern.size {
    expect receiver.next() is some(:message(message)) and message.channel == 0
  }

  expect receiver.next() == :message(upload)
}

// Each header here takes eight bytes, since it states a long channel, a kind and a change of time.
test "a series' half of the bytes includes its headers" {
  var sender = Sender.new()
  sender.send(marked(1, 100 * 1024))
  for i in 1..=20_000 {
    sender.send(Message {
      channel: 1_000_000,
      kind: u64(i % 2),
      time: 1_000_000 * i + i % 2,
      body: [0],
    })
  }

  while sender.queued_bytes_on(1) > 0 { _ = sender.next_bytes(1) }
  series_bytes = 20_000 - sender.queued_bytes_on(1_000_000)
  expect (100 * series_bytes).ceil_div(100 * 1024) == 11  // As a percentage of the upload's.
}

// Messages of one size, which are sent every `period` milliseconds.
data Series { channel: u64, kind: u64, size: Size, period: Int }

const voice = Series { channel: 0, kind: 8, size: 160, period: 20 }
const video = Series { channel: 1, kind: 7, size: 2000, period: 40 }

// How many of a series' messages arrived, and the most milliseconds that one of them took.
data Arrivals { count: Int = 0, worst_delay: Int = 0 }

// Sends some series for ten seconds, over a link that carries `rate` bytes in each millisecond.
fn run_link(edit sender: Sender, rate: Size, all_series: [Series]) -> List<Arrivals> {
  var receiver = Receiver.new(), arrivals = List.filled(all_series.size, Arrivals {})
  for time in 0..10_000 {
    for Series { channel, kind, size, period } in all_series {
      if time % period == 0 {
        sender.send(Message { channel, kind, time, body: run(0, size) })
      }
    }

    receiver.push(sender.next_bytes(rate))
    while receiver.next() is some(:message(message)) {
      index = all_series.find_where(series => series.channel == message.channel)
        else panic("no upload has time to finish")
      edit so_far = arrivals[index]
      so_far.count += 1
      so_far.worst_delay = max(so_far.worst_delay, time + 1 - message.time)
    }
  }

  arrivals
}

const upload_size = 1_300_000

fn endless_upload(channel: Int) -> Message {
  Message { channel: u64(channel), kind: 9, time: 0, body: run(0, upload_size) }
}

// The voice needs a sixth of this link. At worst it waits for two of the upload's pieces: the one
// in progress, and a turn.
test "a steady series keeps up beside a large transfer, even one with much larger pieces" {
  (piece_size, worst_delay) = each((256, 14), (1024, 42))
  var sender = Sender.new()
  sender.set_piece_size(piece_size)
  sender.send(endless_upload(1))
  expect run_link(edit sender, 50, [voice]) == [Arrivals { count: 500, worst_delay }]
}

test "voice stays within a tenth of a second beside several uploads" {
  (uploads, worst_delay) = each((3, 35), (8, 76))
  var sender = Sender.new()
  for channel in 1..=uploads { sender.send(endless_upload(channel)) }
  expect run_link(edit sender, 125, [voice]) == [Arrivals { count: 500, worst_delay }]
}

test "voice and video keep up beside eight uploads, and one of those gets three times the bytes" {
  var sender = Sender.new()
  sender.set_priority(voice.channel, 2)
  sender.set_priority(video.channel, 1)
  sender.set_share(2, 3)
  for channel in 2..=9 { sender.send(endless_upload(channel)) }

  expect run_link(edit sender, 125, [voice, video])
    == [Arrivals { count: 500, worst_delay: 10 }, Arrivals { count: 250, worst_delay: 26 }]
  for channel in 2..=9 {
    piece_count = if channel == 2 { 198 } else { 65 }
    expect sender.queued_bytes_on(u64(channel)) == upload_size - piece_count * 1024
  }
}
