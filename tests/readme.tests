// Runs README.md's samples, just as they're written there.
import interleave { Channel, Message, Receiver, Sender }
import system { FakeLog, FakeStdout }
import ../demo/replies { close_finished }
import ../helpers { everything, plain, run }
import ./ends { Ends, arrival }

const readme: [u8] = embed "../README.md"
const this_file: [u8] = embed "readme.tests"
const replies_file: [u8] = embed "../demo/replies.stet"

// Some code without its layout or its imports.
fn bare(code: Str) -> Text {
  code.lines().filter(line => not line.starts_with("import ")).join(" ").words().list().join(" ")
}

test "every sample in README.md is run by a test" {
  samples = readme.utf8_lossy()
    .split_text("```stet\n")
    .list()[1..]
    .map(rest => bare(rest.cut_text("```").0))
  tested = bare(concat([this_file, replies_file]).utf8_lossy())
  expect samples.size > 0
  expect samples.filter(sample => not tested.contains(sample)) == []
}

fn main() {
  var sender = Sender.new(), receiver = Receiver.new()
  sender.send(Message { channel: 1, kind: 9, time: 0, body: List.filled(100_000, u8(0)) })
  sender.send(Message { channel: 2, kind: 1, time: 5, body: copy "hello".bytes })

  while not sender.is_idle() {
    receiver.push(sender.next_bytes(1500))  // Your connection goes between these two calls.
    while receiver.next() is some(event) {
      match event {
        :message(message) => Console.print("{message.body.size} bytes on channel {message.channel}")
        :abandoned(message) => Console.print("channel {message.channel} gave up a message")
      }
    }
  }

  receiver.finish()
}

test "the short message overtakes the long one" {
  var stdout = FakeStdout.new()
  code = with Console = edit stdout, Log = FakeLog.new() { main() }
  expect code == 0
  expect stdout.out.utf8_lossy().lines() == ["5 bytes on channel 2", "100000 bytes on channel 1"]
}

test "after reconnecting, a message has its own kind and time, and an old ticket stops nothing" {
  upload = Message { channel: 1, kind: 7, time: 1000, body: copy "one".bytes }
  greeting = Message { channel: 1, kind: 0, time: 2000, body: copy "two".bytes }

  var connection: u64 = 0
  var sender = Sender.new(connection), receiver = Receiver.new()
  ticket = sender.send(upload)
  receiver.push(sender.next_bytes(1500))

  // The connection is lost, and you open another. Both ends start afresh.
  connection += 1
  sender = Sender.new(connection)
  receiver = Receiver.new()

  sender.send(greeting)
  was_stopped = sender.abandon(ticket)  // This is false, and the greeting goes out.
  receiver.push(sender.next_bytes(1500))

  expect not was_stopped and receiver.next() == :message(greeting)
}

test "a stream that's lost between two messages can end" {
  var ends = Ends {}
  for body in ["one", "two"] { ends.sender.send(plain(1, body)) }
  expect ends.move(5) == [arrival(1, "one")]
  ends.receiver.finish()
}

test "a last message that's sent once the sender is idle arrives just if all else has" (
  sizes: List<u8>,
  lost: u8,
) {
  var sender = Sender.new(), receiver = Receiver.new(), stream = List<u8>()
  sender.set_piece_size(16)
  sender.set_priority(0, 1)
  for i, size in sizes { sender.send(plain(u64(1 + i % 3), run('x', size))) }
  while not sender.is_idle() { stream += sender.next_bytes(100) }
  sender.send(plain(0, ""))
  stream += sender.next_bytes(everything)

  receiver.push(stream[..max(stream.size - lost, 0)])
  var channels = List<Channel>()
  while receiver.next() is some(:message(message)) { channels.push(message.channel) }
  expect channels.has(0) == (lost == 0)
  if channels.has(0) {
    expect channels.size == sizes.size + 1 and channels.last() == 0
  }
}

fn send_reply(edit sender: Sender, request: u64, reply: [u8], write: fn([u8])) {
  sender.send(Message { channel: request, kind: 1, time: 0, body: reply })

  // Closing returns false, and changes nothing, until the reply's last piece has begun.
  while not sender.close(request) { write(sender.next_bytes(1500)) }

  // The rest of that piece is still to go, and so is a notice of the closing.
  while not sender.is_idle() { write(sender.next_bytes(1500)) }
}

test "a reply arrives, and both ends forget its channel" {
  var sender = Sender.new(), receiver = Receiver.new()
  reply = run('r', each(0, 32, 5000))
  send_reply(edit sender, 70, reply, bytes => receiver.push(bytes))
  expect receiver.next() == :message(Message { channel: 70, kind: 1, time: 0, body: reply })
  expect sender.channel_count() == 0 and receiver.channel_count() == 0
}

fn serve(edit sender: Sender, replies: Map<Channel, List<u8>>, write: fn([u8])) {
  var replying = Deque<Channel>()
  for request, reply in replies {
    sender.send(Message { channel: request, kind: 1, time: 0, body: reply })
    replying.push_back(request)
  }

  while not sender.is_idle() {
    write(sender.next_bytes(1500))
    close_finished(edit sender, edit replying)
  }
}

test "a server's replies all arrive, and both ends forget their channels" {
  var sender = Sender.new(), receiver = Receiver.new(), sizes = List<Int>()
  bodies = Map.of([9000, 0, 32], size => (u64(size), run('r', size)))
  serve(edit sender, bodies, bytes => receiver.push(bytes))
  while receiver.next() is some(:message(message)) { sizes.push(message.body.size) }
  expect sizes == [0, 32, 9000]
  expect sender.channel_count() == 0 and receiver.channel_count() == 0
}

fn sound() -> List<u8> { run('s', 160) }

fn picture() -> List<u8> { run('p', 2000) }

fn next_block(channel: u64) -> List<u8> { run(u8(channel), 4096) }

fn stream_media(write: fn([u8])) {
  voice: u64 = 0
  video: u64 = 1

  var sender = Sender.new()
  sender.set_priority(voice, 2)
  sender.set_priority(video, 1)
  sender.set_share(2, 3)  // The uploads are on channels 2 to 9, and keep the priority 0.

  // The connection carries 125 bytes in each millisecond.
  for time in 0..10_000 {
    if time % 20 == 0 {
      sender.send(Message { channel: voice, kind: 8, time, body: sound() })
    }

    if time % 40 == 0 {
      sender.send(Message { channel: video, kind: 7, time, body: picture() })
    }

    // Each upload is paced by its own queue, so voice never has to pause for it.
    for channel in u64(2)..=9 {
      if sender.queued_bytes_on(channel) < 65_536 {
        sender.send(Message { channel, kind: 9, time: 0, body: next_block(channel) })
      }
    }

    write(sender.next_bytes(125))
  }
}

test "all of the voice and video arrives, and the first upload gets three times the bytes" {
  var receiver = Receiver.new(), counts = List.filled(10, 0)
  stream_media(bytes => receiver.push(bytes))
  while receiver.next() is some(:message(message)) { counts[Int(message.channel)] += 1 }
  expect counts == [500, 250, 49, 16, 16, 16, 16, 16, 16, 16]
}
