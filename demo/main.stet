// Uploads two large files while a chat goes on, and gives up on one of them halfway. A real program
// would write the sender's bytes to a socket, and push what it reads into the receiver.
import interleave { Message, Receiver, Sender }

const chat = 0
const photo = 1
const video = 2

const text_kind = 1
const file_kind = 2

fn say(edit sender: Sender, time: Int, text: Str) {
  sender.send(Message { channel: chat, kind: text_kind, time, body: copy text.bytes })
}

fn file(channel: interleave.Channel, size: Size) -> Message {
  Message { channel, kind: file_kind, time: 0, body: List.filled(size, u8(0)) }
}

fn print_events(edit receiver: Receiver, now: Int) {
  while receiver.next() is some(event) {
    news = match event {
      :message(message) if message.kind == text_kind =>
        "\"{message.body.utf8_lossy()}\", sent at {message.time} ms"
      :message(message) => "a file of {message.body.size} bytes, sent at {message.time} ms"
      :abandoned(message) => "channel {message.channel} gave up its message"
    }

    Console.print("{now} ms: {news}")
  }
}

fn main() {
  var sender = Sender.new(), receiver = Receiver.new()
  sender.send(file(photo, 100_000))
  upload = sender.send(file(video, 5_000_000))

  // The connection carries 1,500 bytes in each millisecond.
  var now = 0
  while not sender.is_idle() {
    if now == 10 { say(edit sender, now, "Did you get my files?") }
    if now == 30 { sender.set_piece_size(256) }
    if now == 40 { say(edit sender, now, "Never mind the video.") }
    if now == 50 { _ = sender.abandon(upload) }

    receiver.push(sender.next_bytes(1500))
    now += 1
    print_events(edit receiver, now)
  }

  receiver.finish()
}
