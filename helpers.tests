import ./message { Channel, Message }
import ./sender { Sender, Ticket }

// A limit that's more than any test sends.
pub const everything = 1 << 40

pub fn plain(channel: Channel, body: [u8]) -> Message {
  Message { channel, kind: 0, time: 0, body }
}

pub fn run(letter: u8, size: Size) -> List<u8> { List.filled(size, letter) }

// Expects the rest of the stream, whether it's asked for all at once or a byte at a time.
pub fn expect_rest(edit sender: Sender, expected: [u8]) {
  var twin = copy sender, stream = List<u8>()
  while not twin.is_idle() { stream += twin.next_bytes(1) }
  expect stream == expected
  expect sender.next_bytes(everything) == expected and sender.is_idle()
}

// Queues five short messages and a longer one, and returns the second one's ticket too.
pub fn series_and_upload() -> (Sender, Ticket) {
  var sender = Sender.new()
  sender.set_piece_size(10)
  tickets = ["aa", "bb", "cc", "dd", "ee"].map(body => sender.send(plain(1, body)))
  sender.send(plain(2, run('x', 12)))
  (sender, tickets[1])
}
