// A sender and a receiver, with nothing between them.
import interleave { Event, Receiver, Sender }
import ../helpers { everything, expect_rest, plain }

pub data Ends { sender: Sender = Sender.new(), receiver: Receiver = Receiver.new() }

// Carries some bytes, and returns the new events.
pub fn Ends.move(edit self, limit: Size = everything) -> List<Event> {
  @receive(@sender.next_bytes(limit))
}

// Expects these bytes to be the rest of the stream, and the stream to end well. Returns their
// events.
pub fn Ends.finish_with(edit self, rest: [u8]) -> List<Event> {
  expect_rest(edit @sender, rest)
  events = @receive(rest)
  @receiver.finish()
  events
}

fn Ends.receive(edit self, bytes: [u8]) -> List<Event> {
  @receiver.push(bytes)
  var events = List<Event>()
  while @receiver.next() is some(event) { events.push(event) }
  events
}

pub fn arrival(channel: u64, body: [u8]) -> Event { :message(plain(channel, body)) }
