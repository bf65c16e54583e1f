// A sender and a receiver, with nothing between them.
import interleave { Event, Receiver, Sender }
import ../helpers { everything, plain }

pub data Ends { sender: Sender = Sender.new(), receiver: Receiver = Receiver.new() }

// Carries some bytes, and returns the new events.
pub fn Ends.move(edit self, limit: Size = everything) -> List<Event> {
  @receiver.push(@sender.next_bytes(limit))
  var events = List<Event>()
  while @receiver.next() is some(event) { events.push(event) }
  events
}

pub fn arrival(channel: u64, body: [u8]) -> Event { :message(plain(channel, body)) }
