// The sending end of one channel, which cuts its messages into pieces.
import sorted { Entry, SortedMap }
import ./header { Header, History, Label }
import ./message { Channel, Message }
import ./wire { PieceSize }

// A message whose first `offset` bytes have been cut into pieces.
type Started { number: Int, body: List<u8>, offset: Size } where offset <= body.size

pub type Outbox {
  pub readonly channel: Channel,
  pub readonly history: History = History {},
  started: Started? = none,
  waiting: SortedMap<Int, Message> = SortedMap.new(),  // By number, which is the order of sending.
}
  claim @waiting.is_valid()
  claim every entry in @waiting.entries() { entry.value.channel == @channel }
  claim if @started is some(started) {
    started.body.size == @history.last.size
      and every entry in @waiting.entries() { started.number < entry.key }
  }

pub fn Outbox.new(channel: Channel) -> Outbox {
  claim result.channel == channel and result.is_empty() and result.queued() == 0

  Outbox { channel }
}

pub fn Outbox.is_empty(self) -> Bool {
  claim result == (@pending().size == 0)

  @started is none and @waiting.is_empty()
}

// Each message's number has to be higher than those before it.
pub fn Outbox.add(edit self, number: Int, take message: Message) {
  proved require message.channel == @channel and @has_numbers_below(number)

  claim @pending() == (old self).pending() + [Entry { key: number, value: old message }]
  claim @queued() == (old self).queued() + (old message).body.size
  claim @has_numbers_below(number + 1) and not @is_empty()

  _ = @waiting.put(number, message)
}

// Drops a message and returns how many of its bytes were left, or none if it has no pieces left.
// If it had begun, this appends a notice, since the receiver is waiting for the rest.
pub fn Outbox.abandon(edit self, number: Int, edit out: List<u8>) -> Size? {
  spec before = (old self).pending()
  claim if before.find_where(entry => entry.key == number) is some(index) {
    result is not none and @pending() == before.without(index)
  } else {
    result is none and @pending() == before
  }

  claim @queued() == (old self).queued() - (result else 0)
  claim every limit: Int {
    if (old self).has_numbers_below(limit) { @has_numbers_below(limit) }
  }

  claim if (old self).is_empty() { @is_empty() }

  if @started?.number != number { return @waiting.remove(number)?.body.size }
  started = @started.take() else never
  wire.write(edit out, :abandon(@channel))
  started.body.size - started.offset
}

// Appends the next piece, if there is one, and returns how many of a message's bytes it holds.
pub fn Outbox.write_piece(edit self, edit out: List<u8>, piece_size: PieceSize) -> Size {
  // All that it adds to the message's own bytes is the shortest header.
  claim if (old self).shortest_header() is some(shortest) {
    out.size == old out.size + wire.encoding(:piece(shortest)).size + result
  }

  claim @queued() == (old self).queued() - result
  claim every limit: Int {
    if (old self).has_numbers_below(limit) { @has_numbers_below(limit) }
  }

  claim if (old self).is_empty() { @is_empty() and out == old out } else { out.size > old out.size }

  header = @next_header() else return 0
  wire.write(edit out, :piece(header))

  edit started = @started else never
  size = min(piece_size, started.body.size - started.offset)
  out.extend(started.body[started.offset..started.offset + size])
  started.offset += size
  if started.offset == started.body.size { @started = none }
  size
}

// Returns the next piece's header, and starts the oldest waiting message if none has been started.
fn Outbox.next_header(edit self) -> Header? {
  if @started is not none { return Header.bare(@channel) }

  Entry { key: number, value: message } = try @waiting.pop_first()
  label = Label { kind: message.kind, size: message.body.size, time: message.time }
  header = @history.shorten(@channel, label)
  @history.record(label)
  @started = Started { number, body: take message.body, offset: 0 }
  header
}

// How many bytes of messages are still to be cut.
pub spec fn Outbox.queued(self) -> Int {
  claim result >= 0

  (if @started is some(started) { started.body.size - started.offset } else { 0 })
    + @waiting.entries().sum(entry => entry.value.body.size)
}

pub spec fn Outbox.has_numbers_below(self, limit: Int) -> Bool {
  (if @started is some(started) { started.number < limit })
    and every entry in @waiting.entries() { entry.key < limit }
}

// The messages that have pieces left, with their numbers, in the order that they'll be sent.
pub spec fn Outbox.pending(self) -> List<Entry<Int, Message>> {
  started = @started else return @waiting.entries()
  Label { kind, time, .. } = @history.last
  message = Message { channel: @channel, kind, time, body: started.body }
  [Entry { key: started.number, value: message }] + @waiting.entries()
}

// The header that the next piece should have, if there is one. proved.stet shows that no other
// header would be shorter than the one from `shorten`.
spec fn Outbox.shortest_header(self) -> Header? {
  if @started is not none { return Header.bare(@channel) }
  Message { kind, time, body, .. } = (try @waiting.entries().first()).value
  @history.shorten(@channel, Label { kind, size: body.size, time })
}

// The bytes that have been cut from a message that isn't finished.
pub spec fn Outbox.sent_part(self) -> [u8]? {
  started = try @started
  started.body[..started.offset]
}
