// The receiving end of one channel, which joins its pieces into messages.
import ./damage { Damage }
import ./header { Header, History }
import ./message { Abandoned, Channel, Message }

// While a message is open, its label is the last one in the history.
pub type Inbox {
  pub readonly channel: Channel,
  pub readonly history: History = History {},
  pub readonly body: List<u8>? = none,
} where if body is some(bytes) { bytes.size <= history.last.size }

pub fn Inbox.new(channel: Channel) -> Inbox { Inbox { channel } }

pub fn Inbox.is_open(self) -> Bool { @body is not none }

// How many bytes the open message has so far.
pub fn Inbox.held(self) -> Size { @body?.size else 0 }

// How many bytes the open message still lacks.
pub fn Inbox.missing(self) -> Size {
  if @body is some(bytes) { @history.last.size - bytes.size } else { 0 }
}

// Continues the open message, or opens a new one if there's none.
pub fn Inbox.begin_piece(edit self, header: Header) fails Damage {
  // No room is reserved, since a peer can state any size and then send nothing.
  claim never allocates

  if @is_open() {
    // Reading on would join the bytes of two messages.
    if header != Header.bare(@channel) { fail :interrupted_message(@channel) }
    return
  }

  label = @history.resolve(header) else fail :time_out_of_range(@channel)
  @history.record(label)
  @body = List<u8>()
}

// Adds bytes to the open message, and returns it if they complete it.
pub fn Inbox.add(edit self, bytes: [u8]) -> Message? {
  require @is_open() and bytes.size <= @missing()

  var body = @body.take() else never
  body.extend(bytes)
  label = @history.last
  if body.size < label.size {
    @body = body
    return none
  }

  Message { channel: @channel, kind: label.kind, time: label.time, body }
}

// Drops the open message, if there is one. The history keeps its label, as the sender's does.
pub fn Inbox.abandon(edit self) -> Abandoned? {
  _ = try @body.take()
  Abandoned { channel: @channel, kind: @history.last.kind, time: @history.last.time }
}
