// The sending end of one channel, which cuts its messages into pieces.
import sorted { Entry }
import ./header { Header, History, Label }
import ./message { Channel, Message }
import ./queue { Queue }
import ./reading { Reading, Report, Track }
import ./wire { PieceSize }

// A message whose first `offset` bytes have been cut into pieces.
type Started { number: Int, body: List<u8>, offset: Size } where offset <= body.size

pub type Outbox {
  pub readonly channel: Channel,
  history: History = History {},
  started: Started? = none,
  waiting: Queue<Message> = Queue.new(),  // By number, which is the order of sending.
}
  claim every entry in @waiting.entries() { entry.value.channel == @channel }
  claim if @started is some(started) {
    started.body.size == @history.last.size
      and every entry in @waiting.entries() { started.number < entry.key }
  }

pub fn Outbox.new(channel: Channel) -> Outbox {
  claim result.channel == channel and result.is_empty() and result.queued() == 0

  Outbox { channel }
}

pub fn Outbox.is_empty(self) -> Bool {
  claim result == (@pending().size == 0)

  @started is none and @waiting.is_empty()
}

// The number of the message that has begun and isn't finished.
pub fn Outbox.started_number(self) -> Int? { @started?.number }

// Each message's number has to be higher than those before it.
pub fn Outbox.add(edit self, number: Int, take message: Message) {
  proved require message.channel == @channel and @has_numbers_below(number)

  claim @pending() == (old self).pending() + [Entry { key: number, value: old message }]
  claim @queued() == (old self).queued() + (old message).body.size
  claim @has_numbers_below(number + 1) and not @is_empty()
  claim @track() == (old self).track() and @started_number() == (old self).started_number()

  @waiting.add(number, message)
}

// Drops a message and returns how many of its bytes were left, or none if it has no pieces left.
// If it had begun, the receiver has to be told, since it's waiting for the rest.
pub fn Outbox.abandon(edit self, number: Int) -> Size? {
  spec before = (old self).pending()
  claim if before.find_where(entry => entry.key == number) is some(index) {
    result is not none and @pending() == before.without(index)
  } else {
    result is none and @pending() == before
  }

  claim @queued() == (old self).queued() - (result else 0)
  claim every limit: Int {
    if (old self).has_numbers_below(limit) { @has_numbers_below(limit) }
  }

  claim if (old self).is_empty() { @is_empty() }
  claim if (old self).started_number() == number {
    @track() == Track { ..(old self).track(), body: none }
  } else {
    @track() == (old self).track()
  }

  if @started_number() != number { return @waiting.remove(number)?.body.size }
  started = @started.take() else never
  started.body.size - started.offset
}

// Returns a turn's size once the next piece has joined it, or none if there's no piece or it
// doesn't fit. Headers count, so only a turn that hasn't begun has a size of 0, and any piece may
// begin it.
pub fn Outbox.turn_with_piece(self, turn_size: Size, piece_size: PieceSize) -> Int? {
  claim (result is not none) == @can_join(turn_size, piece_size)
  claim if result is some(total) {
    total == turn_size + @next_piece_bytes(piece_size).size and total > turn_size
  }

  size = turn_size + try @next_piece_byte_count(piece_size)
  if turn_size == 0 or size <= piece_size { size } else { none }
}

// How many bytes the next piece takes with its header, if there is one.
fn Outbox.next_piece_byte_count(self, piece_size: PieceSize) -> Int? {
  claim (result is none) == @is_empty()
  claim if result is some(size) {
    size == @next_piece_bytes(piece_size).size and 1 <= size <= piece_size + wire.max_header_size
  }

  if @started is some(started) {
    return wire.header_size(Header.bare(@channel))
      + min(piece_size, started.body.size - started.offset)
  }

  Message { kind, time, body, .. } = (try @waiting.first()).value
  header = @history.shorten(@channel, Label { kind, size: body.size, time })
  wire.header_size(header) + min(piece_size, body.size)
}

// Appends the next piece, if there is one, and returns how many of a message's bytes it holds.
pub fn Outbox.write_piece(edit self, edit out: List<u8>, piece_size: PieceSize) -> Size {
  spec before = old self
  claim out == old out + before.next_piece_bytes(piece_size)
  claim if not before.is_empty() {
    @track() == before.track_after_piece(piece_size)
      and @pending()
        == if before.ends_message(piece_size) { before.pending()[1..] } else { before.pending() }
  }

  // All that it adds to the message's own bytes is the shortest header.
  claim if (old self).shortest_header() is some(shortest) {
    out.size == old out.size + wire.encoding(:piece(shortest)).size + result
  }

  // Only a message's last piece can be shorter than the piece size.
  claim result == piece_size or before.ends_message(piece_size)

  claim @queued() == (old self).queued() - result
  claim if before.is_empty() { @work_left() == 0 } else { @work_left() < before.work_left() }
  claim every limit: Int {
    if (old self).has_numbers_below(limit) { @has_numbers_below(limit) }
  }

  claim if (old self).is_empty() { @is_empty() and out == old out } else { out.size > old out.size }

  header = @next_header() else return 0
  wire.write(edit out, :piece(header))

  edit started = @started else never
  size = min(piece_size, started.body.size - started.offset)
  out.extend(started.body[started.offset..started.offset + size])
  started.offset += size
  if started.offset == started.body.size { @started = none }
  size
}

// Returns the next piece's header, and starts the oldest waiting message if none has been started.
fn Outbox.next_header(edit self) -> Header? {
  if @started is not none { return Header.bare(@channel) }

  Entry { key: number, value: message } = try @waiting.pop_first()
  label = Label { kind: message.kind, size: message.body.size, time: message.time }
  header = @history.shorten(@channel, label)
  @history.record(label)
  @started = Started { number, body: take message.body, offset: 0 }
  header
}

// How many bytes of messages are still to be cut.
pub spec fn Outbox.queued(self) -> Int {
  claim result >= 0

  (if @started is some(started) { started.body.size - started.offset } else { 0 })
    + @waiting.entries().sum(entry => entry.value.body.size)
}

// The most pieces that the messages could still take. An empty one takes a piece too.
pub spec fn Outbox.work_left(self) -> Int {
  claim result >= 0

  @queued() + @pending().size
}

pub spec fn Outbox.has_numbers_below(self, limit: Int) -> Bool {
  (if @started is some(started) { started.number < limit })
    and every entry in @waiting.entries() { entry.key < limit }
}

// The messages that have pieces left, with their numbers, in the order that they'll be sent.
pub spec fn Outbox.pending(self) -> List<Entry<Int, Message>> {
  started = @started else return @waiting.entries()
  Label { kind, time, .. } = @history.last
  message = Message { channel: @channel, kind, time, body: started.body }
  [Entry { key: started.number, value: message }] + @waiting.entries()
}

// The header that the next piece should have, if there is one. proved.stet shows that no other
// header would be shorter than the one from `shorten`.
spec fn Outbox.shortest_header(self) -> Header? {
  if @started is not none { return Header.bare(@channel) }
  Message { kind, time, body, .. } = (try @waiting.entries().first()).value
  @history.shorten(@channel, Label { kind, size: body.size, time })
}

// What the receiver knows of this channel, once it has read all that's been written.
pub spec fn Outbox.track(self) -> Track {
  started = @started else return Track { channel: @channel, history: @history }
  Track { channel: @channel, history: @history, body: started.body[..started.offset] }
}

// The bytes of the oldest pending message that are still to be cut.
spec fn Outbox.uncut(self) -> [u8] {
  if @started is some(started) { return started.body[started.offset..] }
  entry = @waiting.entries().first() else return []
  entry.value.body
}

pub spec fn Outbox.ends_message(self, piece_size: PieceSize) -> Bool { @uncut().size <= piece_size }

spec fn Outbox.next_content(self, piece_size: PieceSize) -> [u8] {
  @uncut()[..min(@uncut().size, piece_size)]
}

pub spec fn Outbox.next_piece_bytes(self, piece_size: PieceSize) -> List<u8> {
  header = @shortest_header() else return []
  wire.encoding(:piece(header)) + @next_content(piece_size)
}

// Whether there's a next piece, and it belongs in a turn that has this many bytes so far.
pub spec fn Outbox.can_join(self, turn_size: Int, piece_size: PieceSize) -> Bool {
  not @is_empty()
    and (turn_size == 0 or turn_size + @next_piece_bytes(piece_size).size <= piece_size)
}

pub spec fn Outbox.track_after_piece(self, piece_size: PieceSize) -> Track {
  var history = @history
  if @started is none and @waiting.entries().first() is some(entry) {
    history.record(Label {
      kind: entry.value.kind,
      size: entry.value.body.size,
      time: entry.value.time,
    })
  }

  if @ends_message(piece_size) { return Track { channel: @channel, history } }
  Track { channel: @channel, history, body: (@track().body else []) + @next_content(piece_size) }
}

// A piece is read as the next bytes of the oldest pending message, and the last one reports that
// message exactly as it was queued.
pub spec fn Outbox.after_piece(self, was: Reading, piece_size: PieceSize) -> Reading {
  oldest = @pending().first() else return was
  Reading {
    ..was,
    reports: if @ends_message(piece_size) {
      was.reports + [Report.whole(oldest.value)]
    } else {
      was.reports
    },
    pieces: was.pieces + [was.next_piece(@channel, @next_piece_bytes(piece_size).size, piece_size)],
    notices: [],
    piece_size,
    tracks: reading.with_track(was.tracks, @track_after_piece(piece_size)),
  }
}

pub proof fn piece_is_read(outbox: Outbox, so_far: Reading) {
  require not outbox.is_empty() and so_far.is_between_frames()
  require so_far.track(outbox.channel) == outbox.track()

  spec size = so_far.piece_size
  claim so_far.after(outbox.next_piece_bytes(size)) == outbox.after_piece(so_far, size)

  if outbox.shortest_header() is some(header) {
    content = outbox.next_content(size)
    body = (outbox.track().body else []) + content
    history = outbox.track_after_piece(size).history
    message = outbox.pending()[0].value
    prove history.last.size == message.body.size
      and history.last.kind == message.kind
      and history.last.time == message.time
    prove if outbox.ends_message(size) {
      body == message.body
    } else {
      body.size < message.body.size
    }

    reading.reads_piece(so_far, header, history, content)
  }
}
