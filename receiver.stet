// The receiving end of a stream, which hands each piece to its channel.
import ./damage { Damage }
import ./header { Header }
import ./inbox { Inbox }
import ./message { Channel, Event }
import ./reading { Reading, Report, Track }
import ./wire { Frame, PieceSize }

// A piece whose header has been read, and `remaining` of whose bytes haven't.
type OpenPiece { channel: Channel, remaining: Size }

pub type Receiver {
  // The bytes of messages that are still incomplete. The receiver has no limits, so if you don't
  // trust the peer, drop the connection when this or channel_count() is too high.
  pub readonly held_bytes: Size = 0,
  pub readonly piece_size: PieceSize = wire.default_piece_size,
  inboxes: Map<Channel, Inbox> = Map(),
  piece: OpenPiece? = none,
  partial_frame: List<u8> = [],
  ready: Deque<Event> = Deque(),
  damage: Damage? = none,
}
  claim @held_bytes == @inboxes.values().sum(inbox => inbox.held())
  claim every channel, inbox in @inboxes { inbox.channel == channel }
  claim if @piece is some(piece) { piece.remaining >= 1 and has_room(@inboxes, piece) }

// Each new Sender needs a new Receiver, since an old one would fill in its headers from the old
// stream.
pub fn Receiver.new() -> Receiver {
  claim result.follows(Reading {})

  Receiver {}
}

// Takes the stream's next bytes, which may end anywhere. `next` then returns what they completed.
pub fn Receiver.push(edit self, bytes: [u8]) {
  claim every so_far: Reading {
    if (old self).follows(so_far) { @follows(so_far.after(bytes)) }
  }

  // Memory follows the bytes that have come, and not the sizes that a peer states.
  claim @held_bytes <= old @held_bytes + bytes.size
  claim terminates
  claim never panics except [holds_too_much]

  // Nothing marks where a frame starts, so a reader can't find its place again after damage.
  if @damage is not none { return }

  var rest = bytes
  spec var done: List<u8> = []
  while not rest.is_empty() {
    decreases rest.size
    invariant @damage is none and done + rest == bytes
    invariant every so_far: Reading {
      if (old self).follows(so_far) { @keeps_up_with(so_far.after(done)) }
    }

    used = @read_some(rest) catch damage {
      @damage = damage
      return
    }

    spec done += rest[..used]
    rest = rest[used..]
  }
}

// Returns the next event, or none until more bytes are pushed. If the stream is damaged,
// it first returns all that came before the damage, and from then on it fails.
pub fn Receiver.next(edit self) -> Event? fails Damage {
  claim never panics

  // Each event is returned once and in its place, and only then is any damage reported.
  claim every so_far: Reading {
    if (old self).follows(so_far) {
      if so_far.reports.get(so_far.returned_count) is some(report) {
        succeeds
          and result is some(event)
          and Report.of(event) == report
          and @follows(Reading { ..so_far, returned_count: so_far.returned_count + 1 })
      } else if so_far.damage is some(damage) {
        fails problem and problem == damage and @follows(so_far)
      } else {
        succeeds and result is none and @follows(so_far)
      }
    }
  }

  if @ready.is_empty() and @damage is some(damage) { fail damage }
  @ready.pop_front()
}

// Call this when the stream has ended. It fails if that left a message incomplete. Success doesn't
// mean that everything has come, since the stream has no end mark.
pub fn Receiver.finish(self) fails Damage {
  claim never panics
  claim every so_far: Reading {
    if @follows(so_far) {
      if so_far.damage is some(damage) {
        fails problem and problem == damage
      } else if so_far.is_at_rest() {
        succeeds
      } else {
        fails :cut_short
      }
    }
  }

  if @damage is some(damage) { fail damage }
  if not @partial_frame.is_empty() or @inboxes.any((_, inbox) => inbox.is_open()) {
    fail :cut_short
  }
}

// How many channels the stream has used and not closed. Each one's last header is kept.
pub fn Receiver.channel_count(self) -> Size { @inboxes.size }

// Reads up to the end of one frame or one piece, and returns how many bytes that took.
fn Receiver.read_some(edit self, bytes: [u8]) -> Size fails Damage {
  require not bytes.is_empty()

  claim if succeeds { 1 <= result <= bytes.size }
  claim @held_bytes <= old @held_bytes + (if succeeds { result } else { 0 })
  claim every so_far: Reading {
    if (old self).keeps_up_with(so_far) {
      (if succeeds { @keeps_up_with(so_far.after(bytes[..result])) })
        and if fails damage { @stops_at(damage, so_far.after(bytes)) }
    }
  }

  if @piece is some(piece) {
    used = min(piece.remaining, bytes.size)
    @fill(piece, bytes[..used])
    return used
  }

  // Both ways of reading a frame, all at once and a byte at a time, agree with the Reading.
  prove every so_far: Reading {
    if @keeps_up_with(so_far) {
      so_far.reads_frame(bytes, bytes.size) and so_far.reads_frame(bytes, 1)
    }
  } by {
    reading.reads_frame(so_far, bytes, bytes.size)
    reading.reads_frame(so_far, bytes, 1)  // For a frame that is split between pushes.
  }

  prove bytes[..bytes.size] == bytes and bytes[..1] == [bytes[0]]

  if @partial_frame.is_empty() and wire.read(bytes) is some((frame, used)) {
    @apply(frame)
    return used
  }

  // A frame that's split between pushes is gathered a byte at a time, so as not to pass its end.
  @partial_frame.push(bytes[0])
  if wire.read(@partial_frame) is some((frame, _)) {
    @partial_frame.clear()
    @apply(frame)
  }

  1
}

fn Receiver.apply(edit self, frame: Frame) fails Damage {
  proved require @piece is none

  claim every so_far: Reading {
    if (old self).keeps_up_with(so_far) {
      (if succeeds { @keeps_up_with(so_far.after_frame(frame)) })
        and if fails damage { @stops_at(damage, so_far.after_frame(frame)) }
    }
  }

  match frame {
    :piece(header) => @begin_piece(header)
    :piece_size(size) => @piece_size = size
    :abandon(channel) => @abandon(channel)
    :close(channel) => @close(channel)
  }
}

// A notice for a channel that has no open message does no harm, and is ignored.
fn Receiver.abandon(edit self, channel: Channel) {
  proved require @piece is none

  claim every so_far: Reading {
    if (old self).keeps_up_with(so_far) { @keeps_up_with(so_far.after_abandoning(channel)) }
  }

  claim every other: Channel {
    other == channel or @inboxes.get(other) == (old @inboxes).get(other)
  }

  claim @ready.items() == old @ready.items()
    or (@ready.last() is some(:abandoned(abandoned))
      and abandoned.channel == channel
      and @ready.items() == old @ready.items() + [:abandoned(abandoned)])

  edit inbox = @inboxes.get(channel) else return
  @held_bytes -= inbox.held()
  if inbox.abandon() is some(abandoned) { @ready.push_back(:abandoned(abandoned)) }
}

// The sender has forgotten what the channel said last, so its next header inherits from zeros.
fn Receiver.close(edit self, channel: Channel) fails Damage {
  proved require @piece is none

  claim every so_far: Reading {
    if (old self).keeps_up_with(so_far) {
      (if succeeds { @keeps_up_with(so_far.after_closing(channel)) })
        and if fails damage { @stops_at(damage, so_far.after_closing(channel)) }
    }
  }

  // Reading on would lose the open message without a word.
  if @inboxes.get(channel) is some(inbox) and inbox.is_open() { fail :interrupted_message(channel) }
  @inboxes.swap_remove(channel)
}

fn Receiver.begin_piece(edit self, header: Header) fails Damage {
  proved require @piece is none

  claim every so_far: Reading {
    if (old self).keeps_up_with(so_far) {
      (if succeeds { @keeps_up_with(so_far.after_header(header)) })
        and if fails damage { @stops_at(damage, so_far.after_header(header)) }
    }
  }

  channel = header.channel
  edit inbox = @inboxes.get_or_insert(channel, Inbox.new(channel))
  inbox.begin_piece(header)

  // An empty message is complete as soon as its header is.
  @fill(OpenPiece { channel, remaining: min(inbox.missing(), @piece_size) }, [])
}

// Gives some of a piece's bytes to its channel.
fn Receiver.fill(edit self, piece: OpenPiece, bytes: [u8]) {
  proved require has_room(@inboxes, piece) and bytes.size <= piece.remaining
  proved require @piece is none or @piece == piece

  claim every so_far: Reading {
    if (old self).keeps_up_with(so_far) {
      @keeps_up_with(so_far.after_content(piece.as_spec(), bytes))
    }
  }

  edit inbox = @inboxes.get(piece.channel) else never
  @held_bytes = Size.of(@held_bytes + bytes.size) else holds_too_much()
  if inbox.add(bytes) is some(message) {
    @held_bytes -= message.body.size
    @ready.push_back(:message(message))
  }

  remaining = piece.remaining - bytes.size
  @piece = if remaining > 0 { OpenPiece { ..piece, remaining } } else { none }
}

fn holds_too_much() -> never { panic("the bytes that are held fit in memory") }

// Whether a piece's channel has an open message that lacks at least the piece's remaining bytes.
spec fn has_room(inboxes: Map<Channel, Inbox>, piece: OpenPiece) -> Bool {
  inboxes.get(piece.channel) is some(inbox)
    and inbox.is_open()
    and piece.remaining <= inbox.missing()
}

// Whether the receiver has made the same of its bytes as a Reading has.
internal spec fn Receiver.follows(self, so_far: Reading) -> Bool {
  if @damage is some(damage) { @stops_at(damage, so_far) } else { @keeps_up_with(so_far) }
}

spec fn Receiver.keeps_up_with(self, so_far: Reading) -> Bool {
  so_far.damage is none
    and @holds_reports(so_far)
    and @piece_size == so_far.piece_size
    and @piece.map(piece => piece.as_spec()) == so_far.piece
    and @partial_frame == so_far.partial_frame
    and wire.first_frame(@partial_frame) is :incomplete
    and every channel: Channel { @track(channel) == so_far.track(channel) }
}

spec fn Receiver.stops_at(self, damage: Damage, so_far: Reading) -> Bool {
  so_far.damage == damage and @holds_reports(so_far)
}

spec fn Receiver.holds_reports(self, so_far: Reading) -> Bool {
  so_far.returned_count >= 0
    and so_far.returned_count + @ready.size == so_far.reports.size
    and every i, event in @ready.items() {
      Report.of(event) == so_far.reports[so_far.returned_count + i]
    }
}

spec fn Receiver.track(self, channel: Channel) -> Track {
  inbox = @inboxes.get(channel) else return Track { channel }
  Track { channel, history: inbox.history, body: inbox.body }
}

spec fn OpenPiece.as_spec(self) -> reading.OpenPiece {
  reading.OpenPiece { channel: @channel, remaining: @remaining }
}
