// The sending end of a stream, which gives its channels turns.
import ./message { Channel, Message }
import ./outbox { Outbox }
import ./wire { PieceSize }

// Names a message, so that it can be abandoned. Use it only with the Sender that it came from.
pub type Ticket { channel: Channel, number: Int }

// A channel keeps its place in line when its messages are abandoned, so it may have none to send.
type Lane { outbox: Outbox, is_in_line: Bool = false }

pub type Sender {
  // The bytes of messages that are still to be cut into pieces. The queue has no limit, so a
  // producer that's faster than the connection should wait while this is high.
  pub readonly queued_bytes: Size = 0,
  pub readonly piece_size: PieceSize = wire.default_piece_size,
  announced_size: PieceSize = wire.default_piece_size,  // The piece size that the receiver knows.
  lanes: Map<Channel, Lane> = Map(),
  line: Deque<Channel> = Deque(),  // The channels that are waiting for a turn, each just once.
  message_count: Int = 0,
  backlog: Backlog = Backlog {},
}

pub fn Sender.new() -> Sender { Sender {} }

// Queues a message behind the others on its channel.
pub fn Sender.send(edit self, take message: Message) -> ignorable Ticket {
  channel = message.channel
  ticket = Ticket { channel, number: @message_count }
  edit lane = @lanes.get_or_insert_by(channel, () => Lane { outbox: Outbox.new(channel) })
  @queued_bytes += message.body.size
  lane.outbox.add(ticket.number, message)
  @message_count += 1
  if not lane.is_in_line {
    lane.is_in_line = true
    @line.push_back(channel)
  }

  ticket
}

// Gives up a message, and returns true if that stopped it. It's false if the message's last piece
// has begun, in which case it arrives whole, or if it had been abandoned already.
pub fn Sender.abandon(edit self, ticket: Ticket) -> Bool {
  edit lane = @lanes.get(ticket.channel) else return false

  // A piece that has begun has to be finished, or the receiver would take the next header for its
  // bytes. So a notice goes behind the backlog.
  var notice = List<u8>()
  dropped = lane.outbox.abandon(ticket.number, edit notice) else return false
  @queued_bytes -= dropped
  @backlog.add(notice)
  true
}

// Whether next_bytes has nothing more to return.
pub fn Sender.is_idle(self) -> Bool {
  @backlog.is_empty() and @line.all(channel => @lane(channel).outbox.is_empty())
}

// Sets the size of the pieces that haven't begun, even those of a message that has. Smaller pieces
// let short messages through sooner, and larger ones need fewer headers.
pub fn Sender.set_piece_size(edit self, size: PieceSize) { @piece_size = size }

// Returns the stream's next `limit` bytes, or fewer if that's all there is to send. They may end
// anywhere, even inside a header, and every one of them has to reach the receiver.
//
// Bytes that have been returned can't be overtaken, so ask only for what the connection can take
// now.
pub fn Sender.next_bytes(edit self, limit: Size) -> List<u8> {
  claim result.size <= limit

  var out = @backlog.take_up_to(limit)
  while out.size < limit {
    channel = @line.pop_front() else break
    @take_turn(channel, edit out)
  }

  if out.size > limit { @backlog.add(out.split_off(limit)) }
  out
}

// Appends the channel's next piece, and sends the channel to the back of the line if it has more.
fn Sender.take_turn(edit self, channel: Channel, edit out: List<u8>) {
  edit lane = @lane(channel)
  if @announced_size != @piece_size and not lane.outbox.is_empty() {
    wire.write(edit out, :piece_size(@piece_size))
    @announced_size = @piece_size
  }

  @queued_bytes -= lane.outbox.write_piece(edit out, @piece_size)
  lane.is_in_line = not lane.outbox.is_empty()
  if lane.is_in_line { @line.push_back(channel) }
}

fn Sender.lane(self, channel: Channel) -> edit Lane {
  @lanes.get(channel) else panic("every channel in line has a lane")
}

// Bytes whose place in the stream is settled, but that the caller hasn't asked for yet.
type Backlog { bytes: List<u8> = [], offset: Size = 0 } where offset <= bytes.size

fn Backlog.is_empty(self) -> Bool { @offset == @bytes.size }

fn Backlog.add(edit self, take bytes: List<u8>) { @bytes.append(bytes) }

fn Backlog.take_up_to(edit self, limit: Size) -> List<u8> {
  end = min(@offset + limit, @bytes.size)
  taken = copy @bytes[@offset..end]
  if end == @bytes.size { self = Backlog {} } else { @offset = end }
  taken
}
