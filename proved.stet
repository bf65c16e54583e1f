// Laws that involve several modules. Each makes the real calls, and users can't import this file.
part proved_connection

import ./header { History, Label }
import ./inbox { Inbox }
import ./message { Channel, Message }
import ./outbox { Outbox }
import ./wire { Frame, PieceSize }

// A frame is read back exactly, whatever follows it.
pub fn reads_back(frame: Frame, following: [u8]) -> Bool {
  claim succeeds and result

  var bytes = List<u8>()
  wire.write(edit bytes, frame)
  size = bytes.size
  bytes.extend(following)
  wire.read(bytes) == (frame, size)
}

// If the receiver would get a label from some bytes, the sender's header for it is no longer.
pub fn is_never_beaten(history: History, channel: Channel, label: Label, rival: [u8]) -> Bool {
  claim result

  found = wire.read(rival) catch _ { return true }
  (:piece(header), rival_size) = found else return true
  if header.channel != channel or history.resolve(header) != label { return true }

  var bytes = List<u8>()
  wire.write(edit bytes, :piece(history.shorten(channel, label)))
  bytes.size <= rival_size
}

// Asking for bytes often enough leaves any sender idle, however few are asked for each time.
pub fn drain(edit sender: Sender, limit: Size) {
  proved require limit >= 1

  claim terminates
  claim sender.is_idle()

  while not sender.is_idle() {
    // Each call cuts a piece, sends a notice, shortens the backlog, or comes up short and leaves
    // the sender idle.
    decreases (
      sender.work_left(),
      sender.notice_room(),
      sender.unsent().size,
      if sender.is_idle() { 0 } else { 1 },
    )

    _ = sender.next_bytes(limit)
  }
}

// A ticket does nothing to a sender with another connection number, whatever either has done.
pub fn misplace_ticket(edit issuer: Sender, message: Message, edit other: Sender) -> Bool {
  proved require issuer.connection_number() != other.connection_number()

  claim not result and identical(other, old other)

  other.abandon(issuer.send(message))
}

// The two ends of a channel agree on what it said last, and on how far its open message has come.
spec fn are_in_step(outbox: Outbox, inbox: Inbox) -> Bool {
  outbox.channel == inbox.channel
    and outbox.history == inbox.history
    and if outbox.sent_part() is some(part) {
      inbox.body is some(body) and body == part
    } else {
      inbox.body is none
    }
}

pub proof fn starts_in_step(channel: Channel) {
  claim are_in_step(Outbox.new(channel), Inbox.new(channel))
}

// Carries one piece of any size through its bytes. The only message that it can complete is the
// oldest one pending, exactly as it was queued, and a message stays pending until it's complete.
pub fn carry_piece(edit outbox: Outbox, edit inbox: Inbox, piece_size: PieceSize) -> Message? {
  proved require are_in_step(outbox, inbox) and not outbox.is_empty()

  claim never panics
  claim succeeds and are_in_step(outbox, inbox)

  spec before = (old outbox).pending()
  claim if succeeds and result is some(message) {
    message == before[0].value and outbox.pending() == before[1..]
  }

  claim if succeeds and result is none {
    outbox.pending() == before and outbox.queued() == (old outbox).queued() - piece_size
  }

  var bytes = List<u8>()
  _ = outbox.write_piece(edit bytes, piece_size)
  (:piece(header), header_size) = wire.read(bytes) else panic("a piece begins with its header")
  inbox.begin_piece(header)

  // The receiver works out where the piece ends, since the header doesn't say.
  prove bytes.size - header_size == min(inbox.missing(), piece_size)
  inbox.add(bytes[header_size..])
}

// Queuing and abandoning keep the ends in step too. Their own claims say what they leave pending.
pub fn queue_message(edit outbox: Outbox, inbox: Inbox, number: Int, message: Message) {
  proved require are_in_step(outbox, inbox)
  proved require message.channel == outbox.channel and outbox.has_numbers_below(number)

  claim are_in_step(outbox, inbox)

  outbox.add(number, message)
}

pub fn abandon_message(edit outbox: Outbox, edit inbox: Inbox, number: Int) {
  proved require are_in_step(outbox, inbox)

  claim are_in_step(outbox, inbox)

  if outbox.started_number() == number { _ = inbox.abandon() }
  _ = outbox.abandon(number)
}
