// Laws that involve several modules. Each makes the real calls, and users can't import this file.
part proved_connection

import ./header { History, Label }
import ./message { Channel, Message }
import ./wire { Frame, PieceSize }

// A frame is read back exactly, whatever follows it.
pub fn reads_back(frame: Frame, following: [u8]) -> Bool {
  claim succeeds and result

  var bytes = List<u8>()
  wire.write(edit bytes, frame)
  size = bytes.size
  bytes.extend(following)
  wire.read(bytes) == (frame, size)
}

// If the receiver would get a label from some bytes, the sender's header for it is no longer.
pub fn is_never_beaten(history: History, channel: Channel, label: Label, rival: [u8]) -> Bool {
  claim result

  found = wire.read(rival) catch _ { return true }
  (:piece(header), rival_size) = found else return true
  if header.channel != channel or history.resolve(header) != label { return true }

  var bytes = List<u8>()
  wire.write(edit bytes, :piece(history.shorten(channel, label)))
  bytes.size <= rival_size
}

// Asking for bytes often enough leaves any sender idle, however few are asked for each time.
pub fn drain(edit sender: Sender, limit: Size) {
  proved require limit >= 1

  claim terminates
  claim sender.is_idle()

  while not sender.is_idle() {
    // Each call cuts a piece, sends a notice, shortens the backlog, or comes up short and leaves
    // the sender idle.
    decreases (
      sender.work_left(),
      sender.notices_length(),
      sender.unsent().size,
      if sender.is_idle() { 0 } else { 1 },
    )

    _ = sender.next_bytes(limit)
  }
}

// A ticket does nothing to a sender with another connection number, whatever either has done.
pub fn misplace_ticket(edit issuer: Sender, message: Message, edit other: Sender) -> Bool {
  proved require issuer.connection_number() != other.connection_number()

  claim not result and identical(other, old other)

  other.abandon(issuer.send(message))
}
