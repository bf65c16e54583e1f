// Laws that involve several modules. Each makes the real calls, and users can't import this file.
import ./header { History, Label }
import ./message { Channel }
import ./wire { Frame }

// A frame is read back exactly, whatever follows it.
pub fn reads_back(frame: Frame, following: [u8]) -> Bool {
  claim succeeds and result

  var bytes = List<u8>()
  wire.write(edit bytes, frame)
  size = bytes.size
  bytes.extend(following)
  prove appears_at(bytes, wire.encoding(frame), 0)
  wire.read(bytes) == (frame, size)
}

// If the receiver would get a label from some bytes, the sender's header for it is no longer.
pub fn is_never_beaten(history: History, channel: Channel, label: Label, rival: [u8]) -> Bool {
  claim result

  found = wire.read(rival) catch _ { return true }
  (:piece(header), rival_size) = found else return true
  if header.channel != channel or history.resolve(header) != label { return true }

  var bytes = List<u8>()
  wire.write(edit bytes, :piece(history.shorten(channel, label)))
  bytes.size <= rival_size
}
