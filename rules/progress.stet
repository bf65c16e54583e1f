// The measures which show that the sender runs out of work, and never works ahead. For claims
// alone.
part of sender

internal spec fn Sender.work_left(self) -> Int {
  claim result >= 0

  @lanes.values().sum(lane => lane.outbox.work_left())
}

spec fn Sender.turns_held(self) -> Int {
  @lanes.values().sum(lane => lane.turn_count + lane.turn_size)
}

// For proved.stet, which can't see the field.
internal spec fn Sender.notices_length(self) -> Int { @notices.length() }

// How many pieces have been cut, and haven't been returned in full.
internal spec fn Sender.pieces_in_progress(self, so_far: Reading) -> Int {
  @settled(so_far).pieces.size - so_far.whole_pieces()
}
