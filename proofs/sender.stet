part of sender

// What a channel's turn adds to the stream.
spec fn turn_bytes(cutter: Outbox, announced_size: PieceSize, size: PieceSize) -> List<u8> {
  if cutter.is_empty() or announced_size == size { return cutter.next_piece(size) }
  wire.encoding(:piece_size(size)) + cutter.next_piece(size)
}

proof fn turn_is_read(cutter: Outbox, was: Reading, size: PieceSize) {
  spec bytes = turn_bytes(cutter, was.piece_size, size)
  claim if was.is_between_frames() and was.track(cutter.channel) == cutter.track() {
    was.after(bytes) == cutter.after_turn(was, size)
  }

  if cutter.is_empty() {
    unfold was.after(bytes)
  } else if was.is_between_frames() and was.track(cutter.channel) == cutter.track() {
    reading.reads_encoding(was, :piece_size(size))
    reading.ignores_cuts(was, wire.encoding(:piece_size(size)), cutter.next_piece(size))
    outbox.piece_is_read(cutter, Reading { ..was, piece_size: size })
  }
}
