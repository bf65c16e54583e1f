part of reading

proof fn content_joins(so_far: Reading, piece: OpenPiece, first: [u8], second: [u8]) {
  require first.size < piece.remaining

  spec rest = OpenPiece { ..piece, remaining: piece.remaining - first.size }
  claim so_far.after_content(piece, first).after_content(rest, second)
    == so_far.after_content(piece, first + second)
}

proof fn latest_track_wins(tracks: [Track], first: Track, second: Track) {
  about with_track(with_track(tracks, first), second)
  claim if first.channel == second.channel {
    with_track(with_track(tracks, first), second) == with_track(tracks, second)
  }
}

pub proof fn reads_content(so_far: Reading, bytes: [u8]) {
  claim if so_far.damage is none
      and so_far.piece is some(piece)
      and 1 <= bytes.size <= piece.remaining {
    so_far.after(bytes) == so_far.after_content(piece, bytes)
  }
}

// What a look at the first `size` of some bytes says about reading them.
pub spec fn Reading.reads_frame(self, bytes: [u8], size: Int) -> Bool {
  require 1 <= size <= bytes.size

  input = @partial_frame + bytes[..size]
  cleared = Reading { ..self, partial_frame: [] }
  match wire.first_frame(input) {
    :found(frame, end) => @partial_frame.size < end
      and @after(bytes[..end - @partial_frame.size]) == cleared.after_frame(frame)
      and if cleared.after_frame(frame).damage is not none {
        @after(bytes) == cleared.after_frame(frame)
      }
    :incomplete => @after(bytes[..size]) == Reading { ..self, partial_frame: input }
    :damaged(damage) => @after(bytes) == Reading { ..cleared, damage }
  }
}

pub proof fn reads_frame(so_far: Reading, bytes: [u8], size: Int) {
  require 1 <= size <= bytes.size

  spec partial = so_far.partial_frame
  claim if so_far.damage is none
      and so_far.piece is none
      and wire.first_frame(partial) is :incomplete {
    so_far.reads_frame(bytes, size)
  }

  input = partial + bytes[..size]
  prove input + bytes[size..] == partial + bytes

  // The frame can't end inside the bytes that were incomplete.
  wire.frame_is_settled(partial, bytes[..size])
  wire.frame_is_settled(input, bytes[size..])
  unfold so_far.after(bytes) 2
  unfold so_far.after(bytes[..size])
  if wire.first_frame(input) is :found(_, end) and end > partial.size {
    used = end - partial.size
    wire.frame_is_settled(partial + bytes[..used], bytes[used..size])
  }
}

pub proof fn reads_encoding(so_far: Reading, frame: Frame) {
  about so_far.after(wire.encoding(frame))
  claim if so_far.is_between_frames() {
    so_far.after(wire.encoding(frame)) == so_far.after_frame(frame)
  }

  wire.finds_encoding(frame, [])
}

pub proof fn ignores_returned_count(so_far: Reading, returned_count: Int, bytes: [u8]) {
  decreases so_far.partial_frame.size + bytes.size
  claim Reading { ..so_far, returned_count }.after(bytes)
    == Reading { ..so_far.after(bytes), returned_count }

  if bytes.size == 0 or so_far.damage is not none { return }
  if so_far.piece is some(piece) and piece.remaining > 0 {
    used = min(piece.remaining, bytes.size)
    ignores_returned_count(
      so_far.after_content(piece, bytes[..used]),
      returned_count,
      bytes[used..],
    )
    return
  }

  input = so_far.partial_frame + bytes
  if wire.first_frame(input) is :found(frame, size) {
    ignores_returned_count(
      Reading { ..so_far, partial_frame: [] }.after_frame(frame),
      returned_count,
      input[size..],
    )
  }
}

// Reads a whole piece, whose header leaves its channel with the given history.
pub proof fn reads_piece(so_far: Reading, header: Header, history: History, content: [u8]) {
  spec channel = header.channel
  spec held = so_far.track(channel).body else []

  require so_far.is_between_frames() and so_far.after_header(header).damage is none
  require so_far.after_header(header).track(channel).history == history
  require content.size == min(history.last.size - held.size, so_far.piece_size)

  spec size = wire.encoding(:piece(header)).size + content.size
  spec begun = Reading {
    ..so_far,
    pieces: so_far.pieces + [so_far.next_piece(channel, size, so_far.piece_size)],
    notices: [],
    tracks: with_track(so_far.tracks, Track { channel, history, body: held }),
  }

  spec piece = OpenPiece { channel, remaining: content.size }
  claim so_far.after(wire.encoding(:piece(header)) + content) == begun.after_content(piece, content)

  ignores_cuts(so_far, wire.encoding(:piece(header)), content)
  prove so_far.after_header(header) == begun.after_content(piece, [])
}
