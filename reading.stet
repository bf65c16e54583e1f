// What a stream's bytes mean, for claims. None of this is built. The Receiver is proved to follow a
// Reading, and the Sender's claims say what a Reading makes of its bytes.
part proofs/reading

import ./damage { Damage }
import ./header { Header, History }
import ./message { Channel, Event, Kind, Message }
import ./wire { Frame, PieceSize }

// An Event of any size. An abandoned message has no body.
pub spec data Report { channel: Channel, kind: Kind, time: Int, body: List<u8>? }

pub spec fn Report.of(event: Event) -> Report {
  match event {
    :message(message) => Report.whole(message)
    :abandoned(lost) => Report {
      channel: lost.channel,
      kind: lost.kind,
      time: lost.time,
      body: none,
    }
  }
}

pub spec fn Report.whole(message: Message) -> Report {
  Report { channel: message.channel, kind: message.kind, time: message.time, body: message.body }
}

pub spec fn Report.abandoned(message: Message) -> Report {
  Report { ..Report.whole(message), body: none }
}

// What a channel said last, and the bytes of its open message, if it has one.
pub spec data Track { channel: Channel, history: History = History {}, body: List<u8>? = none }

// A piece whose header has been read, its size with that header, and the piece size that it was
// read with. `other_notices` counts those of other channels since the piece before it.
pub spec data Piece { channel: Channel, size: Int, piece_size: PieceSize, other_notices: Int }

// A piece that still lacks some bytes.
pub spec data OpenPiece { channel: Channel, remaining: Int }

pub spec data Reading {
  reports: List<Report> = [],   // Every event so far.
  returned_count: Int = 0,      // How many of them a Receiver's `next` has returned.
  pieces: List<Piece> = [],     // Every piece so far.
  notices: List<Channel> = [],  // The channel of each abandoning or closing since the last piece.
  piece_size: PieceSize = 1024,
  tracks: List<Track> = [],
  piece: OpenPiece? = none,
  partial_frame: List<u8> = [],
  damage: Damage? = none,
}

// Reads the stream's next bytes.
pub spec fn Reading.after(self, bytes: [u8]) -> Reading {
  opaque

  decreases @partial_frame.size + bytes.size
  claim @reports.is_prefix_of(result.reports) and result.returned_count == @returned_count
  claim result.whole_pieces() >= @whole_pieces()
  claim if @damage is not none or bytes.size == 0 { result == self }

  if bytes.size == 0 or @damage is not none { return self }
  if @piece is some(piece) and piece.remaining > 0 {
    used = min(piece.remaining, bytes.size)
    return @after_content(piece, bytes[..used]).after(bytes[used..])
  }

  input = @partial_frame + bytes
  cleared = Reading { ..self, partial_frame: [] }
  match wire.first_frame(input) {
    :found(frame, size) => cleared.after_frame(frame).after(input[size..])
    :incomplete => Reading { ..self, partial_frame: input }
    :damaged(damage) => Reading { ..cleared, damage }
  }
}

pub spec fn Reading.after_frame(self, frame: Frame) -> Reading {
  match frame {
    :piece(header) => @after_header(header)
    :piece_size(size) => Reading { ..self, piece_size: size }
    :abandon(channel) => Reading { ..@after_abandoning(channel), notices: @notices + [channel] }
    :close(channel) => Reading { ..@after_closing(channel), notices: @notices + [channel] }
  }
}

pub spec fn Reading.after_header(self, header: Header) -> Reading {
  channel = header.channel
  var history = @track(channel).history
  if @track(channel).body is none {
    label = history.resolve(header)
      else return Reading { ..self, damage: Damage.time_out_of_range(channel) }

    history.record(label)
  } else if header.kind is not none or header.size is not none or header.timing is not :same_time {
    return Reading { ..self, damage: Damage.interrupted_message(channel) }
  }

  body = @track(channel).body else []
  remaining = min(history.last.size - body.size, @piece_size)
  size = wire.encoding(:piece(header)).size + remaining
  begun = Reading {
    ..self,
    pieces: @pieces + [@next_piece(channel, size, @piece_size)],
    notices: [],
    tracks: with_track(@tracks, Track { channel, history, body }),
  }

  begun.after_content(OpenPiece { channel, remaining }, [])
}

pub spec fn Reading.next_piece(self, channel: Channel, size: Int, piece_size: PieceSize) -> Piece {
  Piece { channel, size, piece_size, other_notices: @notices.count(other => other != channel) }
}

// Reads some or all of the bytes that a piece lacks.
pub spec fn Reading.after_content(self, piece: OpenPiece, bytes: [u8]) -> Reading {
  channel = piece.channel
  history = @track(channel).history
  body = (@track(channel).body else []) + bytes
  remaining = piece.remaining - bytes.size
  is_whole = remaining == 0 and body.size == history.last.size
  report = Report { channel, kind: history.last.kind, time: history.last.time, body }
  Reading {
    ..self,
    reports: if is_whole { @reports + [report] } else { @reports },
    tracks: with_track(@tracks, Track {
      channel,
      history,
      body: if is_whole { none } else { body },
    }),
    piece: if remaining > 0 { OpenPiece { channel, remaining } } else { none },
  }
}

pub spec fn Reading.after_abandoning(self, channel: Channel) -> Reading {
  Track { history, body, .. } = @track(channel)
  if body is none { return self }
  report = Report { channel, kind: history.last.kind, time: history.last.time, body: none }
  Reading {
    ..self,
    reports: @reports + [report],
    tracks: with_track(@tracks, Track { channel, history }),
  }
}

pub spec fn Reading.after_closing(self, channel: Channel) -> Reading {
  if @track(channel).body is not none {
    return Reading { ..self, damage: Damage.interrupted_message(channel) }
  }

  Reading { ..self, tracks: with_track(@tracks, Track { channel }) }
}

pub spec fn Reading.reports_on(self, channel: Channel) -> List<Report> {
  @reports.filter(report => report.channel == channel)
}

pub spec fn Reading.whole_pieces(self) -> Int {
  @pieces.size - if @piece is none { 0 } else { 1 }
}

pub spec fn Reading.is_between_frames(self) -> Bool {
  @damage is none and @piece is none and @partial_frame.size == 0
}

// Whether the stream could end here.
pub spec fn Reading.is_at_rest(self) -> Bool {
  @partial_frame.size == 0 and every channel: Channel { @track(channel).body is none }
}

pub spec fn Reading.track(self, channel: Channel) -> Track { track_in(@tracks, channel) }

pub spec fn track_in(tracks: [Track], channel: Channel) -> Track {
  opaque

  claim result.channel == channel

  last = tracks.last() else return Track { channel }
  if last.channel == channel { last } else { track_in(tracks[..tracks.size - 1], channel) }
}

// A channel's latest track is the one that counts.
pub spec fn with_track(tracks: [Track], track: Track) -> List<Track> {
  opaque

  claim every channel: Channel {
    track_in(result, channel)
      == if channel == track.channel { track } else { track_in(tracks, channel) }
  }

  if tracks.last()?.channel == track.channel {
    tracks[..tracks.size - 1] + [track]
  } else {
    tracks + [track]
  }
}

// It doesn't matter where a stream is cut.
pub proof fn ignores_cuts(so_far: Reading, first: [u8], second: [u8]) {
  about so_far.after(first).after(second)

  decreases so_far.partial_frame.size + first.size

  claim so_far.after(first).after(second) == so_far.after(first + second)

  if first.size == 0 or second.size == 0 or so_far.damage is not none { return }

  if so_far.piece is some(piece) and piece.remaining > 0 {
    if piece.remaining <= first.size {
      ignores_cuts(
        so_far.after_content(piece, first[..piece.remaining]),
        first[piece.remaining..],
        second,
      )
    } else {
      used = min(piece.remaining - first.size, second.size)
      content_joins(so_far, piece, first, second[..used])
    }

    return
  }

  input = so_far.partial_frame + first
  wire.frame_is_settled(input, second)
  if wire.first_frame(input) is :found(frame, size) {
    ignores_cuts(Reading { ..so_far, partial_frame: [] }.after_frame(frame), input[size..], second)
  }
}
