part of reading

proof fn content_joins(reading: Reading, piece: Rest, first: [u8], second: [u8]) {
  require first.size < piece.remaining

  spec rest = Rest { ..piece, remaining: piece.remaining - first.size }
  claim reading.after_content(piece, first).after_content(rest, second)
    == reading.after_content(piece, first + second)

  body = reading.track(piece.channel).body else []
  prove (body + first) + second == body + (first + second)
}

proof fn latest_track_wins(tracks: [Track], first: Track, second: Track) {
  about with_track(with_track(tracks, first), second)
  claim if first.channel == second.channel {
    with_track(with_track(tracks, first), second) == with_track(tracks, second)
  }

  unfold with_track(tracks, first)
  unfold with_track(tracks, second)
  unfold with_track(with_track(tracks, first), second)
}
