part of sender

proof fn turn_is_read(cutter: Outbox, was: Reading, size: PieceSize) {
  spec bytes = turn_bytes(cutter, was.piece_size, size)
  claim if was.is_between_frames() and was.track(cutter.channel) == cutter.track() {
    was.after(bytes) == cutter.after_piece(was, size)
  }

  if not cutter.is_empty()
      and was.is_between_frames()
      and was.track(cutter.channel) == cutter.track() {
    reading.reads_encoding(was, :piece_size(size))
    reading.ignores_cuts(was, wire.encoding(:piece_size(size)), cutter.next_piece(size))
    outbox.piece_is_read(cutter, Reading { ..was, piece_size: size })
  }
}

proof fn joins_behind(line: [Channel], last: Channel) {
  claim every channel: Channel {
    every other: Channel {
      if line.count_of(channel) > 0 {
        comes_before(line + [last], other, channel) == comes_before(line, other, channel)
      }
    }
  }

  if line.size > 0 { joins_behind(line[1..], last) }
}

// What advance_turn does to a sender.
spec fn Sender.is_one_turn_after(self, earlier: Sender) -> Bool {
  first = earlier.line.items().first() else return false
  cutter = earlier.lanes.get(first)?.outbox else return false
  size = earlier.piece_size
  @line.items() == earlier.line.items()[1..] + (if @is_waiting(first) { [first] } else { [] })
    and (every other: Channel {
      other == first
        or (@pending(other) == earlier.pending(other) and @track(other) == earlier.track(other))
    })
    and if cutter.is_empty() {
      not @is_waiting(first)
        and @track(first) == cutter.track()
        and @announced_size == earlier.announced_size
    } else {
      @pending(first)
          == (if cutter.ends_message(size) { cutter.pending()[1..] } else { cutter.pending() })
        and @track(first) == cutter.track_after_piece(size)
        and @announced_size == size
    }
}

proof fn turn_keeps_rules(later: Sender, earlier: Sender) {
  require later.is_one_turn_after(earlier)

  spec cutter = earlier.first_outbox()
  spec added = turn_bytes(cutter, earlier.announced_size, earlier.piece_size)
  claim every was: Reading {
    if earlier.is_in_step(was) {
      later.is_in_step(was.after(added))
        and later.keeps_promises(was.after(added), earlier, was)
        and later.takes_fair_turns(was.after(added).pieces, earlier, was.pieces)
        and was.after(added).pieces.size <= was.pieces.size + 1
    }
  } by {
    turn_is_read(cutter, was, earlier.piece_size)
    turn_keeps_promises(later, earlier, was)
    turn_is_fair(later, earlier, was)
  }
}

proof fn turn_keeps_promises(later: Sender, earlier: Sender, was: Reading) {
  require later.is_one_turn_after(earlier)

  spec now = earlier.first_outbox().after_piece(was, earlier.piece_size)
  claim if earlier.is_in_step(was) {
    later.is_in_step(now) and later.keeps_promises(now, earlier, was)
  }
}

proof fn turn_is_fair(later: Sender, earlier: Sender, was: Reading) {
  require later.is_one_turn_after(earlier)

  spec now = earlier.first_outbox().after_piece(was, earlier.piece_size)
  claim later.takes_fair_turns(now.pieces, earlier, was.pieces)

  line = earlier.line.items()
  joins_behind(line[1..], line[0])
  prove line == [line[0]] + line[1..]
  prove line[1..].count_of(line[0]) == 0
  prove every channel: Channel {
    if channel != line[0] and later.is_waiting(channel) { line[1..].count_of(channel) > 0 }
  }

  prove every channel: Channel {
    every other: Channel {
      if channel != line[0] and later.is_waiting(channel) {
        earlier.is_ahead(other, channel) == (other == line[0] or later.is_ahead(other, channel))
          and not later.is_ahead(line[0], channel)
      }
    }
  }
}
