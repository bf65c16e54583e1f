// What one step of next_bytes does: it sends the oldest notice, or advances the first channel's
// turn. For claims alone.
part of sender

// The rules that either kind of step keeps, as it takes the stream from `was` to `now`.
spec fn Sender.keeps_rules(self, now: Reading, earlier: Sender, was: Reading) -> Bool {
  @is_in_step(now)
    and @keeps_promises(now, earlier, was)
    and @takes_fair_turns(now.pieces, earlier, was.pieces)
    and @lets_pieces_through(now, earlier, was)
}

// What send_oldest_notice does to a sender.
spec fn Sender.is_one_notice_after(self, earlier: Sender, notice: Notice) -> Bool {
  identical(self, Sender { ..earlier, notices: @notices })
    and earlier.notices.is_next_of_its_channel(notice)
    and @notices.has_lost_only(earlier.notices, notice)
    and @notices.allowance == max(earlier.notices.allowance - 1, 0)
}

// What advance_turn does to a sender.
spec fn Sender.is_one_step_after(self, earlier: Sender, first: Channel) -> Bool {
  earlier.is_first(first)
    and @has_advanced_turn_of(earlier, first)
    and @has_settings_of(earlier)
    and @has_cut_from(earlier, first)
}

spec fn Sender.has_piece_in_turn(self, first: Channel) -> Bool {
  (@turn_size_of(first) > 0 or @turn_count_of(first) < @share(first))
    and @outbox(first).can_join(@turn_size_of(first), @piece_size)
}

// What advance_turn adds to the stream.
spec fn Sender.step_bytes(self, first: Channel) -> List<u8> {
  if not @has_piece_in_turn(first) { return [] }
  @notices.bytes_of(first) + @size_notice_and_piece(first)
}

spec fn Sender.size_notice_and_piece(self, first: Channel) -> List<u8> {
  piece = @outbox(first).next_piece_bytes(@piece_size)
  if @announced_size == @piece_size {
    piece
  } else {
    wire.encoding(:piece_size(@piece_size)) + piece
  }
}

// What a Reading makes of the bytes that advance_turn adds.
spec fn Sender.after_step(self, first: Channel, was: Reading) -> Reading {
  if not @has_piece_in_turn(first) { return was }
  @outbox(first).after_piece(@notices.after_those_of(first, was), @piece_size)
}

// The piece that it cuts, as the rules on whose piece goes next see it.
spec fn Sender.next_piece(self, first: Channel) -> Piece {
  Piece {
    channel: first,
    size: @outbox(first).next_piece_bytes(@piece_size).size,
    piece_size: @piece_size,
    other_notices: 0,  // The rules on turns don't look at this.
  }
}

// What it does to the messages, the waiting notices and the piece size that was announced.
spec fn Sender.has_cut_from(self, earlier: Sender, first: Channel) -> Bool {
  cutter = earlier.outbox(first)
  size = earlier.piece_size
  @piece_size == size
    and (every channel: Channel {
      (channel == first and earlier.has_piece_in_turn(first))
        or identical(@outbox(channel), earlier.outbox(channel))
    })
    and (every other: Channel {
      other == first
        or (@pending(other) == earlier.pending(other) and @track(other) == earlier.track(other))
    })
    and if earlier.has_piece_in_turn(first) {
      @pending(first)
          == (if cutter.ends_message(size) { cutter.pending()[1..] } else { cutter.pending() })
        and @track(first) == cutter.track_after_piece(size)
        and @announced_size == size
        and @notices.allowance == notice_limit
        and earlier.busy_count > 0
        and @notices.has_only_cleared(earlier.notices, first)
    } else {
      @pending(first) == cutter.pending()
        and @track(first) == cutter.track()
        and @announced_size == earlier.announced_size
        and @busy_count == earlier.busy_count
        and identical(@notices, earlier.notices)
    }
}

// The channel's turns with the step counted, before it's decided whether the channel gives way. The
// latest goes on just if a piece has joined it and the next would fit too.
spec fn Sender.counted_turns(self, earlier: Sender, first: Channel) -> Turns {
  Turns { count, size } = earlier.turns_of(first)
  if not earlier.has_piece_in_turn(first) { return Turns { count, size: 0 } }

  grown = size + earlier.outbox(first).next_piece_bytes(earlier.piece_size).size
  Turns {
    count: if size == 0 { count + 1 } else { count },
    size: if @outbox(first).can_join(grown, earlier.piece_size) { grown } else { 0 },
  }
}

// The channel stays at the front just if its turn goes on, or it has more queued and some of its
// share left. No other channel moves.
spec fn Sender.has_advanced_turn_of(self, earlier: Sender, first: Channel) -> Bool {
  turns = @counted_turns(earlier, first)
  (every other: Channel { other == first or @keeps_place_of(earlier, other) })
    and if turns.size > 0 or (@is_waiting(first) and turns.count < earlier.share(first)) {
      @place(first) == earlier.place(first) and @turns_of(first) == turns
    } else {
      @has_started_afresh(first)
    }
}
