// What one step of next_bytes does, in advance_turn. For claims alone.
part of sender

// What advance_turn does to a sender.
spec fn Sender.is_one_step_after(self, earlier: Sender, first: Channel) -> Bool {
  earlier.is_first(first)
    and @has_advanced_turn_of(earlier, first)
    and @has_settings_of(earlier)
    and @has_cut_from(earlier, first)
}

spec fn Sender.has_piece_in_turn(self, first: Channel) -> Bool {
  (@turn_size_of(first) > 0 or @turn_count_of(first) < @share(first))
    and @outbox(first).can_join(@turn_size_of(first), @piece_size)
}

// What advance_turn adds to the stream.
spec fn Sender.step_bytes(self, first: Channel) -> List<u8> {
  if not @has_piece_in_turn(first) { return [] }
  @notices.bytes_of(first) + @size_notice_and_piece(first)
}

spec fn Sender.size_notice_and_piece(self, first: Channel) -> List<u8> {
  piece = @outbox(first).next_piece_bytes(@piece_size)
  if @announced_size == @piece_size {
    piece
  } else {
    wire.encoding(:piece_size(@piece_size)) + piece
  }
}

// What a Reading makes of the bytes that advance_turn adds.
spec fn Sender.after_step(self, first: Channel, was: Reading) -> Reading {
  if not @has_piece_in_turn(first) { return was }
  @outbox(first).after_piece(@notices.after_those_of(first, was), @piece_size)
}

// The piece that it cuts, as the rules on whose piece goes next see it.
spec fn Sender.next_piece(self, first: Channel) -> Piece {
  Piece {
    channel: first,
    size: @outbox(first).next_piece_bytes(@piece_size).size,
    piece_size: @piece_size,
    other_notices: 0,  // The rules on turns don't look at this.
  }
}

// What it does to the messages, the waiting notices and the piece size that was announced.
spec fn Sender.has_cut_from(self, earlier: Sender, first: Channel) -> Bool {
  cutter = earlier.outbox(first)
  size = earlier.piece_size
  @piece_size == size
    and (every channel: Channel {
      (channel == first and earlier.has_piece_in_turn(first))
        or identical(@outbox(channel), earlier.outbox(channel))
    })
    and (every other: Channel {
      other == first
        or (@pending(other) == earlier.pending(other) and @track(other) == earlier.track(other))
    })
    and if earlier.has_piece_in_turn(first) {
      @pending(first)
          == (if cutter.ends_message(size) { cutter.pending()[1..] } else { cutter.pending() })
        and @track(first) == cutter.track_after_piece(size)
        and @announced_size == size
        and @notices.allowance == 2
        and earlier.busy_count > 0
        and @notices.has_only_cleared(earlier.notices, first)
    } else {
      @pending(first) == cutter.pending()
        and @track(first) == cutter.track()
        and @announced_size == earlier.announced_size
        and @busy_count == earlier.busy_count
        and identical(@notices, earlier.notices)
    }
}

// What it does to the turn, before it decides whether the channel gives way.
spec fn Sender.has_counted_turn_of(self, earlier: Sender, first: Channel) -> Bool {
  has_piece = earlier.has_piece_in_turn(first)
  size =
    earlier.turn_size_of(first) + earlier.outbox(first).next_piece_bytes(earlier.piece_size).size
  has_new_turn = has_piece and earlier.turn_size_of(first) == 0
  goes_on = has_piece and @outbox(first).can_join(size, earlier.piece_size)
  @turn_count_of(first) == earlier.turn_count_of(first) + (if has_new_turn { 1 } else { 0 })
    and @turn_size_of(first) == if goes_on { size } else { 0 }
}

// The turn goes on just if a piece has joined it and the next would fit too. Otherwise its channel
// stays at the front just if it has more queued and some of its share left. No other channel moves.
spec fn Sender.has_advanced_turn_of(self, earlier: Sender, first: Channel) -> Bool {
  has_piece = earlier.has_piece_in_turn(first)
  size =
    earlier.turn_size_of(first) + earlier.outbox(first).next_piece_bytes(earlier.piece_size).size
  has_new_turn = has_piece and earlier.turn_size_of(first) == 0
  count = earlier.turn_count_of(first) + if has_new_turn { 1 } else { 0 }
  goes_on = has_piece and @outbox(first).can_join(size, earlier.piece_size)
  (every other: Channel { other == first or @keeps_place_of(earlier, other) })
    and if goes_on or (@is_waiting(first) and count < earlier.share(first)) {
      @place(first) == earlier.place(first)
        and @turn_count_of(first) == count
        and @turn_size_of(first) == if goes_on { size } else { 0 }
    } else {
      @has_started_afresh(first)
    }
}
