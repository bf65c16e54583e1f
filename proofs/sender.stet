part of sender

// What a Reading makes of the bytes that advance_turn adds.
spec fn Sender.after_step(self, first: Channel, was: Reading) -> Reading {
  if @has_piece_in_turn(first) { @outbox(first).after_piece(was, @piece_size) } else { was }
}

proof fn step_is_read(earlier: Sender, first: Channel, was: Reading) {
  require earlier.is_in_step(was)

  claim was.after(earlier.step_bytes(first)) == earlier.after_step(first, was)

  if earlier.has_piece_in_turn(first) {
    cutter = earlier.outbox(first)
    size = earlier.piece_size
    reading.reads_encoding(was, :piece_size(size))
    reading.ignores_cuts(was, wire.encoding(:piece_size(size)), cutter.next_piece(size))
    outbox.piece_is_read(cutter, Reading { ..was, piece_size: size })
  }
}

// What advance_turn does to a sender.
spec fn Sender.is_one_step_after(self, earlier: Sender, first: Channel) -> Bool {
  cutter = earlier.outbox(first)
  size = earlier.piece_size
  earlier.is_first(first)
    and @has_advanced_turn_of(earlier, first)
    and @piece_size == size
    and (every channel: Channel {
      (channel == first and earlier.has_piece_in_turn(first))
        or identical(@outbox(channel), earlier.outbox(channel))
    })
    and (every other: Channel {
      other == first
        or (@pending(other) == earlier.pending(other) and @track(other) == earlier.track(other))
    })
    and if earlier.has_piece_in_turn(first) {
      @pending(first)
          == (if cutter.ends_message(size) { cutter.pending()[1..] } else { cutter.pending() })
        and @track(first) == cutter.track_after_piece(size)
        and @announced_size == size
    } else {
      @pending(first) == cutter.pending()
        and @track(first) == cutter.track()
        and @announced_size == earlier.announced_size
    }
}

proof fn step_keeps_rules(later: Sender, earlier: Sender, first: Channel) {
  require later.is_one_step_after(earlier, first)

  spec added = earlier.step_bytes(first)
  claim every was: Reading {
    if earlier.is_in_step(was) {
      later.is_in_step(was.after(added))
        and later.keeps_promises(was.after(added), earlier, was)
        and later.takes_fair_turns(was.after(added).pieces, earlier, was.pieces)
        and was.after(added).pieces.size <= was.pieces.size + 1
    }
  } by {
    step_is_read(earlier, first, was)
    step_keeps_promises(later, earlier, first, was)
    step_is_fair(later, earlier, first, was)
  }
}

proof fn step_keeps_promises(later: Sender, earlier: Sender, first: Channel, was: Reading) {
  require later.is_one_step_after(earlier, first)

  spec now = earlier.after_step(first, was)
  claim if earlier.is_in_step(was) {
    later.is_in_step(now) and later.keeps_promises(now, earlier, was)
  }
}

proof fn step_is_fair(later: Sender, earlier: Sender, first: Channel, was: Reading) {
  require later.is_one_step_after(earlier, first)

  spec now = earlier.after_step(first, was).pieces
  claim later.takes_fair_turns(now, earlier, was.pieces)

  prove every wait: Wait {
    if earlier.waits_fairly(was.pieces, wait) { later.waits_fairly(now, wait) }
  } by {
    wait_goes_on(later, earlier, first, was, wait)
  }

  prove every mark: Mark {
    if earlier.fills_turns(was.pieces, mark) { later.fills_turns(now, mark) }
  } by {
    turns_stay_full(later, earlier, first, was, mark)
  }
}

proof fn wait_goes_on(later: Sender, earlier: Sender, first: Channel, was: Reading, wait: Wait) {
  require later.is_one_step_after(earlier, first) and earlier.waits_fairly(was.pieces, wait)

  spec now = earlier.after_step(first, was).pieces
  claim later.waits_fairly(now, wait)
}

proof fn turns_stay_full(later: Sender, earlier: Sender, first: Channel, was: Reading, mark: Mark) {
  require later.is_one_step_after(earlier, first) and earlier.fills_turns(was.pieces, mark)

  spec now = earlier.after_step(first, was).pieces
  claim later.fills_turns(now, mark)
}
