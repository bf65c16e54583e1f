part of sender

// What a Reading makes of the bytes that advance_turn adds.
spec fn Sender.after_step(self, was: Reading) -> Reading {
  if @has_piece_in_turn() { @first_outbox().after_piece(was, @piece_size) } else { was }
}

proof fn step_is_read(earlier: Sender, was: Reading) {
  require earlier.is_in_step(was)

  claim was.after(earlier.step_bytes()) == earlier.after_step(was)

  if earlier.has_piece_in_turn() {
    cutter = earlier.first_outbox()
    size = earlier.piece_size
    reading.reads_encoding(was, :piece_size(size))
    reading.ignores_cuts(was, wire.encoding(:piece_size(size)), cutter.next_piece(size))
    outbox.piece_is_read(cutter, Reading { ..was, piece_size: size })
  }
}

proof fn joins_behind(line: [Channel], last: Channel) {
  claim every channel: Channel {
    every other: Channel {
      if line.count_of(channel) > 0 {
        comes_before(line + [last], other, channel) == comes_before(line, other, channel)
      }
    }
  }

  if line.size > 0 { joins_behind(line[1..], last) }
}

// What advance_turn does to a sender.
spec fn Sender.is_one_step_after(self, earlier: Sender) -> Bool {
  first = earlier.line.items().first() else return false
  cutter = earlier.lanes.get(first)?.outbox else return false
  size = earlier.piece_size
  @has_advanced_turn_of(earlier)
    and @piece_size == size
    and (every channel: Channel {
      (channel == first and earlier.has_piece_in_turn())
        or identical(@outbox(channel), earlier.outbox(channel))
    })
    and (every other: Channel {
      other == first
        or (@pending(other) == earlier.pending(other) and @track(other) == earlier.track(other))
    })
    and if earlier.has_piece_in_turn() {
      @pending(first)
          == (if cutter.ends_message(size) { cutter.pending()[1..] } else { cutter.pending() })
        and @track(first) == cutter.track_after_piece(size)
        and @announced_size == size
    } else {
      @pending(first) == cutter.pending()
        and @track(first) == cutter.track()
        and @announced_size == earlier.announced_size
    }
}

proof fn step_keeps_rules(later: Sender, earlier: Sender) {
  require later.is_one_step_after(earlier)

  spec added = earlier.step_bytes()
  claim every was: Reading {
    if earlier.is_in_step(was) {
      later.is_in_step(was.after(added))
        and later.keeps_promises(was.after(added), earlier, was)
        and later.takes_fair_turns(was.after(added).pieces, earlier, was.pieces)
        and was.after(added).pieces.size <= was.pieces.size + 1
    }
  } by {
    step_is_read(earlier, was)
    step_keeps_promises(later, earlier, was)
    step_is_fair(later, earlier, was)
  }
}

proof fn step_keeps_promises(later: Sender, earlier: Sender, was: Reading) {
  require later.is_one_step_after(earlier)

  spec now = earlier.after_step(was)
  claim if earlier.is_in_step(was) {
    later.is_in_step(now) and later.keeps_promises(now, earlier, was)
  }
}

proof fn step_is_fair(later: Sender, earlier: Sender, was: Reading) {
  require later.is_one_step_after(earlier)

  spec now = earlier.after_step(was).pieces
  claim later.takes_fair_turns(now, earlier, was.pieces)

  prove every wait: Wait {
    if earlier.waits_fairly(was.pieces, wait) { later.waits_fairly(now, wait) }
  } by {
    wait_goes_on(later, earlier, was, wait)
  }

  prove every mark: Mark {
    if earlier.fills_turns(was.pieces, mark) { later.fills_turns(now, mark) }
  } by {
    turns_stay_full(later, earlier, was, mark)
  }
}

proof fn wait_goes_on(later: Sender, earlier: Sender, was: Reading, wait: Wait) {
  require later.is_one_step_after(earlier) and earlier.waits_fairly(was.pieces, wait)

  spec now = earlier.after_step(was).pieces
  claim later.waits_fairly(now, wait)

  first = earlier.line.items()[0]

  if later.is_waiting(wait.channel) {
    prove earlier.gives_no_second_turn(was.pieces, wait, first)
    prove every other: Channel { later.gives_no_second_turn(now, wait, other) } by {
      no_second_turn(later, earlier, was, wait, other)
    }
  }
}

proof fn no_second_turn(later: Sender, earlier: Sender, was: Reading, wait: Wait, other: Channel) {
  require later.has_advanced_turn_of(earlier) and wait.start <= was.pieces.size
  require earlier.is_waiting(wait.channel) and earlier.gives_no_second_turn(was.pieces, wait, other)

  spec now = earlier.after_step(was).pieces
  claim later.gives_no_second_turn(now, wait, other)

  line = earlier.line.items()
  prove now[..was.pieces.size] == was.pieces
  if wait.channel != line[0] {
    joins_behind(line[1..], line[0])
    prove line == [line[0]] + line[1..]
    prove line[1..].count_of(wait.channel) > 0
    prove earlier.is_ahead(other, wait.channel)
      == (other == line[0] or comes_before(line[1..], other, wait.channel))
  }
}

proof fn turns_stay_full(later: Sender, earlier: Sender, was: Reading, mark: Mark) {
  require later.is_one_step_after(earlier) and earlier.fills_turns(was.pieces, mark)

  spec now = earlier.after_step(was).pieces
  claim later.fills_turns(now, mark)
}
