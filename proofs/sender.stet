part of sender

proof fn step_is_read(earlier: Sender, first: Channel, was: Reading) {
  require earlier.is_in_step(was)

  claim was.after(earlier.step_bytes(first)) == earlier.after_step(first, was)

  if earlier.has_piece_in_turn(first) {
    cutter = earlier.outbox(first)
    size = earlier.piece_size
    told = earlier.notices.after_those_of(first, was)
    notices.own_notices_are_read(earlier.notices, first, was)
    reading.ignores_cuts(was, earlier.notices.bytes_of(first), earlier.size_notice_and_piece(first))
    prove told.is_between_frames() and told.track(first) == cutter.track()
    reading.reads_encoding(told, :piece_size(size))
    reading.ignores_cuts(told, wire.encoding(:piece_size(size)), cutter.next_piece_bytes(size))
    outbox.piece_is_read(cutter, Reading { ..told, piece_size: size })
  }
}

proof fn step_keeps_rules(later: Sender, earlier: Sender, first: Channel) {
  require later.is_one_step_after(earlier, first)

  spec added = earlier.step_bytes(first)
  claim every was: Reading {
    if earlier.is_in_step(was) {
      later.keeps_rules(was.after(added), earlier, was)
        and was.after(added).pieces.size <= was.pieces.size + 1
    }
  } by {
    step_is_read(earlier, first, was)
    step_keeps_promises(later, earlier, first, was)
    step_is_fair(later, earlier, first, was)
    step_lets_pieces_through(later, earlier, first, was)
  }
}

proof fn step_keeps_promises(later: Sender, earlier: Sender, first: Channel, was: Reading) {
  require later.is_one_step_after(earlier, first)

  spec now = earlier.after_step(first, was)
  claim if earlier.is_in_step(was) {
    later.is_in_step(now) and later.keeps_promises(now, earlier, was)
  }

  if not earlier.is_in_step(was) or not earlier.has_piece_in_turn(first) { return }

  // The channel's own notices tell what was untold, and then its piece may complete a message.
  told = earlier.notices.after_those_of(first, was)
  prove told.reports == was.reports + earlier.untold(was, first)
  prove every channel: Channel {
    later.promised(now, channel) == earlier.promised(was, channel)
  } by {
    if channel == first {
      prove told.reports_on(first) == was.reports_on(first) + earlier.untold(was, first)
      prove later.untold(now, first).size == 0
    } else {
      prove told.reports_on(channel) == was.reports_on(channel)
      prove now.reports_on(channel) == was.reports_on(channel)
      prove later.untold(now, channel) == earlier.untold(was, channel)
    }
  }
}

proof fn step_lets_pieces_through(later: Sender, earlier: Sender, first: Channel, was: Reading) {
  require later.is_one_step_after(earlier, first)

  claim later.lets_pieces_through(earlier.after_step(first, was), earlier, was)

  told = earlier.notices.after_those_of(first, was)
  prove told.notices.count(other => other != first) == was.notices.count(other => other != first)
}

proof fn notice_keeps_rules(later: Sender, earlier: Sender, notice: Notice) {
  require later.is_one_notice_after(earlier, notice)

  spec added = wire.encoding(notice.frame())
  claim every was: Reading {
    if earlier.is_in_step(was) {
      later.is_in_step(was.after(added))
        and later.keeps_promises(was.after(added), earlier, was)
        and was.after(added).pieces == was.pieces
        and was.after(added).notices.size == was.notices.size + 1
    }
  } by {
    notice_keeps_promises(later, earlier, notice, was)
  }
}

proof fn notice_keeps_promises(later: Sender, earlier: Sender, notice: Notice, was: Reading) {
  require later.is_one_notice_after(earlier, notice)

  spec now = was.after_frame(notice.frame())
  claim if earlier.is_in_step(was) {
    later.is_in_step(now) and later.keeps_promises(now, earlier, was) and now.pieces == was.pieces
  }
}

proof fn step_is_fair(later: Sender, earlier: Sender, first: Channel, was: Reading) {
  require later.is_one_step_after(earlier, first)

  spec now = earlier.after_step(first, was).pieces
  claim later.takes_fair_turns(now, earlier, was.pieces)

  prove every start in 0..=was.pieces.size {
    if earlier.follows_priorities(was.pieces, start) { later.follows_priorities(now, start) }
  } by {
    priorities_stay_in_order(later, earlier, first, was, start)
  }

  prove every wait: Wait {
    if earlier.waits_fairly(was.pieces, wait) { later.waits_fairly(now, wait) }
  } by {
    wait_goes_on(later, earlier, first, was, wait)
  }

  prove every mark: Mark {
    if earlier.fills_turns(was.pieces, mark) { later.fills_turns(now, mark) }
  } by {
    turns_stay_full(later, earlier, first, was, mark)
  }
}

// What the lines say of the first channel and any other.
proof fn first_leads(sender: Sender, first: Channel, other: Channel) {
  require sender.is_first(first)

  claim if sender.is_waiting(other) or sender.turn_count_of(other) > 0 {
    sender.priority(other) <= sender.priority(first)
      and (other == first
        or sender.priority(other) < sender.priority(first)
        or (sender.is_ahead(first, other) and sender.turn_count_of(other) == 0))
  }
}

proof fn priorities_stay_in_order(
  later: Sender,
  earlier: Sender,
  first: Channel,
  was: Reading,
  start: Int,
) {
  require later.is_one_step_after(earlier, first) and earlier.follows_priorities(was.pieces, start)

  spec now = earlier.after_step(first, was).pieces
  claim later.follows_priorities(now, start)

  prove every channel: Channel {
    if later.is_waiting(channel) {
      earlier.is_waiting(channel) and earlier.priority(channel) <= earlier.priority(first)
    }
  }
}

// What the type's claims say of one channel.
proof fn is_in_its_line(sender: Sender, channel: Channel) {
  claim if sender.is_waiting(channel) or sender.turn_count_of(channel) > 0 {
    sender.place(channel) is not none
  }

  claim if sender.place(channel) is some(place) { place.priority == sender.priority(channel) }
  claim sender.turn_size_of(channel) >= 0 and sender.turn_count_of(channel) >= 0
  claim sender.turn_size_of(channel) == 0 or sender.turn_count_of(channel) > 0
}

proof fn wait_needs_only_settings(later: Sender, earlier: Sender, pieces: [Piece], wait: Wait) {
  require later.has_settings_of(earlier)

  claim later.wait_after(pieces, wait) == earlier.wait_after(pieces, wait)

  if pieces.size > 0 {
    wait_needs_only_settings(later, earlier, pieces[..pieces.size - 1], wait)
  }
}

proof fn wait_goes_on(later: Sender, earlier: Sender, first: Channel, was: Reading, wait: Wait) {
  require later.is_one_step_after(earlier, first) and earlier.waits_fairly(was.pieces, wait)

  spec now = earlier.after_step(first, was).pieces
  claim later.waits_fairly(now, wait)

  wait_needs_only_settings(later, earlier, now, wait)
  prove now[..was.pieces.size] == was.pieces
  before = earlier.wait_after(was.pieces, wait)
  if earlier.has_piece_in_turn(first) {
    piece_keeps_wait(later, earlier, first, before)
  } else {
    giving_way_keeps_wait(later, earlier, first, before)
  }
}

proof fn piece_keeps_wait(later: Sender, earlier: Sender, first: Channel, wait: Wait) {
  require earlier.is_first(first) and later.has_advanced_turn_of(earlier, first)
  require later.has_settings_of(earlier)
    and earlier.has_piece_in_turn(first)
    and earlier.is_fair(wait)
  require if later.is_waiting(wait.channel) { earlier.is_waiting(wait.channel) }

  claim later.is_fair(earlier.wait_after_piece(earlier.next_piece(first), wait))

  first_leads(earlier, first, wait.channel)
  first_leads(earlier, first, wait.rival)
  is_in_its_line(earlier, wait.channel)
  is_in_its_line(earlier, wait.rival)
  is_in_its_line(later, wait.rival)
  prove earlier.is_waiting(first)
}

proof fn giving_way_keeps_wait(later: Sender, earlier: Sender, first: Channel, wait: Wait) {
  require earlier.is_first(first) and later.has_advanced_turn_of(earlier, first)
  require later.has_settings_of(earlier)
    and not earlier.has_piece_in_turn(first)
    and earlier.is_fair(wait)
  require if later.is_waiting(wait.channel) { earlier.is_waiting(wait.channel) }

  claim later.is_fair(wait)

  is_in_its_line(earlier, wait.rival)
}

proof fn mark_needs_only_settings(later: Sender, earlier: Sender, pieces: [Piece], mark: Mark) {
  require later.has_settings_of(earlier)

  claim later.mark_after(pieces, mark) == earlier.mark_after(pieces, mark)

  if pieces.size > 0 {
    mark_needs_only_settings(later, earlier, pieces[..pieces.size - 1], mark)
  }
}

proof fn turns_stay_full(later: Sender, earlier: Sender, first: Channel, was: Reading, mark: Mark) {
  require later.is_one_step_after(earlier, first) and earlier.fills_turns(was.pieces, mark)

  spec now = earlier.after_step(first, was).pieces
  claim later.fills_turns(now, mark)

  mark_needs_only_settings(later, earlier, now, mark)
  before = earlier.mark_after(was.pieces, mark)
  if earlier.has_piece_in_turn(first) {
    piece_keeps_mark(later, earlier, first, before)
  } else {
    giving_way_keeps_mark(later, earlier, first, before)
  }
}

proof fn piece_keeps_mark(later: Sender, earlier: Sender, first: Channel, mark: Mark) {
  require later.is_one_step_after(earlier, first)
    and earlier.has_piece_in_turn(first)
    and earlier.is_full(mark)

  claim later.is_full(earlier.mark_after_piece(earlier.next_piece(first), mark))

  first_leads(earlier, first, mark.channel)
  is_in_its_line(earlier, mark.channel)
  prove earlier.is_waiting(first) and earlier.next_piece(first).size > 0
}

proof fn giving_way_keeps_mark(later: Sender, earlier: Sender, first: Channel, mark: Mark) {
  require later.is_one_step_after(earlier, first)
    and not earlier.has_piece_in_turn(first)
    and earlier.is_full(mark)

  claim later.is_full(mark)

  is_in_its_line(earlier, mark.channel)
}

// The rules on whose piece goes next don't look at the waiting notices, or at bytes already cut.
proof fn fairness_ignores_notices_and_backlog(later: Sender, earlier: Sender) {
  require identical(later, Sender { ..earlier, notices: later.notices, backlog: later.backlog })

  claim every now: Reading { later.takes_fair_turns(now.pieces, earlier, now.pieces) } by {
    prove every wait: Wait {
      if earlier.waits_fairly(now.pieces, wait) { later.waits_fairly(now.pieces, wait) }
    } by {
      wait_needs_only_settings(later, earlier, now.pieces, wait)
    }

    prove every mark: Mark {
      if earlier.fills_turns(now.pieces, mark) { later.fills_turns(now.pieces, mark) }
    }
  }
}
