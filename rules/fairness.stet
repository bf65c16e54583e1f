// The rules on whose piece goes next, for claims. They're judged by the pieces that a receiver
// reads.
part of sender

// No piece since `start` was followed by one of higher priority, or has left one still to be cut.
spec fn Sender.follows_priorities(self, pieces: [Piece], start: Int) -> Bool {
  0 <= start <= pieces.size and every i in start..pieces.size {
    priority = @priority(pieces[i].channel)
    (every j in i..pieces.size { @priority(pieces[j].channel) <= priority })
      and every channel: Channel {
        if @is_waiting(channel) { @priority(channel) <= priority }
      }
  }
}

// What a channel's next piece has waited for, since its last one or since the wait was first timed.
// It follows one rival, which may be any channel.
internal spec data Wait {
  channel: Channel,
  rival: Channel,
  seen: Int,                   // How many of the stream's pieces this covers.
  share: Int,                  // The largest share that the rival has had meanwhile.
  turn_count: Int = 0,         // The rival's turns at this channel's priority.
  turn_size: Int = 0,          // The bytes of the latest.
  has_moved_on: Bool = false,  // Whether a third channel of that priority has had a piece since.
  is_too_long: Bool = false,
  was_too_long: Bool = false,  // Whether that was true when any of the channel's pieces began.
}

internal spec fn Sender.new_wait(self, channel: Channel, rival: Channel, seen: Int) -> Wait {
  Wait { channel, rival, seen, share: @share(rival) }
}

// Brings a wait up to date with the stream, by this sender's priorities and shares.
internal spec fn Sender.wait_after(self, pieces: [Piece], wait: Wait) -> Wait {
  claim result.channel == wait.channel and result.rival == wait.rival
  claim result.seen == max(wait.seen, pieces.size) or pieces.size == 0

  last = pieces.last() else return wait
  if pieces.size <= wait.seen { return wait }
  Wait {
    ..@wait_after_piece(last, @wait_after(pieces[..pieces.size - 1], wait)),
    seen: pieces.size,
  }
}

// A wait may be for any number of higher pieces, and for no lower one. Of its own priority, it may
// be for one share of the rival's turns, all in a row.
spec fn Sender.wait_after_piece(self, piece: Piece, wait: Wait) -> Wait {
  if piece.channel == wait.channel {
    return Wait {
      ..@new_wait(wait.channel, wait.rival, wait.seen),
      was_too_long: wait.was_too_long or wait.is_too_long,
    }
  }

  if @priority(piece.channel) > @priority(wait.channel) { return wait }
  if @priority(piece.channel) < @priority(wait.channel) {
    return Wait { ..wait, is_too_long: true }
  }

  if piece.channel != wait.rival { return Wait { ..wait, has_moved_on: wait.turn_count > 0 } }

  is_same_turn = wait.turn_count > 0 and wait.turn_size + piece.size <= piece.piece_size
  turn_count = wait.turn_count + if is_same_turn { 0 } else { 1 }
  Wait {
    ..wait,
    turn_count,
    turn_size: piece.size + if is_same_turn { wait.turn_size } else { 0 },
    is_too_long: wait.is_too_long or wait.has_moved_on or turn_count > wait.share,
  }
}

// None of the channel's pieces has waited too long, and nor has one that it's still waiting for.
internal spec fn Sender.is_fair(self, wait: Wait) -> Bool {
  not wait.was_too_long
    and wait.share >= @share(wait.rival)
    and if @is_waiting(wait.channel) { not wait.is_too_long and @gives_no_second_share(wait) }
}

// If the rival has passed the channel, it's no longer ahead of it, or is still taking that same
// share. The stream doesn't show where a turn ended early, so the wait may have counted fewer than
// there were.
spec fn Sender.gives_no_second_share(self, wait: Wait) -> Bool {
  count = @turn_count_of(wait.rival)
  size = @turn_size_of(wait.rival)
  is_in_same_share = not wait.has_moved_on
    and 0 < wait.turn_count <= min(count, wait.share)
    and (size == 0 or wait.turn_size <= size or wait.turn_count < min(count, wait.share))
  if wait.turn_count == 0 {
    not wait.has_moved_on
  } else {
    @turn_count_of(wait.channel) == 0
      and (is_in_same_share or not @is_ahead(wait.rival, wait.channel))
  }
}

internal spec fn Sender.waits_fairly(self, pieces: [Piece], wait: Wait) -> Bool {
  opaque

  0 <= wait.seen <= pieces.size and @is_fair(@wait_after(pieces, wait))
}

// A channel's latest turns in a row, counted on from those that it had when the mark was made.
spec data Mark {
  channel: Channel,
  seen: Int,  // How many of the stream's pieces this covers.
  turn_count: Int,
  turn_size: Int,               // The bytes of the latest.
  has_given_way: Bool = false,  // Whether a piece of no higher priority has come since.
  was_cut_short: Bool = false,  // Whether its next piece ever showed that it gave way too soon.
}

spec fn Sender.mark(self, pieces: [Piece], channel: Channel) -> Mark {
  claim @fills_turns(pieces, result)

  Mark {
    channel,
    seen: pieces.size,
    turn_count: @turn_count_of(channel),
    turn_size: @turn_size_of(channel),
  }
}

spec fn Sender.mark_after(self, pieces: [Piece], mark: Mark) -> Mark {
  claim result.channel == mark.channel

  last = pieces.last() else return mark
  if pieces.size <= mark.seen { return mark }
  Mark {
    ..@mark_after_piece(last, @mark_after(pieces[..pieces.size - 1], mark)),
    seen: pieces.size,
  }
}

// Only a higher priority may come before a piece that fits in its channel's turn, or that the share
// has room for.
spec fn Sender.mark_after_piece(self, piece: Piece, mark: Mark) -> Mark {
  if @priority(piece.channel) > @priority(mark.channel) { return mark }
  if piece.channel != mark.channel { return Mark { ..mark, has_given_way: true } }

  fits = mark.turn_size > 0 and mark.turn_size + piece.size <= piece.piece_size
  if mark.has_given_way {
    was_cut_short = mark.was_cut_short or fits or 0 < mark.turn_count < @share(mark.channel)
    Mark { ..mark, turn_count: 1, turn_size: piece.size, has_given_way: false, was_cut_short }
  } else if fits {
    Mark { ..mark, turn_size: mark.turn_size + piece.size }
  } else {
    Mark { ..mark, turn_count: mark.turn_count + 1, turn_size: piece.size }
  }
}

// No turn or share has been cut short, whether the channel's next piece has been cut since or is
// still queued.
spec fn Sender.is_full(self, mark: Mark) -> Bool {
  channel = mark.channel
  has_full_turn = if @turn_size_of(channel) > 0 {
    @turn_size_of(channel) == mark.turn_size
  } else {
    mark.turn_size == 0 or not @outbox(channel).can_join(mark.turn_size, @piece_size)
  }

  has_full_share = if @turn_count_of(channel) > 0 {
    @turn_count_of(channel) <= mark.turn_count and not mark.has_given_way
  } else {
    mark.turn_count == 0 or mark.turn_count >= @share(channel) or not @is_waiting(channel)
  }

  not mark.was_cut_short
    and mark.turn_count >= 0
    and mark.turn_size >= 0
    and has_full_turn
    and has_full_share
}

spec fn Sender.fills_turns(self, pieces: [Piece], mark: Mark) -> Bool {
  opaque

  0 <= mark.seen <= pieces.size and @is_full(@mark_after(pieces, mark))
}

// Each of those rules that held earlier still does.
spec fn Sender.takes_fair_turns(self, now: [Piece], earlier: Sender, was: [Piece]) -> Bool {
  (every start in 0..=was.size {
    if earlier.follows_priorities(was, start) { @follows_priorities(now, start) }
  })
    and (every wait: Wait {
      if earlier.waits_fairly(was, wait) { @waits_fairly(now, wait) }
    })
    and every mark: Mark {
      if earlier.fills_turns(was, mark) { @fills_turns(now, mark) }
    }
}
