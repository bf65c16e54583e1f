// The rules on whose piece goes next, for claims. They're judged by the pieces that a receiver
// reads.
part of sender

// No piece since `start` was followed by one of higher priority, or has left one still to be cut.
spec fn Sender.follows_priorities(self, pieces: [Piece], start: Int) -> Bool {
  0 <= start <= pieces.size and every i in start..pieces.size {
    priority = @priority(pieces[i].channel)
    (every j in i..pieces.size { @priority(pieces[j].channel) <= priority })
      and every channel: Channel {
        if @is_waiting(channel) { @priority(channel) <= priority }
      }
  }
}

// What a channel's next piece has waited for, since its last one or since the wait was first timed.
// It follows one rival, which may be any channel.
internal spec data Wait {
  channel: Channel,
  rival: Channel,
  seen: Int,                   // How many of the stream's pieces this covers.
  share: Int,                  // The largest share that the rival has had meanwhile.
  turn_count: Int = 0,         // The rival's turns at this channel's priority.
  turn_size: Int = 0,          // The bytes of the latest.
  has_moved_on: Bool = false,  // Whether a third channel of that priority has had a piece since.
  is_too_long: Bool = false,
  was_too_long: Bool = false,  // Whether that was true when any of the channel's pieces began.
}

internal spec fn Sender.new_wait(self, channel: Channel, rival: Channel, seen: Int) -> Wait {
  Wait { channel, rival, seen, share: @share(rival) }
}

// Brings a wait up to date with the stream, by this sender's priorities and shares.
internal spec fn Sender.wait_after(self, pieces: [Piece], wait: Wait) -> Wait {
  claim result.channel == wait.channel and result.rival == wait.rival
  claim result.seen == max(wait.seen, pieces.size) or pieces.size == 0

  last = pieces.last() else return wait
  if pieces.size <= wait.seen { return wait }
  Wait {
    ..@wait_after_piece(last, @wait_after(pieces[..pieces.size - 1], wait)),
    seen: pieces.size,
  }
}

// A wait may be for any number of higher pieces, and for no lower one. Of its own priority, it may
// be for one share of the rival's turns, all in a row.
spec fn Sender.wait_after_piece(self, piece: Piece, wait: Wait) -> Wait {
  if piece.channel == wait.channel {
    return Wait {
      ..@new_wait(wait.channel, wait.rival, wait.seen),
      was_too_long: wait.was_too_long or wait.is_too_long,
    }
  }

  if @priority(piece.channel) > @priority(wait.channel) { return wait }
  if @priority(piece.channel) < @priority(wait.channel) {
    return Wait { ..wait, is_too_long: true }
  }

  if piece.channel != wait.rival { return Wait { ..wait, has_moved_on: wait.turn_count > 0 } }

  is_same_turn = wait.turn_count > 0 and wait.turn_size + piece.size <= piece.piece_size
  turn_count = wait.turn_count + if is_same_turn { 0 } else { 1 }
  Wait {
    ..wait,
    turn_count,
    turn_size: piece.size + if is_same_turn { wait.turn_size } else { 0 },
    is_too_long: wait.is_too_long or wait.has_moved_on or turn_count > wait.share,
  }
}

// None of the channel's pieces has waited too long, and nor has one that it's still waiting for.
internal spec fn Sender.is_fair(self, wait: Wait) -> Bool {
  not wait.was_too_long
    and wait.share >= @share(wait.rival)
    and if @is_waiting(wait.channel) { not wait.is_too_long and @gives_no_second_share(wait) }
}

// If the rival has passed the channel, it's no longer ahead of it, or is still taking that same
// share. The stream doesn't show where a turn ended early, so the wait may have counted fewer than
// there were.
spec fn Sender.gives_no_second_share(self, wait: Wait) -> Bool {
  count = @turn_count_of(wait.rival)
  size = @turn_size_of(wait.rival)
  is_in_same_share = not wait.has_moved_on
    and 0 < wait.turn_count <= min(count, wait.share)
    and (size == 0 or wait.turn_size <= size or wait.turn_count < min(count, wait.share))
  if wait.turn_count == 0 {
    not wait.has_moved_on
  } else {
    @turn_count_of(wait.channel) == 0
      and (is_in_same_share or not @is_ahead(wait.rival, wait.channel))
  }
}

internal spec fn Sender.waits_fairly(self, pieces: [Piece], wait: Wait) -> Bool {
  opaque

  0 <= wait.seen <= pieces.size and @is_fair(@wait_after(pieces, wait))
}

// Each of those rules that held earlier still does.
spec fn Sender.takes_fair_turns(self, now: [Piece], earlier: Sender, was: [Piece]) -> Bool {
  (every start in 0..=was.size {
    if earlier.follows_priorities(was, start) { @follows_priorities(now, start) }
  })
    and every wait: Wait {
      if earlier.waits_fairly(was, wait) { @waits_fairly(now, wait) }
    }
}
