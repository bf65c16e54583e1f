// The rules on whose piece goes next, for claims. They're judged by the pieces that a receiver
// reads.
part of sender

// No piece since `start` was followed by one of higher priority, or has left one still to be cut.
spec fn Sender.follows_priorities(self, pieces: [Piece], start: Int) -> Bool {
  0 <= start <= pieces.size and every i in start..pieces.size {
    priority = @priority(pieces[i].channel)
    (every j in i..pieces.size { @priority(pieces[j].channel) <= priority })
      and every channel: Channel {
        if @is_waiting(channel) { @priority(channel) <= priority }
      }
  }
}

// Each of those rules that held earlier still does.
spec fn Sender.takes_fair_turns(self, now: [Piece], earlier: Sender, was: [Piece]) -> Bool {
  every start in 0..=was.size {
    if earlier.follows_priorities(was, start) { @follows_priorities(now, start) }
  }
}
