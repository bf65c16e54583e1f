// How notices wait, and how long they may hold up a piece. For claims alone.
part of sender

// The notice, if there is one, waits behind all the others.
spec fn Sender.has_added_notice(self, earlier: Sender, added: Notice?) -> Bool {
  notice = added else return identical(@notices, earlier.notices)
  @notices.waiting() == earlier.notices.waiting() + [notice]
    and @notices.allowance == earlier.notices.allowance
}

// How many notices a channel could cause without having another piece.
spec fn possible_notices(lane: Lane) -> Int {
  Int(lane.outbox.started_number() is not none) + Int(lane.is_known_to_receiver)
}

// While a piece has been waiting to be cut, the notices of other channels since the last one
// haven't grown past the limit. More may have gone before then, when there was nothing else to
// send.
spec fn Sender.lets_pieces_through(self, now: Reading, earlier: Sender, was: Reading) -> Bool {
  first = was.pieces.size
  has_new_piece = now.pieces.size > first
  first_limit = max(was.notices.size, notice_limit)
  (every i in first..now.pieces.size {
    now.pieces[i].other_notices <= if i == first { first_limit } else { notice_limit }
  })
    and (if @busy_count > 0 {
      now.notices.size <= if has_new_piece { notice_limit } else { first_limit }
    })
    and if has_new_piece or @busy_count > 0 { earlier.busy_count > 0 }
}
