// A real Sender and Receiver, the bytes between them, and a record of what one channel is owed. The
// methods are all that a user can do, so the claims hold after any series of calls, on any channel.
part of proved

import ./lane { Share }
import ./message { Event }
import ./reading { Reading, Report }
import ./receiver { Receiver }
import ./sender { Sender, Ticket, Wait }

// The event that a message should cause, with its ticket's number.
spec data Owed { number: Int, report: Report }

pub type Connection {
  watched: Channel,
  sender: Sender,
  in_flight: List<u8>,
  receiver: Receiver,
  pushed: ProofOnly<List<u8>>,     // All that the receiver has been given.
  heard: ProofOnly<List<Report>>,  // All that its `next` has returned.
  owed: ProofOnly<List<Owed>>,     // The watched channel's messages, in the order of sending.
  wait: ProofOnly<Wait>,           // What its next piece has waited for.
}
  claim @receiver.follows(Reading { ..@received(), returned_count: @heard.size })
  claim @heard.is_prefix_of(@received().reports)
  claim @sender.leads(@sent())
  claim @owed.map(owed => owed.report) == @sender.promised(@settled(), @watched)
  claim are_numbered(@owed, @sender, @watched)

  // Each of the watched channel's pieces waits only for one piece that was cut already, for higher
  // priorities, and for one share of turns from any other channel.
  claim @sender.pieces_in_progress(@sent()) <= 1
  claim @wait.channel == @watched and @wait.seen == @settled().pieces.size
  claim @sender.is_fair(@wait)

pub fn Connection.new(number: u64, watched: Channel, rival: Channel) -> Connection {
  sender = Sender.new(number)
  spec wait = sender.new_wait(watched, rival, 0)
  Connection {
    watched,
    sender,
    in_flight: [],
    receiver: Receiver.new(),
    pushed: proof_only([]),
    heard: proof_only([]),
    owed: proof_only([]),
    wait: proof_only(wait),
  }
}

// The wait is timed from when the channel last got something to send or changed its priority, or
// from any later moment.
pub fn Connection.time_from_now(edit self) { @wait = proof_only(@new_wait()) }

spec fn Connection.new_wait(self) -> Wait { @sender.new_wait(@watched, @wait.rival, @wait.seen) }

pub fn Connection.send(edit self, message: Message) -> Ticket {
  spec is_new_wait = message.channel == @watched and not @sender.is_waiting(@watched)
  @wait = proof_only(if is_new_wait { @new_wait() } else { @wait })
  ticket = @sender.send(message)
  if message.channel == @watched {
    @owed =
      proof_only(@owed + [Owed { number: ticket.message_number(), report: Report.whole(message) }])
  }

  ticket
}

// A message that's stopped is owed as abandoned if the stream has its start, and otherwise not at
// all.
pub fn Connection.abandon(edit self, ticket: Ticket) -> Bool {
  spec is_watched = ticket.message_channel() == @watched
  spec has_begun = @settled().track(@watched).body is not none
    and @owed.get(@settled().reports_on(@watched).size)?.number == ticket.message_number()

  was_stopped = @sender.abandon(ticket)
  @owed = proof_only(
    if was_stopped and is_watched {
      stopped(@owed, ticket.message_number(), has_begun)
    } else {
      @owed
    }
  )
  was_stopped
}

spec fn stopped(owed: [Owed], number: Int, has_begun: Bool) -> List<Owed> {
  index = owed.find_where(each => each.number == number) else return owed
  if not has_begun { return owed.without(index) }
  owed.with_item_at(index, Owed { number, report: Report { ..owed[index].report, body: none } })
}

pub fn Connection.set_piece_size(edit self, size: PieceSize) { @sender.set_piece_size(size) }

pub fn Connection.set_priority(edit self, channel: Channel, priority: Int) {
  spec is_new_wait = channel == @watched and priority != @sender.priority(channel)
  @wait = proof_only(if is_new_wait { @new_wait() } else { @wait })
  @sender.set_priority(channel, priority)
}

pub fn Connection.set_share(edit self, channel: Channel, share: Share) {
  @sender.set_share(channel, share)
  @wait = proof_only(
    if channel == @wait.rival { Wait { ..@wait, share: max(@wait.share, share) } } else { @wait }
  )
}

// Closing leaves what every channel is owed as it was, even its own.
pub fn Connection.close(edit self, channel: Channel) -> Bool { @sender.close(channel) }

pub fn Connection.write(edit self, limit: Size) {
  spec sent = @sent()
  prove @sender.waits_fairly(@settled().pieces, @wait)
  bytes = @sender.next_bytes(limit)
  @wait = proof_only(@sender.wait_after(@sender.settled(sent.after(bytes)).pieces, @wait))
  prove sent.after(bytes) == Reading {}.after(@pushed + (@in_flight + bytes))
  @in_flight.extend(bytes)
}

pub fn Connection.read(edit self, limit: Size) {
  size = min(limit, @in_flight.size)
  proof reading.ignores_returned_count(@received(), @heard.size, @in_flight[..size])
  @receiver.push(@in_flight[..size])
  @pushed = proof_only(@pushed + @in_flight[..size])
  @in_flight.remove_range(0, size)
}

pub fn Connection.next(edit self) -> Event? {
  claim succeeds

  // What has been heard on the channel is always the start of what it's owed.
  claim @heard_on_watched().is_prefix_of(@owed.map(owed => owed.report))

  // Once there's nothing left to carry or to hear, it's all of it, and the stream can end.
  claim if succeeds and result is none and @sender.is_idle() and @in_flight.is_empty() {
    @heard_on_watched() == @owed.map(owed => owed.report) and @receiver.finish() succeeds
  }

  proof reading.ignores_cuts(Reading {}, @pushed, @in_flight)
  event = @receiver.next()
  @heard = proof_only(if event is some(news) { @heard + [Report.of(news)] } else { @heard })
  prove @settled().reports == @heard + @settled().reports[@heard.size..]
  event
}

spec fn Connection.heard_on_watched(self) -> List<Report> {
  @heard.filter(report => report.channel == @watched)
}

spec fn Connection.received(self) -> Reading { Reading {}.after(@pushed) }

spec fn Connection.sent(self) -> Reading { Reading {}.after(@pushed + @in_flight) }

spec fn Connection.settled(self) -> Reading { @sender.settled(@sent()) }

// The numbers rise, and the last ones are those of the messages that the sender still has.
spec fn are_numbered(owed: [Owed], sender: Sender, channel: Channel) -> Bool {
  pending = sender.pending(channel)
  pending.size <= owed.size
    and (every i, entry in pending { owed[owed.size - pending.size + i].number == entry.key })
    and (every each in owed { each.number < sender.next_number() })
    and every j in 0..owed.size {
      every i in 0..j { owed[i].number < owed[j].number }
    }
}
