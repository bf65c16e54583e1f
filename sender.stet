// The sending end of a stream, which gives its channels turns.
//
// Each channel has a Lane, which holds its messages, and which waits in one of the Lines while it
// has some. `abandon` and `close` add to the Notices. Nothing is cut until `next_bytes` asks for
// it. That takes one step at a time, in which either the oldest notice goes or the first channel
// advances its turn. What the last step wrote beyond the limit waits in the Backlog.
//
// The terms that the claims use are defined in rules/, by subject. To read the code without its
// claims, run `stet doc sender.stet --code`.
part rules/delivery, rules/fairness, rules/notices, rules/progress, rules/settings, rules/step
part rules/turns, proofs/sender

import sorted { Entry }
import ./backlog { Backlog }
import ./lane { Lane, Share, default_priority, default_share }
import ./lines { Lines, Place }
import ./message { Channel, Message }
import ./notices { Notice, Notices, notice_limit }
import ./outbox { Outbox }
import ./reading { Piece, Reading, Report, Track }
import ./wire { PieceSize }

// Names a message, so that it can be abandoned. A Sender with another connection number refuses it.
pub type Ticket { connection: u64, channel: Channel, number: Int }

pub type Sender {
  connection: u64,
  // The bytes of messages that are still to be cut into pieces. The queue has no limit, so a
  // producer that's faster than the connection should wait while this is high.
  pub readonly queued_bytes: Size = 0,
  pub readonly piece_size: PieceSize = wire.default_piece_size,
  announced_size: PieceSize = wire.default_piece_size,  // The piece size that the receiver knows.
  lanes: Map<Channel, Lane> = Map(),
  lines: Lines = Lines.new(),  // The channels that are waiting for a turn.
  busy_count: Int = 0,         // How many of them have something to send.
  message_count: Int = 0,
  notices: Notices = Notices.new(),
  backlog: Backlog = Backlog.new(),
}
  claim @queued_bytes == @lanes.values().sum(lane => lane.outbox.queued())
  claim every _, lane in @lanes { lane.queued_bytes == lane.outbox.queued() }
  claim @busy_count == @lanes.values().count(lane => not lane.outbox.is_empty())
  claim every channel, lane in @lanes {
    lane.outbox.channel == channel and lane.outbox.has_numbers_below(@message_count)
  }

  // Each channel has a slot of its own.
  claim every channel, lane in @lanes { @lines.channel(lane.slot) == channel }
  claim every slot in 0..@lines.slot_count() {
    if @lines.channel(slot) is some(channel) { @lanes.get(channel)?.slot == slot }
  }

  claim @lines.channel_count() == @lanes.size

  // A channel that has had no piece can be forgotten without a notice.
  claim every channel, lane in @lanes {
    lane.is_known_to_receiver or lane.outbox.track() == Track { channel }
  }

  // A channel can't cause a notice again while that one is still waiting.
  claim every channel, lane in @lanes {
    not (lane.outbox.started_number() is not none and @notices.has_any_of(channel))
      and not (lane.is_known_to_receiver and @notices.has(:close(channel)))
  }

  // Notices can't pile up. Those that are waiting, and those that could be caused without another
  // piece, come to at most the allowance and, for each slot, one of abandoning and one of closing.
  claim @notices.length() + @lanes.values().sum(lane => possible_notices(lane))
    <= 2 * @lines.slot_count() + @notices.allowance

  // A channel that has something to send is in its priority's line, and is in a turn only at the
  // front.
  claim every _, lane in @lanes { lane.is_in_line or lane.outbox.is_empty() }
  claim every _, lane in @lanes {
    @lines.place(lane.slot)?.priority == if lane.is_in_line { lane.priority } else { none }
  }

  claim every _, lane in @lanes { lane.turn_count == 0 or @lines.is_at_front(lane.slot) }
  claim every _, lane in @lanes { lane.turn_size == 0 or lane.turn_count > 0 }
  claim every _, lane in @lanes { lane.turn_count == 0 or lane.is_in_line }
  claim every method { @connection == old @connection }
  claim every method except [set_priority, set_share, close] { @has_settings_of(old self) }
  claim every method except [send, set_priority, set_share, close] {
    every channel: Channel { @remembers(channel) == (old self).remembers(channel) }
  }

  // There are only as many slots as the most channels that it has remembered at once.
  claim every method {
    @lines.slot_count() == max((old @lines).slot_count(), @channel_count())
  }

// Give each connection's Sender its own number, since those that share one can't tell their tickets
// apart. The number never enters the stream.
pub fn Sender.new(connection: u64 = 0) -> Sender {
  claim result.leads(Reading {}) and result.is_idle() and result.channel_count() == 0
  claim result.connection == connection
  claim every channel: Channel { result.priority(channel) == 0 and result.share(channel) == 1 }

  Sender { connection }
}

// Queues a message behind the others on its channel.
pub fn Sender.send(edit self, take message: Message) -> ignorable Ticket {
  claim result.connection == @connection and result.channel == (old message).channel
  claim @pending(result.channel)
    == (old self).pending(result.channel) + [Entry { key: result.number, value: old message }]

  // The ticket is a new one, and the other channels and the bytes are left alone.
  claim result.number == old @message_count and @message_count == result.number + 1
  claim every other: Channel {
    other == result.channel or @pending(other) == (old self).pending(other)
  }

  claim @keeps_places_of(old self) and @also_remembers(old self, result.channel)
  claim @unsent() == (old self).unsent()
  claim every so_far: Reading {
    if (old self).leads(so_far) { @leads(so_far) }
  }

  channel = message.channel
  ticket = Ticket { connection: @connection, channel, number: @message_count }
  edit lane = find_or_add_lane(edit @lanes, edit @lines, channel)
  @queued_bytes = Size.of(@queued_bytes + message.body.size) else panic("the queue fits in memory")
  lane.queued_bytes += message.body.size
  if lane.outbox.is_empty() { @busy_count += 1 }
  lane.outbox.add(ticket.number, message)
  @message_count += 1
  if not lane.is_in_line {
    lane.is_in_line = true
    @lines.join(lane.slot, lane.priority)
  }

  ticket
}

// Gives up a message, and returns true if that stopped it. It's false if the message's last piece
// has begun, in which case it arrives whole, if it had been abandoned already, or if the ticket is
// another connection's. A piece begins with the notices that go just before it: its channel's own,
// and that of a new size.
pub fn Sender.abandon(edit self, ticket: Ticket) -> Bool {
  claim never panics

  spec is_ours = ticket.connection == old @connection
  claim is_ours or identical(self, old self)

  spec before = (old self).pending(ticket.channel)
  claim if is_ours and before.find_where(entry => entry.key == ticket.number) is some(index) {
    result and @pending(ticket.channel) == before.without(index)
  } else {
    not result and @pending(ticket.channel) == before
  }

  // It causes a notice just if it has begun, by the sender's own record. That's `has_begun` below.
  spec has_begun_in_outbox =
    is_ours and (old self).outbox(ticket.channel).started_number() == ticket.number
  claim @has_added_notice(
    old self,
    if has_begun_in_outbox { Notice.abandon(ticket.channel) } else { none },
  )

  // The receiver will hear of it just if it has begun, and next of all on its channel. This judges
  // that by the stream alone, so it would catch a wrong record: the message is its channel's
  // oldest, and the stream has an open message there that no waiting notice abandons.
  claim every so_far: Reading {
    if (old self).leads(so_far) {
      was = (old self).settled(so_far)
      has_begun_in_stream = is_ours
        and before.first()?.key == ticket.number
        and was.track(ticket.channel).body is not none
        and (old self).untold(was, ticket.channel).size == 0
      @leads(so_far) and every channel: Channel {
        @untold(was, channel)
          == if has_begun_in_stream and channel == ticket.channel {
            [Report.abandoned(before[0].value)]
          } else {
            (old self).untold(was, channel)
          }
      }
    }
  }

  // No other channel loses a message, its history or its turn, and no bytes are taken back.
  claim every other: Channel {
    other == ticket.channel or identical(@lanes.get(other), (old @lanes).get(other))
  }

  claim identical(@lines, old @lines) and @keeps_places_of(old self)
  claim @unsent() == (old self).unsent()

  if ticket.connection != @connection { return false }
  edit lane = @lanes.get(ticket.channel) else return false
  has_begun = lane.outbox.started_number() == ticket.number
  dropped = lane.outbox.abandon(ticket.number) else return false
  count_removal(edit lane, dropped, edit @queued_bytes, edit @busy_count)
  if has_begun { @notices.add(:abandon(ticket.channel)) }
  true
}

// Forgets a channel and returns true, unless one of its messages still has a piece to be cut. The
// channel is then like one that was never used. If it has had a piece, the receiver has to forget
// it too, so there's a notice for next_bytes to return.
pub fn Sender.close(edit self, channel: Channel) -> Bool {
  claim never panics
  claim result == not (old self).is_waiting(channel)
  claim if not result or not (old self).remembers(channel) { identical(self, old self) }
  claim if result { not @remembers(channel) and @is_unused(channel) }
  claim if result and (old self).remembers(channel) {
    @channel_count() == (old self).channel_count() - 1
  }

  // No other channel's messages, settings, turn or place in line changes.
  claim identical(self, Sender { ..old self, lanes: @lanes, lines: @lines, notices: @notices })
  claim every other: Channel {
    other == channel
      or (identical(@lanes.get(other), (old @lanes).get(other))
        and @place(other) == (old self).place(other))
  }

  // The stream gains a notice at most, which keeps the receiver in step and causes no event.
  claim @has_added_notice(old self, none) or @has_added_notice(old self, Notice.close(channel))
  claim every so_far: Reading {
    if (old self).leads(so_far) {
      was = (old self).settled(so_far)
      @leads(so_far) and every any_channel: Channel {
        @untold(was, any_channel) == (old self).untold(was, any_channel)
      }
    }
  }

  lane = @lanes.get(channel) else return true
  if not lane.outbox.is_empty() { return false }
  if lane.is_known_to_receiver { @notices.add(:close(channel)) }
  if lane.is_in_line { @lines.leave(lane.slot, lane.priority) }
  @lines.remove(lane.slot)
  @lanes.swap_remove(channel)
  true
}

// Whether next_bytes has nothing more to return.
pub fn Sender.is_idle(self) -> Bool {
  claim if result {
    @unsent().size == 0 and @notices.length() == 0 and every channel: Channel {
      @pending(channel).size == 0 and not @notices.has_any_of(channel)
    }
  }

  claim if not result {
    @unsent().size > 0
      or @notices.length() > 0
      or any channel in @lanes.keys() { @pending(channel).size > 0 }
  }

  @backlog.is_empty() and @notices.is_empty() and @busy_count == 0
}

// One channel's part of `queued_bytes`, so that its producer can wait while the others go on.
pub fn Sender.queued_bytes_on(self, channel: Channel) -> Size {
  claim result == @outbox(channel).queued()

  @lanes.get(channel)?.queued_bytes else 0
}

// How many channels the sender remembers. It remembers one from when you send on it or change one
// of its settings, until you close it.
pub fn Sender.channel_count(self) -> Size { @lanes.size }

// Sets the size of the pieces that haven't begun, even those of a message that has. Smaller pieces
// let short messages through sooner, and larger ones need fewer headers.
pub fn Sender.set_piece_size(edit self, size: PieceSize) {
  claim identical(self, Sender { ..old self, piece_size: size })

  @piece_size = size
}

pub fn Sender.priority(self, channel: Channel) -> Int {
  @lanes.get(channel)?.priority else default_priority
}

// Higher priorities go first, so one that's always busy starves those below it. A change ends the
// channel's turn, and sends it to the back of its new line.
pub fn Sender.set_priority(edit self, channel: Channel, priority: Int) {
  claim @priority(channel) == priority and @share(channel) == (old self).share(channel)
  claim if priority == (old self).priority(channel) {
    identical(self, old self)
  } else {
    @has_started_afresh(channel) and @also_remembers(old self, channel)
  }

  claim @has_only_configured(old self, channel)

  if priority == @priority(channel) { return }

  edit lane = find_or_add_lane(edit @lanes, edit @lines, channel)
  if lane.is_in_line { @lines.leave(lane.slot, lane.priority) }
  lane.priority = priority
  lane.turn_count = 0
  lane.turn_size = 0
  lane.is_in_line = not lane.outbox.is_empty()
  if lane.is_in_line { @lines.join(lane.slot, priority) }
}

pub fn Sender.share(self, channel: Channel) -> Share {
  @lanes.get(channel)?.share else default_share
}

// Sets how many turns a channel may take in a row. That never moves it, or cuts short a turn that
// has begun.
pub fn Sender.set_share(edit self, channel: Channel, share: Share) {
  claim @share(channel) == share and @priority(channel) == (old self).priority(channel)
  claim @keeps_place_of(old self, channel) and @has_only_configured(old self, channel)
  claim if share == (old self).share(channel) {
    identical(self, old self)
  } else {
    @also_remembers(old self, channel)
  }

  if share == @share(channel) { return }

  edit lane = find_or_add_lane(edit @lanes, edit @lines, channel)
  lane.share = share
}

// Returns the stream's next `limit` bytes, or fewer if that's all there is to send. They may end
// anywhere, even inside a header, and every one of them has to reach the receiver.
//
// Bytes that have been returned can't be overtaken, so ask only for what the connection can take
// now.
pub fn Sender.next_bytes(edit self, limit: Size) -> List<u8> {
  claim result.size == limit or (result.size < limit and @is_idle())
  claim terminates
  claim never panics
  claim @piece_size == old @piece_size and @message_count == old @message_count
  claim @has_only_finished_messages_of(old self)

  // It never just pads the stream: it cuts a piece, sends a notice, or returns bytes that were
  // waiting.
  claim @work_left() < (old self).work_left()
    or (@work_left() == (old self).work_left()
      and (@notices.length() < (old @notices).length()
        or (@notices.length() == (old @notices).length()
          and result + @unsent() == (old self).unsent())))

  // No piece begins while a higher priority has one to be cut.
  claim every so_far: Reading {
    if (old self).leads(so_far) {
      @follows_priorities(
        @settled(so_far.after(result)).pieces,
        (old self).settled(so_far).pieces.size,
      )
    }
  }

  // However many notices are waiting, at most two of other channels hold up a piece.
  claim every so_far: Reading {
    if (old self).leads(so_far) {
      @lets_pieces_through(@settled(so_far.after(result)), old self, (old self).settled(so_far))
    }
  }

  // A channel's wait is bounded, as `wait_after_piece` says.
  claim every so_far: Reading {
    every wait: Wait {
      if (old self).leads(so_far)
          and (old self).waits_fairly((old self).settled(so_far).pieces, wait) {
        @waits_fairly(@settled(so_far.after(result)).pieces, wait)
      }
    }
  }

  // No turn ends while its channel's next piece fits, and no channel that has more to send gives
  // way before it has had its share, even when the call ends or a higher priority cuts in.
  claim every so_far: Reading {
    every channel: Channel {
      if (old self).leads(so_far) {
        mark = (old self).mark((old self).settled(so_far).pieces, channel)
        @fills_turns(@settled(so_far.after(result)).pieces, mark)
      }
    }
  }

  // No piece is cut before it's needed, since a new message would have to wait for it, and it could
  // no longer be abandoned.
  claim before Sender.advance_turn(_, _, gathered) { gathered.size < limit }
  claim before Sender.send_oldest_notice(_, gathered) { gathered.size < limit }
  claim every so_far: Reading {
    if (old self).leads(so_far) and (old self).pieces_in_progress(so_far) <= 1 {
      @pieces_in_progress(so_far.after(result)) <= 1
    }
  }

  // The bytes are never damaged, and they only move messages from the queues into the stream.
  claim every so_far: Reading {
    if (old self).leads(so_far) {
      @leads(so_far.after(result))
        and @keeps_promises(@settled(so_far.after(result)), old self, (old self).settled(so_far))
    }
  }

  var out = @backlog.take_up_to(limit)
  proof fairness_ignores_notices_and_backlog(self, old self)
  while out.size < limit {
    decreases (max(limit - out.size, 0), @lines.size(), @turns_held())
    invariant @unsent().size == 0 or out.size == limit
    invariant every so_far: Reading {
      if (old self).leads(so_far) {
        @keeps_rules(so_far.after(out + @unsent()), old self, (old self).settled(so_far))
      }
    }

    invariant every so_far: Reading {
      if (old self).leads(so_far) and (old self).pieces_in_progress(so_far) <= 1 {
        so_far.after(out + @unsent()).pieces.size
          <= so_far.after(out[..min(limit, out.size)]).whole_pieces() + 1
      }
    }

    spec start = out
    prove if @lines.first() is none { @busy_count == 0 }
    if @notices.go_next(is_piece_waiting: @busy_count > 0) {
      @send_oldest_notice(edit out)
    } else {
      @advance_turn(@lines.first() else break, edit out)
    }

    spec shown = out[start.size..min(limit, out.size)]
    prove start + shown == out[..min(limit, out.size)]
    prove every so_far: Reading {
      so_far.after(start + shown).whole_pieces() >= so_far.after(start).whole_pieces()
    } by {
      reading.ignores_cuts(so_far, start, shown)
    }
  }

  spec all = out + @unsent()
  spec after_cutting = self
  if out.size > limit { @backlog.add(out.split_off(limit)) }
  proof fairness_ignores_notices_and_backlog(self, after_cutting)
  prove out + @unsent() == all
  out
}

// A notice leaves the lines alone, so it doesn't change the order of the pieces.
fn Sender.send_oldest_notice(edit self, edit out: List<u8>) {
  proved require @notices.go_next(@busy_count > 0)

  spec oldest = (old @notices).waiting()[0]
  spec added = wire.encoding(oldest.frame())
  claim out == old out + added and out.size > old out.size
  claim @notices.waiting() == (old @notices).waiting().filter(other => other != oldest)
  claim @notices.length() < (old @notices).length()
  claim identical(self, Sender { ..old self, notices: @notices })
  claim every so_far: Reading {
    if (old self).is_in_step(so_far.after(old out)) {
      @keeps_rules(so_far.after(out), old self, so_far.after(old out))
        and so_far.after(out).pieces == so_far.after(old out).pieces
    }
  }

  @notices.write_oldest(edit out)

  proof notice_keeps_rules(self, old self, oldest)
  proof fairness_ignores_notices_and_backlog(self, old self)
}

// Appends the first channel's next piece if it fits in that channel's turn, and ends the turn
// unless another would fit too. The channel gives way once it has no turn to take.
fn Sender.advance_turn(edit self, first: Channel, edit out: List<u8>) {
  proved require @is_first(first) and not @notices.go_next(@busy_count > 0)

  // It adds just a piece with the shortest header, after its channel's own notices and one of the
  // piece size if that has changed.
  spec added = (old self).step_bytes(first)
  claim out == old out + added

  claim @has_advanced_turn_of(old self, first)
  claim out.size > old out.size
    or (out == old out
      and (@lines.size() < (old @lines).size()
        or (@lines.size() == (old @lines).size() and @turns_held() < (old self).turns_held())))
  claim @work_left() < (old self).work_left()
    or (@work_left() == (old self).work_left()
      and out == old out
      and identical(@notices, old @notices))

  claim @has_only_finished_messages_of(old self)
  claim every so_far: Reading {
    if (old self).is_in_step(so_far.after(old out)) {
      @keeps_rules(so_far.after(out), old self, so_far.after(old out))
        and so_far.after(out).pieces.size <= so_far.after(old out).pieces.size + 1
    }
  }

  @cut_in_turn(first, edit out)
  @give_way_if_done(first)

  prove out == old out + added
  prove @is_one_step_after(old self, first)
  prove every so_far: Reading { so_far.after(out) == so_far.after(old out).after(added) } by {
    reading.ignores_cuts(so_far, old out, added)
  }

  proof step_keeps_rules(self, old self, first)
}

// Appends the piece if there is one, and counts it toward the channel's turn and share.
fn Sender.cut_in_turn(edit self, first: Channel, edit out: List<u8>) {
  proved require @lanes.get(first) is some(lane) and @lines.is_at_front(lane.slot)
  proved require not @notices.go_next(@busy_count > 0)

  claim out == old out + (old self).step_bytes(first)
  claim @has_cut_from(old self, first) and @turns_of(first) == @counted_turns(old self, first)
  claim identical(@lines, old @lines)
  claim every other: Channel { other == first or @keeps_place_of(old self, other) }
  claim @place(first) == (old self).place(first)
    and @lanes.get(first)?.slot == (old @lanes).get(first)?.slot
  claim if (old self).has_piece_in_turn(first) {
    out.size > old out.size and @work_left() < (old self).work_left()
  } else {
    @work_left() == (old self).work_left()
      and @turns_held() == (old self).turns_held() - (old self).turn_size_of(first)
  }

  edit lane = @lanes.get(first) else panic("a channel that's in line has a lane")

  // A piece that would have fit may have been abandoned since, or the piece size or the share may
  // have changed.
  if not lane.keeps_front() { return }
  turn_size = lane.outbox.turn_with_piece(lane.turn_size, @piece_size) else {
    lane.turn_size = 0
    return
  }

  @notices.write_before_piece(first, edit out)
  if @announced_size != @piece_size {
    wire.write(edit out, :piece_size(@piece_size))
    @announced_size = @piece_size
  }

  cut_size = lane.outbox.write_piece(edit out, @piece_size)
  lane.is_known_to_receiver = true
  count_removal(edit lane, cut_size, edit @queued_bytes, edit @busy_count)
  if lane.turn_size == 0 { lane.turn_count += 1 }
  goes_on =
    turn_size < @piece_size and lane.outbox.turn_with_piece(turn_size, @piece_size) is not none
  lane.turn_size = if goes_on { turn_size } else { 0 }
}

// Unless the channel keeps the front of its line, sends it to the back, or out if it has nothing
// left.
fn Sender.give_way_if_done(edit self, first: Channel) {
  proved require @lanes.get(first) is some(lane) and @lines.is_at_front(lane.slot)

  claim identical(self, Sender { ..old self, lanes: @lanes, lines: @lines })
  claim every channel: Channel { identical(@outbox(channel), (old self).outbox(channel)) }
  claim every other: Channel { other == first or @keeps_place_of(old self, other) }
  claim @work_left() == (old self).work_left()
  claim if (old @lanes)[first].keeps_front() {
    identical(self, old self)
  } else {
    @has_started_afresh(first)
      and @turns_held() == (old self).turns_held() - (old self).turn_count_of(first)
      and @lines.size() == (old @lines).size() - if @is_waiting(first) { 0 } else { 1 }
  }

  edit lane = @lanes.get(first) else panic("a channel that's in line has a lane")
  if lane.keeps_front() { return }
  lane.turn_count = 0
  lane.is_in_line = not lane.outbox.is_empty()
  if lane.is_in_line {
    @lines.rotate(lane.slot, lane.priority)
  } else {
    @lines.leave(lane.slot, lane.priority)
  }
}

// A new lane gets a slot in the lines, but joins none of them yet.
fn find_or_add_lane(
  edit lanes: Map<Channel, Lane>,
  edit lines: Lines,
  channel: Channel,
) -> edit Lane {
  lanes.get_or_insert_by(channel, () => Lane.new(channel, lines.add(channel)))
}

// Brings the counts up to date, once `size` bytes have been cut or dropped from a lane's outbox.
fn count_removal(edit lane: Lane, size: Size, edit queued_bytes: Size, edit busy_count: Int) {
  proved require size <= lane.queued_bytes and size <= queued_bytes and busy_count > 0

  queued_bytes -= size
  lane.queued_bytes -= size
  if lane.outbox.is_empty() { busy_count -= 1 }
}
