// What the sender has still to send, and what the receiver is promised. For claims alone.
part of sender

spec fn Sender.outbox(self, channel: Channel) -> Outbox {
  if @lanes.get(channel) is some(lane) { lane.outbox } else { Outbox.new(channel) }
}

// A channel's messages that have pieces left, with their tickets' numbers.
internal spec fn Sender.pending(self, channel: Channel) -> List<Entry<Int, Message>> {
  if @lanes.get(channel) is some(lane) { lane.outbox.pending() } else { [] }
}

internal spec fn Sender.is_waiting(self, channel: Channel) -> Bool { @pending(channel).size > 0 }

spec fn Sender.track(self, channel: Channel) -> Track {
  if @lanes.get(channel) is some(lane) { lane.outbox.track() } else { Track { channel } }
}

internal spec fn Sender.unsent(self) -> [u8] { @backlog.unsent() }

// Whether a Reading has been given just the bytes that this sender has returned.
internal spec fn Sender.leads(self, so_far: Reading) -> Bool { @is_in_step(@settled(so_far)) }

// What that Reading will be, once it also has the bytes whose place in the stream is settled.
internal spec fn Sender.settled(self, so_far: Reading) -> Reading { so_far.after(@unsent()) }

spec fn Sender.is_in_step(self, settled: Reading) -> Bool {
  settled.is_between_frames()
    and settled.piece_size == @announced_size
    and @notices.allowance == max(notice_limit - settled.notices.size, 0)
    and every channel: Channel {
      @notices.track_after(settled.track(channel)) == @track(channel)
    }
}

// All of a channel's events, from the start of the stream until its queue is empty.
internal spec fn Sender.promised(self, settled: Reading, channel: Channel) -> List<Report> {
  settled.reports_on(channel)
    + @untold(settled, channel)
    + @pending(channel).map(entry => Report.whole(entry.value))
}

// The event of a channel's abandoned message whose notice is still waiting, if it has one.
internal spec fn Sender.untold(self, settled: Reading, channel: Channel) -> List<Report> {
  @notices.reports_after(settled.track(channel))
}

// Every channel is promised the same events as earlier, and new pieces have the size that was set.
internal spec fn Sender.keeps_promises(self, now: Reading, earlier: Sender, was: Reading) -> Bool {
  was.pieces.is_prefix_of(now.pieces)
    and (every i in was.pieces.size..now.pieces.size {
      now.pieces[i].piece_size == earlier.piece_size
    })
    and every channel: Channel { @promised(now, channel) == earlier.promised(was, channel) }
}

// Each channel has lost only its oldest messages, and the rest keep their tickets.
internal spec fn Sender.has_only_finished_messages_of(self, earlier: Sender) -> Bool {
  every channel: Channel {
    finished = earlier.pending(channel).size - @pending(channel).size
    finished >= 0 and @pending(channel) == earlier.pending(channel)[finished..]
  }
}

internal spec fn Sender.connection_number(self) -> u64 { @connection }

internal spec fn Sender.next_number(self) -> Int { @message_count }

internal spec fn Ticket.message_channel(self) -> Channel { @channel }

internal spec fn Ticket.message_number(self) -> Int { @number }
