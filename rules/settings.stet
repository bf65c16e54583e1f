// Which channels the sender remembers, and what their settings may change. For claims alone.
part of sender

spec fn Sender.remembers(self, channel: Channel) -> Bool { @lanes.has(channel) }

// It remembers this channel as well as those that it did earlier, and counts it just once.
spec fn Sender.also_remembers(self, earlier: Sender, channel: Channel) -> Bool {
  @channel_count() == earlier.channel_count() + (if earlier.remembers(channel) { 0 } else { 1 })
    and every other: Channel {
      @remembers(other) == (other == channel or earlier.remembers(other))
    }
}

spec fn Sender.is_unused(self, channel: Channel) -> Bool {
  @priority(channel) == 0
    and @share(channel) == 1
    and not @is_waiting(channel)
    and @has_started_afresh(channel)
    and @track(channel) == Track { channel }
}

internal spec fn Sender.has_settings_of(self, earlier: Sender) -> Bool {
  every channel: Channel { @keeps_settings_of(earlier, channel) }
}

spec fn Sender.keeps_settings_of(self, earlier: Sender, channel: Channel) -> Bool {
  @priority(channel) == earlier.priority(channel) and @share(channel) == earlier.share(channel)
}

// The messages and the stream are as they were, and so is all else about the other channels.
internal spec fn Sender.has_only_configured(self, earlier: Sender, channel: Channel) -> Bool {
  identical(self, Sender { ..earlier, lanes: @lanes, lines: @lines }) and every other: Channel {
    @pending(other) == earlier.pending(other)
      and @track(other) == earlier.track(other)
      and (other == channel
        or (@keeps_place_of(earlier, other) and @keeps_settings_of(earlier, other)))
  }
}
