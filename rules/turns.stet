// Where each channel stands in its line and in its turn. For claims alone.
part of sender

spec fn Sender.place(self, channel: Channel) -> Place? {
  @lines.place((try @lanes.get(channel)).slot)
}

spec fn Sender.is_ahead(self, other: Channel, channel: Channel) -> Bool {
  lines.is_ahead(@place(other), @place(channel))
}

// Whether it's at the front of the highest line.
spec fn Sender.is_first(self, channel: Channel) -> Bool {
  @lanes.get(channel) is some(lane) and @lines.is_first(lane.slot)
}

spec fn Sender.turn_count_of(self, channel: Channel) -> Int {
  @lanes.get(channel)?.turn_count else 0
}

spec fn Sender.turn_size_of(self, channel: Channel) -> Int { @lanes.get(channel)?.turn_size else 0 }

// How many turns a channel has begun in a row, and the bytes of the latest, or 0 if that has ended.
spec data Turns { count: Int, size: Int }

spec fn Sender.turns_of(self, channel: Channel) -> Turns {
  Turns { count: @turn_count_of(channel), size: @turn_size_of(channel) }
}

// It has used no turn, and is at the back of its line, or in none if it has nothing to send.
spec fn Sender.has_started_afresh(self, channel: Channel) -> Bool {
  @turn_size_of(channel) == 0
    and @turn_count_of(channel) == 0
    and (@place(channel) is not none) == @is_waiting(channel)
    and every other: Channel { not @is_ahead(channel, other) }
}

spec fn Sender.keeps_place_of(self, earlier: Sender, channel: Channel) -> Bool {
  @place(channel) == earlier.place(channel) and @keeps_turns_of(earlier, channel)
}

spec fn Sender.keeps_turns_of(self, earlier: Sender, channel: Channel) -> Bool {
  @turns_of(channel) == earlier.turns_of(channel)
}

// The turns are as they were, and no waiting channel has been overtaken.
internal spec fn Sender.keeps_places_of(self, earlier: Sender) -> Bool {
  (every channel: Channel { @keeps_turns_of(earlier, channel) }) and every channel: Channel {
    every other: Channel {
      if earlier.is_waiting(channel) {
        @is_ahead(other, channel) == earlier.is_ahead(other, channel)
      }
    }
  }
}
