// All that the sender keeps for one channel: its messages, its settings and its turn.
import ./fronts { Slot }
import ./message { Channel }
import ./outbox { Outbox }

// How many turns a channel may take in a row.
pub type Share = Int where 1 <= it <= 65_535

pub const default_priority = 0
pub const default_share: Share = 1

// A channel keeps its place in line when its messages are abandoned, so it may have none to send.
pub data Lane {
  outbox: Outbox,
  slot: Slot,
  queued_bytes: Size = 0,
  priority: Int = default_priority,
  share: Share = default_share,
  is_known_to_receiver: Bool = false,  // Whether any of its pieces has been cut.
  is_in_line: Bool = false,
  turn_count: Size = 0,  // How many turns it has begun since it came to the front of its line.
  turn_size: Size = 0,   // The bytes of its turn so far, or 0 if it isn't in one.
}

pub fn Lane.new(channel: Channel, slot: Slot) -> Lane { Lane { outbox: Outbox.new(channel), slot } }

// Whether it's in a turn, or may begin another.
pub fn Lane.keeps_front(self) -> Bool {
  @turn_size > 0 or (@turn_count < @share and not @outbox.is_empty())
}
