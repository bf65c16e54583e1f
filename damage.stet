// The ways in which a stream can be unreadable. All of a Sender's bytes, in order, cause none.
import ./message { Channel }

pub type Damage =
  | number_too_large
  | unknown_notice(u8)
  | zero_piece_size
  | time_out_of_range(Channel)
  | interrupted_message(Channel)
  | cut_short

pub Damage is Shown {
  fn text(self) -> Text {
    match self {
      :number_too_large => "the stream has a number that's too large for its field"
      :unknown_notice(code) => "the stream has a notice of the unknown type 0x{code.hex(2)}"
      :zero_piece_size => "the stream sets the piece size to 0"
      :time_out_of_range(channel) => "a time on channel {channel} doesn't fit in 64 bits"
      :interrupted_message(channel) =>
        "channel {channel} began a message inside another, or was closed inside one"
      :cut_short => "the stream ended inside a header or a message"
    }
  }
}
