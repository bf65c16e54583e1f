// The ways in which a stream can be unreadable. A Sender never causes one.

pub type Damage = number_too_large | unknown_notice(u8)

pub Damage is Shown {
  fn text(self) -> Text {
    match self {
      :number_too_large => "the stream has a number that's too large for its field"
      :unknown_notice(code) => "the stream has a notice of the unknown type 0x{code.hex(2)}"
    }
  }
}
