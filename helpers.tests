import ./message { Channel, Message }

// A limit that's more than any test sends.
pub const everything = 1 << 40

pub fn plain(channel: Channel, body: [u8]) -> Message {
  Message { channel, kind: 0, time: 0, body }
}

pub fn run(letter: u8, size: Size) -> List<u8> { List.filled(size, letter) }
