// What a caller sends and receives.

pub type Channel = u64

// The package gives a kind no meaning, and only carries it.
pub type Kind = u64

// The time is in any unit that the two ends agree on, and needn't rise from one message to the
// next.
pub data Message { channel: Channel, kind: Kind, time: Int, body: List<u8> }

// A message that began to arrive, and that its sender then gave up.
pub data Abandoned { channel: Channel, kind: Kind, time: Int }

pub type Event = message(Message) | abandoned(Abandoned)
