// Checks that a message costs about the same in a very long queue as in a short one.
import interleave { Message, Sender }

const short = 2_000_000
const long = 40_000_000

// How many times slower the long queue may be, to allow for caches and a noisy machine.
const allowance = 3

data TooSlow { queued: Int }

// Queues empty messages on one channel, and times taking the first two million.
fn time_taking(queued: Int) -> Duration {
  var sender = Sender.new()
  for _ in 0..queued {
    sender.send(Message { channel: 1, kind: 0, time: 0, body: [] })
  }

  start = Clock.monotonic()
  for _ in 0..short / 1500 {
    if sender.next_bytes(1500) != List.filled(1500, u8(1)) { panic("the bytes are wrong") }
  }

  Clock.monotonic() - start
}

fn main() {
  usual = time_taking(short)
  taken = time_taking(long)
  Console.print("taking: {usual.ms()} ms of {short}, and {taken.ms()} ms of {long}")
  if taken > usual * allowance { fail TooSlow { queued: long } }
}
