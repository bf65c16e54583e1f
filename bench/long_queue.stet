// Checks that a message costs about the same in a very long queue as in a short one, whichever way
// it leaves.
import interleave { Message, Sender, Ticket }

const leaving = 2_000_000

// The lengths of the queues.
const short = leaving
const long = 40_000_000

// How many times slower the long queue may be, to allow for caches and a noisy machine.
const allowance = 3

type Way = taken | taken_and_replaced | oldest_abandoned | middle_abandoned | newest_abandoned

data TooSlow { ways: List<Way> }

fn send_empty(edit sender: Sender) -> ignorable Ticket {
  sender.send(Message { channel: 1, kind: 0, time: 0, body: [] })
}

// Queues empty messages on one channel, and times how long two million of them take to leave.
fn time_leaving(way: Way, length: Int) -> Duration {
  first = match way {
    :taken | :taken_and_replaced | :oldest_abandoned => 0
    :middle_abandoned => (length - leaving) / 2
    :newest_abandoned => length - leaving
  }

  var sender = Sender.new(), tickets = List<Ticket>()
  for index in 0..length {
    ticket = send_empty(edit sender)
    if first <= index < first + leaving { tickets.push(ticket) }
  }

  if way is :newest_abandoned { tickets.reverse() }

  start = Clock.monotonic()
  for batch in tickets.chunks(1500) {
    if way is :taken | :taken_and_replaced {
      if sender.next_bytes(batch.size) != List.filled(batch.size, u8(1)) {
        panic("the bytes are wrong")
      }
    } else {
      for ticket in batch {
        if not sender.abandon(ticket) { panic("a waiting message couldn't be abandoned") }
      }
    }

    if way is :taken_and_replaced {
      for _ in batch { send_empty(edit sender) }
    }
  }

  elapsed = Clock.monotonic() - start

  // This comes last, so that freeing the rest of the queue isn't timed.
  if sender.is_idle() != (length == leaving and way is not :taken_and_replaced) {
    panic("the wrong messages are left")
  }

  elapsed
}

fn main() {
  var slow_ways = List<Way>()
  for way in Way.all {
    in_short = time_leaving(way, short)
    in_long = time_leaving(way, long)
    Console.print("{way}: {in_short.ms()} ms from {short}, and {in_long.ms()} ms from {long}")
    if in_long > in_short * allowance { slow_ways.push(way) }
  }

  if not slow_ways.is_empty() { fail TooSlow { ways: slow_ways } }
}
