// A channel's queue that's longer than one of its pages.
import interleave { Event, Message }
import ../helpers { run }
import ./ends { Ends }

fn empty_at(time: Int) -> Message { Message { channel: 1, kind: 0, time, body: [] } }

test "abandoning the middle of a long queue leaves a gap in the times, and no other trace" {
  var ends = Ends {}
  tickets = List.filled_by(200_000, time => ends.sender.send(empty_at(time)))
  for ticket in tickets[60_000..140_000] { expect ends.sender.abandon(ticket) }

  steady = run(0x11, 59_998)
  stream = concat([[0x01, 0x21, 1], steady, [0x21, 0x81, 0xf1, 0x04, 0x21, 1], steady])
  expect stream.size == 120_005
  times = List.filled_by(120_000, i => if i < 60_000 { i } else { i + 80_000 })
  expect ends.finish_with(stream) == times.map(time => Event.message(empty_at(time)))
}
