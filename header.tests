// Returns the timing that each of a channel's messages gets.
fn timings(times: [Int]) -> List<Timing> {
  var history = History {}, found = List<Timing>()
  for time in times {
    label = Label { kind: 0, size: 0, time }
    header = history.shorten(0, label)
    expect history.resolve(header) == label
    history.record(label)
    found.push(header.timing)
  }

  found
}

test "a kind or a size is stated only when it changes" {
  var history = History {}
  history.record(Label { kind: 8, size: 100, time: 0 })
  expect history.shorten(3, Label { kind: 8, size: 100, time: 0 }) == Header.bare(3)
  expect history.shorten(3, Label { kind: 9, size: 100, time: 0 })
    == Header { ..Header.bare(3), kind: 9 }
  expect history.shorten(3, Label { kind: 8, size: 0, time: 0 })
    == Header { ..Header.bare(3), size: 0 }
}

test "a steady clock's step is stated once, even if messages share a time" {
  expect timings([0, 40, 40, 80, 80, 120])
    == [:same_time, :step(:later(40)), :same_time, :same_step, :same_time, :same_step]
}

test "time can run backward" {
  expect timings([5, 0, -5, 0])
    == [:step(:later(5)), :step(:earlier(5)), :same_step, :step(:later(5))]
}

test "one step reaches from either end of time to the other" {
  widest = u64.max_value()
  expect timings([Int.min_value(), Int.max_value(), Int.min_value()])
    == [:step(:earlier(1 << 63)), :step(:later(widest)), :step(:earlier(widest))]
}

test "a step past the end of time isn't resolved" {
  var history = History {}
  history.record(Label { kind: 0, size: 0, time: Int.max_value() })
  timing = each(Timing.same_step, Timing.step(:later(1)))
  expect history.resolve(Header { ..Header.bare(0), timing }) is none
}

test "resolving undoes shortening" (history: History, channel: Channel, label: Label) {
  expect history.resolve(history.shorten(channel, label)) == label
}
