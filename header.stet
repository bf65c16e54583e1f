// Decides which fields a header can leave out, and fills them in again at the other end.
import ./message { Channel, Kind }

// All that the receiver has to learn about a message, apart from its channel and its bytes.
pub data Label { kind: Kind, size: Size, time: Int }

// The way from one time to another. Any two Ints are less than 2^64 apart.
pub type Step = later(u64) | earlier(u64)

pub type Timing = same_time | same_step | step(Step)

// A field that's none is inherited.
pub data Header { channel: Channel, kind: Kind?, size: Size?, timing: Timing }

// What a channel said last. Each end keeps one for each channel. It depends only on the labels, and
// not on how their headers put them, so a short header now never forces a longer one later.
pub data History {
  last: Label = Label { kind: 0, size: 0, time: 0 },
  step: Step = :later(0),  // The latest change of time.
}

pub proof fn starts_at_zero() {
  spec start = History {}
  claim start.last == Label { kind: 0, size: 0, time: 0 } and start.step.change() == 0
}

// The header of each piece after a message's first, which inherits everything.
pub fn Header.bare(channel: Channel) -> Header {
  Header { channel, kind: none, size: none, timing: :same_time }
}

// Returns the header that says only what the receiver can't infer.
pub fn History.shorten(self, channel: Channel, label: Label) -> Header {
  claim result.channel == channel and @resolve(result) == label

  step = Step.between(@last.time, label.time)
  Header {
    channel,
    kind: if label.kind == @last.kind { none } else { label.kind },
    size: if label.size == @last.size { none } else { label.size },
    timing: if label.time == @last.time {
      :same_time
    } else if step == @step {
      :same_step
    } else {
      :step(step)
    },
  }
}

// Fills in what a header left out. Returns none if its time wouldn't fit in an Int.
pub fn History.resolve(self, header: Header) -> Label? {
  spec meant_time = @last.time + @change_meant_by(header.timing)
  claim (result is not none) == (Int.min_value() <= meant_time <= Int.max_value())
  claim if result is some(label) {
    label.time == meant_time
      and label.kind == (header.kind else @last.kind)
      and label.size == (header.size else @last.size)
  }

  time = match header.timing {
    :same_time => @last.time
    :same_step => try @step.applied_to(@last.time)
    :step(step) => try step.applied_to(@last.time)
  }

  Label { kind: header.kind else @last.kind, size: header.size else @last.size, time }
}

// Both ends call this at a message's first piece, even if the message is abandoned later.
pub fn History.record(edit self, label: Label) {
  // The step is the latest change of time that wasn't 0.
  spec change = label.time - old @last.time
  claim @last == label and @step.change() == if change == 0 { old @step.change() } else { change }

  // Messages that share a time keep the step, so that 0, 40, 40, 80, 80 only states it once.
  if label.time != @last.time { @step = Step.between(@last.time, label.time) }
  @last = label
}

fn Step.between(start: Int, end: Int) -> Step {
  difference = i128(end) - i128(start)
  if difference >= 0 { :later(u64(difference)) } else { :earlier(u64(-difference)) }
}

fn Step.applied_to(self, time: Int) -> Int? {
  match self {
    :later(distance) => Int.of(i128(time) + i128(distance))
    :earlier(distance) => Int.of(i128(time) - i128(distance))
  }
}

// The format's rules for time in exact arithmetic, for claims.
spec fn History.change_meant_by(self, timing: Timing) -> Int {
  match timing {
    :same_time => 0
    :same_step => @step.change()
    :step(step) => step.change()
  }
}

spec fn Step.change(self) -> Int {
  match self {
    :later(distance) => Int(distance)
    :earlier(distance) => -Int(distance)
  }
}
