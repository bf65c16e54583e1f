// The notices of abandoning and closing that are waiting to enter the stream.
part proofs/notices

import ./message { Channel }
import ./reading { Reading, Report, Track }
import ./wire { Frame }

// How many may go between two pieces. A piece can cause two, one for its message and one for its
// channel, so with any fewer they could pile up without end.
const full_allowance = 2

// The claims' own copy of that number, so that they would catch a change to it.
pub const notice_limit = 2

pub type Notice = abandon(Channel) | close(Channel)

pub fn Notice.frame(self) -> Frame {
  match self {
    :abandon(channel) => :abandon(channel)
    :close(channel) => :close(channel)
  }
}

// A channel has at most one of each kind, since it takes a piece to cause another, and a piece
// takes its channel's notices with it.
pub type Notices {
  queue: Deque<Notice?> = Deque(),    // One that went early leaves a gap, but never at the front.
  numbers: Map<Notice, u64> = Map(),  // Their sequence numbers, which wrap.
  first_number: u64 = 0,
  pub readonly allowance: Size = full_allowance,  // How many more may go while a piece waits.
}
  claim @allowance <= full_allowance
  claim @queue.first() is not some(none)
  claim are_indexed(@queue.items(), @numbers, @first_number)

pub fn Notices.new() -> Notices {
  claim result.length() == 0 and result.allowance == notice_limit

  Notices {}
}

pub fn Notices.is_empty(self) -> Bool {
  claim result == (@length() == 0) and result == (@waiting().size == 0)
  claim if result {
    every notice: Notice { not @has(notice) }
  }

  @queue.is_empty()
}

pub fn Notices.add(edit self, notice: Notice) {
  proved require not @has(notice) and not @has(:close(notice.channel()))

  claim @waiting() == (old self).waiting() + [notice] and @allowance == old @allowance
  claim @length() == (old self).length() + 1
  claim every other: Notice { @has(other) == (other == notice or (old self).has(other)) }

  @numbers[notice] = @first_number +% u64(@queue.size)
  @queue.push_back(notice)
}

// Whether the stream's next frame is the oldest notice.
pub fn Notices.go_next(self, is_piece_waiting: Bool) -> Bool {
  not @is_empty() and (@allowance > 0 or not is_piece_waiting)
}

pub fn Notices.write_oldest(edit self, edit out: List<u8>) {
  proved require not @is_empty()

  spec oldest = (old self).waiting()[0]
  claim out == old out + wire.encoding(oldest.frame())
  claim @waiting() == (old self).waiting().filter(other => other != oldest)
  claim (old self).is_next_of_its_channel(oldest) and @has_lost_only(old self, oldest)
  claim @length() < (old self).length() and @allowance == max(old @allowance - 1, 0)

  proof starts_with_front(@queue.items())
  @write_if_waiting(@queue[0] else panic("the front is never a gap"), edit out)
  if @allowance > 0 { @allowance -= 1 }
}

// Appends the notices of a channel that's about to have a piece, which the receiver would misread
// without them. The others get a new allowance after that piece.
pub fn Notices.write_before_piece(edit self, channel: Channel, edit out: List<u8>) {
  claim out == old out + (old self).bytes_of(channel) and @allowance == notice_limit
  claim @waiting() == (old self).waiting().filter(notice => notice.channel() != channel)
  claim @has_only_cleared(old self, channel) and @length() <= (old self).length()

  @allowance = full_allowance
  if @is_empty() { return }
  @write_if_waiting(:abandon(channel), edit out)
  @write_if_waiting(:close(channel), edit out)
  proof has_two_kinds((old self).waiting(), channel)
}

fn Notices.write_if_waiting(edit self, notice: Notice, edit out: List<u8>) {
  claim out == old out + (old self).encoding_if_waiting(notice) and @allowance == old @allowance
  claim @waiting() == (old self).waiting().filter(other => other != notice)
  claim @has_lost_only(old self, notice)
  claim @length() <= (old self).length() - Int((old @queue).first() == some(some(notice)))

  proof leaves_gap(@queue.items(), notice)
  number = @numbers.swap_remove(notice) else return
  wire.write(edit out, notice.frame())
  @queue[Int(number -% @first_number)] = none
  prove @queue.items() == with_gap((old @queue).items(), notice)
  spec left = without_gaps(@queue.items())
  while @queue.first() is some(none) {
    decreases @queue.size
    invariant are_indexed(@queue.items(), @numbers, @first_number)
    invariant without_gaps(@queue.items()) == left
    invariant @queue.size < old @queue.size
      or @queue.items() == with_gap((old @queue).items(), notice)

    @queue.pop_front()
    @first_number +%= 1
  }
}

// Each notice's number leads to its place, and a channel's abandoning is ahead of its closing.
spec fn are_indexed(queue: [Notice?], numbers: Map<Notice, u64>, first_number: u64) -> Bool {
  (every index, item in queue {
    if item is some(notice) { index_of(notice, numbers, first_number) == index }
  })
    and (every notice: Notice {
      if index_of(notice, numbers, first_number) is some(index) {
        0 <= index < queue.size and queue[index] == notice
      }
    })
    and every channel: Channel {
      if index_of(:abandon(channel), numbers, first_number) is some(abandoning)
          and index_of(:close(channel), numbers, first_number) is some(closing) {
        abandoning < closing
      }
    }
}

spec fn index_of(notice: Notice, numbers: Map<Notice, u64>, first_number: u64) -> Int? {
  number = try numbers.get(notice)
  Int(number -% first_number)
}

pub spec fn Notice.channel(self) -> Channel {
  match self {
    :abandon(channel) | :close(channel) => channel
  }
}

// From oldest to newest.
pub spec fn Notices.waiting(self) -> List<Notice> {
  opaque

  without_gaps(@queue.items())
}

spec fn without_gaps(queue: [Notice?]) -> List<Notice> { queue.flat_map(item => listed(item)) }

spec fn listed(item: Notice?) -> List<Notice> {
  if item is some(notice) { [notice] } else { [] }
}

// How long their queue is, with the gaps.
pub spec fn Notices.length(self) -> Int { @queue.size }

pub spec fn Notices.has(self, notice: Notice) -> Bool { @numbers.has(notice) }

pub spec fn Notices.has_any_of(self, channel: Channel) -> Bool {
  @has(:abandon(channel)) or @has(:close(channel))
}

pub spec fn Notices.is_next_of_its_channel(self, notice: Notice) -> Bool {
  @has(notice) and (notice is :abandon(_) or not @has(:abandon(notice.channel())))
}

pub spec fn Notices.has_lost_only(self, earlier: Notices, notice: Notice) -> Bool {
  every other: Notice { @has(other) == (other != notice and earlier.has(other)) }
}

pub spec fn Notices.has_only_cleared(self, earlier: Notices, channel: Channel) -> Bool {
  every notice: Notice {
    @has(notice) == (notice.channel() != channel and earlier.has(notice))
  }
}

spec fn Notices.encoding_if_waiting(self, notice: Notice) -> List<u8> {
  if @has(notice) { wire.encoding(notice.frame()) } else { [] }
}

pub spec fn Notices.bytes_of(self, channel: Channel) -> List<u8> {
  @encoding_if_waiting(:abandon(channel)) + @encoding_if_waiting(:close(channel))
}

// What the receiver will know of a channel once it has that channel's notices. It's none if they
// would abandon nothing, or close the channel inside a message.
pub spec fn Notices.track_after(self, track: Track) -> Track? {
  channel = track.channel
  if @has_any_of(channel) and @has(:abandon(channel)) == (track.body is none) { return none }
  if @has(:close(channel)) { return Track { channel } }
  if @has(:abandon(channel)) { Track { ..track, body: none } } else { track }
}

// The event that they will cause, if any.
pub spec fn Notices.reports_after(self, track: Track) -> List<Report> {
  if not @has(:abandon(track.channel)) { return [] }
  last = track.history.last
  [Report { channel: track.channel, kind: last.kind, time: last.time, body: none }]
}

// What a Reading makes of a channel's notices.
pub spec fn Notices.after_those_of(self, channel: Channel, was: Reading) -> Reading {
  told = if @has(:abandon(channel)) { was.after_frame(:abandon(channel)) } else { was }
  if @has(:close(channel)) { told.after_frame(:close(channel)) } else { told }
}
