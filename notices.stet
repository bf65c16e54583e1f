// The notices of abandoning and closing that are waiting to enter the stream.
import ./message { Channel }
import ./wire { Frame }

// How many may go between two pieces. A piece can cause two, one for its message and one for its
// channel, so with any fewer they could pile up without end.
const turn_length = 2

pub type Notice = abandon(Channel) | close(Channel)

fn Notice.frame(self) -> Frame {
  match self {
    :abandon(channel) => :abandon(channel)
    :close(channel) => :close(channel)
  }
}

// A channel has at most one of each kind, since it takes a piece to cause another, and a piece
// takes its channel's notices with it.
pub type Notices {
  queue: Deque<Notice?> = Deque(),    // One that went early leaves a gap, but never at the front.
  numbers: Map<Notice, u64> = Map(),  // Their sequence numbers, which wrap.
  first_number: u64 = 0,
  turn_left: Size = turn_length,  // How many more may go while a piece waits.
}

pub fn Notices.new() -> Notices { Notices {} }

pub fn Notices.is_empty(self) -> Bool { @queue.is_empty() }

pub fn Notices.add(edit self, notice: Notice) {
  @numbers[notice] = @first_number +% u64(@queue.size)
  @queue.push_back(notice)
}

// Whether the stream's next frame is the oldest notice.
pub fn Notices.have_turn(self, is_piece_waiting: Bool) -> Bool {
  not @is_empty() and (@turn_left > 0 or not is_piece_waiting)
}

pub fn Notices.write_oldest(edit self, edit out: List<u8>) {
  proved require not @is_empty()

  @write_if_waiting(@queue[0] else panic("the front is never a gap"), edit out)
  if @turn_left > 0 { @turn_left -= 1 }
}

// Appends the notices of a channel that's about to have a piece, which the receiver would misread
// without them. The others get a new turn after that piece.
pub fn Notices.write_before_piece(edit self, channel: Channel, edit out: List<u8>) {
  @turn_left = turn_length
  if @is_empty() { return }
  @write_if_waiting(:abandon(channel), edit out)
  @write_if_waiting(:close(channel), edit out)
}

fn Notices.write_if_waiting(edit self, notice: Notice, edit out: List<u8>) {
  number = @numbers.swap_remove(notice) else return
  wire.write(edit out, notice.frame())
  @queue[Int(number -% @first_number)] = none
  while @queue.first() is some(none) {
    @queue.pop_front()
    @first_number +%= 1
  }
}
