// Looks for a call that gets slower as a connection gets older or fuller. It repeats every series
// of three calls many times, and asks all that a user's loop would after each one.
import interleave { Message, Receiver, Sender, Ticket }

const rounds = 100_000

// A series takes well under a tenth of this. One whose work grows with the square of the rounds
// takes about a minute.
const time_limit = 5s

type Call =
  | send_on_one_channel
  | send_on_new_channel
  | abandon_newest
  | abandon_oldest
  | change_piece_size
  | change_priority
  | change_share
  | close_newest_channel
  | carry_a_little
  | carry_all

data TooSlow { series: List<Call>, round: Int }

type Connection {
  sender: Sender = Sender.new(),
  receiver: Receiver = Receiver.new(),
  tickets: Deque<Ticket> = Deque(),
  last_channel: u64 = 0,
  change_count: u64 = 0,
  idle_count: Int = 0,  // It's printed, so that the calls of is_idle can't be optimized away.
}

fn Connection.make(edit self, call: Call) {
  match call {
    :send_on_one_channel => @send(0)
    :send_on_new_channel => {
      @last_channel += 1
      @send(@last_channel)
    }
    :abandon_newest => if @tickets.pop_back() is some(ticket) { _ = @sender.abandon(ticket) }
    :abandon_oldest => if @tickets.pop_front() is some(ticket) { _ = @sender.abandon(ticket) }
    :change_piece_size => @sender.set_piece_size(if @sender.piece_size == 1 { 2 } else { 1 })
    :change_priority => @change_priority()
    :change_share => @sender.set_share(0, if @sender.share(0) == 1 { 65_535 } else { 1 })
    :close_newest_channel => _ = @sender.close(@last_channel)
    :carry_a_little => @receiver.push(@sender.next_bytes(2))
    :carry_all => @receiver.push(@sender.next_bytes(1 << 40))
  }

  if @sender.is_idle() { @idle_count += 1 }
  if @receiver.channel_count() > @last_channel + 1 { panic("a channel came from nowhere") }
  _ = @receiver.next()
}

fn Connection.send(edit self, channel: u64) {
  @tickets.push_back(@sender.send(Message { channel, kind: 0, time: 0, body: [1, 2, 3] }))
}

// Moves a channel from anywhere in its line, to priority 0's or to a new one.
fn Connection.change_priority(edit self) {
  @change_count += 1
  channel = (@change_count * @change_count) % (@last_channel + 1)
  @sender.set_priority(channel, if @change_count % 3 == 0 { 0 } else { Int(@change_count) })
}

// Repeats the series, and then abandons all that it has left queued.
fn run(series: [Call]) -> Int {
  var connection = Connection {}
  connection.sender.set_piece_size(1)
  deadline = Clock.monotonic() + time_limit
  var round = 0
  while round < rounds or not connection.tickets.is_empty() {
    if round < rounds {
      for call in series { connection.make(call) }
    } else {
      connection.make(:abandon_oldest)
    }

    round += 1
    if Clock.monotonic() > deadline { fail TooSlow { series, round } }
  }

  connection.make(:carry_all)
  connection.receiver.finish()
  connection.idle_count
}

fn main() {
  for first in Call.all {
    for second in Call.all {
      for third in Call.all {
        series = [first, second, third]
        start = Clock.monotonic()
        idle_count = run(series)
        Console.print("{series}: idle {idle_count} times, {(Clock.monotonic() - start).ms()} ms")
      }
    }
  }
}
