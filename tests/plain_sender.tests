// A slow, obvious sender, written from the format's description. It calls nothing of the package's.
import interleave { Abandoned, Event, Message }

type Queued { number: Int, message: Message, has_begun: Bool = false, offset: Int = 0 }

// An event that the receiver owes once it has the stream's first `end` bytes.
type Due { end: Int, event: Event }

// A notice that hasn't begun, and the event that it will cause, if any.
type Notice { channel: u64, bytes: List<u8>, event: Event? = none }

// A priority's channels, how many turns in a row the first has ended, and the pieces of its next
// turn if that has begun.
type Line { channels: List<u64> = [], turns_had: Int = 0, turn: List<u8> = [] }

pub type PlainSender {
  pub piece_size: Int = 1024,
  announced_size: Int = 1024,
  queue: List<Queued> = [],
  begun: List<Message> = [],
  priorities: Map<u64, Int> = Map(),
  shares: Map<u64, Int> = Map(),
  remembered: Set<u64> = Set(),
  lines: Map<Int, Line> = Map(),
  notices: List<Notice> = [],
  notices_since_piece: Int = 0,
  unsent: List<u8> = [],
  returned_size: Int = 0,
  due: List<Due> = [],
}

pub fn PlainSender.new() -> PlainSender { PlainSender {} }

pub fn PlainSender.send(edit self, number: Int, message: Message) {
  @remembered.add(message.channel)
  @queue.push(Queued { number, message })
  @join_line(message.channel)
}

pub fn PlainSender.priority(self, channel: u64) -> Int { @priorities.get(channel) else 0 }

pub fn PlainSender.share(self, channel: u64) -> Int { @shares.get(channel) else 1 }

pub fn PlainSender.set_priority(edit self, channel: u64, priority: Int) {
  if priority == @priority(channel) { return }
  @remembered.add(channel)
  @leave_line(channel)
  @priorities[channel] = priority
  @join_line(channel)
}

pub fn PlainSender.set_share(edit self, channel: u64, share: Int) {
  if share != @share(channel) { @remembered.add(channel) }
  @shares[channel] = share
}

pub fn PlainSender.channel_count(self) -> Int { @remembered.size }

pub fn PlainSender.abandon(edit self, number: Int) -> Bool {
  index = @queue.find_where(queued => queued.number == number) else return false
  queued = @queue.remove(index)
  if queued.has_begun {
    Message { channel, kind, time, .. } = queued.message
    event = Event.abandoned(Abandoned { channel, kind, time })
    @notices.push(Notice { channel, bytes: concat([[0x1f], varint(channel)]), event })
  }

  true
}

pub fn PlainSender.close(edit self, channel: u64) -> Bool {
  if @has_queued(channel) { return false }
  if @begun.any(message => message.channel == channel) {
    @notices.push(Notice { channel, bytes: concat([[0x2f], varint(channel)]) })
  }

  @leave_line(channel)
  @begun.retain(message => message.channel != channel)
  @priorities.swap_remove(channel)
  @shares.swap_remove(channel)
  @remembered.swap_remove(channel)
  true
}

// How many channels a receiver should remember, once it has the whole stream.
pub fn PlainSender.begun_channel_count(self) -> Int {
  Set.of(@begun.map(message => message.channel)).size
}

pub fn PlainSender.queued_bytes(self) -> Int {
  @queue.sum(queued => queued.message.body.size - queued.offset)
}

pub fn PlainSender.queued_bytes_on(self, channel: u64) -> Int {
  @queue
    .filter(queued => queued.message.channel == channel)
    .sum(queued => queued.message.body.size - queued.offset)
}

pub fn PlainSender.is_idle(self) -> Bool {
  @queue.is_empty() and @notices.is_empty() and @unsent.is_empty()
}

pub fn PlainSender.next_bytes(edit self, limit: Int) -> List<u8> {
  while @unsent.size < limit {
    is_piece_due = @notices_since_piece >= 2 and not @queue.is_empty()
    if not @notices.is_empty() and not is_piece_due {
      @send_notice(0)
      continue
    }

    priority = @highest_line() else break
    if @lines[priority].turn.is_empty() and not @may_begin_turn(priority) {
      @give_way(priority)
    } else if @next_in_turn(priority) is some(index) {
      @lines[priority].turn += @next_piece(index)
      @cut(index)
      if @next_in_turn(priority) is none { @end_turn(priority) }
    } else {
      @end_turn(priority)
    }
  }

  rest = @unsent.split_off(min(limit, @unsent.size))
  @returned_size += @unsent.size
  replace(edit @unsent, rest)
}

// Returns what a receiver's `next` should, if it has all the bytes that have been returned.
pub fn PlainSender.next_event(edit self) -> Event? {
  if (try @due.first()).end > @returned_size { return none }
  @due.remove(0).event
}

fn PlainSender.owe(edit self, event: Event) {
  @due.push(Due { end: @returned_size + @unsent.size, event })
}

fn PlainSender.send_notice(edit self, index: Int) {
  notice = @notices.remove(index)
  @unsent += notice.bytes
  @notices_since_piece += 1
  if notice.event is some(event) { @owe(event) }
}

fn PlainSender.highest_line(self) -> Int? {
  @lines.keys().filter(priority => not @lines[priority].channels.is_empty()).max()
}

// Finds the next message of a line's first channel, if its next piece can be part of the turn.
fn PlainSender.next_in_turn(self, priority: Int) -> Int? {
  Line { channels, turn, .. } = @lines[priority]
  index = try @queue.find_where(queued => queued.message.channel == channels[0])
  if turn.is_empty() or (turn + @next_piece(index)).size <= @piece_size { index } else { none }
}

fn PlainSender.may_begin_turn(self, priority: Int) -> Bool {
  Line { channels, turns_had, .. } = @lines[priority]
  @has_queued(channels[0]) and turns_had < @share(channels[0])
}

fn PlainSender.end_turn(edit self, priority: Int) {
  @lines[priority].turn = []
  @lines[priority].turns_had += 1
  if not @may_begin_turn(priority) { @give_way(priority) }
}

fn PlainSender.give_way(edit self, priority: Int) {
  channel = @lines[priority].channels[0]
  @leave_line(channel)
  @join_line(channel)
}

fn PlainSender.has_queued(self, channel: u64) -> Bool {
  @queue.any(queued => queued.message.channel == channel)
}

// Puts a channel at the back of its line, if it has something to send and isn't there already.
fn PlainSender.join_line(edit self, channel: u64) {
  if not @has_queued(channel) { return }
  @lines.get_or_insert(@priority(channel), Line {}).channels.push_unique(channel)
}

fn PlainSender.leave_line(edit self, channel: u64) {
  edit line = @lines.get(@priority(channel)) else return
  if line.channels.first() == channel { line = Line { channels: line.channels } }
  line.channels.retain(other => other != channel)
}

fn PlainSender.next_piece(self, index: Int) -> List<u8> {
  Queued { message, has_begun, offset, .. } = @queue[index]
  opening = if has_begun {
    header(message.channel, 0, [])
  } else {
    first_header(message, @begun.filter(other => other.channel == message.channel))
  }

  concat([opening, message.body[offset..].first_items(@piece_size)])
}

fn PlainSender.cut(edit self, index: Int) {
  channel = @queue[index].message.channel
  while @notices.find_where(notice => notice.channel == channel) is some(own) { @send_notice(own) }
  @notices_since_piece = 0

  if @announced_size != @piece_size { @unsent += concat([[0x0f], varint(@piece_size)]) }
  @announced_size = @piece_size

  @unsent += @next_piece(index)

  Queued { number, message, has_begun, offset } = copy @queue[index]
  if not has_begun { @begun.push(message) }
  end = min(offset + @piece_size, message.body.size)
  @queue[index] = Queued { number, message, has_begun: true, offset: end }
  if end == message.body.size {
    @queue.remove(index)
    @owe(:message(message))
  }
}

// Lists every header from which the receiver would get this message, and returns the shortest.
fn first_header(message: Message, earlier: [Message]) -> List<u8> {
  var kind = u64(0), size = 0, time = i128(0), step = i128(0)
  for other in earlier {
    if other.time != time { step = i128(other.time) - time }
    (kind, size, time) = (other.kind, other.body.size, i128(other.time))
  }

  var kinds: List<(u8, List<u8>)> = [(0x80, varint(message.kind))]
  if message.kind == kind { kinds.push((0, [])) }

  var sizes: List<(u8, List<u8>)> = [(0x40, varint(message.body.size))]
  if message.body.size == size { sizes.push((0, [])) }

  change = i128(message.time) - time
  var times = List<(u8, List<u8>)>()
  if change == 0 { times.push((0x00, [])) }
  if change == step { times.push((0x10, [])) }
  if change >= 0 { times.push((0x20, varint(change))) }
  if change <= 0 { times.push((0x30, varint(-change))) }

  var headers = List<List<u8>>()
  for k in kinds {
    for s in sizes {
      for t in times {
        headers.push(header(message.channel, k.0 + s.0 + t.0, k.1 + s.1 + t.1))
      }
    }
  }

  headers.min_by(bytes => bytes.size) else panic("a header can always state every field")
}

fn header(channel: u64, flags: u8, fields: [u8]) -> List<u8> {
  if channel < 14 {
    concat([[flags + u8(channel)], fields])
  } else {
    concat([[flags + 14], varint(channel), fields])
  }
}

fn varint(n: i128) -> List<u8> {
  if n < 128 { [u8(n)] } else { concat([[u8(n % 128 + 128)], varint(n / 128)]) }
}
