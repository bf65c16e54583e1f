# interleave
A Stet package that sends messages from many channels through one byte stream, so that a large
transfer doesn't hold up a short message. It cuts messages into pieces, gives the channels turns by
their priorities and shares, and leaves out of each piece's header whatever its channel said last. A
steady series of messages needs one byte of header for each.

It does no input or output. You carry the bytes, over anything that's reliable and ordered, such as
TCP or a pipe. For two directions, use a Sender and a Receiver at each end.

Add it with `stet add PATH/TO/THIS/FOLDER local/interleave`, and then:

```stet
import local/interleave { Message, Receiver, Sender }

fn main() {
  var sender = Sender.new(), receiver = Receiver.new()
  sender.send(Message { channel: 1, kind: 9, time: 0, body: List.filled(100_000, u8(0)) })
  sender.send(Message { channel: 2, kind: 1, time: 5, body: copy "hello".bytes })

  while not sender.is_idle() {
    receiver.push(sender.next_bytes(1500))  // Your connection goes between these two calls.
    while receiver.next() is some(event) {
      match event {
        :message(message) => Console.print("{message.body.size} bytes on channel {message.channel}")
        :abandoned(message) => Console.print("channel {message.channel} gave up a message")
      }
    }
  }

  receiver.finish()
}
```

That prints `5 bytes on channel 2`, and then `100000 bytes on channel 1`. demo/main.stet also abandons
an upload and changes the piece size, and bench/main.stet times large loads.

## The calls
A channel and a kind are any u64. A time is any Int, in a unit of your choice, and may go backward.

| Sender | What it does |
|-|-|
| `Sender.new(connection)` | Makes a Sender with a connection number, which is any u64, and 0 if it's left out. |
| `send(message)` | Queues a message behind the others on its channel, and returns a ticket. |
| `next_bytes(limit)` | Returns the next `limit` bytes, or fewer if that's all. Nothing can overtake them, so ask only for what the connection can take now. |
| `abandon(ticket)` | Stops a message and returns true, unless its last piece has begun, it's stopped already or the ticket is another connection's. |
| `set_piece_size(size)` | Sets the size of the pieces that haven't begun. It starts at 1,024. |
| `set_priority(channel, priority)`, `priority(channel)` | Sets or reads a channel's priority, which is any Int. It starts at 0, and higher goes first. |
| `set_share(channel, share)`, `share(channel)` | Sets or reads how many turns a channel may take in a row, from 1 to 65,535. It starts at 1. `Share.of(n)` is none for any other number. |
| `is_idle()`, `queued_bytes` | Whether all has been sent, even the notices, and how many bytes are still to be cut into pieces. |
| `queued_bytes_on(channel)` | One channel's part of `queued_bytes`, which is 0 if it's unused. |
| `close(channel)` | Forgets a channel and returns true, unless one of its messages still has a piece to be cut. |
| `channel_count()` | How many channels it remembers: those that you've sent on or changed a setting of, and not closed since. |

A piece has begun once `next_bytes` has returned its first byte, or that of a notice that goes just before
it: one of its channel's own, or that of its new size.

When you reconnect, **each new Sender needs a new Receiver.** A header leaves out what its channel said
last, and a new Sender starts from zeros. An old Receiver would fill the gaps from the old stream, and
could give you wrong kinds, times and bodies with no error. Read its remaining events before you drop it.

Also give the new Sender a number that no earlier one had. For an old ticket, its `abandon` then returns
false and changes nothing:

```stet
var connection: u64 = 0
var sender = Sender.new(connection), receiver = Receiver.new()
ticket = sender.send(upload)
receiver.push(sender.next_bytes(1500))

// The connection is lost, and you open another. Both ends start afresh.
connection += 1
sender = Sender.new(connection)
receiver = Receiver.new()

sender.send(greeting)
was_stopped = sender.abandon(ticket)  // This is false, and the greeting goes out.
receiver.push(sender.next_bytes(1500))
```

Keeping the numbers different is your job. **Senders with the same number can't tell their tickets
apart,** so one may stop an unrelated message, and return true. The number never enters the stream.

| Receiver | What it does |
|-|-|
| `push(bytes)` | Takes the stream's next bytes, cut anywhere. |
| `next()` | Returns the next `:message` or `:abandoned`, or none until more is pushed. If the stream is damaged, it returns all that came before, and from then on fails with a `Damage`. |
| `finish()` | Fails if the stream is damaged, or has ended inside a header or a message. |
| `held_bytes`, `channel_count()` | The bytes of incomplete messages, and how many channels have been used and not closed since. |

**If `finish` succeeds, that doesn't mean that everything has come.** The stream has no end mark, so a
connection that's lost between two messages looks like one that's complete. To know, send a last message of
your own, such as one of a kind that you keep for it. Wait until `is_idle()` before you send it, or it could
overtake those on other channels. Once it has arrived, so has everything else.

A short message waits for the rest of the piece in progress, for higher priorities, and for one share
of turns from each other busy channel of its priority. Up to two notices of other channels go before each
piece. On its own channel it waits for all that's ahead of it, so give large transfers their own.

**A turn is measured in bytes,** so a series of short messages keeps moving beside a large transfer.
A turn's first piece always goes. The channel's next piece joins it if the turn's pieces then come to at
most the piece size, counting their headers but no notices. If there's no next piece or it doesn't fit,
the turn ends, and its unused bytes aren't saved. That's judged when a piece is cut, and again when the
next one's first byte is asked for, by the message that's then next and the piece size that's then set.
Over time, a busy channel gets at least about half the bytes that a large transfer with the same priority
and share does. If it needs more, raise one of those.

The package sets no limits. Both ends remember every channel that has been used, and the sender any
whose setting has changed, so close them or reuse their numbers. If you don't trust the peer, push a
bounded amount at a time, call `next` until it's none after each `push`, and drop the connection when
the receiver's `held_bytes` or `channel_count()` is more than you allow.
Each byte can complete an empty message, which takes about 80 bytes until it's read and isn't
in `held_bytes`. Nor does `queued_bytes` show empty messages.

## Closing a channel
Here a reply gets its own channel, numbered by its request:

```stet
sender.send(Message { channel: request, kind: 1, time: 0, body: reply })

// Closing returns false, and changes nothing, until the reply's last piece has begun.
while not sender.close(request) { write(sender.next_bytes(1500)) }

// The rest of that piece is still to go, and so is a notice of the closing.
while not sender.is_idle() { write(sender.next_bytes(1500)) }
```

A server with many replies under way can keep their channels in a Deque, and try some after each write:

```stet
fn close_finished(edit sender: Sender, edit replying: Deque<Channel>) {
  // An unfinished reply goes to the back, so the next call begins with those that weren't tried.
  var refusals_left = min(replying.size, 100)
  while refusals_left > 0 and replying.pop_front() is some(channel) {
    if not sender.close(channel) {
      replying.push_back(channel)
      refusals_left -= 1
    }
  }
}
```

```stet
var replying = Deque<Channel>()
for request, reply in replies {
  sender.send(Message { channel: request, kind: 1, time: 0, body: reply })
  replying.push_back(request)
}

while not sender.is_idle() {
  write(sender.next_bytes(1500))
  close_finished(edit sender, edit replying)
}
```

You can add replies between writes too. Each channel is closed once, and each write costs at most 100 other
tries, so the time is in proportion to the replies and the writes. A finished reply is closed within a write
for each 100 that are open, however long the others are. **Don't try every open channel after each write,**
which takes minutes for 500,000.

- A closed channel is like one that you never used, and you can use it again at once. It has left its
  line, its settings are gone, and `abandon` returns false for its old tickets.
- Closing a channel that the sender doesn't remember returns true, and changes nothing.
- **Closing a channel that has had a piece adds a notice of 2 to 11 bytes to the stream,** so that the
  receiver forgets it too. That causes no event. But a receiver from before `close` was added fails
  with `unknown_notice`, so update your receivers first.

## Notices take turns with pieces
Closing a channel that has had a piece causes a notice, and so does abandoning a message that has begun.
You can cause any number at once without holding up an urgent message.

- They wait in the order in which you caused them, whatever the priorities. A piece or a notice that has
  begun is finished first.
- When another byte is asked for, the oldest notice goes, unless two or more have gone since the last piece
  and there's a piece to be cut. Then the piece goes.
- A channel's own notices that are still waiting go just before its next piece, in order, and before any
  notice of a new size. So the receiver hears of an abandoned message before any later message on its
  channel, but perhaps after those on others.

## Priorities and shares
Here voice goes before video, and video before eight uploads, of which the first gets three times the
bytes of each other one:

```stet
voice: u64 = 0
video: u64 = 1

var sender = Sender.new()
sender.set_priority(voice, 2)
sender.set_priority(video, 1)
sender.set_share(2, 3)  // The uploads are on channels 2 to 9, and keep the priority 0.

// The connection carries 125 bytes in each millisecond.
for time in 0..10_000 {
  if time % 20 == 0 { sender.send(Message { channel: voice, kind: 8, time, body: sound() }) }
  if time % 40 == 0 { sender.send(Message { channel: video, kind: 7, time, body: picture() }) }

  // Each upload is paced by its own queue, so voice never has to pause for it.
  for channel in u64(2)..=9 {
    if sender.queued_bytes_on(channel) < 65_536 {
      sender.send(Message { channel, kind: 9, time: 0, body: next_block(channel) })
    }
  }

  write(sender.next_bytes(125))
}
```

**A priority that's always busy starves those below it.** They get nothing at all until it has nothing
left to send. So raise only what needs less than the whole connection, and use shares to favor an upload.

- Each priority has its own line, and each new piece comes from the highest that has something to send.
  A piece that has begun is always finished first.
- A higher priority can cut in between any two pieces. That only pauses the lower channel, which resumes
  at the front of its line with the bytes and turns that it had used.
- Changing a channel's priority ends its turn. If it has something to send, it joins the back of its new
  line with no turns used, and a begun message carries on. Setting the priority that it has changes nothing.
- When a turn ends, its channel stays at the front if it has more queued and has had fewer turns in a row
  than its share. That's judged again when the next turn's first byte is asked for, and unused turns aren't
  saved. Setting a share never moves a channel, or cuts short a turn that has begun.
- You can set either at any time, even before a channel's first message. They last while it's idle and
  through abandoning, until you close it, and never enter the stream or make an idle sender busy.

## The format
The stream is a series of pieces and notices, with no checksum. Numbers are unsigned LEB128, of at
most 64 bits and 10 bytes. A piece begins with one byte:

| Bits | Meaning |
|-|-|
| 7 | The kind follows. Otherwise it's that of the channel's last message. |
| 6 | The message's size follows, and is at most 2^56. Otherwise it's the last one's. |
| 5, 4 | The time is the last one's (0), has moved by the same step (1), or is later (2) or earlier (3) by a number that follows. |
| 3 to 0 | The channel, from 0 to 13. For 14, the channel follows. 15 marks a notice. |

Then come the channel, kind, size and change of time, where they're stated, and then the message's
next bytes: as many as the piece size, or all that are left if that's fewer. A message's later pieces
have bits 7 to 4 clear. The step is the channel's latest change of time that wasn't 0. A channel starts
with a kind, size, time and step of 0, and a message that has begun counts even if it's abandoned.

| Notice | Meaning |
|-|-|
| `0x0f`, size | The pieces that follow have this size, from 1 to 2^56. |
| `0x1f`, channel | The channel's incomplete message is abandoned. |
| `0x2f`, channel | The channel is closed, and starts again as an unused one does. It can't have an incomplete message. |

## What's proved
These rules hold after any series of calls, with any piece sizes, priorities, shares and closings, and
wherever the stream is cut. Most are stated in proved_connection.stet, sender.stet and receiver.stet.

### Delivery
This supposes that all of the sender's bytes reach the receiver unchanged and in order, and no others do.
There's no checksum, so a byte that changes on the way can go unnoticed.

- **Messages arrive once, whole and in order,** with their exact kinds and times, unless you abandon them.
  They have all arrived once the sender is idle, its bytes have been pushed and `next` returns none.
  `finish` then succeeds, and `next` never fails.
- **Abandoning costs just that message.** If it had begun, it's reported as `:abandoned`, once and in
  its place on its channel. Otherwise nothing is heard of it. No other channel's messages, headers or place
  in line changes.
- `abandon` returns true just when the ticket has this Sender's connection number and its message still has
  a piece to be cut. **A ticket with another number changes nothing.**
- **A message's first header is the shortest that the format allows,** given what its channel said last.
  Its later headers name only the channel. A piece brings nothing with it but its own channel's waiting
  notices, and a notice if the piece size has changed.

### Whose piece goes next
These rules count pieces, and **don't limit how long a message waits.** It also waits for the earlier
messages on its channel, and for higher priorities as long as they're busy.

- **No piece begins while a channel of higher priority has a piece still to be cut.**
- **A channel waits for at most one share of turns from each other channel of its priority,** before each
  of its pieces. The only other pieces that go first are the one in progress and those of higher priorities.
  If a share changes meanwhile, the largest counts. Changing the channel's own priority starts its wait again.
- **A turn is one piece, or several that come to at most the piece size** with their headers. It goes on
  just as long as its channel's next queued piece fits, by the size that's then set, unless you change that
  channel's priority. The end of a call, or a higher priority, only pauses it.
- **A channel gets its whole share.** While it has more queued and its priority stays the same, only higher
  priorities come between its turns, until it has had its share of them in a row.
- **At most two notices of other channels begin between two pieces while a piece is waiting to be cut,**
  however many have been caused. Notices go in the order in which they were caused, except that a channel's
  own go just before its piece. One that goes in its turn changes no channel's turn or place in line.
- A piece is cut only when one of its bytes, or a notice that goes just before it, is asked for. It's cut to
  the size that was last set.

### The sender's other calls
- **A setting changes only what it should.** A channel starts with the priority 0 and the share 1, and
  reads back what was last set, until it's closed. A new priority leaves it with no turns used, at the back
  of that line if it has something to send. A new share changes no place or turn. Neither touches a message,
  the bytes that were cut, whether the sender is idle, or another channel. Setting what a channel already
  has changes nothing.
- **Closing forgets just that channel.** `close` returns true just when none of its messages has a piece
  to be cut. It then has the priority 0, the share 1, no place in line and no turn. No other channel's
  messages, settings, turn or place changes, and the stream gains at most one notice, which causes no
  event. If it returns false, or the channel wasn't remembered, nothing changes at all.
- **The sender's memory doesn't grow with the channels that were closed or the messages that were abandoned,
  but only part of that is proved:** it drops a closed channel's record, and reuses the room that the channel
  had in the lines. Its queue of notices is never longer than twice the most channels that it has remembered
  at once, and two more.
- The sender's `channel_count()` counts the channels that have been sent on or had a setting changed, and
  not been closed since.
- `queued_bytes_on` is the bytes of that channel's messages that are still to be cut, and `queued_bytes`
  is their sum.
- `next_bytes` returns exactly what was asked for, or less if that leaves the sender idle. If you stop
  sending and keep asking for a byte or more, the sender becomes idle.
- `next_bytes`, `abandon` and `close` never panic. That isn't proved of `send` or the settings.

### The receiver, given any bytes
- **It reports just what its bytes mean,** even if no Sender wrote them. However they're cut, it gives the
  same events in the same order, and then the same `Damage` if they break the format. reading.stet, the
  end of wire.stet and header.stet's claims define that format.
- No bytes make `push` panic or loop forever, short of running out of memory. Nor do `next` or `finish` panic.
- `held_bytes` is the bytes of incomplete messages, and grows by no more than was pushed. That doesn't
  limit the receiver's memory, since it leaves out unread events and what's kept for each channel.

## What's only tested
- **That the claims' definition of the format is the one above.** tests/ runs both ends through generated
  calls, and compares every byte and event with a plain sender that's written from the description and
  tries all the possible headers.
- That the channels take their turns in exactly the plain sender's order, whatever is set, and that asking
  for the stream in other amounts gives the same bytes.
- That a series keeps up. On a link of 125 bytes a millisecond, 160 bytes every 20 ms are at most 35 ms
  late beside three uploads, and 76 ms beside eight. With the settings above and eight uploads, they're at
  most 10 ms late, and 2,000 bytes of video every 40 ms are at most 26 ms late.
- That `push` sets no memory aside for the size that a header states. Only one of its steps,
  `Inbox.begin_piece`, is proved not to allocate. The tests count what the whole call allocates, and expect
  that to be the same for any stated size, and in proportion to the bytes that have come.
- That the sender's memory as a whole doesn't grow with the channels that were closed or the messages that
  were abandoned, and that only a channel that has had a piece takes a notice to close. The tests count what
  each thousand replies allocate.
- That this page's samples work. tests/readme.tests runs each as it's written.
- That the receiver's `channel_count()` is right, and that `Sender.new()` has the number 0.
- Speed and real sizes. test/large.sh runs a message of 256 MiB, five million short ones, a million
  replies that are each closed, and 500,000 channels, also with a priority each that keeps changing, and
  closed in any order or as their replies finish. It also sends voice after 500,000 notices. test/growth.sh
  checks that no series of three calls gets slower as it's repeated. slow/long_queue.sh checks that a message
  leaves a queue of 40 million about as quickly as a short one. It needs gigabytes, so run it by hand.
