# interleave
This Stet package sends messages from many numbered channels through one byte stream, so that a
large transfer doesn't hold up a short message. It cuts messages into pieces and gives the channels
turns. Each piece's header leaves out whatever its channel said last, so a steady series of messages
needs one byte of header for each.

It does no input or output. You carry the bytes from a Sender to a Receiver, over anything that's
reliable and ordered, such as TCP or a pipe. For two directions, use one of each at both ends.

## Sending and receiving
Add the package with `stet add PATH/TO/THIS/FOLDER local/interleave`, and run this program:

```stet
import local/interleave { Message, Receiver, Sender }

fn main() {
  var sender = Sender.new(), receiver = Receiver.new()
  sender.send(Message { channel: 1, kind: 9, time: 0, body: List.filled(100_000, u8(0)) })
  sender.send(Message { channel: 2, kind: 1, time: 5, body: copy "hello".bytes })

  while not sender.is_idle() {
    receiver.push(sender.next_bytes(1500))  // Your connection goes between these two calls.
    while receiver.next() is some(event) {
      match event {
        :message(message) => Console.print("{message.body.size} bytes on channel {message.channel}")
        :abandoned(message) => Console.print("channel {message.channel} gave up a message")
      }
    }
  }

  receiver.finish()
}
```

It prints `5 bytes on channel 2`, and then `100000 bytes on channel 1`. There's a longer example in
demo/main.stet.

A message's channel and kind are any u64, and its body may be empty. Its time is any Int, in a unit
of your choice, and may go backward. A message waits for those ahead of it on its channel, so give
each large transfer a channel of its own.

A Sender has these calls:
- `send(message)` queues a message, and returns a ticket with which you can abandon it.
- `next_bytes(limit)` returns the next `limit` bytes, or fewer if that's all there is. Nothing can
  overtake them, so ask only for what the connection can take now.
- `is_idle()` says whether `next_bytes` has nothing more to return.
- `queued_bytes` is how many bytes of messages are still to be cut into pieces, and
  `queued_bytes_on(channel)` is one channel's part of that. Neither shows empty messages. The queue
  has no limit, so pause a fast producer while these are high.
- `set_piece_size(size)` sets the size of the pieces that haven't begun. It starts at 1,024.

A Receiver has these:
- `push(bytes)` takes the stream's next bytes, which may be cut anywhere.
- `next()` returns the next event, or none until more is pushed. If the stream is damaged, it
  returns all that came before, and from then on fails with a `Damage`.
- `finish()` fails if the stream is damaged, or has ended inside a header or a message.

## Priorities and shares
`set_priority(channel, priority)` takes any Int, and higher goes first. Channels of one priority
take turns, and `set_share(channel, share)` sets how many a channel may take in a row. A share is
from 1 to 65,535, and `Share.of(n)` is none for any other number. A channel starts with the priority
0 and the share 1, which `priority(channel)` and `share(channel)` read back. You can set either at
any time, and it lasts until you close the channel.

Here voice goes before video, and video before eight uploads, of which the first gets three times
the bytes of each other one:

```stet
voice: u64 = 0
video: u64 = 1

var sender = Sender.new()
sender.set_priority(voice, 2)
sender.set_priority(video, 1)
sender.set_share(2, 3)  // The uploads are on channels 2 to 9, and keep the priority 0.

// The connection carries 125 bytes in each millisecond.
for time in 0..10_000 {
  if time % 20 == 0 { sender.send(Message { channel: voice, kind: 8, time, body: sound() }) }
  if time % 40 == 0 { sender.send(Message { channel: video, kind: 7, time, body: picture() }) }

  // Each upload is paced by its own queue, so voice never has to pause for it.
  for channel in u64(2)..=9 {
    if sender.queued_bytes_on(channel) < 65_536 {
      sender.send(Message { channel, kind: 9, time: 0, body: next_block(channel) })
    }
  }

  write(sender.next_bytes(125))
}
```

**A priority that's always busy starves those below it.** So raise only what needs less than the
whole connection, and use shares to favor an upload.

Over time, a busy channel gets at least about half the bytes that a large transfer with the same
priority and share does. **That counts headers:** one-byte bodies with long headers got 11% of an
upload's body bytes. If a channel needs more, raise its share or its priority.

## Abandoning a message
`abandon(ticket)` stops a message and returns true, unless its last piece has begun, it's stopped
already or the ticket is another connection's. If the message had begun, the stream gains a short
notice, and the receiver returns `:abandoned` before any later message on that channel. Otherwise
the receiver hears nothing of it.

A piece has begun once `next_bytes` has returned its first byte, or that of a notice that goes with
it: one of its channel's own, or that of its new size. A piece or a notice that has begun is always
finished before anything else goes.

## Closing a channel
Both ends remember every channel that has been used, and the sender any whose setting has changed,
so close them or reuse their numbers. Each end's `channel_count()` says how many it remembers.

`close(channel)` forgets a channel and returns true, unless one of its messages still has a piece to
be cut. The channel is then like one that you never used, and you can use it again at once. Its old
tickets stop nothing, and closing a channel that isn't remembered returns true and changes nothing.

**Closing a channel that has had a piece adds a notice of 2 to 11 bytes to the stream,** so that the
receiver forgets it too. That causes no event. But a receiver from before `close` was added fails
with `unknown_notice`, so update your receivers first.

Here a reply gets its own channel, numbered by its request:

```stet
sender.send(Message { channel: request, kind: 1, time: 0, body: reply })

// Closing returns false, and changes nothing, until the reply's last piece has begun.
while not sender.close(request) { write(sender.next_bytes(1500)) }

// The rest of that piece is still to go, and so is a notice of the closing.
while not sender.is_idle() { write(sender.next_bytes(1500)) }
```

A server with many replies under way **shouldn't try every open channel after each write,** which
takes minutes for 500,000. It can keep them in a Deque, add to that between writes, and try just
some. This closes a finished reply within one write for each 100 that are open:

```stet
fn close_finished(edit sender: Sender, edit replying: Deque<Channel>) {
  // An unfinished reply goes to the back, so the next call begins with those that weren't tried.
  var refusals_left = min(replying.size, 100)
  while refusals_left > 0 and replying.pop_front() is some(channel) {
    if not sender.close(channel) {
      replying.push_back(channel)
      refusals_left -= 1
    }
  }
}
```

```stet
var replying = Deque<Channel>()
for request, reply in replies {
  sender.send(Message { channel: request, kind: 1, time: 0, body: reply })
  replying.push_back(request)
}

while not sender.is_idle() {
  write(sender.next_bytes(1500))
  close_finished(edit sender, edit replying)
}
```

## Ending and reconnecting
**If `finish` succeeds, that doesn't mean that everything has come.** The stream has no end mark, so
one that's lost between two messages looks complete. To know, send a last message of your own. Wait
until `is_idle()` before you send it, or it could overtake those on other channels.

When you reconnect, **each new Sender needs a new Receiver.** An old one would fill in headers from
the old stream, and could give you wrong kinds, times and bodies with no error. Read its remaining
events before you drop it.

Also give each new Sender a connection number of its own, which is any u64 and never enters the
stream. It's 0 if you leave it out. **Senders with the same number can't tell their tickets apart,**
so one may stop an unrelated message, and return true.

```stet
var connection: u64 = 0
var sender = Sender.new(connection), receiver = Receiver.new()
ticket = sender.send(upload)
receiver.push(sender.next_bytes(1500))

// The connection is lost, and you open another. Both ends start afresh.
connection += 1
sender = Sender.new(connection)
receiver = Receiver.new()

sender.send(greeting)
was_stopped = sender.abandon(ticket)  // This is false, and the greeting goes out.
receiver.push(sender.next_bytes(1500))
```

## If you don't trust the peer
**The package sets no limits.** Push a bounded amount at a time, and call `next` until it's none
after each `push`. Drop the connection when the receiver's `channel_count()` or `held_bytes` is more
than you allow. `held_bytes` counts only the bytes of incomplete messages. Each byte that you push
can also complete an empty message, which takes about 80 bytes until it's read.

## The exact order
Most programs don't need this section or the next.

- **Each priority has a line of channels,** and each new piece comes from the front of the highest
  line that has something to send. That only pauses a lower channel's turn and share.
- **A turn is measured in bytes.** Its first piece always goes. The next joins it if the turn then
  comes to at most the piece size, counting headers but no notices. If there's none or it doesn't
  fit, the turn ends. That's judged when a piece is cut, and again when the next is asked for, by
  the message that's then next and the piece size that's then set.
- **When a turn ends,** its channel stays at the front if it has more queued and has had fewer turns
  in a row than its share. That's judged again when the next turn is asked for. Unused bytes and
  turns aren't saved.
- **A new priority** ends a channel's turn. If it has something to send, it joins the back of its
  new line with no turns used. A new share never moves a channel or cuts a turn short.
- **Notices of closing and abandoning** wait in the order in which you caused them, whatever the
  priorities. The oldest goes next, unless two or more have gone since the last piece and there's a
  piece to be cut. A channel's own waiting notices go with its next piece, in order, and before any
  notice of a new piece size. So the receiver may hear of an abandoned message after later ones on
  other channels.

## The format
The stream is a series of pieces and notices, with no checksum. Numbers are unsigned LEB128, of at
most 64 bits and 10 bytes. A piece begins with one byte:

| Bits   | Meaning                                                                             |
|--------|-------------------------------------------------------------------------------------|
| 7      | The kind follows. Otherwise it's that of the channel's last message.                |
| 6      | The message's size follows, and is at most 2^56. Otherwise it's the last one's.     |
| 5, 4   | 0 keeps the time, 1 repeats the step, and 2 adds and 3 subtracts a stated number.   |
| 3 to 0 | This is the channel, from 0 to 13. For 14, the channel follows. 15 marks a notice.  |

Then come the channel, kind, size and change of time, where they're stated, and then the message's
next bytes: as many as the piece size, or all that are left if that's fewer. A message's later
pieces have bits 7 to 4 clear. The step is the channel's latest change of time that wasn't 0. A
channel starts with a kind, size, time and step of 0, and a message that has begun counts even if
it's abandoned.

| Notice          | Meaning                                                                    |
|-----------------|----------------------------------------------------------------------------|
| `0x0f`, size    | The pieces that follow have this size, from 1 to 2^56.                     |
| `0x1f`, channel | The channel's incomplete message is abandoned.                             |
| `0x2f`, channel | The channel, which can't have an incomplete message, starts again unused.  |

## What's proved
These rules hold after any series of calls, and wherever the stream is cut. Most are stated in
proved_connection.stet, sender.stet and receiver.stet.

**Delivery** is proved if all of the sender's bytes reach the receiver unchanged and in order, and
no others do. With no checksum, a byte that changes on the way can go unnoticed.
- Messages that you don't abandon arrive once, whole and in order on their channels, with their
  exact kinds and times. They have all arrived once the sender is idle, its bytes have been pushed
  and `next` returns none. `finish` then succeeds, and `next` never fails.
- A message's first header is the shortest that the format allows, given what its channel said last.
  Its later headers name only the channel. A piece brings nothing with it but its channel's waiting
  notices, and a notice if the piece size has changed.

**The rules on order** count pieces, and **don't limit how long a message waits.** It also waits for
earlier messages on its channel, and for higher priorities as long as they're busy.
- No piece begins while a higher priority has a piece still to be cut.
- Before each of its pieces, a channel waits only for the piece in progress, for higher priorities,
  and for one share of turns from each other channel of its priority. If a share changes meanwhile,
  the largest counts. Changing the channel's own priority starts its wait again.
- Turns and shares last just as long as "The exact order" says.
- At most two notices of other channels begin between two pieces while a piece is waiting to be cut.
  Notices keep their order, except that a channel's own go with its piece. One that goes as the
  oldest changes no channel's turn or place.
- No piece is cut until it's asked for, and then it's cut to the size that was last set.

**The sender's calls** change only what they should.
- `abandon` and `close` return true just when this page says so. `abandon` costs just that message,
  which is reported once and in its place if it had begun. `close` forgets just that channel, and
  adds at most one notice, which causes no event. Neither changes another channel's messages,
  headers, settings, turn or place. Another connection's ticket changes nothing at all, and nor does
  a closing that's refused.
- A setting starts at its default, reads back as it was set, and moves its channel only as "The
  exact order" says. It changes no message, no bytes, no other channel and not whether the sender is
  idle. Setting what a channel already has changes nothing.
- The sender's `channel_count()`, `queued_bytes` and `queued_bytes_on` are exact.
- `next_bytes` returns exactly what was asked for, or less if that leaves the sender idle. If you
  stop sending and keep asking for a byte or more, the sender becomes idle.
- `next_bytes`, `abandon` and `close` never panic. That isn't proved of `send` or the settings.
- The sender drops a closed channel's record, and reuses its room in the lines. Its queue of notices
  is never longer than twice the most channels that it has remembered at once, and two more.

**The receiver** reports just what its bytes mean, even if no Sender wrote them.
- However they're cut, it gives the same events in the same order, and then the same `Damage` if
  they break the format. reading.stet, the end of wire.stet and header.stet's claims define that
  format.
- No bytes make `push` panic or loop forever, short of running out of memory. Nor do `next` or
  `finish` panic.
- `held_bytes` is exact, and grows by no more than was pushed. That doesn't limit the receiver's
  memory, since it leaves out unread events and what's kept for each channel.

## What's only tested
- The claims' definition of the format is the one above, and the channels go in exactly the order
  above, however the bytes are asked for. Tests compare every byte and event with those of a plain
  sender that's written from the description, and that tries all the possible headers.
- A series gets its half of the bytes, and keeps up. On a link of 125 bytes a millisecond, 160 bytes
  every 20 ms are at most 35 ms late beside three uploads, and 76 ms beside eight. With the
  example's priorities, they're at most 10 ms late, and 2,000 bytes of video every 40 ms at most 26
  ms.
- `push` sets no memory aside for the size that a header states. Only one of its steps,
  `Inbox.begin_piece`, is proved not to allocate.
- The sender's memory as a whole doesn't grow with closed channels or abandoned messages.
- Only a channel that has had a piece takes a notice to close, the receiver's `channel_count()` is
  right, and `Sender.new()` has the number 0.
- This page's samples work. tests/readme.tests runs each as it's written.
- Large loads are quick. test/large.sh runs bench/main.stet, whose loads include a message of 256
  MiB, five million short ones and 500,000 channels. test/growth.sh checks that no series of three
  calls gets slower as it's repeated. slow/long_queue.sh times a queue of 40 million messages, and
  needs gigabytes, so run it by hand.
