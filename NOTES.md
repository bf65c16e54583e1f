# Notes

## Open questions about the spec
None.

## Rules that must always hold
1. Every message that I send and don't abandon arrives once and whole, with its exact kind and time,
   and in order with the others on its channel. That holds whatever I set and whenever, and wherever
   the stream is cut into reads and writes.
2. No piece has a longer header than the receiver needs, and I never get more bytes than I asked
   for.
3. Abandoning a message costs me that message and no other, and no part of it arrives as a message.
   So a ticket never stops a message on a Sender with another connection number. Keeping the numbers
   different is the caller's job.
4. Closing a channel changes no other channel's messages, settings, turn or place in line.
5. No piece begins while a higher priority has a piece still to be cut. While its channel's priority
   stays the same, each piece of my message waits only for the piece in progress, for higher
   priorities, and for at most one share of turns from each other channel of its priority. If that
   share changes meanwhile, the largest counts. It also waits for the notices that go before each of
   those pieces and its own, but at most two of other channels begin between two pieces.
6. Unless I change its priority, a channel's turn never ends while its next queued piece fits, and a
   channel that has more queued keeps the front of its line until it has had its share of turns. A
   higher priority only pauses it. A turn is one piece, or several that come to at most the piece
   size with their headers.
7. If I keep taking its bytes, the sender's memory depends on the most channels that it has
   remembered at once, and not on how many I've closed or how many messages I've abandoned.
8. No bytes from a peer can crash my receiver, or make it set memory aside for data that hasn't
   come.

## Other rules
- A notice that goes because it's the oldest doesn't begin a piece, even if its channel's piece is
  next.
- A new piece size is announced just before the first piece that uses it, so the receiver's
  `piece_size` can lag behind the sender's.
- A channel that starts sending joins the back of its priority's line, unless it's still there. One
  whose messages were abandoned keeps its place until its priority changes, it's closed or its turn
  comes. So when a new piece is asked for, such channels leave every line above the one that the
  piece comes from, or every line if there's no piece. Those in lower lines keep their places.
- A turn whose remaining messages are abandoned goes on, even though the sender may be idle, until a
  new piece is asked for and no higher priority supplies it. A message that's sent on its channel
  before then can join it. The rest of a share is kept for just as long.
- The receiver accepts a header or a number that's longer than it has to be, and ignores a notice
  that abandons nothing or closes an unknown channel.
- The receiver fails with `interrupted_message` if a channel is closed inside a message, or if a
  message's later piece states or steps any field, even to the value that it already has.
