# Notes

## Open questions about the spec
None.

## Rules that must always hold
1. Every message that I send and don't abandon arrives once and whole, with its exact kind and time,
   and in order with the others on its channel, whatever I set and whenever.
2. No piece has a longer header than the receiver needs, whatever I set and whenever.
3. Abandoning a message costs me that message and no other, and no part of it arrives as a message.
4. While its channel's priority stays the same, each piece of my message waits only for the piece in
   progress, for higher priorities, and for at most one share of turns from each other channel of its
   priority, with the notices that go before each of those pieces and its own. If that share changes
   meanwhile, the largest counts.
5. I never get more bytes than I asked for, and it doesn't matter where the stream is cut into reads
   and writes, or when the piece size changes.
6. No bytes from a peer can crash my receiver, or make it set memory aside for data that hasn't come.
7. A ticket never stops a message on a Sender with another connection number. Keeping the numbers
   different is the caller's job, and rule 3 depends on it.
8. A turn is one piece, or several that come to at most the piece size with their headers. It never
   ends while the channel's next queued piece fits, unless I change that channel's priority. A higher
   priority only pauses it.
9. No piece begins while a channel of higher priority has a piece still to be cut.
10. A channel that has more queued keeps the front of its line until it has had its share of turns,
    unless I change its priority.
11. If I keep taking its bytes, the sender's memory depends on the most channels that it has remembered
    at once, and not on how many I've closed or how many messages I've abandoned.
12. Closing a channel changes no other channel's messages, settings, turn or place in line.
13. However many notices of closing and abandoning are waiting, at most two of other channels begin between
    two pieces while a piece is waiting to be cut.

## Other rules
- The receiver hears of an abandoned message just when one of its pieces had begun. It hears once, after
  the events of the pieces that had begun by then, and before any later message on its channel.
- A notice that goes in its turn, as the oldest, doesn't begin a piece, even if its channel's piece is next.
  Asking for its bytes ends no turn, and takes no channel out of a line.
- A new piece size is announced just before the first piece that uses it, so the receiver's
  `piece_size` can lag behind the sender's.
- A channel that starts sending joins the back of its priority's line, unless it's still there: one whose
  messages were abandoned keeps its place until its turn comes, its priority changes or it's closed.
- When a new piece is asked for, the channels that have nothing left to send leave every line above the
  one that the piece comes from, or every line if there's no piece. Those in lower lines keep their places.
- A turn whose remaining messages are abandoned goes on until a byte beyond those already cut is asked
  for and no higher priority supplies it, even though the sender may be idle. A message that's sent on its
  channel before then can join it. The rest of a share is kept for just as long.
- Whether a channel takes another turn in a row is judged when a turn ends, and again when the next one's
  first byte is asked for. So a lower share can take that turn away, but a higher one doesn't bring back
  a channel that has gone to the back.
- Closing a channel is announced just when one of its pieces has begun since it was last closed.
- On that notice the receiver forgets the channel too, and its `channel_count()` drops. It refuses the notice
  as `interrupted_message` if the channel has an incomplete message, and ignores it if the channel is unknown.
- A message may be empty.
- The receiver accepts a header or a number that's longer than it has to be, up to 10 bytes a number,
  and ignores a notice that abandons nothing. But it refuses a message's later piece if its header
  states or steps any field, even to the value that it already has.
- The receiver has no limits of its own. They're the caller's job, as README.md describes.
- The format is the package's own, and needn't match any other.
- The shortest header is the fewest bytes that the format allows, given what the piece's own channel
  said last, since it was last closed. A header always names its channel.
- A message can't be abandoned once its last piece has begun, even if only with a notice that goes just
  before it. It arrives whole, and `abandon` returns false.
