# Notes

## Open questions about the spec
None.

## Rules that must always hold
1. Every message that I send and don't abandon arrives once and whole, with its exact kind and time,
   and in order with the others on its channel.
2. No piece has a longer header than the receiver needs.
3. Abandoning a message costs me that message and no other, and no part of it arrives as a message.
4. For each piece of its own, my message waits for at most one turn of each other channel, besides the
   piece in progress.
5. I never get more bytes than I asked for, and it doesn't matter where the stream is cut into reads
   and writes, or when the piece size changes.
6. No bytes from a peer can crash my receiver, or make it set memory aside for data that hasn't come.
7. A ticket never stops a message on a Sender with another connection number. Keeping the numbers
   different is the caller's job, and rule 3 depends on it.
8. A turn is one piece, or several that come to at most the piece size with their headers. It never
   ends while the channel's next queued piece fits.

## Other rules
- The receiver hears of an abandoned message just when one of its pieces had begun. It hears once, after
  the events of the pieces that had begun by then, and before those of any later piece.
- A new piece size is announced just before the first piece that uses it, so the receiver's
  `piece_size` can lag behind the sender's.
- A channel that starts sending joins the back of the line, unless it's still there: one whose messages
  were abandoned keeps its place until its turn comes. There are no priorities.
- A turn whose remaining messages are abandoned goes on until a byte beyond those already cut is asked
  for, even though the sender may be idle. A message that's sent on its channel before then can join it.
- A message may be empty.
- The receiver accepts a header or a number that's longer than it has to be, up to 10 bytes a number,
  and ignores a notice that abandons nothing. But it refuses a message's later piece if its header
  states or steps any field, even to the value that it already has.
- The receiver has no limits of its own. They're the caller's job, as README.md describes.
- The format is the package's own, and needn't match any other.
- The shortest header is the fewest bytes that the format allows, given what the piece's own channel
  said last. A header always names its channel.
- A message can't be abandoned once its last piece, or the notice of that piece's size, has begun. It
  arrives whole, and `abandon` returns false.
