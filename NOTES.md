# Notes

## Open questions about the spec
- **Should a large transfer be able to hold up a series of short messages?** Today it can, since a turn
  is one piece and a short message uses up a whole turn. At 50 kB/s, 160 bytes of voice every 20 ms are
  16 s late after 100 s beside one transfer, though they need a sixth of the connection. With pieces of
  256 bytes they're 13 ms late. The alternative is a turn of up to a piece size in bytes, however many
  messages that is. The format would stay the same, but rule 4 would count bytes and not pieces, and a
  lone short message could wait longer behind another series.
- **Should a Sender refuse another Sender's ticket?** Today it can't tell: after a reconnection, an old
  ticket stops the new message that has the same channel and count, and `abandon` returns true. That
  breaks rule 3. To tell, each Sender needs an identity: either `Sender.new` takes an id that the caller
  keeps unique, or it draws a random one, for which every importer has to grant a port.
- **Should the receiver enforce limits itself?** It has none, and README.md tells the caller what to
  watch. A caller that doesn't can be made to hold 770 MB by one push of 10 MB, or about 90 bytes for each
  channel that the peer names. The alternative is limits on `Receiver.new`, with a Damage for each.
- **Does the stream have to match an existing format?** SPEC.md names none, so the package has its
  own. The idea is that of RTMP's chunk stream, but the bytes aren't RTMP's, whose fields would limit
  a message to 16 MB and a time to 32 bits.
- **What is "the shortest header"?** It's taken to be the fewest bytes that the format allows, given
  what the piece's own channel said last. A header always names its channel.
- **What happens to a message that's abandoned too late?** Once its last piece has begun to go out,
  it arrives whole, and the sender says that it couldn't be abandoned. A piece that has a new size
  begins with that size's notice, up to 10 bytes before its header. If the two were sent separately,
  a caller that changed the size between very small writes could send nothing but notices.

## Rules that must always hold
1. Every message that I send and don't abandon arrives once and whole, with its exact kind and time,
   and in order with the others on its channel.
2. No piece has a longer header than the receiver needs.
3. Abandoning a message costs me that message and no other, and no part of it arrives as a message.
4. My short message waits for at most one new piece of each other channel, for each piece of its own.
5. I never get more bytes than I asked for, and it doesn't matter where the stream is cut into reads
   and writes, or when the piece size changes.
6. No bytes from a peer can crash my receiver, or make it set memory aside for data that hasn't come.

## Other rules
- The receiver hears of an abandoned message just when one of its pieces had begun. It hears once, after
  the events of the pieces that had begun by then, and before those of any later piece.
- A new piece size is announced just before the first piece that uses it, so the receiver's
  `piece_size` can lag behind the sender's.
- A channel that starts sending joins the back of the line, unless it's still there: one whose messages
  were abandoned keeps its place until its turn comes. There are no priorities.
- A message may be empty.
- The receiver accepts a header or a number that's longer than it has to be, up to 10 bytes a number,
  and ignores a notice that abandons nothing. But it refuses a message's later piece if its header
  states or steps any field, even to the value that it already has.
