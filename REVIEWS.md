# Reviews

## 2027-01-07, after `close` was added (045ebb7)
**No bug was found.**

### What was tried
All of it ran in a separate program that imports the package, in an optimized build.
- 1.5 million random calls on up to 39 channels, against a new model in Python. They mixed sending,
  abandoning, closing, priorities, shares and piece sizes, with the extremes of each number. Every byte,
  answer, count and event agreed.
- 15,000 streams that were cut short or had bytes changed, pushed 1 to 9 bytes at a time. The receiver
  agreed with a new decoder on the events, on whether there was damage, and on whether `finish` succeeds.
- Memory after 10 million closings, with a priority for each reply, with abandoned replies under a busy
  priority, and with 500,000 channels always open. Also 2.5 million replies taken a byte at a time. The
  peak didn't grow with the closings.
- Speed with channel numbers that differ only in their high bits, and with `close` retried beside
  400 MB or a million queued messages. Each took under a second.

### For the owner to decide
README.md names each of these, or its cause, so none is counted as a bug. But each could hurt a user.
1. **Should notices wait for urgent messages?** Give channel 0 the priority 9, send and move a byte on
   each of 500,000 other channels, close those, and send 160 bytes on channel 0. At 125 bytes a
   millisecond, it takes 15.9 s to arrive. After 10,000 closings it takes 241 ms. Abandoning 500,000 begun
   messages also holds it up for 15.9 s. Rule 4 in NOTES.md doesn't mention this wait.
2. **Should the sender say which channels are ready to close?** README.md suggests trying each open
   reply's channel after every write, for "several" replies. With 32-byte replies queued at once and
   writes of 1,500 bytes, that takes 0.01 s for 10,000, 1.1 s for 100,000 and 84 s for 500,000. Sending
   them all and then closing each once takes about half a second, with one-byte replies.
3. **Is it all right that closing breaks an older receiver?** Send "a" on channel 1, move it, close the
   channel, and send "b" on channel 2. A receiver from 51ff796 gets "a" and then fails with
   `unknown_notice`, so "b" and all that follows are lost. The sender can't tell.

These were tried too, and do what README.md warns of. Earlier tickets settled them.
- Two Senders from `Sender.new()` share a number, so one's ticket stops the other's message.
- A priority that's always busy starves those below it.
- 10 MB of zeros in one `push` takes 770 MB, while `held_bytes` is 0.
- The format has no checksum, so a changed byte in a body arrives as a good message.
