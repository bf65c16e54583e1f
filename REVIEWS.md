# Reviews

## 2027-01-07, after `close` was added (045ebb7)
**No bug was found.**

### What was tried
All of it ran in a separate program that imports the package, in an optimized build.
- 1.5 million random calls on up to 39 channels, against a new model in Python. They mixed sending,
  abandoning, closing, priorities, shares and piece sizes, with the extremes of each number. Every byte,
  answer, count and event agreed.
- 15,000 streams that were cut short or had bytes changed, pushed 1 to 9 bytes at a time. The receiver
  agreed with a new decoder on the events, on whether there was damage, and on whether `finish` succeeds.
- Memory after 10 million closings, with a priority for each reply, with abandoned replies under a busy
  priority, and with 500,000 channels always open. Also 2.5 million replies taken a byte at a time. The
  peak didn't grow with the closings.
- Speed with channel numbers that differ only in their high bits, and with `close` retried beside
  400 MB or a million queued messages. Each took under a second.

### For the owner to decide
README.md names each of these, or its cause, so none is counted as a bug. But each could hurt a user.
1. **Should notices wait for urgent messages?** Give channel 0 the priority 9, send and move a byte on
   each of 500,000 other channels, close those, and send 160 bytes on channel 0. At 125 bytes a
   millisecond, it takes 15.9 s to arrive. After 10,000 closings it takes 241 ms. Abandoning 500,000 begun
   messages also holds it up for 15.9 s. Rule 4 in NOTES.md doesn't mention this wait.
2. **Should the sender say which channels are ready to close?** README.md suggests trying each open
   reply's channel after every write, for "several" replies. With 32-byte replies queued at once and
   writes of 1,500 bytes, that takes 0.01 s for 10,000, 1.1 s for 100,000 and 84 s for 500,000. Sending
   them all and then closing each once takes about half a second, with one-byte replies.
3. **Is it all right that closing breaks an older receiver?** Send "a" on channel 1, move it, close the
   channel, and send "b" on channel 2. A receiver from 51ff796 gets "a" and then fails with
   `unknown_notice`, so "b" and all that follows are lost. The sender can't tell.

These were tried too, and do what README.md warns of. Earlier tickets settled them.
- Two Senders from `Sender.new()` share a number, so one's ticket stops the other's message.
- A priority that's always busy starves those below it.
- 10 MB of zeros in one `push` takes 770 MB, while `held_bytes` is 0.
- The format has no checksum, so a changed byte in a body arrives as a good message.

## 2027-01-07, a second look at the same code (267395d)
**No bug was found.**

### What was tried
This looked where the review above didn't, from a program that took the package in with `stet add`.
- README.md's four samples and its `retain` line, as they're written. They all build and run.
- Other builds. 500,000 random calls, with channels, kinds and times around 2^53 and at their limits, gave
  the same bytes in optimized, development, JavaScript and Wasm builds. Each message that wasn't abandoned
  arrived whole and in order. Copying both ends in midstream and draining the copies disturbed nothing.
- A stream inside another, three deep, beside abandoned and closed channels. Also 300 MB through real
  pipes, with a sender piped into a sender and then into two receivers. Both came out unchanged.
- The ticket's promise to a caller who never closes. Random calls gave the same bytes as at 51ff796, and
  five loads of 5 million messages took about as long.
- A message of 4.4 GB, in pieces of 1,024 bytes and in one piece. Every byte arrived, in under 10 s.
- Memory after bursts. 20,000 open channels that had each queued 2,000 messages peaked at 13 MB. Abandoning
  499 of every 500 of 20 million messages, in batches, peaked at 21 MB.

### For the owner to decide
None of these is counted as a bug, for the reason given with it. The three questions above are still open.
1. **Should README.md say that reconnecting needs a new Receiver too?** Its sample replaces only the Sender.
   Send "one" on channel 1 with the kind 7 and the time 1,000, and move it. Make `Sender.new(1)`, send "two"
   on channel 1 with the kind 0 and the time 2,000, and move that to the same Receiver. "two" arrives with
   the kind 7 and the time 3,000, and `finish` succeeds. That's the caller's mistake, but nothing reports it,
   and only "and no others do" under "What's proved" warns of it.
2. **Should a stream mark its end?** Queue two messages of 3 bytes on channel 1, move 5 bytes, and lose the
   connection. The first arrives and `finish` succeeds, though the second is lost. README.md promises only
   that it fails inside a header or a message, so a caller can't take success to mean that all has come.
3. **Does one channel need to hold tens of millions of messages?** The time to drain its queue then grows
   with about the square of its length. For empty messages it's 0.14 s for 2 million, 3.3 s for 20 million
   and about 70 s for 80 million, which take 13 s when they're spread over 1,000 channels. That queue
   takes 5 GB, so a real user is unlikely to have it. The tests stop at a million.
4. **Should "at least about half the bytes" say that it counts headers?** Beside an upload, with the
   default settings, send a series on channel 1,000,000 whose kind changes and whose time moves by about a
   million, unevenly. Bodies of 4 bytes get 33% of the bytes that the upload's body does, and bodies of
   1 byte get 11%. The rest of their turns goes to headers, which the rule for a turn counts.
