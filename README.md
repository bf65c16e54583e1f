# interleave
Sends messages from many channels through one byte stream, so that a large transfer doesn't hold up a
short message.
