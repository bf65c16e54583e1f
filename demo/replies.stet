// README.md's way to close the channels of replies as they finish.
import interleave { Channel, Sender }

pub fn close_finished(edit sender: Sender, edit replying: Deque<Channel>) {
  // An unfinished reply goes to the back, so the next call begins with those that weren't tried.
  var refusals_left = min(replying.size, 100)
  while refusals_left > 0 and replying.pop_front() is some(channel) {
    if not sender.close(channel) {
      replying.push_back(channel)
      refusals_left -= 1
    }
  }
}
