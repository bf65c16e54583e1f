// README.md's way to close the channels of replies as they finish.
import interleave { Channel, Sender }

pub fn close_finished(edit sender: Sender, edit replying: Deque<Channel>) {
  replying.retain(channel => not sender.close(channel))
}
