part of notices

pub proof fn own_notices_are_read(notices: Notices, channel: Channel, was: Reading) {
  require was.is_between_frames()

  claim was.after(notices.bytes_of(channel)) == notices.after_those_of(channel, was)

  abandoning = notices.encoding_if_waiting(:abandon(channel))
  reading.reads_encoding(was.after(abandoning), :close(channel))
}

proof fn has_two_kinds(all: [Notice], channel: Channel) {
  claim all.filter(other => other != :abandon(channel)).filter(other => other != :close(channel))
    == all.filter(notice => notice.channel() != channel)

  if all.size > 0 { has_two_kinds(all[..all.size - 1], channel) }
}

spec fn with_gap(queue: [Notice?], notice: Notice) -> List<Notice?> {
  queue.map(item => if item == notice { none } else { item })
}

proof fn leaves_gap(queue: [Notice?], notice: Notice) {
  claim without_gaps(with_gap(queue, notice))
    == without_gaps(queue).filter(other => other != notice)
  claim if (every item in queue { item != notice }) {
    without_gaps(queue).filter(other => other != notice) == without_gaps(queue)
  }

  if queue.size > 0 {
    front = queue[..queue.size - 1]
    last = queue[queue.size - 1]
    leaves_gap(front, notice)
    prove queue == front + [last]
  }
}

proof fn starts_with_front(queue: [Notice?]) {
  claim if queue.first() is some(some(front)) {
    without_gaps(queue) == [front] + without_gaps(queue[1..])
  }
}
