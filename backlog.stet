// Bytes whose place in the stream is settled, but that the caller hasn't asked for yet.

pub type Backlog { bytes: List<u8> = [], offset: Size = 0 } where offset <= bytes.size

pub fn Backlog.new() -> Backlog { Backlog {} }

pub fn Backlog.is_empty(self) -> Bool { @offset == @bytes.size }

pub fn Backlog.add(edit self, take bytes: List<u8>) { @bytes.append(bytes) }

pub fn Backlog.take_up_to(edit self, limit: Size) -> List<u8> {
  end = min(@offset + limit, @bytes.size)
  taken = copy @bytes[@offset..end]
  if end == @bytes.size { self = Backlog {} } else { @offset = end }
  taken
}

pub spec fn Backlog.unsent(self) -> [u8] { @bytes[@offset..] }
