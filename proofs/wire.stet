part of wire

// No way to write a number is shorter than the one that's used.
proof fn varint_is_shortest(bytes: [u8]) {
  claim if leb128.end(bytes, 0) > 0 {
    varint(leb128.first(bytes)).size <= leb128.end(bytes, 0)
  } by {
    cases leb128.end(bytes, 0)
    unfold leb128.value 11
    unfold leb128.encoding 11
  }
}

// Bytes that come later can't change what has been found, and a frame needs none beyond its own.
pub proof fn frame_is_settled(bytes: [u8], more: [u8]) {
  spec longer = first_frame(bytes + more)
  claim if first_frame(bytes) is not :incomplete
      or (longer is :found(_, size) and size <= bytes.size) {
    first_frame(bytes) == longer
  }

  unfold first_frame(bytes)
  prove every at in 0..=bytes.size { is_settled(bytes, more, at) } by {
    number_is_settled(bytes, more, at)
  }
}

spec fn is_settled(bytes: [u8], more: [u8], at: Int) -> Bool {
  longer = number_at(bytes + more, at)
  if number_at(bytes, at) is not :incomplete or (longer is :found(_, end) and end <= bytes.size) {
    number_at(bytes, at) == longer
  }
}

proof fn number_is_settled(bytes: [u8], more: [u8], at: Int) {
  require 0 <= at <= bytes.size
  claim is_settled(bytes, more, at)

  end_is_settled(bytes[at..], more, 0)
  value_is_settled(bytes[at..], more, leb128.end(bytes[at..], 0))
}

proof fn end_is_settled(bytes: [u8], more: [u8], i: Int) {
  require 0 <= i <= 10
  decreases 10 - i

  spec longer = leb128.end(bytes + more, i)
  claim longer == 0 or longer > i
  claim if leb128.end(bytes, i) > 0 or bytes.size >= 10 or longer <= bytes.size {
    leb128.end(bytes, i) == longer
  }

  if i < 10 { end_is_settled(bytes, more, i + 1) }
}

proof fn value_is_settled(bytes: [u8], more: [u8], size: Int) {
  require size <= bytes.size
  claim leb128.value(bytes + more, size) == leb128.value(bytes, size)

  if size > 0 { value_is_settled(bytes, more, size - 1) }
}

// What `write` appends is found again, whatever follows it.
pub proof fn finds_encoding(frame: Frame, following: [u8]) {
  claim first_frame(encoding(frame) + following) == :found(frame, encoding(frame).size)

  if frame is :piece(header) { finds_header(header, following) }
}

proof fn finds_header(header: Header, following: [u8]) {
  spec bytes = encoding(:piece(header)) + following
  claim header_in(opening(header), bytes) == :found(:piece(header), encoding(:piece(header)).size)

  kind_at = 1 + channel_field(header).size
  size_at = kind_at + kind_field(header).size
  time_at = size_at + size_field(header).size
  if header.channel >= 14 { finds_number_at(bytes, 1, header.channel) }
  if header.kind is some(kind) { finds_number_at(bytes, kind_at, kind) }
  if header.size is some(size) { finds_number_at(bytes, size_at, u64(size)) }
  if header.timing is :step(:later(distance) | :earlier(distance)) {
    finds_number_at(bytes, time_at, distance)
  }
}

proof fn finds_number_at(bytes: [u8], at: Int, n: u64) {
  require appears_at(bytes, varint(n), at)
  claim number_at(bytes, at) == :found(n, at + varint(n).size)
}
