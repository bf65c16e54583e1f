fn encoded(frame: Frame) -> List<u8> {
  var bytes = List<u8>()
  write(edit bytes, frame)
  bytes
}

fn written(header: Header) -> List<u8> { encoded(:piece(header)) }

test "the format, worked by hand" {
  bare = Header.bare(3)
  expect written(bare) == [0x03]
  expect written(Header { ..bare, kind: 9 }) == [0x83, 9]
  expect written(Header { ..bare, size: 300 }) == [0x43, 0xac, 0x02]
  expect written(Header { ..bare, timing: :same_step }) == [0x13]
  expect written(Header { ..bare, timing: :step(:later(40)) }) == [0x23, 40]
  expect written(Header { ..bare, timing: :step(:earlier(40)) }) == [0x33, 40]
  expect written(Header { channel: 20, kind: 1, size: 2, timing: :step(:later(3)) })
    == [0xee, 20, 1, 2, 3]

  expect encoded(:piece_size(300)) == [0x0f, 0xac, 0x02]
  expect encoded(:abandon(3)) == [0x1f, 3]
  expect encoded(:close(300)) == [0x2f, 0xac, 0x02]
}

test "a channel below 14 fits in the first byte" {
  expect written(Header.bare(13)) == [0x0d]
  expect written(Header.bare(14)) == [0x0e, 14]
  expect written(Header.bare(15)) == [0x0e, 15]
  expect written(Header.bare(128)) == [0x0e, 0x80, 0x01]
}

test "reading undoes writing" (frame: Frame, following: List<u8>) {
  bytes = encoded(frame)
  expect read(bytes + following) == (frame, bytes.size)
}

test "a frame that's cut short needs more bytes" (frame: Frame) {
  bytes = encoded(frame)
  for size in 0..bytes.size { expect read(bytes[..size]) is none }
}

test "a number that's longer than it has to be is accepted" {
  expect read([0x0e, 0x83, 0x00]) == (:piece(Header.bare(3)), 3)
  expect read(concat([[0x0e, 0x83], [0x80; 8], [0x00]])) == (:piece(Header.bare(3)), 11)
}

test "a number that doesn't fit is refused" {
  expect read(concat([[0x80], [0xff; 9], [0x02]])) fails :number_too_large
  expect read(concat([[0x80], [0x80; 10]])) fails :number_too_large
  expect read(concat([[0x40], [0xff; 8], [0x01]])) fails :number_too_large
}

test "an unknown notice is refused" { expect read([0xff]) fails :unknown_notice(0xff) }

test "a piece size of 0 is refused" { expect read([0x0f, 0]) fails :zero_piece_size }

test "a header's size is known before it's written" (header: Header) {
  expect header_size(header) == written(header).size
}
