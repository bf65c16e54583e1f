// Writes and reads the bytes of the stream, apart from the messages' own. README.md has the format.
part proofs/wire

import leb128
import ./damage { Damage }
import ./header { Header, Timing }
import ./message { Channel }

// The most bytes of a message that one piece holds.
pub type PieceSize = Size where it >= 1

// Both ends start with this. It keeps headers to about a thousandth of a large transfer.
pub const default_piece_size: PieceSize = 1024

// The stream is a series of these. A piece's header is followed by the piece's bytes.
pub type Frame = piece(Header) | piece_size(PieceSize) | abandon(Channel) | close(Channel)

// A first byte and four numbers.
pub const max_header_size = 1 + 4 * leb128.max_size

// The fields of a header's first byte.
const has_kind: u8 = 0x80
const has_size: u8 = 0x40
const timing_bits: u8 = 0x30
const channel_bits: u8 = 0x0f

// The values of timing_bits.
const same_time: u8 = 0x00
const same_step: u8 = 0x10
const later: u8 = 0x20
const earlier: u8 = 0x30

// The values of channel_bits that aren't a channel's number.
const channel_follows: u8 = 14
const is_notice: u8 = 15

// The first byte of each notice.
const piece_size_notice: u8 = 0x0f
const abandon_notice: u8 = 0x1f
const close_notice: u8 = 0x2f

pub fn write(edit out: List<u8>, frame: Frame) {
  claim out == old out + encoding(frame)

  match frame {
    :piece(header) => write_header(edit out, header)
    :piece_size(size) => {
      out.push(piece_size_notice)
      leb128.put(edit out, u64(size))
    }
    :abandon(channel) => {
      out.push(abandon_notice)
      leb128.put(edit out, channel)
    }
    :close(channel) => {
      out.push(close_notice)
      leb128.put(edit out, channel)
    }
  }
}

fn write_header(edit out: List<u8>, header: Header) {
  claim out == old out + encoding(:piece(header))

  out.push(first_byte(header))
  if header.channel >= channel_follows { leb128.put(edit out, header.channel) }
  if header.kind is some(kind) { leb128.put(edit out, kind) }
  if header.size is some(size) { leb128.put(edit out, u64(size)) }
  if header.timing is :step(:later(distance) | :earlier(distance)) {
    leb128.put(edit out, distance)
  }
}

// How many bytes `write` takes for a header.
pub fn header_size(header: Header) -> Size {
  claim result == encoding(:piece(header)).size and result <= max_header_size

  var size = 1
  if header.channel >= channel_follows { size += number_size(header.channel) }
  if header.kind is some(kind) { size += number_size(kind) }
  if header.size is some(stated) { size += number_size(u64(stated)) }
  if header.timing is :step(:later(distance) | :earlier(distance)) { size += number_size(distance) }
  size
}

fn number_size(n: u64) -> Size {
  claim result == varint(n).size and result <= leb128.max_size

  var rest = n
  for size in 1..leb128.max_size {
    if rest < 128 { return size }
    rest /= 128
  }

  leb128.max_size
}

fn first_byte(header: Header) -> u8 {
  claim result == opening(header)

  kind: u8 = if header.kind is none { 0 } else { has_kind }
  size: u8 = if header.size is none { 0 } else { has_size }
  timing = match header.timing {
    :same_time => same_time
    :same_step => same_step
    :step(:later(_)) => later
    :step(:earlier(_)) => earlier
  }

  channel = if header.channel < channel_follows { u8(header.channel) } else { channel_follows }
  kind | size | timing | channel
}

// Returns the frame at the start of the bytes and how many it took up, or none if more are needed.
pub fn read(bytes: [u8]) -> (Frame, Size)? fails Damage {
  claim match first_frame(bytes) {
    :found(frame, size) => succeeds and result is some(pair) and pair.0 == frame and pair.1 == size
    :incomplete => succeeds and result is none
    :damaged(damage) => fails problem and problem == damage
  }

  claim if succeeds and result is some((frame, size)) { encoding(frame).size <= size <= bytes.size }
  claim every frame: Frame {
    if appears_at(bytes, encoding(frame), 0) {
      succeeds and result is some((found, size)) and found == frame and size == encoding(frame).size
    }
  }

  first = try bytes.first()
  var at = 1
  frame = if (first & channel_bits) == is_notice {
    try read_notice(first, bytes, edit at)
  } else {
    Frame.piece(try read_header(first, bytes, edit at))
  }

  (frame, at)
}

fn read_notice(first: u8, bytes: [u8], edit at: Int) -> Frame? fails Damage {
  require 0 <= at <= bytes.size

  claim old at <= at <= bytes.size

  if first == abandon_notice { return :abandon(try read_number(bytes, edit at)) }
  if first == close_notice { return :close(try read_number(bytes, edit at)) }
  if first != piece_size_notice { fail :unknown_notice(first) }
  size = try read_size(bytes, edit at)
  if size == 0 { fail :zero_piece_size }  // No message could make progress.
  :piece_size(size)
}

fn read_header(first: u8, bytes: [u8], edit at: Int) -> Header? fails Damage {
  require 0 <= at <= bytes.size

  claim old at <= at <= bytes.size

  var header = Header.bare(first & channel_bits)
  if header.channel == channel_follows { header.channel = try read_number(bytes, edit at) }
  if (first & has_kind) != 0 { header.kind = try read_number(bytes, edit at) }
  if (first & has_size) != 0 { header.size = try read_size(bytes, edit at) }

  header.timing = match first & timing_bits {
    wire.same_time => :same_time
    wire.same_step => :same_step
    wire.later => :step(:later(try read_number(bytes, edit at)))
    else => :step(:earlier(try read_number(bytes, edit at)))
  }

  header
}

fn read_size(bytes: [u8], edit at: Int) -> Size? fails Damage {
  require 0 <= at <= bytes.size

  claim old at <= at <= bytes.size

  size = Size.of(try read_number(bytes, edit at)) else fail :number_too_large
  size
}

// Returns none if the bytes end inside the number.
fn read_number(bytes: [u8], edit at: Int) -> u64? fails Damage {
  require 0 <= at <= bytes.size

  claim old at <= at <= bytes.size
  claim match number_at(bytes, old at) {
    :found(n, end) => succeeds and result == n and at == end
    :incomplete => succeeds and result is none
    :too_large => fails :number_too_large
  }

  claim if succeeds and result is some(n) { old at + varint(n).size <= at } by {
    varint_is_shortest(bytes[old at..])
  }

  claim every n: u64 {
    if appears_at(bytes, varint(n), old at) {
      succeeds and result == n and at == old at + varint(n).size
    }
  }

  number = leb128.read(bytes, edit at)
  if number is none and bytes.size - at >= leb128.max_size { fail :number_too_large }
  number
}

// The format, for claims.
pub spec fn encoding(frame: Frame) -> List<u8> {
  match frame {
    :piece(header) => [opening(header)]
      + channel_field(header)
      + kind_field(header)
      + size_field(header)
      + time_field(header)
    :piece_size(size) => [0x0f] + varint(u64(size))
    :abandon(channel) => [0x1f] + varint(channel)
    :close(channel) => [0x2f] + varint(channel)
  }
}

spec fn opening(header: Header) -> u8 {
  kind = if header.kind is none { 0 } else { 0x80 }
  size = if header.size is none { 0 } else { 0x40 }
  timing = match header.timing {
    :same_time => 0x00
    :same_step => 0x10
    :step(:later(_)) => 0x20
    :step(:earlier(_)) => 0x30
  }

  u8(kind + size + timing + min(Int(header.channel), 14))
}

spec fn channel_field(header: Header) -> List<u8> {
  if header.channel >= 14 { varint(header.channel) } else { [] }
}

spec fn kind_field(header: Header) -> List<u8> {
  if header.kind is some(kind) { varint(kind) } else { [] }
}

spec fn size_field(header: Header) -> List<u8> {
  if header.size is some(size) { varint(u64(size)) } else { [] }
}

spec fn time_field(header: Header) -> List<u8> {
  if header.timing is :step(:later(distance) | :earlier(distance)) { varint(distance) } else { [] }
}

spec fn varint(n: u64) -> List<u8> { leb128.encoding(Int(n)) }

// What some bytes begin with. A frame comes with the number of bytes that it takes up.
pub spec type Parsed = found(Frame, Int) | incomplete | damaged(Damage)

// The format as it's read, for claims.
pub spec fn first_frame(bytes: [u8]) -> Parsed {
  opaque

  claim if result is :found(_, size) { 1 <= size <= bytes.size }

  first = bytes.first() else return :incomplete
  if first % 16 == 15 { notice_in(first, bytes) } else { header_in(first, bytes) }
}

spec fn notice_in(first: u8, bytes: [u8]) -> Parsed {
  if first != 0x0f and first != 0x1f and first != 0x2f { return :damaged(:unknown_notice(first)) }
  number = number_at(bytes, 1)
  :found(n, end) = number else return number.problem()
  if first == 0x1f { return :found(:abandon(n), end) }
  if first == 0x2f { return :found(:close(n), end) }
  if n > 1 << 56 { return :damaged(:number_too_large) }
  if n == 0 { :damaged(:zero_piece_size) } else { :found(:piece_size(Int(n)), end) }
}

spec fn header_in(first: u8, bytes: [u8]) -> Parsed {
  states_kind = first / 128 == 1
  states_size = first / 64 % 2 == 1
  timing_code = first / 16 % 4

  channel_field: Number = if first % 16 == 14 {
    number_at(bytes, 1)
  } else {
    :found(u64(first % 16), 1)
  }

  :found(channel, kind_at) = channel_field else return channel_field.problem()
  kind_field = field_at(bytes, kind_at, states_kind)
  :found(kind, size_at) = kind_field else return kind_field.problem()
  size_field = field_at(bytes, size_at, states_size)
  :found(size, time_at) = size_field else return size_field.problem()
  if size > 1 << 56 { return :damaged(:number_too_large) }
  time_field = field_at(bytes, time_at, timing_code >= 2)
  :found(distance, end) = time_field else return time_field.problem()

  timing: Timing = match timing_code {
    0 => :same_time
    1 => :same_step
    2 => :step(:later(distance))
    else => :step(:earlier(distance))
  }

  header = Header {
    channel,
    kind: if states_kind { kind } else { none },
    size: if states_size { Int(size) } else { none },
    timing,
  }

  :found(:piece(header), end)
}

// A number comes with the position after it.
spec type Number = found(u64, Int) | incomplete | too_large

spec fn Number.problem(self) -> Parsed {
  if self is :too_large { :damaged(:number_too_large) } else { :incomplete }
}

spec fn field_at(bytes: [u8], at: Int, is_stated: Bool) -> Number {
  if is_stated { number_at(bytes, at) } else { :found(0, at) }
}

spec fn number_at(bytes: [u8], at: Int) -> Number {
  opaque

  claim if result is :found(_, end) { at < end <= bytes.size }

  if at < 0 or at > bytes.size { return :incomplete }
  size = leb128.end(bytes[at..], 0)
  if size > 0 { return :found(leb128.first(bytes[at..]), at + size) }
  if bytes.size - at >= 10 { :too_large } else { :incomplete }
}
