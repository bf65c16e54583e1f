// Writes and reads the bytes of the stream, apart from the messages' own. README.md has the format.
import leb128
import ./damage { Damage }
import ./header { Header, Timing }

// The most bytes of a message that one piece holds.
pub type PieceSize = Size where it >= 1

// Both ends start with this. It keeps headers to about a thousandth of a large transfer.
pub const default_piece_size: PieceSize = 1024

// The fields of a header's first byte.
const has_kind: u8 = 0x80
const has_size: u8 = 0x40
const timing_bits: u8 = 0x30
const channel_bits: u8 = 0x0f

// The values of timing_bits.
const same_time: u8 = 0x00
const same_step: u8 = 0x10
const later: u8 = 0x20
const earlier: u8 = 0x30

// The values of channel_bits that aren't a channel's number.
const channel_follows: u8 = 14
const is_notice: u8 = 15

pub fn write_header(edit out: List<u8>, header: Header) {
  out.push(first_byte(header))
  if header.channel >= channel_follows { leb128.put(edit out, header.channel) }
  if header.kind is some(kind) { leb128.put(edit out, kind) }
  if header.size is some(size) { leb128.put(edit out, u64(size)) }
  if header.timing is :step(:later(distance) | :earlier(distance)) {
    leb128.put(edit out, distance)
  }
}

fn first_byte(header: Header) -> u8 {
  kind: u8 = if header.kind is none { 0 } else { has_kind }
  size: u8 = if header.size is none { 0 } else { has_size }
  timing = match header.timing {
    :same_time => same_time
    :same_step => same_step
    :step(:later(_)) => later
    :step(:earlier(_)) => earlier
  }

  channel = if header.channel < channel_follows { u8(header.channel) } else { channel_follows }
  kind | size | timing | channel
}

// Returns the header at the start of the bytes and how many it took up, or none if more are needed.
pub fn read(bytes: [u8]) -> (Header, Size)? fails Damage {
  first = try bytes.first()
  if (first & channel_bits) == is_notice { fail :unknown_notice(first) }

  var at = 1
  var header = Header.bare(first & channel_bits)
  if header.channel == channel_follows { header.channel = try read_number(bytes, edit at) }
  if (first & has_kind) != 0 { header.kind = try read_number(bytes, edit at) }
  if (first & has_size) != 0 {
    header.size = Size.of(try read_number(bytes, edit at)) else fail :number_too_large
  }

  header.timing = match first & timing_bits {
    wire.same_time => :same_time
    wire.same_step => :same_step
    wire.later => :step(:later(try read_number(bytes, edit at)))
    else => :step(:earlier(try read_number(bytes, edit at)))
  }

  (header, at)
}

// Returns none if the bytes end inside the number.
fn read_number(bytes: [u8], edit at: Int) -> u64? fails Damage {
  require 0 <= at <= bytes.size

  claim old at <= at <= bytes.size

  number = leb128.read(bytes, edit at)
  if number is none and bytes.size - at >= leb128.max_size { fail :number_too_large }
  number
}
