part of wire

// No way to write a number is shorter than the one that's used.
proof fn varint_is_shortest(bytes: [u8]) {
  claim if leb128.end(bytes, 0) > 0 {
    varint(leb128.first(bytes)).size <= leb128.end(bytes, 0)
  } by {
    cases leb128.end(bytes, 0)
    unfold leb128.value 11
    unfold leb128.encoding 11
  }
}
