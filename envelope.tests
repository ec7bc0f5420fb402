test "what's wrapped comes back" (contents: List<u8>) {
  expect unwrap(wrap(contents)) is some(back) and back == contents
}

test "the wrong size is refused, even if the checksum is right" {
  var checked = List<u8>(), envelope = List<u8>()
  checked.put_le64(each(2, 4, 3 + (1 << 32)))
  checked.extend("abc")
  envelope.put_le32(crc.crc32(0, checked))
  expect unwrap(envelope + checked) is none
}
