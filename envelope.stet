// Wraps bytes so that damage to them shows. An envelope is a CRC-32 of all that follows, the size
// of the contents in eight bytes, and then the contents. Both numbers are little-endian.
//
// The CRC always shows a changed byte, but only the size is sure to show bytes that were cut off or
// added.

import crc

pub fn wrap(contents: [u8]) -> List<u8> {
  var checked = List<u8>(), envelope = List<u8>()
  checked.put_le64(u64(contents.size))
  checked.extend(contents)
  envelope.put_le32(crc.crc32(0, checked))
  envelope.extend(checked)
  envelope
}

// Returns the contents, or none if the envelope is damaged.
pub fn unwrap(envelope: [u8]) -> [u8]? {
  if envelope.size < 12 { return none }
  contents = envelope[12..]
  if envelope.le64(4) != u64(contents.size) { return none }
  if envelope.le32(0) != crc.crc32(0, envelope[4..]) { return none }
  contents
}
