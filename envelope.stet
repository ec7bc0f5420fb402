// Wraps bytes so that damage to them shows. An envelope is a CRC-32 of all that follows, the size
// of the contents in eight bytes, and then the contents. Both numbers are little-endian.
//
// The CRC always shows a changed byte, but only the size is sure to show bytes that were cut off or
// added.

import crc

// Where each part starts. The checksum covers everything from `size_at` on.
const checksum_at = 0
const size_at = checksum_at + 4
const contents_at = size_at + 8

pub fn wrap(contents: [u8]) -> List<u8> {
  claim is_intact(result) and result[contents_at..] == contents

  var checked = List<u8>(), envelope = List<u8>()
  checked.put_le64(u64(contents.size))
  checked.extend(contents)
  envelope.put_le32(crc.crc32(0, checked))
  envelope.extend(checked)
  envelope
}

// Returns the contents, or none if the envelope is damaged.
pub fn unwrap(envelope: [u8]) -> [u8]? {
  claim (result is not none) == is_intact(envelope)
  claim if result is some(inside) { inside == envelope[contents_at..] }

  if envelope.size < contents_at { return none }
  contents = envelope[contents_at..]
  if envelope.le64(size_at) != u64(contents.size) { return none }
  if envelope.le32(checksum_at) != crc.crc32(0, envelope[size_at..]) { return none }
  contents
}

pub spec fn is_intact(envelope: [u8]) -> Bool {
  envelope.size >= contents_at
    and little_endian(envelope[size_at..contents_at]) == envelope.size - contents_at
    and little_endian(envelope[checksum_at..size_at]) == crc.crc32_of(0, envelope[size_at..])
}

// At most one of these is intact, so an envelope is refused if it's cut short or added to.
pub proof fn another_size_shows(shorter: [u8], longer: [u8]) {
  require shorter.is_prefix_of(longer), shorter.size < longer.size
  claim not (is_intact(shorter) and is_intact(longer))
}

pub proof fn changed_byte_shows(envelope: [u8], at: Int, byte: u8) {
  require is_intact(envelope), 0 <= at < envelope.size, byte != envelope[at]
  claim not is_intact(envelope.with_item_at(at, byte))

  if at >= size_at {
    crc.crc32_shows_change(0, envelope[size_at..], at - size_at, byte)
  }
}
