// Wraps bytes so that damage to them shows. An envelope is a CRC-32 of all that follows, the size
// of the contents in eight bytes, and then the contents. Both numbers are little-endian.
//
// The CRC always shows a changed byte, but only the size is sure to show bytes that were cut off or
// added.

import crc

pub fn wrap(contents: [u8]) -> List<u8> {
  claim is_intact(result) and result[12..] == contents

  var checked = List<u8>(), envelope = List<u8>()
  checked.put_le64(u64(contents.size))
  checked.extend(contents)
  envelope.put_le32(crc.crc32(0, checked))
  envelope.extend(checked)
  envelope
}

// Returns the contents, or none if the envelope is damaged.
pub fn unwrap(envelope: [u8]) -> [u8]? {
  claim (result is not none) == is_intact(envelope)
  claim if result is some(inside) { inside == envelope[12..] }

  if envelope.size < 12 { return none }
  contents = envelope[12..]
  if envelope.le64(4) != u64(contents.size) { return none }
  if envelope.le32(0) != crc.crc32(0, envelope[4..]) { return none }
  contents
}

pub spec fn is_intact(envelope: [u8]) -> Bool {
  envelope.size >= 12
    and little_endian(envelope[4..12]) == envelope.size - 12
    and little_endian(envelope[..4]) == crc.crc32_of(0, envelope[4..])
}

// At most one of these is intact, so an envelope is refused if it's cut short or added to.
pub proof fn another_size_shows(shorter: [u8], longer: [u8]) {
  require shorter.is_prefix_of(longer), shorter.size < longer.size
  claim not (is_intact(shorter) and is_intact(longer))
}

pub proof fn changed_byte_shows(envelope: [u8], at: Int, byte: u8) {
  require is_intact(envelope), 0 <= at < envelope.size, byte != envelope[at]
  claim not is_intact(envelope.with_item_at(at, byte))

  if at >= 4 { crc.crc32_shows_change(0, envelope[4..], at - 4, byte) }
}
