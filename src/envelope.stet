// What surrounds the automaton in a packed file. The numbers are little-endian.
//
//   4 bytes  "XWD1"
//   8 bytes  the size of the automaton in bytes
//   …        the automaton
//   4 bytes  how many words it holds
//   4 bytes  the CRC-32 of all the bytes before these
must not panic

import crc

pub const magic = "XWD1"
pub const header_size = 12
pub const trailer_size = 8

pub table Damage | message: Str {
  wrong_format   | "it isn't a packed dictionary"
  truncated      | "it's truncated"
  trailing_bytes | "it has extra bytes at the end"
  bad_checksum   | "its checksum is wrong"
}

pub data Contents {
  // The trailer is left on the end, so that even the last arc can be read with one 8-byte load.
  padded_automaton: [u8],
  word_count: u32,
} where padded_automaton.size >= trailer_size

pub fn seal(automaton: [u8], word_count: u32) -> List<u8> {
  require automaton.size < 1 << 47

  var file = copy magic.bytes
  file.put_le64(u64(automaton.size))
  file.extend(automaton)
  file.put_le32(word_count)
  file.put_le32(crc.crc32(0, file))
  file
}

pub fn open(file: [u8]) -> Contents {
  claim succeeds == (file.starts_with(magic) and has_stated_size(file) and has_right_checksum(file))
  claim if succeeds { result.padded_automaton.size == file.size - header_size }
  claim if succeeds {
    result.word_count == file.load_le32(file.size - trailer_size)
  }

  if not magic.bytes.starts_with(file.first_items(magic.size)) { fail Damage.wrong_format }
  if file.size < header_size + trailer_size { fail Damage.truncated }

  stated_size = file.load_le64(magic.size)
  actual_size = u64(file.size - header_size - trailer_size)
  if actual_size < stated_size { fail Damage.truncated }
  if actual_size > stated_size { fail Damage.trailing_bytes }

  checksum_at = file.size - 4
  if file.load_le32(checksum_at) != crc.crc32(0, file[..checksum_at]) { fail Damage.bad_checksum }

  Contents { padded_automaton: file[header_size..], word_count: file.load_le32(checksum_at - 4) }
}

spec fn has_stated_size(file: [u8]) -> Bool {
  file.size >= 20 and file.load_le64(4) == file.size - 20
}

spec fn has_right_checksum(file: [u8]) -> Bool {
  file.size >= 4 and file.load_le32(file.size - 4) == crc.crc32(0, file[..file.size - 4])
}

pub fn is_accepted(file: [u8]) -> Bool {
  _ = open(file) catch _ { return false }
  true
}

// A good file that's cut short anywhere is refused, even if the checksum happens to fit.
pub proof fn truncation_is_refused(file: [u8], kept: Size) {
  require kept < file.size
  claim if is_accepted(file) { not is_accepted(file[..kept]) }
}

// So is one that has had any one of its bytes changed.
pub proof fn changed_byte_is_refused(file: [u8], changed: [u8], at: Size, byte: u8) {
  require at < file.size, byte != file[at], changed == file.with_item_at(at, byte)
  claim if is_accepted(file) { not is_accepted(changed) }

  spec checked = file.size - 4
  if at < checked { crc.crc32_shows_change(0, file[..checked], at, byte) }
}
