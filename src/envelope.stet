// What surrounds the automaton in a packed file. The numbers are little-endian.
//
//   4 bytes  "XWD1", or "XWD2" if it has scores
//   8 bytes  the size of the automaton in bytes
//   …        the automaton
//   4 bytes  how many words it holds
//   …        only in XWD2, a byte for each word's score, in the words' alphabetical order
//   4 bytes  the CRC-32 of all the bytes before these
//
// The scores are kept out of the automaton, so that words still share their endings.
must not panic

import crc
import ./scores

const plain_mark = "XWD1"
const scored_mark = "XWD2"

pub const mark_size = 4
pub const header_size = 12
pub const trailer_size = 8  // without any scores

pub table Damage | message: Str {
  wrong_format   | "it isn't a packed dictionary"
  truncated      | "it's truncated"
  trailing_bytes | "it has extra bytes at the end"
  bad_checksum   | "its checksum is wrong"
  bad_score      | "it has a score above 100"
}

pub data Contents { automaton: [u8], word_count: u32, scores: [u8] }

pub fn is_mark(start: [u8]) -> Bool { start == plain_mark.bytes or start == scored_mark.bytes }

// The scores are left out if they're all those of unrated words.
pub fn seal(automaton: [u8], word_count: u32, word_scores: [u8] = []) -> List<u8> {
  require automaton.size < 1 << 47

  has_scores = word_scores.any(score => score != scores.unrated)
  var file = copy (if has_scores { scored_mark } else { plain_mark }).bytes
  file.put_le64(u64(automaton.size))
  file.extend(automaton)
  file.put_le32(word_count)
  if has_scores { file.extend(word_scores) }
  file.put_le32(crc.crc32(0, file))
  file
}

pub fn open(file: [u8]) -> Contents {
  claim succeeds == (has_stated_size(file) and has_right_checksum(file) and has_valid_scores(file))
  claim if succeeds {
    end = result.automaton.size
    end == file.load_le64(4)
      and end + 20 <= file.size
      and result.word_count == file.load_le32(12 + end)
      and result.scores == file[16 + end..file.size - 4]
      and (result.scores.size == 0 or result.scores.size == result.word_count)
      and every score in result.scores { score <= 100 }
  }

  mark = file.first_items(mark_size)
  if not (is_mark(mark) or plain_mark.bytes.starts_with(mark)) { fail Damage.wrong_format }
  if file.size < header_size + trailer_size { fail Damage.truncated }

  room = file.size - header_size - trailer_size
  if u64(room) < file.load_le64(mark_size) { fail Damage.truncated }

  end = Int(file.load_le64(mark_size))
  word_count = file.load_le32(header_size + end)
  score_count = if mark == scored_mark.bytes { Int(word_count) } else { 0 }
  if room < end + score_count { fail Damage.truncated }
  if room > end + score_count { fail Damage.trailing_bytes }

  checksum_at = file.size - 4
  if file.load_le32(checksum_at) != crc.crc32(0, file[..checksum_at]) { fail Damage.bad_checksum }

  word_scores = file[checksum_at - score_count..checksum_at]
  if word_scores.any(score => score > scores.highest) { fail Damage.bad_score }

  Contents { automaton: file[header_size..][..end], word_count, scores: word_scores }
}

// It has one of the marks, and just the size that a file with that mark should.
spec fn has_stated_size(file: [u8]) -> Bool {
  if file.size < 20 or file.load_le64(4) > file.size - 20 { return false }
  end = Int(file.load_le64(4))
  (file.starts_with("XWD1") and file.size == 20 + end)
    or (file.starts_with("XWD2") and file.size == 20 + end + file.load_le32(12 + end))
}

spec fn has_valid_scores(file: [u8]) -> Bool {
  file.size >= 20 and every at, byte in file {
    if 16 + file.load_le64(4) <= at < file.size - 4 { byte <= 100 }
  }
}

spec fn has_right_checksum(file: [u8]) -> Bool {
  file.size >= 4 and file.load_le32(file.size - 4) == crc.crc32(0, file[..file.size - 4])
}

pub fn is_accepted(file: [u8]) -> Bool {
  _ = open(file) catch _ { return false }
  true
}

// A good file that's cut short anywhere is refused, even if the checksum happens to fit.
pub proof fn truncation_is_refused(file: [u8], kept: Size) {
  require kept < file.size
  claim if is_accepted(file) { not is_accepted(file[..kept]) }
}

// So is one that has had any one of its bytes changed.
pub proof fn changed_byte_is_refused(file: [u8], changed: [u8], at: Size, byte: u8) {
  require at < file.size, byte != file[at], changed == file.with_item_at(at, byte)
  claim if is_accepted(file) { not is_accepted(changed) }

  spec checked = file.size - 4
  if at < checked { crc.crc32_shows_change(0, file[..checked], at, byte) }
}
