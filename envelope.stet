// The outside of a save, which holds a program's bytes and some words, and shows any damage.
//
// Numbers are little-endian. It has "BTSV" and the version as a u32, and then as u64s the size of
// the whole save and of the program. The program and the words follow, and last a CRC-64 of all
// that's before it. The size shows a save that's cut or lengthened, and the CRC any changed byte.

must not panic

import crc

const mark = "BTSV"
const version = 1
const header_size = 24
const checksum_size = 8

// Why some bytes can't be resumed.
pub type BadSave =
  | not_a_save
  | other_version(u32)
  | damaged
  | impossible  // It shows no damage, but no processor would have saved it.
  | too_many_cycles

pub BadSave is Shown {
  fn text(self) -> Text {
    match self {
      :not_a_save => "the bytes aren't a save"
      :other_version(found) => "the save is of version {found}, and only {version} can be resumed"
      :damaged => "the save is damaged"
      :impossible => "the save holds a state that no search can reach"
      :too_many_cycles => "the save's cycle count is 2^62 or more"
    }
  }
}

pub type Writer { bytes: List<u8> } where bytes.size >= header_size

pub fn Writer.new(program: [u8]) -> Writer {
  var bytes = copy mark.bytes
  bytes.put_le32(version)
  bytes.put_le64(0)  // The whole size isn't known until `finish`.
  bytes.put_le64(u64(program.size))
  bytes.extend(program)
  Writer { bytes }
}

pub fn Writer.put(edit self, words: [Int]) {
  for word in words { @bytes.put_le64(u64.wrap(word)) }
}

pub fn Writer.finish(take self) -> List<u8> {
  var bytes = take @bytes
  bytes.store_le64(8, u64(bytes.size + checksum_size))
  bytes.put_le64(crc.crc64(0, bytes))
  bytes
}

pub type Reader { pub readonly program: [u8], unread: [u8] }

// Checks all of the bytes for damage before any are read.
pub fn Reader.new(bytes: [u8]) -> Reader fails BadSave {
  if not bytes.starts_with(mark) { fail :not_a_save }
  found = bytes.le32(4) else fail :damaged
  if found != version { fail :other_version(found) }

  end = bytes.size - checksum_size
  if end < header_size or bytes.load_le64(8) != bytes.size { fail :damaged }
  if bytes.load_le64(end) != crc.crc64(0, bytes[..end]) { fail :damaged }

  contents = bytes[header_size..end]
  program_size = Size.of(bytes.load_le64(16)) else fail :impossible
  if program_size > contents.size or (contents.size - program_size) % 8 != 0 { fail :impossible }
  Reader { program: contents[..program_size], unread: contents[program_size..] }
}

pub fn Reader.is_at_end(self) -> Bool { @unread.size < 8 }

pub fn Reader.word(edit self) -> Int fails BadSave {
  if @is_at_end() { fail :impossible }
  word = Int.wrap(@unread.load_le64(0))
  @unread = @unread[8..]
  word
}

// The count may be forged, so nothing is allocated unless the words are there.
pub fn Reader.words(edit self, count: Int) -> List<Int> fails BadSave {
  if not (0 <= count <= @unread.size / 8) { fail :impossible }
  words = @unread[..8 * count].load_le64s(bits => Int.wrap(bits))
  @unread = @unread[8 * count..]
  words
}
