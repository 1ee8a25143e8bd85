// The outside of a save, which holds a program's bytes and some words, and shows any damage.
//
// Numbers are little-endian. It has "BTSV" and the version as a u32, and then as u64s the size of
// the whole save and of the program. The program and the words follow, and last a CRC-64 of all
// that's before it. The size shows a save that's cut or lengthened, and the CRC any changed byte.

must not panic

import crc

const mark = "BTSV"
const version = 1
const header_size = 24
const checksum_size = 8

// Why some bytes can't be resumed.
pub type BadSave =
  | not_a_save
  | other_version(u32)
  | damaged
  | impossible  // It shows no damage, but no processor would have saved it.
  | too_many_cycles

pub BadSave is Shown {
  fn text(self) -> Text {
    match self {
      :not_a_save => "the bytes aren't a save"
      :other_version(found) => "the save is of version {found}, and only {version} can be resumed"
      :damaged => "the save is damaged"
      :impossible => "the save holds a state that no search can reach"
      :too_many_cycles => "the save's cycle count is 2^62 or more"
    }
  }
}

// Whether some bytes have the mark, the version, and their own size and checksum.
pub spec fn is_intact(bytes: [u8]) -> Bool {
  bytes.size >= 32
    and bytes.starts_with("BTSV")
    and bytes.load_le32(4) == 1
    and bytes.load_le64(8) == bytes.size
    and bytes.load_le64(bytes.size - 8) == crc.crc64_of(0, bytes[..bytes.size - 8])
}

// Whether some bytes are an envelope that holds this program and these words.
pub spec fn holds(bytes: [u8], program: [u8], words: [Int]) -> Bool {
  is_intact(bytes)
    and bytes.load_le64(16) == program.size
    and bytes.size == 32 + program.size + 8 * words.size
    and bytes[24..24 + program.size] == program
    and words_in(bytes[24 + program.size..bytes.size - 8]) == words
}

pub spec fn program_in(bytes: [u8]) -> [u8] {
  end = words_start(bytes)
  if end <= bytes.size { bytes[24..end] } else { [] }
}

spec fn words_in(bytes: [u8]) -> [Int] {
  claim result.size == bytes.size / 8
  claim every at in 0..result.size { result[at] == Int.wrap(bytes.load_le64(8 * at)) }

  range_list(0, bytes.size / 8).map(at => Int.wrap(bytes.le64(8 * at) else 0))
}

// A save isn't intact once it's cut short, lengthened or changed in any one byte.
pub proof fn damage_shows(bytes: [u8], at: Int, byte: u8, more: [u8]) {
  require is_intact(bytes), 0 <= at < bytes.size

  claim not is_intact(bytes[..at])
  claim more.size == 0 or not is_intact(bytes + more)
  claim byte == bytes[at] or not is_intact(bytes.with_item_at(at, byte))

  end = bytes.size - 8
  if at < end { crc.crc64_shows_change(0, bytes[..end], at, byte) }
}

// Only one envelope holds a given program and words.
pub proof fn has_one_form(one: [u8], other: [u8], program: [u8], words: [Int]) {
  require holds(one, program, words), holds(other, program, words)

  claim one == other

  (start, end) = (24 + program.size, one.size - 8)
  loads_same(one, 8, other, 8)
  loads_same(one, 16, other, 16)
  prove every at in start..end { one[at] == other[at] } by {
    word = (at - start) / 8
    prove words_in(one[start..end])[word] == words_in(other[start..end])[word]
  }
}

pub type Writer { bytes: List<u8> } where bytes.size >= header_size
  claim @bytes.starts_with("BTSV") and @bytes.load_le32(4) == 1
  claim words_start(@bytes) <= @bytes.size and (@bytes.size - words_start(@bytes)) % 8 == 0

spec fn words_start(bytes: [u8]) -> Int { 24 + Int(bytes.le64(16) else 0) }

pub spec fn Writer.program(self) -> [u8] { @bytes[24..words_start(@bytes)] }

pub spec fn Writer.words(self) -> [Int] { words_in(@bytes[words_start(@bytes)..]) }

pub fn Writer.new(program: [u8]) -> Writer {
  claim result.program() == program and result.words() == []

  var bytes = copy mark.bytes
  bytes.put_le32(version)
  bytes.put_le64(0)  // The whole size isn't known until `finish`.
  bytes.put_le64(u64(program.size))
  bytes.extend(program)
  Writer { bytes }
}

pub fn Writer.put(edit self, words: [Int]) {
  claim @program() == (old self).program() and @words() == (old self).words() + words

  for done, word in words {
    invariant @bytes.size == old @bytes.size + 8 * done and @bytes[..old @bytes.size] == old @bytes
    invariant every at in 0..done {
      Int.wrap(@bytes.load_le64(old @bytes.size + 8 * at)) == words[at]
    }

    @bytes.put_le64(u64.wrap(word))
  }
}

pub fn Writer.finish(take self) -> List<u8> {
  claim holds(result, (old self).program(), (old self).words())

  var bytes = take @bytes
  bytes.store_le64(8, u64(bytes.size + checksum_size))
  bytes.put_le64(crc.crc64(0, bytes))
  bytes
}

pub type Reader { pub readonly program: [u8], unread: [u8] }

// The words that haven't been read.
pub spec fn Reader.rest(self) -> [Int] { words_in(@unread) }

// Checks all of the bytes for damage before any are read.
pub fn Reader.new(bytes: [u8]) -> Reader fails BadSave {
  claim if succeeds { holds(bytes, result.program, result.rest()) }
  claim succeeds
    == (is_intact(bytes)
      and 32 + bytes.load_le64(16) <= bytes.size
      and (bytes.size - bytes.load_le64(16)) % 8 == 0)

  if not bytes.starts_with(mark) { fail :not_a_save }
  found = bytes.le32(4) else fail :damaged
  if found != version { fail :other_version(found) }

  end = bytes.size - checksum_size
  if end < header_size or bytes.load_le64(8) != bytes.size { fail :damaged }
  if bytes.load_le64(end) != crc.crc64(0, bytes[..end]) { fail :damaged }

  contents = bytes[header_size..end]
  program_size = Size.of(bytes.load_le64(16)) else fail :impossible
  if program_size > contents.size or (contents.size - program_size) % 8 != 0 { fail :impossible }
  Reader { program: contents[..program_size], unread: contents[program_size..] }
}

pub fn Reader.is_at_end(self) -> Bool {
  claim result == (@rest().size == 0)

  @unread.size < 8
}

pub fn Reader.word(edit self) -> Int fails BadSave {
  claim succeeds == ((old self).rest().size > 0)
  claim if succeeds {
    result == (old self).rest()[0] and @rest() == (old self).rest()[1..]
  }

  if @is_at_end() { fail :impossible }
  word = Int.wrap(@unread.load_le64(0))
  @unread = @unread[8..]
  word
}

// The count may be forged, so nothing is allocated unless the words are there.
pub fn Reader.words(edit self, count: Int) -> List<Int> fails BadSave {
  claim succeeds == (0 <= count <= (old self).rest().size)
  claim if succeeds {
    result == (old self).rest()[..count] and @rest() == (old self).rest()[count..]
  }

  if not (0 <= count <= @unread.size / 8) { fail :impossible }
  words = @unread[..8 * count].load_le64s(bits => Int.wrap(bits))
  @unread = @unread[8 * count..]
  words
}
