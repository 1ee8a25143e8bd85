import ./tests/messages { message_of }

// The program "abc", and the words 258 and -2. The CRC was worked out by another program.
const sample: List<u8> = concat([
  "BTSV",
  [1, 0, 0, 0, 51, 0, 0, 0, 0, 0, 0, 0, 3, 0, 0, 0, 0, 0, 0, 0],
  "abc",
  [2, 1, 0, 0, 0, 0, 0, 0, 254, 255, 255, 255, 255, 255, 255, 255],
  [103, 188, 159, 157, 3, 148, 231, 145],
])

fn written(program: [u8], words: [Int]) -> List<u8> {
  var writer = Writer(program)
  writer.put(words)
  writer.finish()
}

test "the format, worked by hand" {
  expect written("abc", [258, -2]) == sample

  var reader = Reader(sample)
  expect reader.program == "abc".bytes
  expect reader.word() == 258 and not reader.is_at_end()
  expect reader.word() == -2 and reader.is_at_end()
  expect reader.word() fails :impossible
}

test "reading undoes writing" (program: List<u8>, words: List<Int>) {
  bytes = written(program, words)
  var reader = Reader(bytes)
  expect reader.program == program and reader.words(words.size) == words and reader.is_at_end()
}

test "a count of words that aren't there is refused" {
  var reader = Reader(sample)
  for count in [Int.min_value(), -1, 3, 1 << 40, 1 << 61, Int.max_value()] {
    expect reader.words(count) fails :impossible
  }
}

fn sample_with(offset: Size, byte: u8) -> List<u8> {
  var bytes = copy sample
  bytes[offset] = byte
  bytes
}

test "each kind of damage has its message" {
  for size in 0..4 {
    expect message_of(() => Reader(sample[..size])) == "the bytes aren't a save"
  }

  for size in 4..sample.size {
    expect message_of(() => Reader(sample[..size])) == "the save is damaged"
  }

  for longer in [sample + [0], sample + sample] {
    expect message_of(() => Reader(longer)) == "the save is damaged"
  }

  (other_mark, other_version) = (sample_with(3, 'W'), sample_with(4, 2))
  expect message_of(() => Reader(other_mark)) == "the bytes aren't a save"
  expect message_of(() => Reader(other_version))
    == "the save is of version 2, and only 1 can be resumed"
  for offset in 8..sample.size {
    changed = sample_with(offset, sample[offset] ^ 1)
    expect message_of(() => Reader(changed)) == "the save is damaged"
  }
}

test "a program's size that doesn't leave whole words is refused" {
  for size in [2, 4, 20, 27, 1 << 56, -1] {
    var bytes = copy sample[..43]
    bytes.store_le64(16, u64.wrap(size))
    bytes.put_le64(crc.crc64(0, bytes))
    expect message_of(() => Reader(bytes)) == "the save holds a state that no search can reach"
  }
}
