import ./tests/messages { message_of }

// "add r1, r2, r3 - 2", with 258 words of memory and 3 of scoreboard.
const sample: List<u8> = concat([
  "BTP1",
  [2, 1, 0, 0, 3, 0, 0, 0, 1, 0, 0, 0],
  [1, 1, 2, 3, 0, 0, 0, 0, 254, 255, 255, 255, 255, 255, 255, 255],
])

test "the format, worked by hand" {
  add = Instruction { opcode: :add, a: 1, b: 2, c: 3, constant: -2 }
  program = Program { memory_size: 258, scoreboard_size: 3, code: [add] }
  expect encode(program) == sample
  expect decode(sample) == program
}

// The same program, taking 257 words of input.
const sample_with_input: List<u8> = concat(["BTPI", sample[4..], [1, 1, 0, 0, 0, 0, 0, 0]])

test "the format of a program that declares its input, worked by hand" {
  program = Program { ..decode(sample), input_size: 257 }
  expect encode(program) == sample_with_input
  expect decode(sample_with_input) == program
}

test "a declared input can't be cut off, unmarked or larger than memory" {
  for size in 16..40 { expect decode(sample_with_input[..size]) fails :wrong_size }
  expect decode(sample_with_input + [0]) fails :wrong_size
  expect decode(sample + sample_with_input[32..]) fails :wrong_size
  for size in [u64(259), 1 << 32, u64.max_value()] {
    expect message_of(() => decode(sample_with_input[..32] + size.le_bytes()))
      == "the program takes more input than its memory holds"
  }
}

test "decoding undoes encoding" (
  memory_size: u32,
  scoreboard_size: u32,
  drawn: List<Instruction>,
  drawn_input: u32?,
) {
  code = drawn.map(each_drawn => Instruction {
    ..each_drawn,
    a: if each_drawn.writes_r0() { 1 } else { each_drawn.a },
    target: each_drawn.target % u32(drawn.size),
  })

  input_size = drawn_input.map(size => min(size, memory_size))
  program = Program { memory_size, scoreboard_size, code, input_size }
  expect decode(encode(program)) == program
}

test "bytes that are cut short or run on are refused" {
  for size in 0..16 { expect decode(sample[..size]) fails :bad_header }
  for size in 16..32 { expect decode(sample[..size]) fails :wrong_size }
  expect decode(sample + [0]) fails :wrong_size
}

fn sample_with(offset: Size, byte: u8) -> List<u8> {
  var bytes = copy sample
  bytes[offset] = byte
  bytes
}

test "each bad field is refused" {
  expect decode(sample_with(3, '2')) fails :bad_header
  expect decode(sample_with(15, 255)) fails :wrong_size
  expect decode(sample_with(16, u8(Opcode.all.size))) fails :unknown_opcode(0)
  for offset in 17..=19 {
    expect decode(sample_with(offset, 16)) fails :unknown_register(0)
  }

  expect decode(sample_with(17, 0)) fails :writes_r0(0)
  expect decode(sample_with(20, 1)) fails :bad_target(0)
}

test "a refusal says when the header or the size is bad" {
  expect message_of(() => decode(sample[..15])) == "the bytes don't begin with a program's header"
  expect message_of(() => decode(sample[..31]))
    == "the program isn't the size that its header gives"
}

test "a refusal says which instruction is bad" {
  good = Instruction { opcode: :set, a: 1 }
  program = Program { memory_size: 0, scoreboard_size: 0, code: [good, good, good] }
  cases: List<(Int, u8, Text)> = [
    (0, 255, "instruction 1 has an unknown opcode"),
    (1, 16, "instruction 1 names a register above r15"),
    (2, 16, "instruction 1 names a register above r15"),
    (3, 16, "instruction 1 names a register above r15"),
    (1, 0, "instruction 1 writes r0, which is always 0"),
    (4, 3, "instruction 1 has a target outside the program"),
  ]

  for (offset, byte, expected) in cases {
    var bytes = encode(program)
    bytes[32 + offset] = byte
    expect message_of(() => decode(bytes)) == expected
  }
}

test "a far target keeps all four of its bytes" {
  jump = Instruction { opcode: :jump, target: 0x0403_0201 }
  bytes = encode(Program { memory_size: 0, scoreboard_size: 0, code: [jump] })
  expect bytes[20..24] == [1, 2, 3, 4]
}
