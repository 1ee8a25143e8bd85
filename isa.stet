// The instruction set, and a program's bytes. README.md says what each instruction does.
//
// Numbers are little-endian. A program is a header of 16 bytes, and then 16 for each instruction:
//
//   header       "BTP1", then as u32s the words of memory, the words of scoreboard, and the number
//                of instructions
//   instruction  a byte each for the opcode and the registers a, b and c, then the target as a u32,
//                and the constant as an i64
//
// A program that declares its input begins with "BTPI" instead, and ends with 8 more bytes, which
// are the words of input as a u64.

must not panic

pub const register_count = 16

const magic = "BTP1"
const magic_with_input = "BTPI"
const header_size = 16
const instruction_size = 16
const trailer_size = 8

pub type Register = u8 where it < register_count

// How an operand is written in assembly. The value x is register c plus the constant.
pub type Operand =
  | destination  // Register a, which is written.
  | source       // Register a, which is read.
  | left         // Register b.
  | value        // x.
  | address      // Register b plus x.
  | target

// An opcode's byte is its position here, so new ones go at the end.
pub table Opcode | mnemonic: Str | operands: [Operand] {
  set            | "set"         | [:destination, :value]
  add            | "add"         | [:destination, :left, :value]
  subtract       | "sub"         | [:destination, :left, :value]
  multiply       | "mul"         | [:destination, :left, :value]
  divide         | "div"         | [:destination, :left, :value]
  remainder      | "rem"         | [:destination, :left, :value]
  bit_and        | "and"         | [:destination, :left, :value]
  bit_or         | "or"          | [:destination, :left, :value]
  bit_xor        | "xor"         | [:destination, :left, :value]
  shift_left     | "shl"         | [:destination, :left, :value]
  shift_right    | "shr"         | [:destination, :left, :value]
  count_ones     | "popcount"    | [:destination, :value]
  trailing_zeros | "ctz"         | [:destination, :value]
  load           | "load"        | [:destination, :address]
  store          | "store"       | [:source, :address]
  load_score     | "load_score"  | [:destination, :address]
  store_score    | "store_score" | [:source, :address]
  jump           | "jump"        | [:target]
  if_equal       | "beq"         | [:source, :value, :target]
  if_not_equal   | "bne"         | [:source, :value, :target]
  if_less        | "blt"         | [:source, :value, :target]
  if_at_most     | "ble"         | [:source, :value, :target]
  if_greater     | "bgt"         | [:source, :value, :target]
  if_at_least    | "bge"         | [:source, :value, :target]
  call           | "call"        | [:destination, :target]
  jump_back      | "return"      | [:source]
  yield          | "yield"       | [:source, :address]
  choose         | "choose"      | [:target]
  pick           | "pick"        | [:destination, :left, :value]
  backtrack      | "fail"        | []
  commit         | "commit"      | []
  mark           | "mark"        | [:destination]
  commit_to      | "commit_to"   | [:value]
}

pub data Instruction {
  opcode: Opcode,
  a: Register = 0,
  b: Register = 0,
  c: Register = 0,
  target: u32 = 0,
  constant: Int = 0,
}

pub data Program {
  memory_size: u32,
  scoreboard_size: u32,
  code: List<Instruction>,
  input_size: u32? = none,  // If it's declared.
}

// Why some bytes aren't a program. The number is the position of the instruction, from 0.
pub type Malformed =
  | bad_header
  | wrong_size
  | unknown_opcode(Size)
  | unknown_register(Size)
  | writes_r0(Size)
  | bad_target(Size)
  | bad_input_size

pub Malformed is Shown {
  fn text(self) -> Text {
    match self {
      :bad_header => "the bytes don't begin with a program's header"
      :wrong_size => "the program isn't the size that its header gives"
      :unknown_opcode(at) => "instruction {at} has an unknown opcode"
      :unknown_register(at) => "instruction {at} names a register above r15"
      :writes_r0(at) => "instruction {at} writes r0, which is always 0"
      :bad_target(at) => "instruction {at} has a target outside the program"
      :bad_input_size => "the program takes more input than its memory holds"
    }
  }
}

pub fn Instruction.writes_r0(self) -> Bool { @a == 0 and @opcode.operands.has(:destination) }

pub fn encode(program: Program) -> List<u8> {
  require program.code.size <= u32.max_value()

  claim is_encoding(result, program)

  mark = if program.input_size is none { magic } else { magic_with_input }
  var bytes = copy mark.bytes
  bytes.put_le32(program.memory_size)
  bytes.put_le32(program.scoreboard_size)
  bytes.put_le32(u32(program.code.size))
  spec header = bytes
  for done, instruction in program.code {
    invariant bytes.size == 16 + 16 * done and bytes[..16] == header
    invariant every at in 0..done { spells(instruction_bytes(bytes, at), program.code[at]) }

    bytes.extend([u8(Int(instruction.opcode)), instruction.a, instruction.b, instruction.c])
    bytes.put_le32(instruction.target)
    bytes.put_le64(u64.wrap(instruction.constant))
  }

  if program.input_size is some(size) { bytes.put_le64(size) }
  bytes
}

// The bytes of the instruction at this position.
spec fn instruction_bytes(bytes: [u8], at: Int) -> [u8] {
  require at >= 0, 32 + 16 * at <= bytes.size

  bytes[16 + 16 * at..32 + 16 * at]
}

spec fn spells(bytes: [u8], instruction: Instruction) -> Bool {
  bytes.size == 16
    and Int(instruction.opcode) == bytes[0]
    and (instruction.a, instruction.b, instruction.c) == (bytes[1], bytes[2], bytes[3])
    and instruction.target == bytes.load_le32(4)
    and instruction.constant == Int.wrap(bytes.load_le64(8))
}

// Whether some bytes have each of a program's fields in its place.
pub spec fn is_encoding(bytes: [u8], program: Program) -> Bool {
  end = 16 + 16 * program.code.size
  is_framed = if program.input_size is some(size) {
    bytes.size == end + 8 and bytes.starts_with("BTPI") and size == bytes.load_le64(end)
  } else {
    bytes.size == end and bytes.starts_with("BTP1")
  }

  is_framed
    and program.memory_size == bytes.load_le32(4)
    and program.scoreboard_size == bytes.load_le32(8)
    and program.code.size == bytes.load_le32(12)
    and every at, instruction in program.code { spells(instruction_bytes(bytes, at), instruction) }
}

// Whether memory has room for any input that the program declares.
pub spec fn input_fits(program: Program) -> Bool {
  (program.input_size else 0) <= program.memory_size
}

// Whether the input fits, each target is in the code, and nothing writes r0.
pub spec fn is_loadable(program: Program) -> Bool {
  input_fits(program) and every instruction in program.code {
    instruction.target < program.code.size and not instruction.writes_r0()
  }
}

pub proof fn decoding_undoes_encoding(bytes: [u8], program: Program) {
  require is_encoding(bytes, program), is_loadable(program), bytes.size <= Size.max_items()

  claim decode(bytes) == program
}

pub proof fn has_one_encoding(one: [u8], other: [u8], program: Program) {
  require is_encoding(one, program), is_encoding(other, program)

  claim one == other

  prove every at in 16..16 + 16 * program.code.size { one[at] == other[at] } by {
    (a, b) = (instruction_bytes(one, at / 16 - 1), instruction_bytes(other, at / 16 - 1))
    prove spells(a, program.code[at / 16 - 1]) and spells(b, program.code[at / 16 - 1])
  }
}

// Whether some bytes are an instruction that a program with `count` of them may have.
spec fn is_instruction(bytes: [u8], count: Int) -> Bool {
  bytes.size == 16
    and Opcode.all.get(bytes[0]) is some(opcode)
    and bytes[1] < 16
    and bytes[2] < 16
    and bytes[3] < 16
    and (bytes[1] != 0 or not opcode.operands.has(:destination))
    and bytes.load_le32(4) < count
}

spec fn is_program(bytes: [u8]) -> Bool {
  if bytes.size < 16 { return false }
  count = Int(bytes.load_le32(12))
  end = 16 + 16 * count
  is_framed = if bytes.starts_with("BTPI") {
    bytes.size == end + 8 and bytes.load_le64(end) <= bytes.load_le32(4)
  } else {
    bytes.size == end and bytes.starts_with("BTP1")
  }

  is_framed and every at in 0..count { is_instruction(instruction_bytes(bytes, at), count) }
}

pub fn decode(bytes: [u8]) -> Program fails Malformed {
  // It accepts every well-formed program and nothing else, and reads each field from its place.
  claim succeeds == is_program(bytes)
  claim if succeeds { is_encoding(bytes, result) and is_loadable(result) }

  has_input = bytes.starts_with(magic_with_input)
  if bytes.size < header_size or not (has_input or bytes.starts_with(magic)) { fail :bad_header }
  (memory_size, count) = (bytes.load_le32(4), Int(bytes.load_le32(12)))
  end = header_size + instruction_size * count
  if bytes.size != end + (if has_input { trailer_size } else { 0 }) { fail :wrong_size }

  var input_size: u32? = none
  if has_input {
    if bytes.load_le64(end) > memory_size { fail :bad_input_size }
    input_size = u32(bytes.load_le64(end))
  }

  var code = List<Instruction>()
  for at in 0..count {
    invariant code.size == at

    start = header_size + instruction_size * at
    instruction = decode_instruction(bytes[start..start + instruction_size], at)
    if instruction.writes_r0() { fail :writes_r0(at) }
    if instruction.target >= count { fail :bad_target(at) }
    code.push(instruction)
  }

  Program { memory_size, scoreboard_size: bytes.load_le32(8), code, input_size }
}

fn decode_instruction(bytes: [u8], at: Size) -> Instruction fails Malformed {
  require bytes.size == instruction_size

  Instruction {
    opcode: Opcode.all.get(bytes[0]) else fail :unknown_opcode(at),
    a: Register.of(bytes[1]) else fail :unknown_register(at),
    b: Register.of(bytes[2]) else fail :unknown_register(at),
    c: Register.of(bytes[3]) else fail :unknown_register(at),
    target: bytes.load_le32(4),
    constant: Int.wrap(bytes.load_le64(8)),
  }
}
