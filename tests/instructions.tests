// Each instruction by itself, and each fault.

import backtrack { Cause, Fault }
import ./helpers { load, solutions }
import ./messages { message_of }

const lowest = Int.min_value()
const highest = Int.max_value()

// Runs some lines with two numbers in r1 and r2, and returns r3.
fn r3_after(lines: Str, r1: Int, r2: Int) -> Int {
  found = solutions("""
    .memory cells 4
    .scoreboard scores 2
    set r1, {r1}
    set r2, {r2}
    {lines}
    end: yield r0, [0]
    """)

  found[0].registers[3]
}

test r3_after {
  "set r3, r1 + 5", 2, 0                           => 7
  "add r3, r1, r2 - 1", 2, 3                       => 4
  "add r3, r1, r2", highest, 1                     => lowest
  "sub r3, r1, r2 + 1", 2, 3                       => -2
  "mul r3, r1, r2", -4, 3                          => -12
  "mul r3, r1, r2", highest, 2                     => -2
  "div r3, r1, r2", -7, 2                          => -3
  "div r3, r1, r2", lowest, -1                     => lowest
  "rem r3, r1, r2", -7, 2                          => -1
  "rem r3, r1, r2", lowest, -1                     => 0
  "and r3, r1, r2", 12, 10                         => 8
  "or r3, r1, r2", 12, 10                          => 14
  "xor r3, r1, r2", 12, 10                         => 6
  "shl r3, r1, r2", 3, 63                          => lowest
  "shr r3, r1, r2", -1, 60                         => 15
  "popcount r3, r1", -2, 0                         => 63
  "ctz r3, r1", 24, 0                              => 3
  "ctz r3, r1", 0, 0                               => 64
  "store r1, [r2 + r2 + 1]\nload r3, [3]", 9, 1    => 9
  "store_score r1, [r2]\nload_score r3, [1]", 9, 1 => 9
  "store_score r1, [1]\nload r3, [1]", 9, 0        => 0
  "jump end\nset r3, 1", 0, 0                      => 0
  "call r15, f\nadd r3, r3, 1\njump end\nf: set r3, 4\nreturn r15", 0, 0 => 5
}

test "a hexadecimal number can set a word's top bit" {
  found = solutions("set r1, 0x8000000000000000\nyield r0, [0]")
  expect found.map(solution => solution.registers[1]) == [-9223372036854775808]
}

// Whether a branch is taken when its register is below, at and above its value.
fn taken(branch: Str) -> List<Bool> {
  [-1, 0, 1].map(r1 => r3_after("{branch} r1, r2, end\nset r3, 1", r1, 0) == 0)
}

test taken {
  "beq" => [false, true, false]
  "bne" => [true, false, true]
  "blt" => [true, false, false]
  "ble" => [true, true, false]
  "bgt" => [false, false, true]
  "bge" => [false, true, true]
}

// Loading and its claim both ask the table of operands which instructions write a register, so the
// proof wouldn't notice if one were refused for only reading r0.
test "each instruction that only reads its first register may read r0" {
  var lines: List<Text> = ["store r0, [0]", "store_score r0, [0]", "return r0", "yield r0, [0]"]
  for branch in ["beq", "bne", "blt", "ble", "bgt", "bge"] { lines.push("{branch} r0, 1, top") }
  for line in lines {
    var processor = load(".memory a 1\n.scoreboard b 1\ntop: {line}")
    _ = processor.run(1)
    expect processor.cycles == 1
  }
}

fn cause_of(line: Str, r1: Int) -> Cause? {
  _ = r3_after(line, r1, 0) catch Fault(fault) {
    expect fault.at == 2
    return fault.cause
  }

  none
}

test cause_of {
  "load r3, [r1]", 3        => none
  "load r3, [r1]", 4        => :bad_address(4)
  "store r3, [r1]", -1      => :bad_address(-1)
  "load_score r3, [r1]", -1 => :bad_scoreboard_address(-1)
  "store_score r3, [r1]", 2 => :bad_scoreboard_address(2)
  "div r3, r2, r1", 0       => :division_by_zero
  "rem r3, r2, r1", 0       => :division_by_zero
  "shl r3, r2, r1", 64      => :bad_shift(64)
  "shr r3, r2, r1", -1      => :bad_shift(-1)
  "return r1", 4            => :bad_return(4)
  "return r1", -1           => :bad_return(-1)
  "yield r1, [1]", 3        => none
  "yield r1, [1]", 4        => :bad_yield(1, 4)
  "yield r1, [1]", -1       => :bad_yield(1, -1)
  "yield r1, [r1]", highest => :bad_yield(highest, highest)
  "yield r0, [r1]", lowest  => :bad_yield(lowest, 0)
  "commit", 0               => :bad_commit(-1)
  "commit_to r1", 0         => none
  "commit_to r1", 1         => :bad_commit(1)
}

test "a fault changes nothing, and is reported again" {
  var processor = load("set r1, 5\ndiv r1, r1, 0")
  for _ in 0..2 {
    expect processor.next() fails Fault { at: 1, cause: :division_by_zero }
  }

  expect processor.registers[1] == 5 and processor.cycles == 1
}

test "running past the last instruction is a fault" {
  expect solutions("") fails Fault { at: 0, cause: :ran_off_end }
  expect solutions("set r1, 1") fails Fault { at: 1, cause: :ran_off_end }
}

test "the input is at the start of memory, and a yield hands over the words that it names" {
  [solution] =
    solutions(".memory a 4\nset r1, 3\nyield r1, [1]", [7, 8, 9]) else panic("not one solution")

  expect solution.words == [8, 9, 0] and solution.cycles == 5
}

fn fault_message(source: Str) -> Text? { message_of(() => solutions(source)) }

test fault_message {
  "set r1, 1\nload r1, [r1]" => "instruction 1: address 1 is outside memory"
  "commit"                   => "instruction 0: a commit would discard more choices than are open"
  "commit_to 2"              => "instruction 0: a commit would keep 2 choices, and fewer are open"
  "load_score r1, [2]"       => "instruction 0: address 2 is outside the scoreboard"
  "rem r1, r1, 0"            => "instruction 0: division by zero"
  "shl r1, r1, 64"           => "instruction 0: a shift by 64 isn't from 0 to 63"
  "set r1, 9\nreturn r1"     => "instruction 1: a return to 9 is outside the program"
  "set r1, 2\nyield r1, [5]" => "instruction 1: memory doesn't have 2 words at address 5"
  "set r1, 1"                => "instruction 1: the program ran past its last instruction"
}
