// What the assembler makes of a source, and its errors. The rule on an address that names the wrong
// memory has its own file, tests/wrong_memory.tests.

import ./tests/messages { assembly_message }

test "a program with labels, directives and comments" {
  program = assemble("""
    ; Names can stand for constants and addresses.
    .const n 3
    .memory board n * n
    .memory\tflags 2
    .scoreboard best 1
    top:
      load r1, [flags + r2 + r3 - 1]  ; A comment: with a colon.
      blt r1, r4 + n, end
    end: call r15, top
    """)

  expect program.memory_size == 11 and program.scoreboard_size == 1
  expect program.code == [
    Instruction { opcode: :load, a: 1, b: 3, c: 2, constant: 8 },
    Instruction { opcode: :if_less, a: 1, c: 4, constant: 3, target: 2 },
    Instruction { opcode: :call, a: 15, target: 0 },
  ]
}

test "memory and the scoreboard are each laid out from 0, in the order of their directives" {
  program = assemble("""
    .scoreboard best 2
    .memory board 3
    .scoreboard tries 5
    .memory flags 7
    set r1, best
    set r1, board
    set r1, tries
    set r1, flags
    """)

  expect program.code.map(instruction => instruction.constant) == [0, 0, 2, 3]
  expect program.memory_size == 10 and program.scoreboard_size == 7
}

test "an input's length is a constant, and changes nothing else in the program" {
  (above, below) = (".const n 2\n.memory x 1\n", ".memory y 2\nset r1, y")
  plain = assemble(above + below)
  expect plain.input_size is none
  for (text, size) in [("0", u32(0)), ("n", 2), ("2 * n - 1 ; All of memory.", 3)] {
    expect assemble("{above}.input {text}\n{below}") == Program { ..plain, input_size: size }
  }
}

test "any instruction's operands end up in their fields" (drawn: Instruction) {
  Instruction { b, c, constant, .. } = drawn
  a = max(drawn.a, 1)
  for opcode in Opcode.all {
    var expected = Instruction { opcode }, texts = List<Text>()
    for operand in opcode.operands {
      (text, filled): (Text, Instruction) = match operand {
        :destination | :source => ("r{a}", Instruction { ..expected, a })
        :left => ("r{b}", Instruction { ..expected, b })
        :value => ("{constant} + r{c}", Instruction { ..expected, c, constant })
        :address => ("[{constant} + r{c} + r{b}]", Instruction { ..expected, b, c, constant })
        :target => ("here", Instruction { ..expected, target: 1 })
      }

      texts.push(text)
      expected = filled
    }

    expect assemble("fail\nhere: {opcode.mnemonic} {texts.join(", ")}").code[1] == expected
  }
}

fn constant_in(text: Str) -> Int { assemble("set r1, {text}").code[0].constant }

test constant_in {
  "-1 - 2 * 3 + 0x10"    => 9
  "- 2 * -3 - -0x10"     => 22
  "0xffffffffffffffff"   => -1
  "-9223372036854775808" => Int.min_value()
}

test "any word can be written in decimal" (word: Int) { expect constant_in("{word}") == word }

test "a negative constant can be added to a register" {
  expect assemble("set r1, r2 + -3").code
    == [Instruction { opcode: :set, a: 1, c: 2, constant: -3 }]
  expect assemble("load r1, [r2 + -1]").code == assemble("load r1, [r2 - 1]").code
}

// The factors are small enough that no sum of these can overflow.
type DrawnFactor { value: i8, is_named: Bool }
type DrawnTerm { is_subtracted: Bool, first: DrawnFactor, second: DrawnFactor? }

fn DrawnFactor.written(self) -> Text {
  if not @is_named { return "{@value}" }
  if @value < 0 { "-n{-Int(@value)}" } else { "n{@value}" }
}

test "a sum has its arithmetic value, whatever its signs, order and spacing" (
  terms: List<DrawnTerm>,
  register_at: u8,
) {
  var parts = List<Text>(), expected = 0
  for term in terms {
    var part = term.first.written(), product = Int(term.first.value)
    if term.second is some(factor) {
      part.add(" * {factor.written()}")
      product *= factor.value
    }

    parts.push(if term.is_subtracted { "- {part}" } else { "+ {part}" })
    expected += if term.is_subtracted { -product } else { product }
  }

  parts.insert(register_at % (parts.size + 1), "+ r2")

  // The first term has no operator, so one that's subtracted is taken from 0.
  joined = parts.join(" ")
  spaced = if joined.starts_with("+") { joined.trim_prefix("+ ") } else { "0 {joined}" }
  names = List.filled_by(129, n => ".const n{n} {n}\n").join("")
  for sum in [spaced, spaced.replace(" ", "")] {
    expect assemble("{names}set r1, {sum}\nload r1, [{sum}]").code == [
      Instruction { opcode: :set, a: 1, c: 2, constant: expected },
      Instruction { opcode: :load, a: 1, c: 2, constant: expected },
    ]
  }
}

fn problem_in(source: Str) -> Problem? {
  _ = assemble(source) catch error { return error.problem }
  none
}

test problem_in {
  ""                                  => none
  "nop"                               => :unknown_mnemonic("nop")
  "add r1, r2"                        => :operand_count(3)
  "top_1 : jump top_1"                => none
  "set r1, 1, 2"                      => :operand_count(2)
  "commit 1"                          => :operand_count(0)
  "jump"                              => :operand_count(1)
  "add r1, 2, r2"                     => :bad_operand("2")
  "set r16, 1"                        => :bad_operand("r16")
  "set r1,"                           => :bad_operand("")
  "set r1, 1 +"                       => :bad_operand("1 +")
  "set r1, -"                         => :bad_operand("-")
  "set r1, --1"                       => :bad_operand("--1")
  "set r1, 1 + + 2"                   => :bad_operand("1 + + 2")
  "set r1, 1 + -r2"                   => :bad_operand("1 + -r2")
  "set r1, -r2"                       => :bad_operand("-r2")
  "set r1, 1 - r2"                    => :bad_operand("1 - r2")
  "set r1, 2 * r2"                    => :bad_operand("2 * r2")
  "set r1, r2 + r3"                   => :bad_operand("r2 + r3")
  "load r1, [5"                       => :bad_operand("[5")
  "load r1, 5"                        => :bad_operand("5")
  "load r1, [r1+r2+r3]"               => :bad_operand("r1+r2+r3")
  ".const n r1"                       => :bad_operand("r1")
  "a-b:"                              => :bad_name("a-b")
  "r1:"                               => :bad_name("r1")
  ".const 2n 1"                       => :bad_name("2n")
  "a:\n.const a 1"                    => :duplicate_name("a")
  "set r1, n"                         => :undefined_name("n")
  "jump away"                         => :undefined_name("away")
  "set r1, 9223372036854775808"       => :out_of_range("9223372036854775808")
  "set r1, 0x10000000000000000"       => :out_of_range("0x10000000000000000")
  ".memory a -1"                      => :out_of_range("-1")
  ".memory a 0xffffffff\n.memory b 1" => :out_of_range("1")
  ".const n 0\njump n"                => :not_a_target("n")
  "jump end\nend:"                    => :not_a_target("end")
  "mark r0"                           => :writes_r0
  "pick r0, r1, 2"                    => :writes_r0
  "set r0, 1"                         => :writes_r0
}

test "a product or a sum that overflows even 128 bits is refused" {
  square = "{Int.max_value()} * {Int.max_value()}"
  for text in ["{square} * 4", "{square} + {square} + {square}"] {
    expect problem_in("set r1, {text}") == :out_of_range(text)
  }
}

test assembly_message {
  "nop"                                     => "line 1: 'nop' isn't an instruction or a directive"
  "jump"                                    => "line 1: this takes 1 operand"
  "set 1, 1"                                => "line 1: '1' isn't the kind of operand that goes here"
  "r1: fail"                                => "line 1: 'r1' can't be used as a name"
  "a: fail\na: fail"                        => "line 2: 'a' is already defined"
  ".memory a -1"                            => "line 1: '-1' is out of range"
  "jump end\nend:"                          => "line 1: 'end' isn't the label of an instruction"
  "mark r0"                                 => "line 1: r0 is always 0, and can't be written"
  "set r1, -0x8000000000000000"             => "line 1: '-0x8000000000000000' is out of range"
  ".memory x 3\n.input 2\n.input 2\nfail"   => "line 3: the input is already declared"
  ".input 0\n.input 0"                      => "line 2: the input is already declared"
  ".memory x 3\n.input -1\nfail"            => "line 2: '-1' is out of range"
  ".input 4\n.memory x 3\n.scoreboard s 5\nfail" => "line 1: '4' is out of range"
  ".memory x 3\n.input 0x100000001"         => "line 2: '0x100000001' is out of range"
  ".memory x 0xffffffff\n.input 0xffffffff" => none
  ".memory x 3\n.input n\n.const n 2"       => "line 2: 'n' isn't defined"
  ".input"                                  => "line 1: '' isn't the kind of operand that goes here"
  ".input r0"                               => "line 1: 'r0' isn't the kind of operand that goes here"
  ".scoreboard s 1\nload r1, [s]\n.input 1" => "line 3: '1' is out of range"
}

test "an error gives its line" {
  expect assemble("\n\nnop") fails AssemblyError { line: 3, .. }
  expect assembly_message("set r1, 1\r\n\r\njump away\r\nset r1, 2")
    == "line 3: 'away' isn't defined"
}

test "an input that's larger than memory is reported after a mnemonic, and before an operand" {
  expect assembly_message(".input 4\n.memory x 3\nnop")
    == "line 3: 'nop' isn't an instruction or a directive"
  expect assembly_message(".memory x 3\njump away\n.input 4") == "line 3: '4' is out of range"
}
