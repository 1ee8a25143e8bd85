// Turns assembly text into a program. README.md describes the language.

import ./counts { Counts, MemoryKind, Mention, exact_count }
import ./isa { Instruction, Opcode, Program, Register }

pub data AssemblyError { line: Size, problem: Problem }

pub type Problem =
  | unknown_mnemonic(Text)
  | operand_count(Size)  // How many it should have.
  | bad_operand(Text)
  | bad_name(Text)
  | duplicate_name(Text)
  | duplicate_input
  | undefined_name(Text)
  | out_of_range(Text)
  | not_a_target(Text)
  | writes_r0
  | wrong_memory(Text, MemoryKind)  // The address, and the memory that it wrongly names.

pub AssemblyError is Shown {
  fn text(self) -> Text {
    reason = match @problem {
      :unknown_mnemonic(word) => "'{word}' isn't an instruction or a directive"
      :operand_count(count) => "this takes {count.with_noun("operand")}"
      :bad_operand(text) => "'{text}' isn't the kind of operand that goes here"
      :bad_name(name) => "'{name}' can't be used as a name"
      :duplicate_name(name) => "'{name}' is already defined"
      :duplicate_input => "the input is already declared"
      :undefined_name(name) => "'{name}' isn't defined"
      :out_of_range(text) => "'{text}' is out of range"
      :not_a_target(text) => "'{text}' isn't the label of an instruction"
      :writes_r0 => "r0 is always 0, and can't be written"
      :wrong_memory(text, :scoreboard) =>
        "'{text}' is on the scoreboard, and this instruction uses ordinary memory"
      :wrong_memory(text, :ordinary) =>
        "'{text}' is in ordinary memory, and this instruction uses the scoreboard"
    }

    "line {@line}: {reason}"
  }
}

type Symbol { value: Int, is_label: Bool = false, counts: Counts = Counts {} }

// An instruction whose operands wait until every label is known.
type Statement { line: Size, opcode: Opcode, operands: Text }

// An operand that waits to be checked until the source is known to have no other error.
type Address { line: Size, text: Text, mentions: List<Mention>, wrong_memory: MemoryKind }

// An `.input`, which waits to be checked until all of memory is reserved.
type Input { line: Size, text: Text, size: u32 }

type Assembler {
  symbols: Map<Text, Symbol> = Map(),
  statements: List<Statement> = [],
  addresses: List<Address> = [],
  memory_size: u32 = 0,
  scoreboard_size: u32 = 0,
  input: Input? = none,
}

// One of the things that a sum adds or subtracts: a register, or a product.
type Term { text: Str, is_subtracted: Bool }

// What an operand adds up.
type Sum { registers: List<Register>, constant: Int, mentions: List<Mention> }

// Each stage goes through the whole source before the next begins. So their order decides which of
// several errors is reported, and NOTES.md promises this order.
pub fn assemble(source: Str) -> Program fails AssemblyError {
  claim if succeeds {
    result.code.size <= u32.max_value() and isa.input_fits(result)
  }

  var assembler = Assembler {}
  for index, text in source.lines() {
    line = index + 1
    assembler.read_line(text, line) catch problem { fail AssemblyError { line, problem } }
  }

  assembler.check_input()
  assembler.check_code_size()

  var code = List<Instruction>()
  for at in 0..assembler.statements.size {
    code.push(assembler.instruction(at) catch problem {
      fail AssemblyError { line: assembler.statements[at].line, problem }
    })
  }

  assembler.check_addresses()
  Program {
    memory_size: assembler.memory_size,
    scoreboard_size: assembler.scoreboard_size,
    code,
    input_size: assembler.input?.size,
  }
}

fn Assembler.check_input(self) fails AssemblyError {
  if @input is some(input) and input.size > @memory_size {
    fail AssemblyError { line: input.line, problem: :out_of_range(input.text) }
  }
}

// A program's header has 32 bits for the number of instructions.
fn Assembler.check_code_size(self) fails AssemblyError {
  if @statements.get(u32.max_value()) is some(excess) {
    fail AssemblyError { line: excess.line, problem: :out_of_range(excess.opcode.mnemonic) }
  }
}

fn Assembler.check_addresses(self) fails AssemblyError {
  claim succeeds
    == every address in @addresses { exact_count(address.mentions, address.wrong_memory) == 0 }

  for Address { line, text, mentions, wrong_memory } in @addresses {
    if counts.count(mentions, wrong_memory) != 0 {
      fail AssemblyError { line, problem: :wrong_memory(text, wrong_memory) }
    }
  }
}

fn Assembler.read_line(edit self, text: Str, line: Size) fails Problem {
  var code = text.cut(';').0.trim()
  if code.cut(':') is (label, some(after)) {
    @define(label.trim(), Symbol { value: @statements.size, is_label: true })
    code = after.trim()
  }

  if code.is_empty() { return }
  (word, operands) = first_word(code)
  match word {
    ".const" => {
      (name, value) = first_word(operands)
      Sum { constant, mentions, .. } = @sum(value, max_registers: 0)
      counts = Counts.of(mentions) else fail :out_of_range(value)
      @define(name, Symbol { value: constant, counts })
    }
    ".memory" => @memory_size = @reserve(operands, Counts { ordinary: 1 }, @memory_size)
    ".scoreboard" =>
      @scoreboard_size = @reserve(operands, Counts { scoreboard: 1 }, @scoreboard_size)
    ".input" => {
      if @input is not none { fail :duplicate_input }
      @input = Input { line, text: operands, size: @size(operands) }
    }
    else => {
      opcode =
        Opcode.all.first_where(known => known.mnemonic == word) else fail :unknown_mnemonic(word)
      @statements.push(Statement { line, opcode, operands })
    }
  }
}

// Names the words that begin at `start`, and returns where they end.
fn Assembler.reserve(edit self, operands: Str, counts: Counts, start: u32) -> u32 fails Problem {
  (name, size_text) = first_word(operands)
  size = @size(size_text)
  @define(name, Symbol { value: start, counts })
  start.checked_add(size) else fail :out_of_range(size_text)
}

// Reads a number of words.
fn Assembler.size(self, text: Str) -> u32 fails Problem {
  u32.of(@sum(text, max_registers: 0).constant) else fail :out_of_range(text)
}

fn Assembler.define(edit self, name: Str, symbol: Symbol) fails Problem {
  if not is_name(name) or register_named(name) is not none { fail :bad_name(name) }
  if @symbols.has(name) { fail :duplicate_name(name) }
  @symbols[name] = symbol
}

fn Assembler.instruction(edit self, at: Size) -> Instruction fails Problem {
  proved require at < @statements.size

  statement = @statements[at]
  kinds = statement.opcode.operands
  texts = statement.operands.split(',').map(text => text.trim())
  count = if statement.operands.is_empty() { 0 } else { texts.size }
  if count != kinds.size { fail :operand_count(kinds.size) }

  // A register that an operand leaves out is r0, which adds nothing.
  var instruction = Instruction { opcode: statement.opcode }
  for position, kind in kinds {
    text = texts[position]
    match kind {
      :destination | :source => instruction.a = register_named(text) else fail :bad_operand(text)
      :left => instruction.b = register_named(text) else fail :bad_operand(text)
      :value => {
        sum = @sum(text, max_registers: 1)
        instruction.c = sum.registers.first() else 0
        instruction.constant = sum.constant
      }
      :address => {
        inside = text.strip_prefix("[")?.strip_suffix("]") else fail :bad_operand(text)
        sum = @sum(inside, max_registers: 2)
        instruction.c = sum.registers.first() else 0
        instruction.b = sum.registers.get(1) else 0
        instruction.constant = sum.constant
        wrong_memory = wrong_memory_for(statement.opcode)
        @addresses.push(Address {
          line: statement.line,
          text,
          mentions: sum.mentions,
          wrong_memory,
        })
      }
      :target => instruction.target = @target(text)
    }
  }

  if instruction.writes_r0() { fail :writes_r0 }
  instruction
}

fn wrong_memory_for(opcode: Opcode) -> MemoryKind {
  if opcode is :load_score | :store_score { :ordinary } else { :scoreboard }
}

fn Assembler.target(self, name: Str) -> u32 fails Problem {
  symbol = @symbols.get(name) else fail :undefined_name(name)
  if not symbol.is_label or symbol.value >= @statements.size { fail :not_a_target(name) }
  u32.of(symbol.value) else fail :out_of_range(name)
}

// Reads terms that are joined by + and -, as in "board + r1 - 2 * n". A register can only be added.
fn Assembler.sum(self, text: Str, max_registers: Size) -> Sum fails Problem {
  // The total is wider than a word so that the lowest word can be written as a negated number.
  var registers = List<Register>(), total = i128(0), mentions = List<Mention>()
  for term in terms(text) {
    if register_named(term.text) is some(register) {
      if term.is_subtracted or registers.size == max_registers { fail :bad_operand(text) }
      registers.push(register)
      continue
    }

    var product = i128(if term.is_subtracted { -1 } else { 1 })
    for factor in term.text.split('*') {
      number = @signed_factor(factor.trim()) else fail :bad_operand(text)
      product = product.checked_mul(number) else fail :out_of_range(text)
    }

    total = total.checked_add(product) else fail :out_of_range(text)
    if @mention(term) is some(mention) { mentions.push(mention) }
  }

  Sum { registers, constant: Int.of(total) else fail :out_of_range(text), mentions }
}

// Returns none for a number or a product, since neither is the name of any symbol.
fn Assembler.mention(self, term: Term) -> Mention? {
  symbol = try @symbols.get(term.text.trim_prefix("-").trim())
  Mention { counts: symbol.counts, is_subtracted: term.is_subtracted != term.text.starts_with("-") }
}

// Splits a sum at its operators. A - that doesn't follow an operand is a sign, as in "r1 + -2".
fn terms(sum: Str) -> List<Term> {
  var found = List<Term>(), start: Size = 0, is_subtracted = false, follows_operand = false
  for at, byte in sum.bytes {
    if follows_operand and byte is '+' | '-' {
      found.push(Term { text: sum[start..at].trim(), is_subtracted })
      (start, is_subtracted) = (at + 1, byte == '-')
    }

    if not byte.is_space() { follows_operand = byte is not '+' | '-' | '*' }
  }

  found.push(Term { text: sum[start..].trim(), is_subtracted })
  found
}

fn Assembler.signed_factor(self, text: Str) -> i128? fails Problem {
  negated = text.strip_prefix("-") else return @factor(text)
  number = try @factor(negated.trim())
  -number
}

// Returns none if the text is neither a name nor a number.
fn Assembler.factor(self, text: Str) -> i128? fails Problem {
  if register_named(text) is not none { return none }
  if is_name(text) {
    return i128((@symbols.get(text) else fail :undefined_name(text)).value)
  }

  is_hex = text.starts_with("0x")
  (digits, radix) = if is_hex { (text.trim_prefix("0x"), 16) } else { (text, 10) }
  if digits.is_empty() or digits.bytes.any(byte => byte.to_digit(radix) is none) { return none }
  number = digits.bytes.parse_digits_u64(radix) else fail :out_of_range(text)

  // Hexadecimal gives a word's bits, so that a mask can have its top bit set.
  if is_hex { i128(Int.wrap(number)) } else { i128(number) }
}

fn register_named(text: Str) -> Register? {
  digits = try text.strip_prefix("r")
  Register.of(try u8.of(try digits.parse_digits(10)))
}

fn is_name(text: Str) -> Bool {
  first = text.get(0) else return false
  not first.is_digit()
    and text.bytes.all(byte => byte.is_letter() or byte.is_digit() or byte == '_')
}

const blank = ascii_set(" \t")

fn first_word(text: Str) -> (Str, Str) {
  end = text.find_in_or_end(blank)
  (text[..end], text[end..].trim())
}
