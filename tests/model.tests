// A plain processor with no trail: each choice has a whole copy of the registers and memory. It
// reads a program's or a save's bytes itself, and shares no code with the real one.

import backtrack { BadAddress, Cause, Fault, Outcome, Solution }

// In the order of their bytes.
type Opcode =
  | set
  | add
  | sub
  | mul
  | div
  | rem
  | bit_and
  | bit_or
  | xor
  | shl
  | shr
  | popcount
  | ctz
  | load
  | store
  | load_score
  | store_score
  | jump
  | beq
  | bne
  | blt
  | ble
  | bgt
  | bge
  | call
  | return_to
  | yield
  | choose
  | pick
  | failure
  | commit
  | mark
  | commit_to

type Choice {
  registers: [Int; 16],
  memory: List<Int>,
  resume_at: Int,
  pick: Pick?,
  written: Set<Int> = Set(),  // The addresses that a trail would hold for this choice.
}

type Pick { register: Int, next: Int, end: Int }

pub data Model {
  code: List<u8>,
  memory: List<Int>,
  scoreboard: List<Int>,
  registers: [Int; 16] = [0; 16],
  pc: Int = 0,
  choices: List<Choice> = [],
  must_fail: Bool = false,
  is_exhausted: Bool = false,
  cycles: Int = 0,
  peak_trail: Int = 0,
  solution_count: Int = 0,
  latest_solution: Solution? = none,
}

pub fn Model.new(bytes: [u8], input: [Int]) -> Model {
  var memory = copy input
  memory.grow_to(bytes.load_le32(4), 0)
  code = bytes[16..16 + 16 * Int(bytes.load_le32(12))]
  Model { code, memory, scoreboard: List.filled(bytes.load_le32(8), 0) }
}

// Reads a save by README.md's format, and checks nothing.
pub fn Model.resume(save: [u8]) -> Model {
  program = save[24..24 + Int(save.load_le64(16))]
  var model = Model(program, [])
  var rest = save[24 + program.size..save.size - 8].load_le64s(bits => Int.wrap(bits))
  [cycles, solution_count, state, pc] = front(edit rest, 4) else panic("too few words")
  (model.cycles, model.solution_count, model.pc) = (cycles, solution_count, pc)
  (model.must_fail, model.is_exhausted) = (state == 1, state == 2)
  model.registers = front_registers(edit rest)
  model.scoreboard = front(edit rest, model.scoreboard.size)
  model.memory = front(edit rest, model.memory.size)

  [depth, entries, peak] = front(edit rest, 3) else panic("too few words")
  model.peak_trail = peak
  starts = front(edit rest, depth) + [entries]
  addresses = front(edit rest, entries)
  values = front(edit rest, entries)
  for level in 0..depth {
    var memory = copy model.memory
    for at in reverse starts[level]..entries { memory[addresses[at]] = values[at] }
    registers = front_registers(edit rest)
    [resume_at, register, next, end] = front(edit rest, 4) else panic("too few words")
    pick: Pick? = if register == 0 { none } else { Pick { register, next, end } }
    written = Set.of(addresses[starts[level]..starts[level + 1]])
    model.choices.push(Choice { registers, memory, resume_at, pick, written })
  }

  if front(edit rest, min(rest.size, 3)) is [found_at, peak_trail, _] {
    registers = front_registers(edit rest)
    model.latest_solution = Solution { words: rest, registers, cycles: found_at, peak_trail }
  }

  model
}

fn front(edit words: List<Int>, count: Int) -> List<Int> {
  rest = words.split_off(count)
  replace(edit words, rest)
}

fn front_registers(edit words: List<Int>) -> [Int; 16] {
  var registers = [0; 16]
  registers.copy_from(front(edit words, 16))
  registers
}

pub fn Model.trail_size(self) -> Int { @choices.sum(choice => choice.written.size) }

pub fn Model.set_scoreboard(edit self, address: Int, value: Int) {
  if @scoreboard.get(address) is none { fail BadAddress.scoreboard(address) }
  @scoreboard[address] = value
}

// The choices' copies are left alone, so a failure undoes it.
pub fn Model.set_memory(edit self, address: Int, value: Int) {
  if @memory.get(address) is none { fail BadAddress.memory(address) }
  _ = @write(address, value)
}

pub fn Model.run(edit self, max_cycles: Int) -> Outcome {
  start = @cycles
  while not @is_exhausted and @cycles - start < max_cycles {
    if @must_fail {
      @return_to_choice()
    } else if @step() is some(words) {
      solution = Solution { words, registers: @registers, cycles: @cycles, peak_trail: @peak_trail }
      (@solution_count, @latest_solution) = (@solution_count + 1, solution)
      return :solution(solution)
    }
  }

  if @is_exhausted { :exhausted } else { :paused }
}

fn Model.return_to_choice(edit self) {
  @cycles += 1
  choice = @choices.pop() else {
    @is_exhausted = true
    return
  }

  @cycles += choice.written.size
  (@registers, @memory, @pc) = (choice.registers, choice.memory, choice.resume_at)
  if choice.pick is some(pick) {
    if pick.next >= pick.end { return }
    @try_value(pick)
  }

  @must_fail = false
}

fn Model.try_value(edit self, pick: Pick) {
  rest = Pick { ..pick, next: pick.next + 1 }
  @choices.push(Choice { registers: @registers, memory: @memory, resume_at: @pc, pick: rest })
  @registers[pick.register] = pick.next
}

// Returns the words of a yield.
fn Model.step(edit self) -> List<Int>? {
  at = @pc
  bytes = copy (@code.slice(16 * at, 16 * at + 16) else fail Fault { at, cause: :ran_off_end })
  (opcode, a) = (Opcode.all[bytes[0]], Int(bytes[1]))
  (ra, rb) = (@registers[a], @registers[bytes[2]])
  target = Int(bytes.load_le32(4))
  x = Int.wrap(i128(@registers[bytes[3]]) + i128(bytes.load_le64(8)))
  address = Int.wrap(i128(rb) + x)
  depth = if opcode is :commit { @choices.size - 1 } else { x }

  cause: Cause? = match opcode {
    :div | :rem if x == 0 => :division_by_zero
    :shl | :shr if x < 0 or x > 63 => :bad_shift(x)
    :load | :store if @memory.get(address) is none => :bad_address(address)
    :load_score | :store_score if @scoreboard.get(address) is none =>
      :bad_scoreboard_address(address)
    :return_to if ra < 0 or ra >= @code.size / 16 => :bad_return(ra)
    :yield if address < 0 or ra < 0 or i128(address) + ra > @memory.size => :bad_yield(address, ra)
    :commit | :commit_to if depth < 0 or depth > @choices.size => :bad_commit(depth)
    else => none
  }

  if cause is some(found) { fail Fault { at, cause: found } }

  // A failure's cycle is counted when it returns to a choice.
  if opcode is :failure or (opcode is :pick and rb >= x) {
    @must_fail = true
    return none
  }

  @pc += 1
  @cycles += 1
  match opcode {
    :load => @registers[a] = @memory[address]
    :store => @cycles += Int(@write(address, ra))
    :load_score => @registers[a] = @scoreboard[address]
    :store_score => @scoreboard[address] = ra
    :jump => @pc = target
    :beq => if ra == x { @pc = target }
    :bne => if ra != x { @pc = target }
    :blt => if ra < x { @pc = target }
    :ble => if ra <= x { @pc = target }
    :bgt => if ra > x { @pc = target }
    :bge => if ra >= x { @pc = target }
    :call => (@registers[a], @pc) = (at + 1, target)
    :return_to => @pc = ra
    :yield => {
      @cycles += ra
      @must_fail = true
      return copy @memory[address..address + ra]
    }
    :choose => @choices.push(Choice {
      registers: @registers,
      memory: @memory,
      resume_at: target,
      pick: none,
    })
    :pick => @try_value(Pick { register: a, next: rb, end: x })
    :commit | :commit_to => @commit_to(depth)
    :mark => @registers[a] = @choices.size
    else => @registers[a] = arithmetic(opcode, rb, x)
  }

  none
}

// Returns true if a trail would grow.
fn Model.write(edit self, address: Int, value: Int) -> Bool {
  @memory[address] = value
  if @choices.is_empty() or @choices[@choices.size - 1].written.has(address) { return false }
  @choices[@choices.size - 1].written.add(address)
  @peak_trail = max(@peak_trail, @trail_size())
  true
}

fn Model.commit_to(edit self, depth: Int) {
  for discarded in @choices.split_off(depth) {
    @cycles += discarded.written.size
    if depth > 0 { @choices[depth - 1].written.add_all(discarded.written) }
  }
}

fn arithmetic(opcode: Opcode, b: Int, x: Int) -> Int {
  wide = i128(b)
  match opcode {
    :set => x
    :add => Int.wrap(wide + x)
    :sub => Int.wrap(wide - x)
    :mul => Int.wrap(wide * x)
    :div => Int.wrap(wide / x)
    :rem => Int.wrap(wide % x)
    :bit_and => b & x
    :bit_or => b | x
    :xor => b ^ x
    :shl => Int.wrap(wide * i128(u64(2).pow(x)))
    :shr => Int.wrap(u64.wrap(b) / u64(2).pow(x))
    :popcount => bits(x).count(is_set => is_set)
    :ctz => bits(x).find(true) else 64
    else => panic("not arithmetic")
  }
}

fn bits(word: Int) -> List<Bool> { List.filled_by(64, bit => (word >> bit) & 1 == 1) }
