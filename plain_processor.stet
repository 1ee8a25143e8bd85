// What the processor has to do, one step at a time, on a memory that's copied at each choice.
//
// Only claims use this. `Processor.run` is proved to match `PlainProcessor.run`. The two share
// types and no functions, so that one slip can't change both.

import ./isa { Instruction, Register }
import ./plain_memory { PlainMemory, is_first_write, trail_size }
import ./processor { Alternatives, Cause, State }

pub spec data PlainProcessor {
  code: List<Instruction>,
  input_size: u32?,
  state: State = :running,
  pc: Size = 0,
  registers: List<Int> = List.filled(16, 0),
  memory: PlainMemory,
  choices: List<PlainChoice> = [],  // Oldest first.
  scoreboard: List<Int>,
  cycles: Int = 0,
  solution_count: Int = 0,
  latest_solution: PlainSolution? = none,
}
  where code.size <= u32.max_value(),
    choices.size == memory.snapshots.size,
    are_registers(registers)

pub spec data PlainChoice { registers: List<Int>, resume_at: Size, alternatives: Alternatives }
  where are_registers(registers)

pub spec data PlainSolution { words: List<Int>, registers: List<Int>, cycles: Int, peak_trail: Int }

spec fn are_registers(values: [Int]) -> Bool {
  values.size == 16 and every value in values { Int.min_value() <= value <= Int.max_value() }
}

pub spec type Ending = solution(List<Int>) | paused | exhausted | fault(Cause)

pub spec data Run { after: PlainProcessor, ending: Ending }

// Takes steps until the search is over, the cycle count reaches `deadline`, or the program faults
// or yields.
pub spec fn PlainProcessor.run(self, deadline: Int) -> Run {
  decreases (max(deadline - @cycles, 0), Int(@state is :running))

  claim if result.ending is :paused {
    result.after.cycles >= deadline and result.after.state is not :exhausted
  }

  if @state is :exhausted { return Run { after: self, ending: :exhausted } }
  if @cycles >= deadline { return Run { after: self, ending: :paused } }
  if @fault() is some(cause) { return Run { after: self, ending: :fault(cause) } }
  if @yielded() is some(words) { return Run { after: @step(), ending: :solution(words) } }
  @step().run(deadline)
}

// The host's calls to set a word, which do nothing if they're refused.
pub spec fn PlainProcessor.set_scoreboard(self, address: Int, value: Int) -> PlainProcessor {
  if not (0 <= address < @scoreboard.size) { return self }
  PlainProcessor { ..self, scoreboard: @scoreboard.with_item_at(address, value) }
}

pub spec fn PlainProcessor.set_memory(self, address: Int, value: Int) -> PlainProcessor {
  if not (0 <= address < @memory.words.size) { return self }
  PlainProcessor { ..self, memory: @memory.write(address, value) }
}

// Carries out one instruction, or returns to one choice.
pub spec fn PlainProcessor.step(self) -> PlainProcessor {
  match @state {
    :running => if @fault() is none { @execute() } else { self }
    :failing => @backtrack()
    :exhausted => self
  }
}

// The values that an instruction works on. README.md has the same names for them.
pub data Operands { a: Int, b: Int, x: Int, address: Int }

pub spec fn PlainProcessor.operands(self, instruction: Instruction) -> Operands {
  (a, b) = (@registers[instruction.a], @registers[instruction.b])
  x = Int.wrap(@registers[instruction.c] + instruction.constant)
  Operands { a, b, x, address: Int.wrap(b + x) }
}

// Why the next instruction can't be carried out.
pub spec fn PlainProcessor.fault(self) -> Cause? {
  if @state is not :running { return none }
  instruction = @code.get(@pc) else return :ran_off_end
  Operands { a, x, address, .. } = @operands(instruction)
  match instruction.opcode {
    :divide | :remainder if x == 0 => :division_by_zero
    :shift_left | :shift_right if not (0 <= x <= 63) => :bad_shift(x)
    :load | :store if not (0 <= address < @memory.words.size) => :bad_address(address)
    :load_score | :store_score if not (0 <= address < @scoreboard.size) =>
      :bad_scoreboard_address(address)
    :jump_back if not (0 <= a < @code.size) => :bad_return(a)
    :yield if not (0 <= address <= address + a <= @memory.words.size) => :bad_yield(address, a)
    :commit if @choices.is_empty() => :bad_commit(-1)
    :commit_to if not (0 <= x <= @choices.size) => :bad_commit(x)
    else => none
  }
}

// The words that the next step hands to the host.
pub spec fn PlainProcessor.yielded(self) -> List<Int>? {
  if @state is not :running or @fault() is not none { return none }
  Operands { a, address, .. } = @operands(@code[@pc])
  if @code[@pc].opcode is :yield { @memory.words[address..address + a] } else { none }
}

pub spec fn PlainProcessor.execute(self) -> PlainProcessor {
  require @state is :running and @fault() is none

  instruction = @code[@pc]
  Instruction { opcode, a: destination, target, .. } = instruction
  Operands { a, b, x, address } = @operands(instruction)
  next = PlainProcessor { ..self, pc: @pc + 1, cycles: @cycles + 1 }
  jumped = PlainProcessor { ..next, pc: target }
  match opcode {
    :set => next.set(destination, x)
    :add => next.set(destination, b + x)
    :subtract => next.set(destination, b - x)
    :multiply => next.set(destination, b * x)
    :divide => next.set(destination, b / x)
    :remainder => next.set(destination, b % x)
    :bit_and => next.set(destination, b & x)
    :bit_or => next.set(destination, b | x)
    :bit_xor => next.set(destination, b ^ x)
    :shift_left => next.set(destination, b << x)
    :shift_right => next.set(destination, u64.wrap(b) >> x)
    :count_ones => next.set(destination, u64.wrap(x).count_ones())
    :trailing_zeros => next.set(destination, u64.wrap(x).trailing_zeros())
    :load => next.set(destination, @memory.words[address])
    :store => PlainProcessor {
      ..next,
      memory: @memory.write(address, a),
      cycles: next.cycles + Int(is_first_write(@memory.snapshots, address)),
    }
    :load_score => next.set(destination, @scoreboard[address])
    :store_score => PlainProcessor { ..next, scoreboard: @scoreboard.with_item_at(address, a) }
    :jump => jumped
    :if_equal => if a == x { jumped } else { next }
    :if_not_equal => if a != x { jumped } else { next }
    :if_less => if a < x { jumped } else { next }
    :if_at_most => if a <= x { jumped } else { next }
    :if_greater => if a > x { jumped } else { next }
    :if_at_least => if a >= x { jumped } else { next }
    :call => jumped.set(destination, next.pc)
    :jump_back => PlainProcessor { ..next, pc: a }
    :yield => PlainProcessor {
      ..self,
      state: :failing,
      cycles: next.cycles + a,
      solution_count: @solution_count + 1,
      latest_solution: PlainSolution {
        words: @memory.words[address..address + a],
        registers: @registers,
        cycles: next.cycles + a,
        peak_trail: @memory.peak_trail,
      },
    }
    :choose => next.open_choice(target, :one)
    :pick if b < x => next.open_choice(next.pc, :values(destination, b + 1, x)).set(destination, b)
    // A failure's cycle is counted when it returns to a choice.
    :pick | :backtrack => PlainProcessor { ..self, state: :failing }
    :commit => next.commit_to(@choices.size - 1)
    :mark => next.set(destination, @choices.size)
    :commit_to => next.commit_to(x)
  }
}

// Puts a number's low 64 bits in a register.
pub spec fn PlainProcessor.set(self, register: Register, value: Int) -> PlainProcessor {
  PlainProcessor { ..self, registers: @registers.with_item_at(register, Int.wrap(value)) }
}

pub spec fn PlainProcessor.open_choice(
  self,
  resume_at: Size,
  alternatives: Alternatives,
) -> PlainProcessor {
  PlainProcessor {
    ..self,
    choices: @choices + [PlainChoice { registers: @registers, resume_at, alternatives }],
    memory: @memory.open_choice(),
  }
}

// Closes the newest choice, and goes back to it. A pick that has a value left then opens another.
pub spec fn PlainProcessor.backtrack(self) -> PlainProcessor {
  choice = @choices.last()
    else return PlainProcessor { ..self, state: :exhausted, cycles: @cycles + 1 }
  resumed = PlainProcessor {
    ..self,
    state: :running,
    pc: choice.resume_at,
    registers: choice.registers,
    memory: @memory.restore(),
    choices: @choices[..@choices.size - 1],
    cycles: @cycles + 1 + @memory.words_to_restore(),
  }

  match choice.alternatives {
    :one => resumed
    :values(register, value, end) if value < end =>
      resumed.open_choice(choice.resume_at, :values(register, value + 1, end)).set(register, value)
    :values(_, _, _) => PlainProcessor { ..resumed, state: :failing }
  }
}

pub spec fn PlainProcessor.commit_to(self, depth: Int) -> PlainProcessor {
  require 0 <= depth <= @choices.size

  PlainProcessor {
    ..self,
    choices: @choices[..depth],
    memory: @memory.commit_to(depth),
    cycles: @cycles + trail_size(@memory.snapshots[depth..]),
  }
}
