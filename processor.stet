// Runs a program, and stops at each solution.

part saving, proofs/saving

import system
import ./envelope { BadSave, Reader, Writer }
import ./isa { Instruction, Program, Register, register_count }
import ./memory { Depth, Memory, SavedTrail }
import ./plain_memory { PlainMemory }
import ./plain_processor { PlainChoice, PlainProcessor, PlainSolution, Run }
import ./plain_save {
  choice_words, choices_words, is_save_of, is_sound, is_sound_choice, is_sound_solution,
  memory_words, program_of, saved_words, solution_words,
}

pub type Registers = [Int; register_count]

// The counts are totals since the program started.
pub data Solution { words: List<Int>, registers: Registers, cycles: Int, peak_trail: Size }

pub type Outcome = solution(Solution) | paused | exhausted

// An instruction that couldn't be carried out. `at` is its position in the program, from 0.
pub data Fault { at: Size, cause: Cause }

pub type Cause =
  | bad_address(Int)
  | bad_scoreboard_address(Int)
  | division_by_zero
  | bad_shift(Int)
  | bad_return(Int)
  | bad_yield(Int, Int)  // The address and the count.
  | bad_commit(Int)      // The depth that it would have left.
  | ran_off_end

pub Fault is Shown {
  fn text(self) -> Text {
    reason = match @cause {
      :bad_address(address) => BadAddress.memory(address).text()
      :bad_scoreboard_address(address) => BadAddress.scoreboard(address).text()
      :division_by_zero => "division by zero"
      :bad_shift(count) => "a shift by {count} isn't from 0 to 63"
      :bad_return(target) => "a return to {target} is outside the program"
      :bad_yield(address, count) => "memory doesn't have {count} words at address {address}"
      :bad_commit(depth) if depth < 0 => "a commit would discard more choices than are open"
      :bad_commit(depth) => "a commit would keep {depth.with_noun("choice")}, and fewer are open"
      :ran_off_end => "the program ran past its last instruction"
    }

    "instruction {@at}: {reason}"
  }
}

// Why the host couldn't set a word. Unlike a fault, it doesn't end the search.
pub type BadAddress = memory(Int) | scoreboard(Int)

pub BadAddress is Shown {
  fn text(self) -> Text {
    match self {
      :memory(address) => "address {address} is outside memory"
      :scoreboard(address) => "address {address} is outside the scoreboard"
    }
  }
}

// Each case has how many words there are, and then how many there may be, or must be.
pub type DoesNotFit = input(Size, Size) | memory(Size, Size) | declared_input(Size, Size)

pub DoesNotFit is Shown {
  fn text(self) -> Text {
    match self {
      :input(size, room) => "the input has {size} words, and the program's memory has {room}"
      :memory(size, limit) => "the program asks for {size} words, and max_words is {limit}"
      :declared_input(size, wanted) => "the input has {size} words, and the program takes {wanted}"
    }
  }
}

pub type Processor {
  code: List<Instruction>,
  input_size: u32?,  // What the program declares, which a save keeps with the rest of it.
  state: State = :running,
  pc: Size = 0,
  pub readonly registers: Registers = [0; register_count],
  ordinary: Memory,
  choices: List<Choice> = [],  // Oldest first.
  pub readonly scoreboard: List<Int>,
  pub readonly cycles: Int = 0,
  pub readonly solution_count: Int = 0,
  pub readonly latest_solution: Solution? = none,  // Just as it was handed over.
}
  // The processor and its memory have the same choices open.
  claim @choices.size == @ordinary.depth()
  claim 0 <= @solution_count <= @cycles
  claim @code.size <= u32.max_value() and @scoreboard.size <= u32.max_value()

// The processor without a trail that this one stands for.
internal spec fn Processor.plain(self) -> PlainProcessor {
  PlainProcessor {
    code: @code,
    input_size: @input_size,
    state: @state,
    pc: @pc,
    registers: @registers,
    memory: @ordinary.plain(),
    choices: @choices.map(plain_choice),
    scoreboard: @scoreboard,
    cycles: @cycles,
    solution_count: @solution_count,
    latest_solution: plain_solution(@latest_solution),
  }
}

spec fn plain_choice(choice: Choice) -> PlainChoice {
  Choice { registers, resume_at, alternatives } = choice
  PlainChoice { registers, resume_at, alternatives }
}

spec fn plain_solution(solution: Solution?) -> PlainSolution? {
  opaque

  Solution { words, registers, cycles, peak_trail } = try solution
  PlainSolution { words, registers, cycles, peak_trail }
}

// `failing` is between a failure or a solution and the return to a choice. A save holds a state's
// position here, so the order is part of its format.
pub type State = running | failing | exhausted

// Registers are few and written all the time, so a choice copies them instead of trailing them.
type Choice { registers: Registers, resume_at: Size, alternatives: Alternatives }

// A pick's choice stays open during its last value too. Otherwise a `commit` that was meant for it
// would sometimes discard an older choice instead. It holds the pick's register, its next value,
// and the end of its range.
pub type Alternatives = one | values(Register, Int, Int)

// Loads a program, with the input at the start of its memory. Everything else starts at 0. If the
// program has an `.input`, the input has to be just that long.
//
// A few bytes can ask for gigabytes, so for a program that you don't trust, pass `max_words`, which
// limits its memory and scoreboard together.
pub fn Processor.new(
  bytes: [u8],
  input: [Int] = [],
  max_words: Size = system.default_decode_limit,
) -> Processor fails isa.Malformed | DoesNotFit {
  // It accepts just the programs that are well formed and fit, and starts them with no choice open.
  claim succeeds
    == (isa.decode(bytes) returns decoded
      and input.size <= decoded.memory_size
      and (decoded.input_size is none or decoded.input_size == u32.of(input.size))
      and decoded.memory_size + decoded.scoreboard_size <= max_words)
  claim if succeeds and isa.decode(bytes) returns decoded {
    result.plain() == PlainProcessor {
      code: decoded.code,
      input_size: decoded.input_size,
      memory: PlainMemory { words: input + List.filled(decoded.memory_size - input.size, 0) },
      scoreboard: List.filled(decoded.scoreboard_size, 0),
    }
  }

  claim never panics
  claim terminates

  program = isa.decode(bytes)
  check_size(program, max_words)
  if program.input_size is some(declared) and input.size != declared {
    fail DoesNotFit.declared_input(input.size, declared)
  }

  if input.size > program.memory_size { fail DoesNotFit.input(input.size, program.memory_size) }

  Processor {
    code: program.code,
    input_size: program.input_size,
    ordinary: Memory(program.memory_size, input),
    scoreboard: List.filled(program.scoreboard_size, 0),
  }
}

fn check_size(program: Program, max_words: Size) fails DoesNotFit {
  words = Int(program.memory_size) + program.scoreboard_size
  if words > max_words { fail :memory(words, max_words) }
}

pub fn Processor.memory(self) -> [Int] {
  claim result == @plain().memory.words

  @ordinary.words
}

// How many choices are open.
pub fn Processor.depth(self) -> Size {
  claim result == @plain().choices.size

  @choices.size
}

// How many entries the trail holds now.
pub fn Processor.trail_size(self) -> Size {
  claim result == plain_memory.trail_size(@plain().memory.snapshots)

  @ordinary.trail_size()
}

// The most entries that the trail has held at once.
pub fn Processor.peak_trail(self) -> Size {
  claim result == @plain().memory.peak_trail

  @ordinary.peak_trail
}

// Sets a word of the scoreboard, and costs no cycles. No failure undoes it.
pub fn Processor.set_scoreboard(edit self, address: Int, value: Int) fails BadAddress {
  claim @plain() == (old self).plain().set_scoreboard(address, value)
  claim succeeds == (0 <= address < old @scoreboard.size)
  claim if succeeds {
    @scoreboard == (old @scoreboard).with_item_at(address, value)
      and @memory() == (old self).memory()
  }

  claim if fails error { error == :scoreboard(address) and identical(self, old self) }
  claim never panics

  if not (0 <= address < @scoreboard.size) { fail :scoreboard(address) }
  @scoreboard[address] = value
}

// Sets a word of ordinary memory, and costs no cycles. It's trailed as a `store` would be, so a
// failure undoes it if it returns to a choice that's open now.
pub fn Processor.set_memory(edit self, address: Int, value: Int) fails BadAddress {
  claim @plain() == (old self).plain().set_memory(address, value)
  claim succeeds == (0 <= address < (old self).memory().size)
  claim if succeeds {
    @memory() == (old self).memory().with_item_at(address, value) and @scoreboard == old @scoreboard
  }

  claim if fails error { error == :memory(address) and identical(self, old self) }
  claim never panics

  if not (0 <= address < @ordinary.words.size) { fail :memory(address) }
  _ = @ordinary.write(address, value)
}

spec fn is_solution_of(run: Run, solution: Solution) -> Bool {
  run.ending == :solution(solution.words)
    and solution.registers == run.after.registers
    and solution.cycles == run.after.cycles
    and solution.peak_trail == run.after.memory.peak_trail
    and run.after.latest_solution == plain_solution(solution)
}

spec fn is_fault_of(run: Run, fault: Fault) -> Bool {
  run.ending == :fault(fault.cause) and fault.at == run.after.pc
}

pub Processor is Iterator {
  // Runs to the next solution, however long that takes, or returns none if there are no more.
  fn next(edit self) -> Solution? fails Fault {
    // It does just what the plain processor does, and reports that to the host.
    spec expected = (old self).plain().run(Int.max_value())

    claim @plain() == expected.after
    claim if fails fault { is_fault_of(expected, fault) }
    claim if succeeds {
      if result is some(solution) {
        is_solution_of(expected, solution)
      } else {
        expected.ending is :exhausted
      }
    }

    claim never panics except [memory.too_many_choices, add_cycles]

    loop {
      invariant @plain().run(Int.max_value()) == expected

      match take @run(Int.max_value()) {
        :solution(solution) => return solution
        :exhausted => return none
        :paused => {}
      }
    }
  }
}

// Runs to the next solution, but pauses before any instruction once it has spent `max_cycles`. So
// `run(1)` is a single step, and the last instruction can go over by the words that it moves.
//
// An instruction that faults changes nothing, so each later call fails in the same way.
pub fn Processor.run(edit self, max_cycles: Int) -> Outcome fails Fault {
  // It does just what the plain processor does, and reports that to the host.
  spec expected = (old self).plain().run(min(old @cycles + max_cycles, Int.max_value()))

  claim @plain() == expected.after
  claim if fails fault { is_fault_of(expected, fault) }
  claim if succeeds {
    match result {
      :solution(solution) => is_solution_of(expected, solution)
      :paused => expected.ending is :paused
      :exhausted => expected.ending is :exhausted
    }
  }

  // No program can hang it, and it only panics if the count of choices or of cycles overflows.
  claim never panics except [memory.too_many_choices, add_cycles]
  claim terminates

  deadline = @cycles.saturating_add(max_cycles)
  while @state is not :exhausted {
    invariant @plain().run(deadline) == expected
    decreases (max(deadline - @cycles, 0), Int(@state is :running))

    if @cycles >= deadline { return :paused }
    if @state is :failing {
      @backtrack()
    } else {
      words = @run_forward(deadline) catch cause { fail Fault { at: @pc, cause } }
      if words is some((start, end)) { return :solution(@solution(start, end)) }
    }
  }

  :exhausted
}

// Runs until the cycle count reaches `deadline`, or the program fails or yields. Returns the range
// that it yielded.
//
// This is the hot loop, so it keeps its position and its count in locals until it leaves. Returning
// to a choice stays outside it, since every benchmark was slower with that inlined here.
inline fn Processor.run_forward(edit self, deadline: Int) -> (Size, Size)? fails Cause {
  spec expected = (old self).plain().run(deadline)

  proved require @state is :running and @cycles < deadline

  // It gets partway along the plain processor's run, and stops before a fault or a yield.
  claim @plain().run(deadline) == expected
  claim @cycles >= old @cycles
  claim if fails cause { @cycles < deadline and @plain().fault() == cause }
  claim if succeeds {
    if result is some((start, end)) {
      start <= end <= @ordinary.words.size
        and @cycles < deadline
        and @plain().yielded() == @ordinary.words[start..end]
    } else {
      @state is :failing or @cycles >= deadline
    }
  }

  var pc: Size = @pc, left = deadline - @cycles, yielded: (Size, Size)? = none
  {
    while left > 0 {
      invariant -(1 << 57) <= left <= deadline - @cycles
      invariant @state is :running and yielded is none
      invariant PlainProcessor { ..@plain(), pc, cycles: deadline - left }.run(deadline) == expected

      spec now = PlainProcessor { ..@plain(), pc, cycles: deadline - left }
      Instruction { opcode, a, b, c, target, constant } = @code.get(pc) else fail Cause.ran_off_end
      x = @registers[c] +% constant
      var next: Size = pc + 1
      match opcode {
        :set => @registers[a] = x
        :add => @registers[a] = @registers[b] +% x
        :subtract => @registers[a] = @registers[b] -% x
        :multiply => @registers[a] = @registers[b] *% x
        :divide => @registers[a] = quotient(@registers[b], x)
        :remainder => @registers[a] = remainder(@registers[b], x)
        :bit_and => @registers[a] = @registers[b] & x
        :bit_or => @registers[a] = @registers[b] | x
        :bit_xor => @registers[a] = @registers[b] ^ x
        :shift_left => @registers[a] = @registers[b] <<% shift(x)
        :shift_right => @registers[a] = Int.wrap(u64.wrap(@registers[b]) >> shift(x))
        :count_ones => @registers[a] = u64.wrap(x).count_ones()
        :trailing_zeros => @registers[a] = u64.wrap(x).trailing_zeros()
        :load => @registers[a] = @ordinary.words[@address(@registers[b] +% x)]
        :store => left -= Int(@ordinary.write(@address(@registers[b] +% x), @registers[a]))
        :load_score => @registers[a] = @scoreboard[@scoreboard_address(@registers[b] +% x)]
        :store_score => @scoreboard[@scoreboard_address(@registers[b] +% x)] = @registers[a]
        :jump => next = target
        :if_equal => if @registers[a] == x { next = target }
        :if_not_equal => if @registers[a] != x { next = target }
        :if_less => if @registers[a] < x { next = target }
        :if_at_most => if @registers[a] <= x { next = target }
        :if_greater => if @registers[a] > x { next = target }
        :if_at_least => if @registers[a] >= x { next = target }
        :call => (@registers[a], next) = (next, target)
        :jump_back => next = @return_target(@registers[a])
        :yield => {
          yielded = @yield_range(@registers[b] +% x, @registers[a])
          break
        }
        :choose => @open_choice(target, :one)
        :pick if @registers[b] < x => {
          first = @registers[b]
          @open_choice(next, :values(a, first + 1, x))
          @registers[a] = first
        }
        :pick | :backtrack => {
          @state = :failing
          break
        }
        :commit => left -= @commit_to(@choices.size - 1)
        :mark => @registers[a] = @choices.size
        :commit_to => left -= @commit_to(x)
      }

      // That was one step of the plain processor. The proof takes six times as long without this.
      prove PlainProcessor { ..@plain(), pc: next, cycles: deadline - left + 1 }
          == now.execute() by {
        cases opcode
      }

      pc = next
      left -= 1
    }
  } catch cause {
    (@pc, @cycles) = (pc, add_cycles(deadline, -left))
    fail cause
  }

  (@pc, @cycles) = (pc, add_cycles(deadline, -left))
  yielded
}

fn Processor.open_choice(edit self, resume_at: Size, alternatives: Alternatives) {
  claim @plain() == (old self).plain().open_choice(resume_at, alternatives)

  @choices.push(Choice { registers: @registers, resume_at, alternatives })
  @ordinary.open_choice()
}

// Returns to the newest choice. If that's a pick with no values left, the state is still `failing`.
fn Processor.backtrack(edit self) {
  proved require @state is :failing

  claim @plain() == (old self).plain().backtrack()

  @cycles = add_cycles(@cycles, 1)
  if @choices.is_empty() {
    @state = :exhausted
    return
  }

  newest = @choices.size - 1
  edit choice = @choices[newest]
  @registers = choice.registers
  @pc = choice.resume_at
  match choice.alternatives {
    :values(register, value, end) if value < end => {
      choice.alternatives = :values(register, value + 1, end)
      @registers[register] = value
      @cycles = add_cycles(@cycles, @ordinary.restore())
      @state = :running
      return
    }
    :values(_, _, _) => {}
    :one => @state = :running
  }

  @cycles = add_cycles(@cycles, @ordinary.restore_and_close())
  @choices.truncate(newest)
}

// Keeps only the oldest `depth` choices. Returns how many trail entries it had to review.
fn Processor.commit_to(edit self, depth: Int) -> Size fails Cause {
  claim if succeeds {
    PlainProcessor { ..@plain(), cycles: @cycles + result } == (old self).plain().commit_to(depth)
  } else {
    @plain() == (old self).plain()
  }

  // The plain `commit_to` can't fail, so matching it doesn't say when this one does.
  claim fails == (depth < 0 or depth > old @choices.size)

  if not (0 <= depth <= @choices.size) { fail :bad_commit(depth) }
  @choices.truncate(depth)
  @ordinary.commit_to(Depth(depth))
}

fn Processor.solution(edit self, start: Size, end: Size) -> Solution {
  require start <= end <= @ordinary.words.size

  @state = :failing
  @cycles = add_cycles(@cycles, 1 + (end - start))
  @solution_count += 1

  // It's overwritten in place, since a new list each time slows a search that yields often.
  words = @ordinary.words[start..end]
  (registers, cycles, peak_trail) = (@registers, @cycles, @peak_trail())
  if edit @latest_solution is some(latest) {
    latest.words.clear()
    latest.words.extend(words)
    (latest.registers, latest.cycles, latest.peak_trail) = (registers, cycles, peak_trail)
  } else {
    @latest_solution = Solution { words, registers, cycles, peak_trail }
  }

  Solution { words, registers, cycles, peak_trail }
}

fn Processor.yield_range(self, start: Int, count: Int) -> (Size, Size) fails Cause {
  if start < 0 or count < 0 or count > @ordinary.words.size - start {
    fail :bad_yield(start, count)
  }

  (start, start + count)
}

fn Processor.address(self, address: Int) -> Size fails Cause {
  if 0 <= address < @ordinary.words.size { address } else { fail :bad_address(address) }
}

fn Processor.scoreboard_address(self, address: Int) -> Size fails Cause {
  if 0 <= address < @scoreboard.size { address } else { fail :bad_scoreboard_address(address) }
}

fn Processor.return_target(self, target: Int) -> Size fails Cause {
  if 0 <= target < @code.size { target } else { fail :bad_return(target) }
}

// At a billion cycles a second, the count lasts for 292 years.
fn add_cycles(cycles: Int, more: Int) -> Int {
  cycles.checked_add(more) else panic("2^63 cycles have been run")
}

fn shift(count: Int) -> Int fails Cause {
  if 0 <= count < 64 { count } else { fail :bad_shift(count) }
}

// The lowest word divided by -1 wraps, as its negation does.
fn quotient(a: Int, b: Int) -> Int fails Cause {
  if b == 0 { fail :division_by_zero }
  if b == -1 { 0 -% a } else { a / b }
}

fn remainder(a: Int, b: Int) -> Int fails Cause {
  if b == 0 { fail :division_by_zero }
  if b == -1 { 0 } else { a % b }
}
