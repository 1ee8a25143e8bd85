// Saves a processor as bytes, and resumes one from them. README.md gives the format.

part of processor

// No real search gets this far, and one that's resumed below it can't soon overflow its count.
const cycle_limit = 1 << 62

// Returns all that's needed to carry on from here, even in another process.
pub fn Processor.save(self) -> List<u8> {
  claim is_save_of(result, @plain())
  claim never panics
  claim terminates

  var writer = Writer(isa.encode(Program {
    memory_size: u32(@ordinary.words.size),
    scoreboard_size: u32(@scoreboard.size),
    code: @code,
  }))

  writer.put([@cycles, @solution_count, Int(@state), @pc])
  writer.put(@registers)
  writer.put(@scoreboard)
  put_memory(edit writer, @ordinary)
  spec before = writer
  for done, choice in @choices {
    invariant writer.program() == before.program()
    invariant writer.words() == before.words() + choices_words(@plain().choices[..done])

    put_choice(edit writer, choice)
  }

  if @latest_solution is some(latest) { put_solution(edit writer, latest) }
  writer.finish()
}

// Carries on from a save. `max_words` limits its memory and scoreboard together, as in loading.
pub fn Processor.resume(bytes: [u8], max_words: Size = system.default_decode_limit) -> Processor
    fails BadSave | DoesNotFit {
  var reader = Reader(bytes)
  program = isa.decode(reader.program) catch _ { fail BadSave.impossible }
  check_size(program, max_words)

  cycles = reader.word()
  if u64.wrap(cycles) >= cycle_limit { fail BadSave.too_many_cycles }
  solution_count = read_at_most(edit reader, cycles)
  state = State.all.get(reader.word()) else fail BadSave.impossible
  pc = read_at_most(edit reader, program.code.size)
  registers = read_registers(edit reader)
  scoreboard = reader.words(program.scoreboard_size)
  ordinary = read_memory(edit reader, program.memory_size)
  if state is :exhausted and ordinary.depth() > 0 { fail BadSave.impossible }

  var choices = List<Choice>(), latest_solution: Solution? = none
  for _ in 0..ordinary.depth() { choices.push(read_choice(edit reader, program.code.size)) }
  if solution_count > 0 {
    latest_solution = read_solution(edit reader, cycles, ordinary)
  }

  if not reader.is_at_end() { fail BadSave.impossible }

  Processor {
    code: program.code,
    state,
    pc,
    registers,
    ordinary,
    choices,
    scoreboard,
    cycles,
    solution_count,
    latest_solution,
  }
}

fn read_at_most(edit reader: Reader, limit: Int) -> Int fails BadSave {
  word = reader.word()
  if 0 <= word <= limit { word } else { fail :impossible }
}

fn read_registers(edit reader: Reader) -> Registers fails BadSave {
  var registers = [0; register_count]
  registers.copy_from(reader.words(register_count))
  if registers[0] != 0 { fail :impossible }
  registers
}

fn put_memory(edit writer: Writer, ordinary: Memory) {
  claim writer.program() == (old writer).program()
  claim writer.words() == (old writer).words() + memory_words(ordinary.plain())

  trail = ordinary.saved_trail()
  writer.put(ordinary.words)
  writer.put([trail.starts.size, trail.addresses.size, trail.peak])
  writer.put(trail.starts)
  writer.put(trail.addresses)
  writer.put(trail.values)
}

fn read_memory(edit reader: Reader, size: u32) -> Memory fails BadSave {
  words = reader.words(size)
  depth = reader.word()
  trail_size = reader.word()
  peak = reader.word()
  starts = reader.words(depth)
  addresses = reader.words(trail_size)
  values = reader.words(trail_size)
  Memory.resume(words, SavedTrail { starts, addresses, values, peak }) else fail :impossible
}

// No pick sets r0, so that register marks the choice of a `choose`.
fn put_choice(edit writer: Writer, choice: Choice) {
  claim writer.program() == (old writer).program()
  claim writer.words() == (old writer).words() + choice_words(plain_choice(choice))

  writer.put(choice.registers)
  match choice.alternatives {
    :one => writer.put([choice.resume_at, 0, 0, 0])
    :values(register, value, end) => writer.put([choice.resume_at, register, value, end])
  }
}

fn read_choice(edit reader: Reader, code_size: Size) -> Choice fails BadSave {
  registers = read_registers(edit reader)
  resume_at = read_at_most(edit reader, code_size)
  register = Register(read_at_most(edit reader, register_count - 1))
  value = reader.word()
  end = reader.word()
  if register == 0 and (value != 0 or end != 0) { fail :impossible }

  alternatives: Alternatives = if register == 0 { :one } else { :values(register, value, end) }
  Choice { registers, resume_at, alternatives }
}

fn put_solution(edit writer: Writer, solution: Solution) {
  claim writer.program() == (old writer).program()
  claim writer.words() == (old writer).words() + solution_words(plain_solution(solution))

  writer.put([solution.cycles, solution.peak_trail, solution.words.size])
  writer.put(solution.registers)
  writer.put(solution.words)
}

// A solution's counts can't be ahead of the processor's, and its words were once in memory.
fn read_solution(edit reader: Reader, cycles_now: Int, ordinary: Memory) -> Solution fails BadSave {
  cycles = read_at_most(edit reader, cycles_now)
  peak_trail = read_at_most(edit reader, ordinary.peak_trail)
  size = read_at_most(edit reader, ordinary.words.size)
  registers = read_registers(edit reader)
  Solution { words: reader.words(size), registers, cycles, peak_trail }
}
