// Saves a processor as bytes, and resumes one from them. README.md gives the format.

part of processor

// No real search gets this far, and one that's resumed below it can't soon overflow its count.
const cycle_limit = 1 << 62

// Returns all that's needed to carry on from here, even in another process.
pub fn Processor.save(self) -> List<u8> {
  claim is_save_of(result, @plain())
  claim never panics
  claim terminates

  var writer = Writer(isa.encode(Program {
    memory_size: u32(@ordinary.words.size),
    scoreboard_size: u32(@scoreboard.size),
    code: @code,
    input_size: @input_size,
  }))

  writer.put([@cycles, @solution_count, Int(@state), @pc])
  writer.put(@registers)
  writer.put(@scoreboard)
  put_memory(edit writer, @ordinary)
  spec before = writer
  for done, choice in @choices {
    invariant writer.program() == before.program()
    invariant writer.words() == before.words() + choices_words(@plain().choices[..done])

    put_choice(edit writer, choice)
  }

  if @latest_solution is some(latest) { put_solution(edit writer, latest) }
  writer.finish()
}

internal spec fn is_within_limits(processor: Processor, max_words: Size) -> Bool {
  processor.cycles < 1 << 62 and processor.memory().size + processor.scoreboard.size <= max_words
}

// Carries on from a save. `max_words` limits its memory and scoreboard together, as in loading.
pub fn Processor.resume(bytes: [u8], max_words: Size = system.default_decode_limit) -> Processor
    fails BadSave | DoesNotFit {
  // Whatever the bytes are, it only returns a sound processor, whose save is just those bytes.
  claim if succeeds {
    is_save_of(bytes, result.plain()) and is_sound(result.plain())
  }

  claim if succeeds { is_within_limits(result, max_words) }

  // It gives back any sound processor that was saved, if that's within the limits.
  claim every saved: Processor {
    if is_save_of(bytes, saved.plain())
        and is_sound(saved.plain())
        and is_within_limits(saved, max_words) {
      succeeds and result.plain() == saved.plain()
    }
  }

  claim never panics
  claim terminates

  var reader = Reader(bytes)
  prove every saved: Processor {
    if is_save_of(bytes, saved.plain()) and is_sound(saved.plain()) {
      isa.decode(reader.program) returns decoded and is_saved_in(saved, decoded, reader.rest())
    }
  }

  program = isa.decode(reader.program) catch _ { fail BadSave.impossible }
  check_size(program, max_words)
  read_processor(edit reader, program)
}

// Reads the words that follow the program, in the order of README.md's table of the format.
fn read_processor(edit reader: Reader, take program: Program) -> Processor fails BadSave {
  proved require isa.is_loadable(program) and program.code.size <= u32.max_value()

  spec words = (old reader).rest()

  claim if succeeds {
    is_saved_in(result, old program, words) and result.cycles < 1 << 62
  }

  claim every saved: Processor {
    if is_saved_in(saved, old program, words) and saved.cycles < 1 << 62 {
      succeeds and result.plain() == saved.plain()
    }
  } by {
    parts_are_in_order(saved, words)
  }

  cycles = read_cycles(edit reader)
  solution_count = read_at_most(edit reader, cycles)
  state = State.all.get(reader.word()) else fail BadSave.impossible
  pc = read_at_most(edit reader, program.code.size)
  registers = read_registers(edit reader)
  scoreboard = reader.words(program.scoreboard_size)
  ordinary = read_memory(edit reader, program.memory_size)  // This reads the trail too.
  if state is :exhausted and ordinary.depth() > 0 { fail BadSave.impossible }
  choices = read_choices(edit reader, ordinary.depth(), program.code.size)
  var latest_solution: Solution? = none
  if solution_count > 0 {
    latest_solution = read_solution(edit reader, cycles, ordinary)
  }

  if not reader.is_at_end() { fail BadSave.impossible }

  proof memory.snapshots_have_one_size(ordinary)
  Processor {
    code: program.code,
    input_size: program.input_size,
    state,
    pc,
    registers,
    ordinary,
    choices,
    scoreboard,
    cycles,
    solution_count,
    latest_solution,
  }
}

// The count is read as unsigned, so a negative one is refused as too many cycles.
fn read_cycles(edit reader: Reader) -> Int fails BadSave {
  claim succeeds == ((old reader).rest().first() is some(first) and 0 <= first < 1 << 62)
  claim if succeeds {
    result == (old reader).rest()[0] and reader.rest() == (old reader).rest()[1..]
  }

  cycles = reader.word()
  if u64.wrap(cycles) < cycle_limit { cycles } else { fail :too_many_cycles }
}

fn read_at_most(edit reader: Reader, limit: Int) -> Int fails BadSave {
  claim succeeds == ((old reader).rest().first() is some(first) and 0 <= first <= limit)
  claim if succeeds {
    result == (old reader).rest()[0] and reader.rest() == (old reader).rest()[1..]
  }

  word = reader.word()
  if 0 <= word <= limit { word } else { fail :impossible }
}

fn read_registers(edit reader: Reader) -> Registers fails BadSave {
  claim succeeds == ((old reader).rest().size >= 16 and (old reader).rest()[0] == 0)
  claim if succeeds {
    result == (old reader).rest()[..16] and reader.rest() == (old reader).rest()[16..]
  }

  var registers = [0; register_count]
  registers.copy_from(reader.words(register_count))
  if registers[0] != 0 { fail :impossible }
  registers
}

fn put_memory(edit writer: Writer, ordinary: Memory) {
  claim writer.program() == (old writer).program()
  claim writer.words() == (old writer).words() + memory_words(ordinary.plain())

  trail = ordinary.saved_trail()
  writer.put(ordinary.words)
  writer.put([trail.starts.size, trail.addresses.size, trail.peak])
  writer.put(trail.starts)
  writer.put(trail.addresses)
  writer.put(trail.values)
}

fn read_memory(edit reader: Reader, size: u32) -> Memory fails BadSave {
  claim if succeeds {
    result.words.size == size
      and (old reader).rest() == memory_words(result.plain()) + reader.rest()
  }

  claim every saved: Memory {
    if saved.words.size == size and memory_words(saved.plain()).is_prefix_of((old reader).rest()) {
      succeeds and result.plain() == saved.plain()
    }
  }

  words = reader.words(size)
  depth = reader.word()
  trail_size = reader.word()
  peak = reader.word()
  starts = reader.words(depth)
  addresses = reader.words(trail_size)
  values = reader.words(trail_size)
  Memory.resume(words, SavedTrail { starts, addresses, values, peak }) else fail :impossible
}

// No pick sets r0, so that register marks the choice of a `choose`.
fn put_choice(edit writer: Writer, choice: Choice) {
  claim writer.program() == (old writer).program()
  claim writer.words() == (old writer).words() + choice_words(plain_choice(choice))

  writer.put(choice.registers)
  match choice.alternatives {
    :one => writer.put([choice.resume_at, 0, 0, 0])
    :values(register, value, end) => writer.put([choice.resume_at, register, value, end])
  }
}

fn read_choices(edit reader: Reader, count: Size, code_size: Size) -> List<Choice> fails BadSave {
  claim if succeeds {
    result.size == count
      and (old reader).rest() == choices_words(result.map(plain_choice)) + reader.rest()
      and every choice in result { is_sound_choice(plain_choice(choice), code_size) }
  }

  claim every saved: List<Choice> {
    if saved.size == count and are_next(saved, (old reader).rest(), code_size) {
      succeeds and result == saved
    }
  }

  var choices = List<Choice>()
  for done in 0..count {
    invariant (old reader).rest() == choices_words(choices.map(plain_choice)) + reader.rest()
    invariant every saved: List<Choice> {
      if saved.size == count and are_next(saved, (old reader).rest(), code_size) {
        choices == saved[..done]
      }
    }

    prove every saved: List<Choice> {
      if saved.size == count and are_next(saved, (old reader).rest(), code_size) {
        choice_words(plain_choice(saved[done])).is_prefix_of(reader.rest())
      }
    } by {
      choice_is_listed(saved.map(plain_choice), done)
    }

    choices.push(read_choice(edit reader, code_size))
  }

  choices
}

fn read_choice(edit reader: Reader, code_size: Size) -> Choice fails BadSave {
  claim if succeeds {
    is_sound_choice(plain_choice(result), code_size)
      and (old reader).rest() == choice_words(plain_choice(result)) + reader.rest()
  }

  claim every saved: Choice {
    if is_sound_choice(plain_choice(saved), code_size)
        and choice_words(plain_choice(saved)).is_prefix_of((old reader).rest()) {
      succeeds and result == saved
    }
  }

  registers = read_registers(edit reader)
  resume_at = read_at_most(edit reader, code_size)
  register = Register(read_at_most(edit reader, register_count - 1))
  value = reader.word()
  end = reader.word()
  if register == 0 and (value != 0 or end != 0) { fail :impossible }

  alternatives: Alternatives = if register == 0 { :one } else { :values(register, value, end) }
  Choice { registers, resume_at, alternatives }
}

fn put_solution(edit writer: Writer, solution: Solution) {
  claim writer.program() == (old writer).program()
  claim writer.words() == (old writer).words() + solution_words(plain_solution(solution))

  writer.put([solution.cycles, solution.peak_trail, solution.words.size])
  writer.put(solution.registers)
  writer.put(solution.words)
}

// A solution's counts can't be ahead of the processor's, and its words were once in memory.
fn read_solution(edit reader: Reader, cycles_now: Int, ordinary: Memory) -> Solution fails BadSave {
  claim if succeeds {
    is_sound_solution(plain_solution(result), cycles_now, ordinary.plain())
      and (old reader).rest() == solution_words(plain_solution(result)) + reader.rest()
  }

  claim every saved: Solution {
    if is_sound_solution(plain_solution(saved), cycles_now, ordinary.plain())
        and solution_words(plain_solution(saved)).is_prefix_of((old reader).rest()) {
      succeeds and result == saved
    }
  }

  cycles = read_at_most(edit reader, cycles_now)
  peak_trail = read_at_most(edit reader, ordinary.peak_trail)
  size = read_at_most(edit reader, ordinary.words.size)
  registers = read_registers(edit reader)
  Solution { words: reader.words(size), registers, cycles, peak_trail }
}
