// What a save holds, said of the plain processor, and which processors may be resumed.
//
// Only claims use this. saving.stet is proved to match it.

import ./envelope { holds, program_in }
import ./isa { Program, is_encoding, is_loadable }
import ./plain_memory { PlainMemory, addresses_of, starts_of, values_of }
import ./plain_processor { PlainChoice, PlainProcessor, PlainSolution }

pub spec fn is_save_of(bytes: [u8], now: PlainProcessor) -> Bool {
  program = program_of(now) else return false
  is_encoding(program_in(bytes), program) and holds(bytes, program_in(bytes), saved_words(now))
}

pub spec fn program_of(now: PlainProcessor) -> Program? {
  Program {
    memory_size: try u32.of(now.memory.words.size),
    scoreboard_size: try u32.of(now.scoreboard.size),
    code: now.code,
    input_size: now.input_size,
  }
}

pub spec fn saved_words(now: PlainProcessor) -> [Int] {
  [now.cycles, now.solution_count, Int(now.state), now.pc]
    + now.registers
    + now.scoreboard
    + memory_words(now.memory)
    + choices_words(now.choices)
    + solution_words(now.latest_solution)
}

pub spec fn memory_words(memory: PlainMemory) -> [Int] {
  memory.words
    + [memory.snapshots.size, addresses_of(memory.snapshots).size, memory.peak_trail]
    + starts_of(memory.snapshots)
    + addresses_of(memory.snapshots)
    + values_of(memory.snapshots)
}

pub spec fn choices_words(choices: [PlainChoice]) -> [Int] {
  claim result.size == 20 * choices.size

  newest = choices.last() else return []
  choices_words(choices[..choices.size - 1]) + choice_words(newest)
}

pub spec fn choice_words(choice: PlainChoice) -> [Int] {
  match choice.alternatives {
    :one => choice.registers + [choice.resume_at, 0, 0, 0]
    :values(register, value, end) => choice.registers + [choice.resume_at, register, value, end]
  }
}

pub spec fn solution_words(latest: PlainSolution?) -> [Int] {
  solution = latest else return []
  [solution.cycles, solution.peak_trail, solution.words.size] + solution.registers + solution.words
}

// What's true of a processor once it's loaded or resumed, and after every step.
pub spec fn is_sound(now: PlainProcessor) -> Bool {
  program_of(now) is some(program)
    and is_loadable(program)
    and now.pc <= now.code.size
    and now.registers[0] == 0
    and (every choice in now.choices { is_sound_choice(choice, now.code.size) })
    and (every snapshot in now.memory.snapshots { snapshot.words.size == now.memory.words.size })
    and (now.state is not :exhausted or now.choices.is_empty())
    and now.memory.peak_trail >= 0
    and 0 <= now.solution_count <= now.cycles
    and (now.solution_count == 0) == (now.latest_solution is none)
    and is_sound_solution(now.latest_solution, now.cycles, now.memory)
}

pub spec fn is_sound_choice(choice: PlainChoice, code_size: Int) -> Bool {
  choice.registers[0] == 0
    and choice.resume_at <= code_size
    and choice.alternatives is not :values(0, _, _)
}

pub spec fn is_sound_solution(latest: PlainSolution?, cycles: Int, memory: PlainMemory) -> Bool {
  solution = latest else return true
  solution.registers.first() == 0
    and 0 <= solution.cycles <= cycles
    and 0 <= solution.peak_trail <= memory.peak_trail
    and solution.words.size <= memory.words.size
}
