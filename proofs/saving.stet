// Terms and lemmas for the proof that resuming reads back what was saved.

part of processor

// Whether a processor is sound, and has this program and these words in its save.
spec fn is_saved_in(processor: Processor, program: Program, words: [Int]) -> Bool {
  is_sound(processor.plain())
    and program_of(processor.plain()) == program
    and saved_words(processor.plain()) == words
}

// Whether some words begin with these choices, and each of them is sound.
spec fn are_next(choices: [Choice], words: [Int], code_size: Size) -> Bool {
  choices_words(choices.map(plain_choice)).is_prefix_of(words)
    and every choice in choices { is_sound_choice(plain_choice(choice), code_size) }
}

proof fn choice_is_listed(choices: [PlainChoice], at: Int) {
  require 0 <= at < choices.size
  decreases choices.size

  claim choices_words(choices)[20 * at..20 * at + 20] == choice_words(choices[at])

  if at < choices.size - 1 { choice_is_listed(choices[..choices.size - 1], at) }
}

// Each part of a sound processor's save begins where the one before it ends.
proof fn parts_are_in_order(saved: Processor, words: [Int]) {
  spec now = saved.plain()
  spec memory_start = 20 + saved.scoreboard.size
  spec choices_start = memory_start + memory_words(saved.ordinary.plain()).size
  spec solution_start = choices_start + choices_words(now.choices).size

  claim if is_sound(now) and words == saved_words(now) {
    words[..4] == [saved.cycles, saved.solution_count, Int(saved.state), saved.pc]
      and words[4..20] == saved.registers
      and words[20..memory_start] == saved.scoreboard
      and memory_words(saved.ordinary.plain()).is_prefix_of(words[memory_start..])
      and are_next(saved.choices, words[choices_start..], saved.code.size)
      and words[solution_start..] == solution_words(plain_solution(saved.latest_solution))
  }
}
