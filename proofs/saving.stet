// Terms and a lemma for the proof that resuming reads back what was saved.

part of processor

// Whether a processor is sound, and has this program and these words in its save.
spec fn is_saved_in(processor: Processor, program: Program, words: [Int]) -> Bool {
  is_sound(processor.plain())
    and program_of(processor.plain()) == program
    and saved_words(processor.plain()) == words
}

// Whether some words begin with these choices, and each of them is sound.
spec fn are_next(choices: [Choice], words: [Int], code_size: Size) -> Bool {
  choices_words(choices.map(plain_choice)).is_prefix_of(words)
    and every choice in choices { is_sound_choice(plain_choice(choice), code_size) }
}

proof fn choice_is_listed(choices: [PlainChoice], at: Int) {
  require 0 <= at < choices.size
  decreases choices.size

  claim choices_words(choices)[20 * at..20 * at + 20] == choice_words(choices[at])

  if at < choices.size - 1 { choice_is_listed(choices[..choices.size - 1], at) }
}
