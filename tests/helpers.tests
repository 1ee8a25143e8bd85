// A thorough run damages the programs that tests pass in, so these treat them as a host should
// treat a program that it doesn't trust, with limits on its memory and its time.

import backtrack { Processor, Solution, assemble }

pub data StillRunning {}

pub fn load(source: Str, input: [Int] = []) -> Processor {
  Processor(assemble(source), input, max_words: 10_000)
}

pub fn next_solution(edit processor: Processor) -> Solution? {
  match processor.run(1_000_000) {
    :solution(solution) => solution
    :exhausted => none
    :paused => fail StillRunning {}
  }
}

pub fn solutions(source: Str, input: [Int] = []) -> List<Solution> {
  var processor = load(source, input), found = List<Solution>()
  loop {
    match processor.run(2_000_000 - processor.cycles) {
      :solution(solution) => found.push(solution)
      :paused => fail StillRunning {}
      :exhausted => return found
    }
  }
}
