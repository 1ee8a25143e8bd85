// README.md's host that gives the roster a bound.

import backtrack { Processor, assemble }

const source: Str = embed "roster.asm"

// Gives the search a cost to beat, unless it already has a lower one.
fn give_bound(edit processor: Processor, bound: Int) {
  // The first two instructions set the cost to beat, and would overwrite a bound that came sooner.
  if processor.cycles < 2 { _ = processor.run(2 - processor.cycles) }
  processor.set_scoreboard(0, min(bound, processor.scoreboard[0]))
}

fn improve(costs: [Int], bound: Int) {
  var processor = Processor(assemble(source), costs, max_words: 1000)
  give_bound(edit processor, bound)
  for solution in take processor {
    Console.print("{solution.words} costs {solution.registers[2]}")
  }
}
