// README.md's first example.

import backtrack { Processor, assemble }

// Finds two different numbers below 6 whose sum is the input.
const source = """
  .input 1
  .memory total 1
  .memory pair  2
          load  r3, [total]
          pick  r1, r0, 6
          store r1, [pair]
          pick  r2, r0, r1
          store r2, [pair + 1]
          add   r4, r1, r2
          bne   r4, r3, reject
          set   r4, 2
          yield r4, [pair]
  reject: fail
  """

fn main() {
  for solution in Processor(assemble(source), [7], max_words: 1000) {
    Console.print("{solution.words} at cycle {solution.cycles}, peak trail {solution.peak_trail}")
  }
}
