// Times the processor on programs that stress different parts of it.

import backtrack { Processor, assemble }

const queens: Str = embed "../demo/queens.asm"
const sudoku: Str = embed "../demo/sudoku.asm"

const puzzle = "800000000003600000070090200050007000000045700000100030001000068008500010090000400"

const arithmetic = """
  again: mul r2, r2, 31
         xor r2, r2, r1
         shr r3, r2, 7
         add r4, r4, r3
         add r1, r1, 1
         blt r1, 50000000, again
         yield r0, [0]
  """

const commits = """
  .memory cells 2
         choose done
  again: choose done
         store r1, [0]
         store r1, [1]
         commit
         add r1, r1, 1
         blt r1, 20000000, again
  done:  yield r0, [0]
  """

const long_trail = """
  .memory cells 1000000
         pick r2, r0, 50
  again: store r2, [r1]
         add r1, r1, 1
         blt r1, 1000000, again
         yield r0, [0]
  """

const solutions_only = """
  .memory cells 8
  set r2, 8
  pick r1, r0, 10000000
  yield r2, [cells]
  """

fn time(name: Str, source: Str, input: [Int] = []) {
  bytes = assemble(source)
  var best = 1h, cycles = 0, solutions = 0
  for _ in 0..5 {
    start = Clock.monotonic()
    var processor = Processor(bytes, input)
    solutions = 0
    while processor.next() is not none { solutions += 1 }
    best = min(best, Clock.monotonic() - start)
    cycles = processor.cycles
  }

  rate = (F64(cycles) / best.float_seconds() / 1e6).to_fixed(0)
  work = "{solutions.with_noun("solution")} and {cycles.with_commas()} cycles"
  Console.print("{name.pad_end(11)} {rate.pad_start(5)} million cycles a second: {work} in {best}")
}

fn main() {
  time("12 queens", queens, [12])
  time("sudoku", sudoku, puzzle.bytes.map(digit => Int(digit) - '0'))
  time("arithmetic", arithmetic)
  time("commits", commits)
  time("long trail", long_trail)
  time("solutions", solutions_only)
}
