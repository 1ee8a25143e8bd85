// Solves three problems with programs that have no undo code.

import backtrack { Processor, assemble }

pub const queens: Str = embed "queens.asm"
pub const sudoku: Str = embed "sudoku.asm"
pub const roster: Str = embed "roster.asm"

pub const puzzle =
  "800000000003600000070090200050007000000045700000100030001000068008500010090000400"

const names = ["Ann", "Bo", "Cy", "Di"]

// How much each of them minds each night, from Monday to Sunday.
pub const costs = [
  [4, 2, 7, 1],
  [3, 6, 2, 1],
  [5, 1, 4, 2],
  [2, 8, 3, 6],
  [9, 7, 4, 3],
  [6, 9, 8, 2],
  [3, 5, 9, 4],
]

pub fn cells(digits: Str) -> List<Int> { digits.bytes.map(digit => Int(digit) - '0') }

fn print_counts(cycles: Int, peak_trail: Size) {
  Console.print("  {cycles.with_commas()} cycles, peak trail {peak_trail}")
}

// Takes the first solution, and then counts the rest.
fn place_queens() {
  var processor = Processor(assemble(queens), [8])
  first = processor.next() else return Console.print("Eight queens don't fit.")
  Console.print("Eight queens")
  for column in first.words {
    Console.print("  {". ".repeat(column)}Q{" .".repeat(7 - column)}")
  }

  print_counts(first.cycles, first.peak_trail)

  var count = 1
  while processor.next() is not none { count += 1 }
  Console.print("There are {count} solutions in all")
  print_counts(processor.cycles, processor.peak_trail())
}

fn solve_sudoku() {
  Console.print("\nA hard sudoku")
  for solution in Processor(assemble(sudoku), cells(puzzle)) {
    for row in solution.words.chunks(9) {
      Console.print("  {row.map(digit => "{digit}").join(" ")}")
    }

    print_counts(solution.cycles, solution.peak_trail)
  }
}

// Gives up if an improvement takes too long, as a planner would on a larger problem.
fn plan_roster() {
  Console.print("\nEver cheaper rosters")
  var processor = Processor(assemble(roster), costs.flat_map(night => copy night[..]))
  loop {
    match processor.run(1_000_000) {
      :solution(solution) => {
        week = solution.words.map(person => names[person].pad_end(3)).join(" ")
        Console.print("  {week}  costs {solution.registers[2]}")
      }
      :paused => return Console.print("Nothing cheaper turned up in time")
      :exhausted => break
    }
  }

  Console.print("None costs less than {processor.scoreboard[0]}")
  print_counts(processor.cycles, processor.peak_trail())
}

fn main() {
  place_queens()
  solve_sudoku()
  plan_roster()
}
