import backtrack { Processor, Solution, assemble }
import ./main { costs }

// The demo's costs, as the roster's input.
pub const week: List<Int> = costs.flat_map(night => copy night[..])

// Owned text, so that a thorough run doesn't damage a search into one that never ends.
pub fn load(source: Text, input: [Int]) -> Processor {
  Processor(assemble(source), input, max_words: 1000)
}

pub fn solve(source: Text, input: [Int]) -> List<Solution> { load(source, input).list() }

// Who works each night, the total cost of that, and the cycle at which it was found.
pub data Roster { people: List<Int>, cost: Int, cycles: Int }

pub fn Roster.of(solution: Solution) -> Roster {
  Roster { people: solution.words, cost: solution.registers[2], cycles: solution.cycles }
}

// Runs a search for rosters to its end.
pub fn remaining_rosters(edit processor: Processor) -> List<Roster> {
  var found = List<Roster>()
  while processor.next() is some(solution) { found.push(Roster.of(solution)) }
  found
}

pub fn costs_of(rosters: [Roster]) -> List<Int> { rosters.map(roster => roster.cost) }

pub const readme: Str = embed "../README.md"

// Whether README.md has an example that's just this host, from its first constant on.
pub fn is_in_readme(host: Text) -> Bool {
  host.cut_text("\nconst ").1 is some(code) and readme.contains("\nconst {code}```")
}

// Whether README.md shows just these lines as an example's output.
pub fn is_output_in_readme(printed: Text) -> Bool { readme.contains("```text\n{printed}```") }
