// README.md's host that saves.

import backtrack { Processor, assemble }
import io

const source: Str = embed "roster.asm"
const cost_count = 28
const slice = 1_000_000_000

data OtherCosts {}

OtherCosts is Shown {
  fn text(self) -> Text { "the save is for other costs" }
}

fn search(path: Path, costs: [Int]) {
  var processor = if io.exists(path) {
    Processor.resume(io.read(path), max_words: 1000)
  } else {
    Processor(assemble(source), costs, max_words: 1000)
  }

  // The costs are at the start of memory, and the program never writes them.
  if processor.memory().first_items(cost_count) != costs { fail OtherCosts {} }
  if processor.latest_solution is some(best) { Console.print("So far: {best.words}") }

  var save_at = processor.cycles + slice
  loop {
    outcome = processor.run(save_at - processor.cycles)
    if outcome is :solution(solution) {
      Console.print("Solution {processor.solution_count}: {solution.words}")
      continue
    }

    io.save(path, processor.save())  // A crash leaves the old file or the new one, whole.
    if outcome is :exhausted { return }
    save_at = processor.cycles + slice
  }
}
