// README.md's host that saves.

import backtrack { Processor, assemble }
import io

const source: Str = embed "roster.asm"
const slice = 1_000_000_000

fn search(path: Path, costs: [Int]) {
  var processor = if io.exists(path) {
    Processor.resume(io.read(path), max_words: 1000)
  } else {
    Processor(assemble(source), costs, max_words: 1000)
  }

  if processor.latest_solution is some(best) { Console.print("So far: {best.words}") }

  var save_at = processor.cycles + slice
  loop {
    outcome = processor.run(save_at - processor.cycles)
    if outcome is :solution(solution) {
      Console.print("Solution {processor.solution_count}: {solution.words}")
      continue
    }

    io.save(path, processor.save())  // A crash leaves the old file or the new one, whole.
    if outcome is :exhausted { return }
    save_at = processor.cycles + slice
  }
}
