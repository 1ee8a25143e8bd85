import system { FakeLog, FakeStdout }
import ./helpers { is_in_readme, is_output_in_readme }

const this_host: Str = embed "first_search.stet"

expect is_in_readme(this_host)

test "the first example prints just what README.md shows" {
  var stdout = FakeStdout.new()
  code = with Console = edit stdout, Log = FakeLog.new() { main() }
  expect code == 0 and is_output_in_readme(stdout.out.utf8_lossy())
}

// Each pair with the cycle at which it's found, and the cycle at which the search is over.
fn pairs_for(total: Int) -> (List<(List<Int>, Int)>, Int) {
  var processor = Processor(assemble(source), [total], max_words: 1000)
  var found = List<(List<Int>, Int)>()
  while processor.next() is some(solution) { found.push((solution.words, solution.cycles)) }
  (found, processor.cycles)
}

test "the first example has three pairs for 5, and none for 10" {
  expect pairs_for(5) == ([([3, 2], 57), ([4, 1], 78), ([5, 0], 105)], 134)
  expect pairs_for(10) == ([], 122)
}
