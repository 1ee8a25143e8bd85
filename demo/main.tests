// The demo as a whole. Each of its three programs has a file of its own tests.

import system { FakeLog, FakeStdout }
import /tests/messages { message_of }
import ./helpers { load, week }

test "the demo prints its answers" {
  var stdout = FakeStdout.new()
  code = with Console = edit stdout, Log = FakeLog.new() { main() }
  printed = stdout.out.utf8_lossy()
  expect code == 0
  expect printed.contains("There are 92 solutions") and printed.contains("8 1 2 7 5 3 6 4 9")
  expect printed.contains("None costs less than 15")
}

test "the demos refuse an input of the wrong length" {
  expect message_of(() => load(roster, week + week[..8]))
    == "the input has 36 words, and the program takes 28"
  expect message_of(() => load(roster, week[..24]))
    == "the input has 24 words, and the program takes 28"
  expect message_of(() => load(roster, List.filled(100, 1)))
    == "the input has 100 words, and the program takes 28"
  expect message_of(() => load(sudoku, cells("{puzzle}\n")))
    == "the input has 82 words, and the program takes 81"
  expect message_of(() => load(queens, [8, 8])) == "the input has 2 words, and the program takes 1"
}

const files: [(Str, Str)] = embed "../demo/"

test "every program in this folder starts on just one length of input" {
  var accepted = List<(Text, Int)>()
  for (name, source) in files {
    if not name.ends_with(".asm") { continue }
    for size in 0..200 {
      if message_of(() => load(source, List.filled(size, 1))) is none {
        accepted.push((name, size))
      }
    }
  }

  expect accepted == [("queens.asm", 1), ("roster.asm", 28), ("sudoku.asm", 81)]
}
