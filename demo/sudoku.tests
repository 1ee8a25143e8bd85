import ./helpers { solve }
import ./main { cells, puzzle, sudoku }

const answer = "812753649943682175675491283154237896369845721287169534521974368438526917796318452"

test "a sudoku has its one answer, or none if its clues clash" {
  expect solve(sudoku, cells(puzzle)).map(solution => solution.words) == [cells(answer)]
  expect solve(sudoku, [5, 5] + List.filled(79, 0)).is_empty()
}
