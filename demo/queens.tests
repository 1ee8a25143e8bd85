import backtrack { Processor, Solution }
import ./helpers { load, solve }
import ./main { queens }

test "the queens have their known counts, and come in order" {
  for n, count in [1, 0, 0, 2, 10, 4, 40, 92] {
    boards = solve(queens, [n + 1]).map(solution => solution.words)
    expect boards.size == count
    for at in 1..count { expect boards[at - 1] < boards[at] }
  }
}

test "eight queens can be saved and resumed after every step" {
  set_time_limit(120s)

  var unpaused = load(queens, [8])
  var processor = copy unpaused, found = List<Solution>()
  loop {
    outcome = processor.run(1)
    processor = Processor.resume(processor.save())
    match outcome {
      :solution(solution) => found.push(solution)
      :paused => {}
      :exhausted => break
    }
  }

  expect found.size == 92 and found[0].cycles == 5_685
  expect processor.cycles == 100_015 and processor.peak_trail() == 32
  for solution in found { expect unpaused.next() == solution }
  expect unpaused.next() is none and processor.save() == unpaused.save()
}
