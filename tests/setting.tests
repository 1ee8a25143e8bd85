// The host sets a word between calls, and the program carries on from there.

import backtrack { BadAddress, Fault, Processor }
import ./helpers { load, next_solution }

// It has loaded the first word of [1, 2], and goes on to add the second to it.
fn halfway_through_sum() -> Processor {
  source = """
    .memory x 2
    load r1, [x]
    load r2, [x + 1]
    add r1, r1, r2
    store r1, [x]
    set r3, 2
    yield r3, [x]
    """

  var processor = load(source, [1, 2])
  _ = processor.run(1)
  processor
}

test "a word can be set at a pause, after a solution, and when the search is over" {
  var processor = halfway_through_sum()
  processor.set_memory(0, 50)
  processor.set_memory(1, 40)
  solution = next_solution(edit processor) else panic("no solution")
  expect solution.words == [41, 40] and solution.cycles == 8

  processor.set_memory(1, -7)
  expect processor.memory() == [41, -7] and processor.latest_solution == solution
  expect next_solution(edit processor) is none and processor.cycles == 9

  processor.set_memory(0, 3)
  expect processor.memory() == [3, -7]
  expect next_solution(edit processor) is none and processor.cycles == 9
}

test "an address that's out of range is refused, and the search goes on" {
  var processor = halfway_through_sum()
  before = processor.save()
  for address in [2, -1, 1 << 32, Int.min_value(), Int.max_value()] {
    expect processor.set_memory(address, 9) fails BadAddress.memory(address)
  }

  expect processor.set_scoreboard(0, 9) fails BadAddress.scoreboard(0)
  expect processor.save() == before
  solution = next_solution(edit processor) else panic("no solution")
  expect solution.words == [3, 2] and solution.cycles == 8
}

expect "{BadAddress.memory(2)}" == "address 2 is outside memory"
expect "{BadAddress.memory(-1)}" == "address -1 is outside memory"
expect "{BadAddress.scoreboard(0)}" == "address 0 is outside the scoreboard"

test "a fault is reported again after a word is set" {
  var processor = load(".memory x 1\nload r1, [x]\ndiv r1, r1, r1")
  expect processor.run(9) fails Fault { at: 1, cause: :division_by_zero }
  expect processor.cycles == 1

  processor.set_memory(0, 5)
  expect processor.memory() == [5] and processor.registers[1] == 0
  expect processor.run(9) fails Fault { at: 1, cause: :division_by_zero }
  expect processor.cycles == 1
}

// Yields x twice, first under a choice and then from its alternative. It has opened the choice.
fn under_choice() -> Processor {
  source = """
    .memory x 1
    .scoreboard s 1
           set r1, 1
           choose other
           yield r1, [x]
    other: yield r1, [x]
    """

  var processor = load(source, [5])
  _ = processor.run(2)
  processor
}

test "a failure undoes a word of memory that was set since its choice, even after a save" {
  var processor = under_choice()
  processor.set_memory(0, 6)
  processor.set_memory(0, 7)
  processor.set_scoreboard(0, 8)
  expect processor.cycles == 2 and processor.trail_size() == 1 and processor.peak_trail() == 1
  if each(false, true) { processor = Processor.resume(processor.save()) }

  first = next_solution(edit processor) else panic("no solution")
  expect first.words == [7] and first.cycles == 4

  // The failure takes a cycle, and one more to restore the word.
  second = next_solution(edit processor) else panic("no solution")
  expect second.words == [5] and second.cycles == 8 and processor.scoreboard == [8]
}

test "a word of memory that's set after a solution is undone if a choice is open" {
  var processor = under_choice()
  expect next_solution(edit processor) is not none
  processor.set_memory(0, 6)
  expect processor.memory() == [6]
  expect next_solution(edit processor)?.words == [5]
}

test "a word is trailed once, whether the host or the program writes it first" {
  var processor =
    load(".memory x 2\nchoose out\nstore r0, [x]\nstore r0, [x + 1]\nout: fail", [5, 6])
  expect processor.run(2) is :paused and processor.cycles == 3
  processor.set_memory(0, 7)
  processor.set_memory(1, 8)
  expect processor.trail_size() == 2
  expect processor.run(1) is :paused and processor.cycles == 4 and processor.trail_size() == 2
  expect next_solution(edit processor) is none and processor.memory() == [5, 6]
}

test "a word that's set to the value that it has is trailed, and a failure pays for that" {
  var processor = load(".memory x 1\nchoose out\nfail\nout: fail", [5])
  expect processor.run(1) is :paused
  var untouched = copy processor
  processor.set_memory(0, 5)
  expect processor.trail_size() == 1
  expect next_solution(edit processor) is none and processor.cycles == 4
  expect next_solution(edit untouched) is none and untouched.cycles == 3
  expect untouched.peak_trail() == 0
}
