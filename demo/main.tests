import random
import system { FakeLog, FakeStdout }
import /tests/messages { assembly_message, message_of }

// Owned text, so that a thorough run doesn't damage a search into one that never ends.
fn load(source: Text, input: [Int]) -> Processor {
  Processor(assemble(source), input, max_words: 1000)
}

fn solve(source: Text, input: [Int]) -> List<backtrack.Solution> { load(source, input).list() }

test "the queens have their known counts, and come in order" {
  for n, count in [1, 0, 0, 2, 10, 4, 40, 92] {
    boards = solve(queens, [n + 1]).map(solution => solution.words)
    expect boards.size == count
    for at in 1..count { expect boards[at - 1] < boards[at] }
  }
}

const answer = "812753649943682175675491283154237896369845721287169534521974368438526917796318452"

test "a sudoku has its one answer, or none if its clues clash" {
  expect solve(sudoku, cells(puzzle)).map(solution => solution.words) == [cells(answer)]
  expect solve(sudoku, [5, 5] + List.filled(79, 0)).is_empty()
}

// Every way to fill the week, in the order that the demo tries them.
const weeks: List<List<Int>> =
  List.filled_by(1 << 14, number => week_of(number)).filter(week => is_allowed(week))

fn week_of(number: Int) -> List<Int> {
  List.filled_by(7, night => (number >> (12 - 2 * night)) & 3)
}

fn is_allowed(week: [Int]) -> Bool {
  not 6.any_below(night => week[night] == week[night + 1])
    and not 4.any_below(person => week.count(worker => worker == person) > 2)
}

// Each week whose true total is below 2^63 - 1 and that of every earlier week, with that total.
fn improvements(minds: [Int]) -> List<(List<Int>, Int)> {
  var found = List<(List<Int>, Int)>(), cheapest = Int.max_value()
  for week in weeks {
    var total = i128(0)
    for night, person in week { total += minds[4 * night + person] }
    if total < cheapest {
      cheapest = Int(total)
      found.push((week, cheapest))
    }
  }

  found
}

fn rosters(minds: [Int]) -> List<(List<Int>, Int)> {
  solve(roster, minds).map(solution => (solution.words, solution.registers[2]))
}

test "the last roster is the cheapest of all" {
  for minds in [costs.flat_map(night => copy night[..]), List.filled(28, 1)] {
    expect rosters(minds) == improvements(minds)
  }
}

// Small costs, and from none to all of them near a share of 2^63, so that totals tie, fall just on
// either side of the limit, and pass it more than once.
fn drawn_costs(edit rng: random.Rng) -> List<Int> {
  (large_in_four, shares) = (rng.below(5), 1 + rng.below(8))
  List.filled_by(28, _ => {
    if rng.below(4) >= large_in_four { return rng.below(10) }
    Int.max_value() / (1 + rng.below(shares)) - rng.below(10)
  })
}

test "for any costs, each roster has its true total, and the last is the cheapest" (seed: u64) {
  var rng = random.new(seed)
  minds = drawn_costs(edit rng)
  expect rosters(minds) == improvements(minds)
}

test "the roster takes 12 solutions and 12,726 cycles on the demo's costs" {
  var processor = Processor(assemble(roster), costs.flat_map(night => copy night[..]))
  var found = List<Int>()
  while processor.next() is some(solution) { found.push(solution.registers[2]) }
  expect found.size == 12 and found.last() == 15 and processor.cycles == 12_726
}

test "a roster that's resumed has its best so far, and goes on to the cheapest" {
  var processor = load(roster, costs.flat_map(night => copy night[..]))
  expect processor.solution_count == 0 and processor.latest_solution is none
  for _ in 0..5 { expect processor.next() is not none }
  expect processor.run(100) is :paused

  processor = Processor.resume(processor.save())
  expect processor.solution_count == 5 and processor.scoreboard == [33]
  fifth = processor.latest_solution else panic("no latest solution")
  expect fifth.words == [0, 1, 0, 2, 3, 2, 3] and fifth.registers[2] == 33
  expect fifth.cycles == 606 and fifth.peak_trail == 14

  var found = List<Int>()
  while processor.next() is some(solution) { found.push(solution.registers[2]) }
  expect found == [32, 27, 25, 20, 19, 16, 15] and processor.cycles == 12_726

  processor = Processor.resume(processor.save())
  expect processor.next() is none and processor.cycles == 12_726 and processor.solution_count == 12
  last = processor.latest_solution else panic("no latest solution")
  expect last.words == [1, 3, 1, 0, 2, 3, 0] and last.cycles == 8_761
}

fn load_roster() -> Processor { load(roster, costs.flat_map(night => copy night[..])) }

// The cost of each roster that's still to come, and the cycle at which it's found.
fn remaining_rosters(edit processor: Processor) -> List<(Int, Int)> {
  var found = List<(Int, Int)>()
  while processor.next() is some(solution) { found.push((solution.registers[2], solution.cycles)) }
  found
}

test "a shift with a huge cost is avoided" {
  var minds = costs.flat_map(night => copy night[..])
  minds[4] = Int.max_value()
  found = solve(roster, minds)
  expect found.map(solution => solution.registers[2])
    == [38, 37, 36, 34, 33, 32, 27, 25, 20, 19, 16, 15]
  expect found.last()?.words == [1, 3, 1, 0, 2, 3, 0]
}

test "a roster is only yielded if its total is below 2^63 - 1" {
  [only] = solve(roster, List.filled(28, 1317624576693539400)) else panic("not one roster")
  expect only.words == [0, 1, 0, 1, 2, 3, 2] and only.registers[2] == 9223372036854775800
  for cost in [1317624576693539401, 4611686018427387904] {
    expect solve(roster, List.filled(28, cost)).is_empty()
  }
}

test "a total that's truly negative isn't taken for one that wrapped" {
  var minds = costs.flat_map(night => copy night[..])
  minds[2] = -50
  expect rosters(minds) == improvements(minds)
}

test "a roster that's given a bound skips those that are no cheaper" {
  var processor = load_roster()
  expect processor.run(2) is :paused
  processor.set_scoreboard(0, 20)
  expect processor.cycles == 2
  expect remaining_rosters(edit processor) == [(19, 2_678), (16, 5_586), (15, 6_726)]
  expect processor.cycles == 10_691
}

test "the roster overwrites a bound that's set before the first call" {
  var processor = load_roster()
  processor.set_scoreboard(0, 20)
  expect processor.scoreboard == [20]
  expect remaining_rosters(edit processor).size == 12 and processor.cycles == 12_726
}

test "a bound that's set after a solution is saved" {
  var processor = load_roster()
  expect processor.next() is not none
  processor.set_scoreboard(0, 17)

  processor = Processor.resume(processor.save())
  expect processor.scoreboard == [17] and processor.solution_count == 1
  first = processor.latest_solution else panic("no latest solution")
  expect first.registers[2] == 38 and first.cycles == 173
  expect remaining_rosters(edit processor) == [(16, 4_059), (15, 5_199)]
  expect processor.cycles == 9_164
}

test "a cost that's set before the first choice holds for the whole search" {
  var processor = load_roster()
  expect processor.run(3) is :paused
  processor.set_memory(1, 9)

  found = remaining_rosters(edit processor)
  expect found.size == 12 and found.last() == (15, 12_134)
  last = processor.latest_solution else panic("no latest solution")
  expect last.words == [3, 2, 1, 0, 2, 3, 0]
  expect processor.cycles == 12_803 and processor.peak_trail() == 14
}

test "eight queens can be saved and resumed after every step" {
  set_time_limit(120s)

  var unpaused = load(queens, [8])
  var processor = copy unpaused, found = List<backtrack.Solution>()
  loop {
    outcome = processor.run(1)
    processor = Processor.resume(processor.save())
    match outcome {
      :solution(solution) => found.push(solution)
      :paused => {}
      :exhausted => break
    }
  }

  expect found.size == 92 and found[0].cycles == 5_685
  expect processor.cycles == 100_015 and processor.peak_trail() == 32
  for solution in found { expect unpaused.next() == solution }
  expect unpaused.next() is none and processor.save() == unpaused.save()
}

test "the roster is refused if it keeps its best cost with a plain store" {
  expect assembly_message(roster.replace("store_score r2, [best]", "store r2, [best]"))
    == "line 41: '[best]' is on the scoreboard, and this instruction uses ordinary memory"
}

test "the demos refuse an input of the wrong length" {
  week = costs.flat_map(night => copy night[..])
  expect message_of(() => load(roster, week + week[..8]))
    == "the input has 36 words, and the program takes 28"
  expect message_of(() => load(roster, week[..24]))
    == "the input has 24 words, and the program takes 28"
  expect message_of(() => load(roster, List.filled(100, 1)))
    == "the input has 100 words, and the program takes 28"
  expect message_of(() => load(sudoku, cells("{puzzle}\n")))
    == "the input has 82 words, and the program takes 81"
  expect message_of(() => load(queens, [8, 8])) == "the input has 2 words, and the program takes 1"
}

const files: [(Str, Str)] = embed "../demo/"

test "every program in this folder starts on just one length of input" {
  var accepted = List<(Text, Int)>()
  for (name, source) in files {
    if not name.ends_with(".asm") { continue }
    for size in 0..200 {
      if message_of(() => load(source, List.filled(size, 1))) is none {
        accepted.push((name, size))
      }
    }
  }

  expect accepted == [("queens.asm", 1), ("roster.asm", 28), ("sudoku.asm", 81)]
}

test "the demo prints its answers" {
  var stdout = FakeStdout.new()
  code = with Console = edit stdout, Log = FakeLog.new() { main() }
  printed = stdout.out.utf8_lossy()
  expect code == 0
  expect printed.contains("There are 92 solutions") and printed.contains("8 1 2 7 5 3 6 4 9")
  expect printed.contains("None costs less than 15")
}
