// roster.asm: first its answers, and then what a host that saves it or sets a word gets.

import backtrack { Processor, assemble }
import random
import /tests/messages { assembly_message }
import ./helpers { Roster, costs_of, load, remaining_rosters, week }
import ./main { roster }

fn rosters_for(costs: [Int]) -> List<Roster> {
  var processor = load(roster, costs)
  remaining_rosters(edit processor)
}

fn latest_roster(processor: Processor) -> Roster {
  Roster.of(processor.latest_solution else panic("no latest solution"))
}

// Every way to share the nights that keeps the rules, in the order that the demo tries them.
const allowed: List<List<Int>> =
  List.filled_by(1 << 14, number => people_of(number)).filter(people => is_allowed(people))

fn people_of(number: Int) -> List<Int> {
  List.filled_by(7, night => (number >> (12 - 2 * night)) & 3)
}

fn is_allowed(people: [Int]) -> Bool {
  not 6.any_below(night => people[night] == people[night + 1])
    and not 4.any_below(person => people.count(worker => worker == person) > 2)
}

// Each of those whose true total is below 2^63 - 1 and that of every earlier one, with that total.
fn improvements(costs: [Int]) -> List<(List<Int>, Int)> {
  var found = List<(List<Int>, Int)>(), cheapest = Int.max_value()
  for people in allowed {
    var total = i128(0)
    for night, person in people { total += costs[4 * night + person] }
    if total < cheapest {
      cheapest = Int(total)
      found.push((people, cheapest))
    }
  }

  found
}

fn expect_improvements(costs: [Int]) {
  expect rosters_for(costs).map(found => (found.people, found.cost)) == improvements(costs)
}

test "the last roster is the cheapest of all" {
  expect_improvements(week)
  expect_improvements(List.filled(28, 1))
}

test "the roster takes 12 solutions and 12,726 cycles on the demo's costs" {
  var processor = Processor(assemble(roster), week)
  found = remaining_rosters(edit processor)
  expect found.size == 12 and found.last()?.cost == 15 and processor.cycles == 12_726
}

// Small costs, and from none to all of them near a share of 2^63, so that totals tie, fall just on
// either side of the limit, and pass it more than once.
fn drawn_costs(edit rng: random.Rng) -> List<Int> {
  (large_in_four, shares) = (rng.below(5), 1 + rng.below(8))
  List.filled_by(28, _ => {
    if rng.below(4) >= large_in_four { return rng.below(10) }
    Int.max_value() / (1 + rng.below(shares)) - rng.below(10)
  })
}

test "for any costs, each roster has its true total, and the last is the cheapest" (seed: u64) {
  var rng = random.new(seed)
  expect_improvements(drawn_costs(edit rng))
}

test "a shift with a huge cost is avoided" {
  var costs = copy week
  costs[4] = Int.max_value()
  found = rosters_for(costs)
  expect costs_of(found) == [38, 37, 36, 34, 33, 32, 27, 25, 20, 19, 16, 15]
  expect found.last()?.people == [1, 3, 1, 0, 2, 3, 0]
}

test "a roster is only yielded if its total is below 2^63 - 1" {
  [only] = rosters_for(List.filled(28, 1317624576693539400)) else panic("not one roster")
  expect only.people == [0, 1, 0, 1, 2, 3, 2] and only.cost == 9223372036854775800
  for cost in [1317624576693539401, 4611686018427387904] {
    expect rosters_for(List.filled(28, cost)).is_empty()
  }
}

test "a total that's truly negative isn't taken for one that wrapped" {
  var costs = copy week
  costs[2] = -50
  expect_improvements(costs)
}

test "the roster is refused if it keeps its best cost with a plain store" {
  expect assembly_message(roster.replace("store_score r2, [best]", "store r2, [best]"))
    == "line 41: '[best]' is on the scoreboard, and this instruction uses ordinary memory"
}

test "a roster that's resumed has its best so far, and goes on to the cheapest" {
  var processor = load(roster, week)
  expect processor.solution_count == 0 and processor.latest_solution is none
  for _ in 0..5 { expect processor.next() is not none }
  expect processor.run(100) is :paused

  processor = Processor.resume(processor.save())
  expect processor.solution_count == 5 and processor.scoreboard == [33]
  expect latest_roster(processor) == Roster { people: [0, 1, 0, 2, 3, 2, 3], cost: 33, cycles: 606 }
  expect processor.latest_solution?.peak_trail == 14
  expect costs_of(remaining_rosters(edit processor)) == [32, 27, 25, 20, 19, 16, 15]
  expect processor.cycles == 12_726

  processor = Processor.resume(processor.save())
  expect processor.next() is none and processor.cycles == 12_726 and processor.solution_count == 12
  last = latest_roster(processor)
  expect last.people == [1, 3, 1, 0, 2, 3, 0] and last.cycles == 8_761
}

test "a roster that's given a bound skips those that are no cheaper" {
  var processor = load(roster, week)
  expect processor.run(2) is :paused
  processor.set_scoreboard(0, 20)
  expect processor.cycles == 2
  expect remaining_rosters(edit processor).map(found => (found.cost, found.cycles))
    == [(19, 2_678), (16, 5_586), (15, 6_726)]
  expect processor.cycles == 10_691
}

test "the roster overwrites a bound that's set before the first call" {
  var processor = load(roster, week)
  processor.set_scoreboard(0, 20)
  expect processor.scoreboard == [20]
  expect remaining_rosters(edit processor).size == 12 and processor.cycles == 12_726
}

test "a bound that's set after a solution is saved" {
  var processor = load(roster, week)
  expect processor.next() is not none
  processor.set_scoreboard(0, 17)

  processor = Processor.resume(processor.save())
  expect processor.scoreboard == [17] and processor.solution_count == 1
  first = latest_roster(processor)
  expect first.cost == 38 and first.cycles == 173
  expect remaining_rosters(edit processor).map(found => (found.cost, found.cycles))
    == [(16, 4_059), (15, 5_199)]
  expect processor.cycles == 9_164
}

test "a cost that's set before the first choice holds for the whole search" {
  var processor = load(roster, week)
  expect processor.run(3) is :paused
  processor.set_memory(1, 9)

  found = remaining_rosters(edit processor)
  cheapest = Roster { people: [3, 2, 1, 0, 2, 3, 0], cost: 15, cycles: 12_134 }
  expect found.size == 12 and found.last() == cheapest and latest_roster(processor) == cheapest
  expect processor.cycles == 12_803 and processor.peak_trail() == 14
}
