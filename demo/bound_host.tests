import system { FakeStdout }
import ./helpers { costs_of, is_in_readme, is_output_in_readme, readme, remaining_rosters, week }

const this_host: Str = embed "bound_host.stet"

expect is_in_readme(this_host)
expect readme.contains("const week = {week}\n")

fn next_cost(edit processor: Processor) -> Int? { processor.next()?.registers[2] }

test "a bound at the start leaves just the cheaper rosters" {
  var stdout = FakeStdout.new()
  with Console = edit stdout { improve(week, 20) }
  expect stdout.out.utf8_lossy().lines().map(line => line.cut(']').1 else line)
    == [" costs 19", " costs 16", " costs 15"]
  expect is_output_in_readme(stdout.out.utf8_lossy())
}

test "a bound that no roster beats prints nothing, and succeeds" {
  var stdout = FakeStdout.new()
  with Console = edit stdout { improve(week, 15) }
  expect stdout.out.is_empty()
}

test "a later bound that's better is used" {
  var processor = Processor(assemble(source), week, max_words: 1000)
  expect next_cost(edit processor) == 38
  give_bound(edit processor, 17)
  expect costs_of(remaining_rosters(edit processor)) == [16, 15]
}

test "a later bound that's worse brings no dearer roster" {
  var minds = copy week
  minds[3] = 2
  var processor = Processor(assemble(source), minds, max_words: 1000)
  for _ in 0..12 { expect processor.next() is not none }

  processor = Processor.resume(processor.save())
  give_bound(edit processor, 20)
  expect costs_of(remaining_rosters(edit processor)) == []
  latest = processor.latest_solution else panic("no latest solution")
  expect latest.words == [1, 3, 1, 0, 2, 3, 0] and latest.registers[2] == 15
}

type Step = next | bound(u8) | resume | run(u8)

test "bounds between solutions skip just the rosters that don't beat all that's known" (
  steps: List<Step>,
) {
  var processor = Processor(assemble(source), week, max_words: 1000), lowest = Int.max_value()
  var unbounded = copy processor
  all_costs = costs_of(remaining_rosters(edit unbounded))
  for step in steps + [:next] {
    match step {
      // A bound that's given at a pause can be lost, as README.md warns, so here a run goes on to
      // the next solution. The test below pauses, and expects less.
      :next | :run(_) => {
        found = next_cost(edit processor)
        expect found == all_costs.first_where(cost => cost < lowest)
        lowest = found else return
      }
      :bound(bound) => {
        give_bound(edit processor, bound)
        lowest = min(lowest, bound)
      }
      :resume => processor = Processor.resume(processor.save())
    }
  }
}

test "no bound, even at a pause, brings a roster that's no cheaper than the last" (
  steps: List<Step>,
) {
  var processor = Processor(assemble(source), week, max_words: 1000), found = List<Int>()
  for step in steps {
    match step {
      :next => if next_cost(edit processor) is some(cost) { found.push(cost) }
      :run(cycles) => if processor.run(cycles) is :solution(solution) {
        found.push(solution.registers[2])
      }
      :bound(bound) => give_bound(edit processor, bound)
      :resume => processor = Processor.resume(processor.save())
    }
  }

  found.extend(costs_of(remaining_rosters(edit processor)))
  for at in 1..found.size { expect found[at] < found[at - 1] }
}
