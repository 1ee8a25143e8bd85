// Choosing, failing and committing, on programs that are small enough to work out by hand.

import ./helpers { load, next_solution, solutions }

// Returns r1 and r2 from each solution.
fn pairs(source: Str) -> List<(Int, Int)> {
  solutions(source).map(solution => (solution.registers[1], solution.registers[2]))
}

test "alternatives are tried in program order, and the newest choice first" {
  found = pairs("""
            choose second
            set r1, 1
            jump inner
    second: choose third
            set r1, 2
            jump inner
    third:  set r1, 3
    inner:  choose other
            yield r0, [0]
    other:  set r2, 1
            yield r0, [0]
    """)

  expect found == [(1, 0), (1, 1), (2, 0), (2, 1), (3, 0), (3, 1)]
}

test "the code after a choose runs first, even if its label is earlier" {
  var processor = load("""
           jump start
    back:  set r1, 2
           yield r0, [0]
    start: choose back
           set r1, 1
           yield r0, [0]
    """)

  for (r1, cycles) in [(1, 4), (2, 7)] {
    solution = next_solution(edit processor) else panic("too few solutions")
    expect solution.registers[1] == r1 and solution.cycles == cycles
  }

  expect next_solution(edit processor) is none and processor.cycles == 8
}

test "a pick counts upward, and fails if its range is empty" {
  found = pairs("pick r1, r0, 4\npick r2, r1, 2\nyield r0, [0]")
  expect found == [(0, 0), (0, 1), (1, 1)]
}

test "a pick may use its own register as a bound, and reach the highest word" {
  highest = Int.max_value()
  found = pairs("set r1, {highest - 2}\npick r1, r1, r1 + 2\nyield r0, [0]")
  expect found == [(highest - 2, 0), (highest - 1, 0)]
}

test "a failure restores every register and word, and leaves the scoreboard" {
  var source = ".memory cells 16\n.scoreboard scores 16\n"
  for r in 1..16 { source.add("set r{r}, {100 + r}\nstore r{r}, [{r}]\n") }
  source.add("choose back\n")
  for r in 1..16 {
    source.add("set r{r}, {-r}\nstore r{r}, [{r}]\nstore_score r{r}, [{r}]\n")
  }

  source.add("fail\nback: yield r0, [0]")

  var processor = load(source)
  solution = processor.next() else panic("no solution")
  for r in 1..16 {
    expect solution.registers[r] == 100 + r and processor.memory()[r] == 100 + r
    expect processor.scoreboard[r] == -r
  }

  expect solution.peak_trail == 15 and processor.trail_size() == 0
}

test "a word that's written in a loop is trailed once for each value of a pick" {
  var processor = load("""
    .memory total 1
           pick r1, r0, 3
    again: load r3, [total]
           add r3, r3, r1
           store r3, [total]
           add r2, r2, 1
           blt r2, 100, again
           set r2, 1
           yield r2, [total]
    """)

  // A value costs 1 to pick or resume, 500 for the loop, 1 to trail and 3 to yield. Each one after
  // the first costs 1 more, to restore the word.
  for (total, cycles) in [(0, 505), (100, 1011), (200, 1517)] {
    :solution(solution) = processor.run(1000) else panic("too few solutions")
    expect solution.words == [total] and solution.cycles == cycles and solution.peak_trail == 1
  }

  // It returns to the spent pick, restores the word, and fails once more.
  for _ in 0..2 { expect processor.next() is none and processor.cycles == 1520 }
}

test "a failure can return into a subroutine that has already returned" {
  found = pairs("""
         call r15, bit
         set r1, r2
         call r15, bit
         yield r0, [0]
    bit: pick r2, r0, 2
         return r15
    """)

  expect found == [(0, 0), (0, 1), (1, 0), (1, 1)]
}

test "a commit discards only the newest choice, even on a pick's last value" {
  found = pairs("""
          pick r1, r0, 3
          pick r2, r0, 3
          bge r2, r1, keep
          fail
    keep: commit
          yield r0, [0]
    """)

  expect found == [(0, 0), (1, 1), (2, 2)]
  expect pairs("pick r1, r0, 2\npick r2, r0, 1\ncommit\nyield r0, [0]") == [(0, 0), (1, 0)]
}

test "commit_to discards every choice since its mark" {
  found = pairs("""
           pick r1, r0, 2
           mark r3
           pick r2, r0, 5
           choose never
           pick r4, r0, 5
           commit_to r3
           yield r0, [0]
    never: div r1, r1, 0
    """)

  expect found == [(0, 0), (1, 0)]
}

test "what was written under a committed choice is kept, until an older choice undoes it" {
  found = solutions(
    """
      .memory cells 2
             set r1, 2
             choose outer
             store r1, [0]
             choose outer
             set r2, 5
             store r2, [0]
             store r2, [1]
             commit
             store r1, [1]
             yield r1, [0]
      outer: yield r1, [0]
      """,
    [7, 8],
  )

  expect found.map(solution => solution.words) == [[5, 2], [7, 8]]
  expect found.all(solution => solution.peak_trail == 3)
}

test "commits one by one cost more than a commit_to, and what they keep outlasts the search" {
  for (commits, cycles) in [("commit\ncommit\ncommit\ncommit", 39), ("commit_to 0", 30)] {
    var processor = load("""
      .memory x 4
      again: choose out
             store r1, [x + r1]
             add r1, r1, 1
             blt r1, 4, again
             {commits}
             yield r1, [x]
      out:   fail
      """)

    solution = next_solution(edit processor) else panic("no solution")
    expect solution.words == [0, 1, 2, 3] and solution.cycles == cycles and solution.peak_trail == 4
    expect next_solution(edit processor) is none and processor.cycles == cycles + 1
    expect processor.memory() == [0, 1, 2, 3]
  }
}

test "the latest solution outlasts a failure, a fault and the end of the search" {
  for ending in ["fail", "div r1, r1, 0"] {
    var processor = load("""
      .memory cells 2
           choose end
           pick r1, r0, 2
           store r1, [1]
           sub r2, r0, r1 - 2
           yield r2, [r1]
      end: {ending}
      """)

    expect processor.solution_count == 0 and processor.latest_solution is none
    first = processor.next() else panic("no solution")
    expect processor.run(1) is :paused
    expect processor.solution_count == 1 and processor.latest_solution == first

    second = processor.next() else panic("too few solutions")
    expect first.words == [0, 0] and second.words == [1]
    for _ in 0..2 {
      has_faulted = (processor.next() is not none) catch _ { true }
      expect has_faulted == (ending != "fail") and processor.memory() == [0, 0]
      expect processor.solution_count == 2 and processor.latest_solution == second
    }
  }
}

test "a program that never ends pauses when its cycles are spent" {
  var processor = load("again: choose again\njump again")
  expect processor.run(0) is :paused and processor.run(-1) is :paused and processor.cycles == 0
  expect processor.run(100) is :paused and processor.cycles == 100 and processor.depth() == 50
  expect processor.run(1) is :paused and processor.cycles == 101 and processor.depth() == 51
}

test "pausing changes no solution and no count" (budget: u8) {
  source = ".memory a 3\npick r1, r0, 3\npick r2, r0, r1\nstore r1, [r2]\nyield r1, [0]"
  var paused = load(source), unpaused = load(source)
  loop {
    match paused.run(Int(budget) + 1) {
      :solution(solution) => expect unpaused.next() == solution
      :paused => {}
      :exhausted => break
    }
  }

  expect unpaused.next() is none and paused.cycles == unpaused.cycles
}

// Runs in slices of 100 cycles, as README.md advises, until it holds over 50,000 bytes or is over.
fn run_in_slices(source: Text) -> (Int, Int) {
  var processor = load(source)
  loop {
    outcome = processor.run(100)
    bytes = 168 * processor.depth() + 16 * processor.trail_size()
    if bytes > 50_000 or outcome is :exhausted { return (bytes, processor.cycles) }
  }
}

test "a host that runs in slices stops a search that grows, and finishes a long one that doesn't" {
  for growing in [
    "again: choose again\njump again",
    "again: choose on\nchoose on\nyield r0, [0]\non: jump again",
    ".memory a 9000\nchoose on\non: store r1, [a + r1]\nadd r1, r1, 1\njump on",
  ] {
    expect 50_000 < run_in_slices(growing).0 <= 50_000 + 168 * 100
  }

  (bytes, cycles) = run_in_slices(".memory a 1\npick r1, r0, 10000\nstore r1, [a]\nfail")
  expect bytes == 0 and cycles > 40_000
}
