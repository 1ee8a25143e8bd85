// A search that's saved and resumed carries on just as it would have.

import backtrack { DoesNotFit, Processor, Solution, assemble }
import ./helpers { load }

fn resumed(processor: Processor) -> Processor { Processor.resume(processor.save()) }

// The limit on cycles is for a thorough run, which damages the programs.
fn next_solution(edit processor: Processor) -> Solution? {
  match processor.run(1_000_000) {
    :solution(solution) => solution
    :exhausted => none
    :paused => fail helpers.StillRunning {}
  }
}

test "a failure returns to a choice from before the save, and no word is trailed again" {
  var saved = load("""
    .memory x 1
    .scoreboard s 1
           set r1, 5
           store r1, [x]
           choose other
           set r1, 6
           store r1, [x]
           store_score r1, [s]
           set r1, 7
           store r1, [x]
           fail
    other: set r2, 1
           yield r2, [x]
    """)

  expect saved.run(7) is :paused
  bytes = saved.save()
  for round in 0..3 {
    var processor = if round < 2 { Processor.resume(bytes) } else { copy saved }
    solution = next_solution(edit processor) else panic("no solution")
    expect solution.words == [5] and solution.cycles == 14 and solution.registers[1] == 5
    expect solution.peak_trail == 1 and processor.scoreboard == [6]
  }
}

// It has two choices open, and three entries on the trail. Its next instruction is the commit.
fn before_commit() -> Processor {
  source = """
    .memory x 2
         choose out
         set r1, 1
         store r1, [x]
         pick r2, r0, 3
         set r1, 2
         store r1, [x]
         store r1, [x + 1]
         commit
         store r1, [x + 1]
         fail
    out: set r3, 2
         yield r3, [x]
    """

  var processor = load(source)
  _ = processor.run(10)
  processor
}

test "a commit discards a choice from before the save" {
  var processor = resumed(before_commit())
  expect processor.depth() == 2 and processor.trail_size() == 3
  expect processor.run(1) is :paused
  expect processor.cycles == 13 and processor.depth() == 1 and processor.trail_size() == 2

  solution = next_solution(edit processor) else panic("no solution")
  expect solution.words == [0, 0] and solution.cycles == 21 and solution.peak_trail == 3
}

test "a solution isn't yielded again, and a search that's over stays over" {
  var processor = resumed(load("set r1, 1\nyield r0, [0]"))
  solution = next_solution(edit processor) else panic("no solution")
  expect solution.cycles == 2
  for _ in 0..2 {
    processor = resumed(processor)
    expect processor.solution_count == 1 and processor.latest_solution == solution
    expect next_solution(edit processor) is none and processor.cycles == 3
  }
}

fn fault_of(edit processor: Processor) -> Text? {
  _ = processor.run(100) catch fault { return "{fault}" }
  none
}

test "a fault is reported again" {
  for (source, message) in [
    ("set r1, 1\ndiv r1, r1, 0", "instruction 1: division by zero"),
    ("pick r1, r0, 2", "instruction 1: the program ran past its last instruction"),
  ] {
    var processor = load(source)
    for _ in 0..3 {
      expect fault_of(edit processor) == message and processor.cycles == 1
      processor = resumed(processor)
    }
  }
}

test "a save that's cut short, lengthened or changed in any byte is refused" {
  var bytes = before_commit().save()
  for size in 0..bytes.size {
    expect Processor.resume(bytes[..size]) fails backtrack.BadSave(_)
  }

  for byte in 0..256 { expect Processor.resume(bytes + [u8(byte)]) fails :damaged }
  for at in 0..bytes.size {
    for change in 1..256 {
      bytes[at] ^= u8(change)
      expect Processor.resume(bytes) fails backtrack.BadSave(_)
      bytes[at] ^= u8(change)
    }
  }
}

test "resuming limits memory and scoreboard together" {
  bytes = before_commit().save()
  expect Processor.resume(bytes, max_words: 1) fails DoesNotFit.memory(2, 1)
  expect Processor.resume(bytes, max_words: 2).depth() == 2

  both = load(".memory a 2\n.scoreboard s 3").save()
  expect Processor.resume(both, max_words: 4) fails DoesNotFit.memory(5, 4)
  expect Processor.resume(both, max_words: 5).scoreboard == [0, 0, 0]
}

test "a program isn't a save, and a save isn't a program" {
  expect Processor.resume(assemble("fail")) fails :not_a_save
  expect Processor(before_commit().save()) fails :bad_header
}
