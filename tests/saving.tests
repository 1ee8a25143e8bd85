// A search that's saved and resumed carries on just as it would have.

import backtrack { DoesNotFit, Processor, Solution, assemble }
import crc
import ./helpers { load, next_solution }
import ./messages { message_of }

fn resumed(processor: Processor) -> Processor { Processor.resume(processor.save()) }

test "a failure returns to a choice from before the save, and no word is trailed again" {
  var saved = load("""
    .memory x 1
    .scoreboard s 1
           set r1, 5
           store r1, [x]
           choose other
           set r1, 6
           store r1, [x]
           store_score r1, [s]
           set r1, 7
           store r1, [x]
           fail
    other: set r2, 1
           yield r2, [x]
    """)

  expect saved.run(7) is :paused
  bytes = saved.save()
  for round in 0..3 {
    var processor = if round < 2 { Processor.resume(bytes) } else { copy saved }
    solution = next_solution(edit processor) else panic("no solution")
    expect solution.words == [5] and solution.cycles == 14 and solution.registers[1] == 5
    expect solution.peak_trail == 1 and processor.scoreboard == [6]
  }
}

// It has two choices open, and three entries on the trail. Its next instruction is the commit.
fn before_commit() -> Processor {
  source = """
    .memory x 2
         choose out
         set r1, 1
         store r1, [x]
         pick r2, r0, 3
         set r1, 2
         store r1, [x]
         store r1, [x + 1]
         commit
         store r1, [x + 1]
         fail
    out: set r3, 2
         yield r3, [x]
    """

  var processor = load(source)
  _ = processor.run(10)
  processor
}

test "a commit discards a choice from before the save" {
  var processor = resumed(before_commit())
  expect processor.depth() == 2 and processor.trail_size() == 3
  expect processor.run(1) is :paused
  expect processor.cycles == 13 and processor.depth() == 1 and processor.trail_size() == 2

  solution = next_solution(edit processor) else panic("no solution")
  expect solution.words == [0, 0] and solution.cycles == 21 and solution.peak_trail == 3
}

test "a solution isn't yielded again, and a search that's over stays over" {
  var processor = resumed(load("set r1, 1\nyield r0, [0]"))
  solution = next_solution(edit processor) else panic("no solution")
  expect solution.cycles == 2
  for _ in 0..2 {
    processor = resumed(processor)
    expect processor.solution_count == 1 and processor.latest_solution == solution
    expect next_solution(edit processor) is none and processor.cycles == 3
  }
}

test "a fault is reported again" {
  for (source, message) in [
    ("set r1, 1\ndiv r1, r1, 0", "instruction 1: division by zero"),
    ("pick r1, r0, 2", "instruction 1: the program ran past its last instruction"),
  ] {
    var processor = load(source)
    for _ in 0..3 {
      expect message_of(() => processor.run(100)) == message and processor.cycles == 1
      processor = resumed(processor)
    }
  }
}

test "a save that's cut short, lengthened or changed in any byte is refused" {
  var bytes = before_commit().save()
  for size in 0..bytes.size {
    expect Processor.resume(bytes[..size]) fails backtrack.BadSave(_)
  }

  for byte in 0..256 { expect Processor.resume(bytes + [u8(byte)]) fails :damaged }
  for at in 0..bytes.size {
    for change in 1..256 {
      bytes[at] ^= u8(change)
      expect Processor.resume(bytes) fails backtrack.BadSave(_)
      bytes[at] ^= u8(change)
    }
  }
}

test "resuming limits memory and scoreboard together" {
  bytes = before_commit().save()
  expect Processor.resume(bytes, max_words: 1) fails DoesNotFit.memory(2, 1)
  expect Processor.resume(bytes, max_words: 2).depth() == 2

  both = load(".memory a 2\n.scoreboard s 3").save()
  expect Processor.resume(both, max_words: 4) fails DoesNotFit.memory(5, 4)
  expect Processor.resume(both, max_words: 5).scoreboard == [0, 0, 0]
}

test "a damaged save is reported as damaged, and not as over the limit" {
  var bytes = load(".memory x 2\nfail").save()
  expect message_of(() => Processor.resume(bytes, max_words: 1))
    == "the program asks for 2 words, and max_words is 1"

  bytes[bytes.size - 1] ^= 1 << each(0..8)
  expect message_of(() => Processor.resume(bytes, max_words: 1)) == "the save is damaged"
}

test "a program isn't a save, and a save isn't a program" {
  expect Processor.resume(assemble("fail")) fails :not_a_save
  expect Processor(before_commit().save()) fails :bad_header
}

const small_search = """
  .memory x 2
  .scoreboard s 1
       choose end
       pick r1, r0, 3
       add r2, r1, 2
       store r2, [x + 1]
       store_score r2, [s]
       yield r2, [x]
  end: fail
  """

fn registers(r1: Int, r2: Int) -> List<Int> { [0, r1, r2] + List.filled(13, 0) }

// What `small_search` saves after its first solution, with the input [7, 8].
const small_words: List<Int> = [
  [9, 1, 1, 5],  // From word 0: cycles, solutions, state and position.
  registers(0, 2),
  [2, 7, 2],                             // From 20: the scoreboard and memory.
  [2, 1, 1, 0, 0, 1, 8],                 // From 23: the trail.
  registers(0, 0) + [6, 0, 0, 0],        // From 30: the choose.
  registers(0, 0) + [2, 1, 1, 3],        // From 50: the pick.
  [9, 1, 2] + registers(0, 2) + [7, 2],  // From 70: the solution.
].flat_map(part => copy part)

fn sealed(program: [u8], words: [Int]) -> List<u8> {
  var bytes = copy "BTSV".bytes
  bytes.put_le32(1)
  for size in [32 + program.size + 8 * words.size, program.size] { bytes.put_le64(u64(size)) }
  bytes.extend(program)
  for word in words { bytes.put_le_i64(word) }
  bytes.put_le64(crc.crc64(0, bytes))
  bytes
}

test "the format, worked by hand" {
  var processor = load(small_search, [7, 8])
  _ = next_solution(edit processor)
  expect processor.save() == sealed(assemble(small_search), small_words)
}

fn forged(at: Int, word: Int) -> List<u8> {
  var words = copy small_words
  words[at] = word
  sealed(assemble(small_search), words)
}

test "a forged word that would break a rule is refused" {
  for (at, word) in [
    (0, 8),  // The latest solution is in the future.
    (1, -1),
    (1, 0),   // There's a latest solution, and there have been none.
    (1, 10),  // There are more solutions than cycles.
    (2, 2),   // The search is over with choices open.
    (2, 3),
    (3, -1),
    (3, 8),
    (4, 1),  // This is r0, as are 30, 50 and 73.
    (23, 1 << 40),
    (24, 1 << 40),
    (25, 0),  // The peak is below the trail's size.
    (26, 1),
    (27, 2),
    (28, 2),  // The entry's address is outside memory.
    (30, 1),
    (46, 8),
    (48, 1),  // A choose has no numbers.
    (50, 1),
    (67, 0),  // The pick would set r0.
    (67, 16),
    (70, -1),
    (71, 2),
    (72, 1 << 40),
    (73, 1),
  ] {
    expect Processor.resume(forged(at, word)) fails :impossible
  }
}

test "a forged save with too few or too many words, or a bad program, is refused" {
  program = assemble(small_search)
  for size in 0..small_words.size {
    expect Processor.resume(sealed(program, small_words[..size])) fails :impossible
  }

  expect Processor.resume(sealed(program, small_words + [0])) fails :impossible

  // The solution is larger than memory.
  expect Processor.resume(
    sealed(program, small_words[..72] + [3] + small_words[73..] + [0])
  ) fails :impossible

  // The program asks for 32 GB of memory or of scoreboard, writes r0, or jumps outside itself.
  for (at, field) in [(4, 0xffff_ffff), (8, 0xffff_ffff), (16, 0), (20, 7)] {
    var bad = copy program
    bad.store_le32(at, u32(field))
    expect Processor.resume(sealed(bad, small_words)) fails :impossible
  }
}

test "a save's program may declare its input, but no more than memory holds" {
  var program = assemble(".input 2\n{small_search}")
  expect Processor.resume(sealed(program, small_words)).save() == sealed(program, small_words)
  program.store_le64(program.size - 8, 3)
  expect Processor.resume(sealed(program, small_words)) fails :impossible
}

test "a cycle count of 2^62 or more is refused" {
  for cycles in [1 << 62, Int.max_value(), Int.min_value(), -1] {
    expect Processor.resume(forged(0, cycles)) fails :too_many_cycles
  }

  expect "{backtrack.BadSave.too_many_cycles}" == "the save's cycle count is 2^62 or more"

  var processor = Processor.resume(forged(0, (1 << 62) - 1))
  expect processor.run(Int.max_value()) fails backtrack.Fault { at: 5, cause: :bad_yield(0, 3) }
  expect processor.cycles == (1 << 62) + 5
  expect Processor.resume(processor.save()) fails :too_many_cycles
}
