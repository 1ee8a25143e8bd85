// Runs searches that are too large for the unit tests.

import backtrack { Processor, assemble }

const queens: Str = embed "../demo/queens.asm"

data WrongAnswer { search: Text }

WrongAnswer is Shown {
  fn text(self) -> Text { "{@search} gave a wrong answer" }
}

// Opens a million choices, overwrites a word under each, and then fails through them all.
fn deep_choices() -> Bool {
  var processor = Processor(assemble("""
    .memory cell 1
    deeper: store r1, [cell]
            choose back
            add r1, r1, 1
            blt r1, 1000000, deeper
            fail
    back:   set r2, 1
            yield r2, [cell]
    """))

  for level in reverse 0..1_000_000 {
    solution = processor.next() else return false
    if solution.words != [level] or solution.registers[1] != level { return false }
  }

  processor.next() is none and processor.peak_trail() == 999_999
}

// Overwrites ten million words three times, and restores them with one failure.
fn long_trail() -> Bool {
  input = List.filled_by(10_000_000, address => address + 1)
  bytes = assemble("""
    .memory cells 10000000
          choose back
    pass: set r1, 0
    word: store r2, [r1]
          add r1, r1, 1
          blt r1, 10000000, word
          add r2, r2, 1
          blt r2, 3, pass
          fail
    back: yield r0, [0]
    """)

  var processor = Processor(bytes, input)
  solution = processor.next() else return false
  solution.peak_trail == input.size and processor.memory() == input
}

// The host sets each of ten million words of memory and of scoreboard, under a choice. This would
// never end if a call's time grew with their size.
fn many_sets() -> Bool {
  var processor = Processor(assemble("""
    .memory cells 10000000
    .scoreboard scores 10000000
          choose back
          fail
    back: yield r0, [0]
    """))

  _ = processor.run(1)
  values = List.filled_by(10_000_000, address => address + 1)
  for address, value in values {
    processor.set_memory(address, value)
    processor.set_scoreboard(address, value)
  }

  if processor.memory() != values or processor.cycles != 1 { return false }
  solution = processor.next() else return false
  solution.peak_trail == values.size
    and processor.memory().all(word => word == 0)
    and processor.scoreboard == values
}

// Saves a million open choices, each with an entry on the trail, and resumes them.
fn large_save() -> Bool {
  var processor = Processor(assemble("""
    .memory x 1000
    again: add r1, r1, 1
           choose out
           store r1, [x]
           blt r1, 1000000, again
           yield r0, [x]
    out:   fail
    """))

  solution = processor.next() else return false
  bytes = processor.save()
  processor = Processor.resume(bytes, max_words: 1000)
  solution.cycles == 5_000_001
    and bytes.size <= 184_008_624
    and processor.depth() == 1_000_000
    and processor.trail_size() == 1_000_000
    and processor.next() is none
    and processor.cycles == 7_000_002
    and processor.memory() == List.filled(1000, 0)
}

// Assembles and runs 300,000 instructions, as a generator of programs might write.
fn long_program() -> Bool {
  var source = ""
  for n in 0..100_000 {
    source.add("l{n}: choose l{n + 1}\nset r1, {n}\nyield r0, [0]\n")
  }

  source.add("l100000: fail")
  Processor(assemble(source)).map(solution => solution.registers[1])
    == List.filled_by(100_000, n => n)
}

// Carries the largest power of two that a count can be through a million constants. It cancels in
// the first address, and not in the second.
fn large_count() -> Bool {
  var source = ".scoreboard c0 1\n"
  for n in 0..62 { source.add(".const c{n + 1} c{n} + c{n}\n") }
  for n in 62..1_000_000 { source.add(".const c{n + 1} c{n} + c{n} - c62\n") }
  source.add("load r1, [c1000000 - c61 - c61]\nload r1, [c1000000 - c61]")
  _ = assemble(source) catch error {
    return error.line == 1_000_003 and error.problem is :wrong_memory(_, :scoreboard)
  }

  false
}

// Tries to double a count a million times.
fn excessive_count() -> Bool {
  var source = ".scoreboard c0 1\n"
  for n in 0..1_000_000 { source.add(".const c{n + 1} c{n} + c{n}\n") }
  _ = assemble(source) catch error { return "{error}" == "line 64: 'c62 + c62' is out of range" }
  false
}

fn main() {
  if Processor(assemble(queens), [12]).count() != 14_200 { fail WrongAnswer { search: "queens" } }
  if not deep_choices() { fail WrongAnswer { search: "deep_choices" } }
  if not long_trail() { fail WrongAnswer { search: "long_trail" } }
  if not many_sets() { fail WrongAnswer { search: "many_sets" } }
  if not large_save() { fail WrongAnswer { search: "large_save" } }
  if not long_program() { fail WrongAnswer { search: "long_program" } }
  if not large_count() { fail WrongAnswer { search: "large_count" } }
  if not excessive_count() { fail WrongAnswer { search: "excessive_count" } }
}
