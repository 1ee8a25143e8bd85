// Runs the same programs on the processor and on the plain model, and compares all that a host
// sees.

import backtrack { BadAddress, Fault, Outcome, Processor, assemble }
import crc
import random
import ./model { Model }

type Ending = outcome(Outcome) | fault(Fault)

// Runs both for up to `rounds` calls, each of at most `max_budget` cycles.
fn compare(bytes: [u8], input: [Int], rounds: Int, max_budget: Int, edit rng: random.Rng) {
  var processor = Processor(bytes, input), model = Model(bytes, input)
  for _ in 0..rounds {
    if not compare_call(edit processor, edit model, 1 + rng.below(max_budget)) { return }
  }
}

// Returns false once the search has ended.
fn compare_call(edit processor: Processor, edit model: Model, budget: Int) -> Bool {
  actual = Ending.outcome(processor.run(budget)) catch fault { :fault(fault) }
  expected = Ending.outcome(model.run(budget)) catch fault { :fault(fault) }
  expect actual == expected
  compare_state(processor, model)
  actual is not :fault(_) | :outcome(:exhausted)
}

fn compare_state(processor: Processor, model: Model) {
  expect processor.registers == model.registers and processor.memory() == model.memory
  expect processor.scoreboard == model.scoreboard and processor.depth() == model.choices.size
  expect processor.cycles == model.cycles and processor.trail_size() == model.trail_size()
  expect processor.peak_trail() == model.peak_trail
  expect processor.solution_count == model.solution_count
  expect processor.latest_solution == model.latest_solution
}

// A line that seldom faults, so that a search gets deep. It has few registers and addresses, so
// that lines interfere, and mostly jumps forward, so that it reaches a failure.
fn search_line(at: Int, size: Int, edit rng: random.Rng) -> Text {
  (a, b, n) = (1 + rng.below(3), rng.below(4), rng.below(4))
  target = if rng.below(8) == 0 { rng.below(size) } else { min(at + 1 + rng.below(4), size) }
  match rng.below(20) {
    0..=2 => "choose l{target}"
    3 | 4 => "pick r{a}, r0, {n}"
    5..=8 => "add r{a}, r{a}, r{b} + 1\nstore r{a}, [{n}]"
    9 => "and r{a}, r{a}, 3\nstore r{b}, [r{a}]"
    10 => "load r{a}, [{n}]"
    11 => "load_score r{a}, [0]\nadd r{a}, r{a}, 1\nstore_score r{a}, [0]"
    12 => "blt r{a}, r{b}, l{target}"
    13 => "and r{a}, r{a}, 1\nbeq r{a}, 0, dead"
    14 | 15 => "mark r5\nbeq r5, 0, l{at + 1}\ncommit"
    16 => "mark r5\nblt r5, {n}, l{at + 1}\ncommit_to r5 - {n}"
    17 => "choose l{target}\nset r5, 4\nyield r5, [0]"
    18 => "choose l{target}\nfail"
    else => "bge r{a}, {n}, l{target}"
  }
}

fn random_search(edit rng: random.Rng) -> List<u8> {
  size = 1 + rng.below(30)
  var source = ".memory cells 4\n.scoreboard count 1\n"
  for at in 0..size { source.add("l{at}: {search_line(at, size, edit rng)}\n") }
  source.add("l{size}: set r5, 4\nyield r5, [0]\ndead: fail")
  assemble(source)
}

test "random searches agree with the model" (seed: u64) {
  var rng = random.new(seed)
  for max_budget in [1, 8, 100] {
    compare(random_search(edit rng), [5, 6, 7], 2000 / (4 + max_budget), max_budget, edit rng)
  }
}

const constants = [0, 0, 0, 1, 1, 2, 3, 4, -1, 63, 64, Int.min_value(), Int.max_value()]

// Any opcode with any fields, including those that it doesn't use. Half declare their input.
fn arbitrary_program(input_size: u64, edit rng: random.Rng) -> List<u8> {
  (size, has_input) = (1 + rng.below(12), rng.below(2) == 0)
  var bytes = concat([if has_input { "BTPI" } else { "BTP1" }])
  for field in [4, 2, size] { bytes.put_le32(u32(field)) }
  for _ in 0..size {
    for field in [rng.below(33), 1 + rng.below(3), rng.below(4), rng.below(4)] {
      bytes.push(u8(field))
    }

    bytes.put_le32(u32(rng.below(size)))
    bytes.put_le64(u64.wrap(constants[rng.below(constants.size)]))
  }

  if has_input { bytes.put_le64(input_size) }
  bytes
}

test "arbitrary instructions agree with the model" (seed: u64, word: Int) {
  var rng = random.new(seed)
  for _ in 0..50 {
    compare(arbitrary_program(2, edit rng), [word, 1], 20, 4, edit rng)
  }
}

// README.md's limit on the size of a save.
fn largest_save(program: [u8], processor: Processor) -> Int {
  latest = processor.latest_solution?.words.size else 0
  words = processor.memory().size + processor.scoreboard.size + latest
  512 + program.size + 8 * words + 168 * processor.depth() + 16 * processor.trail_size()
}

// The save of a processor that only ever stopped for its solutions, until this cycle.
fn unpaused_save(program: [u8], input: [Int], cycles: Int) -> List<u8> {
  var processor = Processor(program, input)
  while processor.cycles < cycles { _ = processor.run(cycles - processor.cycles) }
  processor.save()
}

test "a search that's resumed at random points agrees with a model that never stops" (seed: u64) {
  var rng = random.new(seed)
  for program in [
    random_search(edit rng),
    random_search(edit rng),
    arbitrary_program(3, edit rng),
  ] {
    var processor = Processor(program, [5, 6, 7]), model = Model(program, [5, 6, 7])
    for _ in 0..100 {
      if rng.below(2) == 0 { processor = Processor.resume(processor.save(), max_words: 6) }
      expect processor.save().size <= largest_save(program, processor)
      expect processor.save()[24..].starts_with(program)
      _ = compare_call(edit processor, edit model, rng.below(8))
    }

    expect processor.save() == unpaused_save(program, [5, 6, 7], processor.cycles)
  }
}

// Sets a word in both. Some of the addresses are out of range.
fn compare_set(edit processor: Processor, edit model: Model, edit rng: random.Rng) {
  (address, value) = (rng.below(6) - 1, constants[rng.below(constants.size)])
  var actual: BadAddress? = none, expected: BadAddress? = none
  if rng.below(3) == 0 {
    processor.set_scoreboard(address, value) catch error { actual = error }
    model.set_scoreboard(address, value) catch error { expected = error }
  } else {
    processor.set_memory(address, value) catch error { actual = error }
    model.set_memory(address, value) catch error { expected = error }
  }

  expect actual == expected
  compare_state(processor, model)
}

test "a search whose host sets words, saves and resumes agrees with the model" (seed: u64) {
  var rng = random.new(seed)
  for program in [
    random_search(edit rng),
    random_search(edit rng),
    arbitrary_program(3, edit rng),
  ] {
    var processor = Processor(program, [5, 6, 7]), model = Model(program, [5, 6, 7])
    for _ in 0..200 {
      match rng.below(5) {
        0 => processor = Processor.resume(processor.save())
        1 | 2 => compare_set(edit processor, edit model, edit rng)
        else => _ = compare_call(edit processor, edit model, rng.below(8))
      }
    }
  }
}

const forgeries = [0, 1, 2, 3, 4, 15, 16, -1, 1 << 32, 1 << 56, Int.min_value(), Int.max_value()]

// Changes a few of the words after the header, and mends the checksum.
fn forge(save: [u8], edit rng: random.Rng) -> List<u8> {
  var bytes = copy save[..save.size - 8]
  for _ in 0..1 + rng.below(2) {
    // Most words are registers that are 0, so this prefers the others.
    var at = 0
    for _ in 0..1 + rng.below(20) {
      at = 24 + 8 * rng.below(bytes.size / 8 - 3)
      if bytes.load_le64(at) != 0 { break }
    }

    near = Int.wrap(bytes.load_le64(at)) +% (rng.below(5) - 2)
    word = if rng.below(2) == 0 { near } else { forgeries[rng.below(forgeries.size)] }
    bytes.store_le64(at, u64.wrap(word))
  }

  bytes.put_le64(crc.crc64(0, bytes))
  bytes
}

test "a forged save is refused, or agrees with the model from there on" (seed: u64) {
  var rng = random.new(seed)
  var honest = Processor(random_search(edit rng), [5, 6, 7])
  for round in 0..30 {
    _ = honest.run(rng.below(10))
    bytes = if round % 10 == 0 { honest.save() } else { forge(honest.save(), edit rng) }
    var processor = Processor.resume(bytes) catch _ {
      expect bytes != honest.save()
      continue
    }

    expect processor.save() == bytes
    var model = Model.resume(bytes)
    for _ in 0..20 {
      if rng.below(4) == 0 { compare_set(edit processor, edit model, edit rng) }
      is_going = compare_call(edit processor, edit model, 1 + rng.below(8))
      expect processor.registers[0] == 0
      processor = Processor.resume(processor.save())
      if not is_going { break }
    }
  }
}
