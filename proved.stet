// The claims for the rules in NOTES.md, under the same numbers and titles.
//
// Those on running and on setting a word are proved of the plain processor, which the real one is
// proved to match. So a mistake that was made in both would still have to get past them. Those on
// loading, saving and resuming are proved of the real processor's own calls.

part proofs/rules

import ./envelope { program_in }
import ./isa { Opcode, Program, is_encoding }
import ./plain_memory { Snapshot, committed, is_first_write, trail_size, with_write, with_writes }
import ./plain_processor { PlainChoice, PlainProcessor }
import ./plain_save { is_save_of, is_sound, program_of, saved_words }
import ./processor { Processor, is_within_limits }

// ---- Terms that the claims share

// Whether the next step carries out an instruction with this opcode.
pub spec fn is_at(now: PlainProcessor, opcode: Opcode) -> Bool {
  now.state is :running and now.fault() is none and now.code[now.pc].opcode == opcode
}

// The program takes a step, or the host sets a word. Each of those has an address and a value.
pub spec type Move = step | set_scoreboard(Int, Int) | set_memory(Int, Int)

pub spec fn moved(now: PlainProcessor, move: Move) -> PlainProcessor {
  match move {
    :step => now.step()
    :set_scoreboard(address, value) => now.set_scoreboard(address, value)
    :set_memory(address, value) => now.set_memory(address, value)
  }
}

pub spec fn after(now: PlainProcessor, moves: [Move]) -> PlainProcessor {
  decreases moves.size

  move = moves.first() else return now
  after(moved(now, move), moves[1..])
}

pub spec fn steps_in_run(now: PlainProcessor, deadline: Int) -> [Move] {
  decreases (max(deadline - now.cycles, 0), Int(now.state is :running))

  // A run is nothing but steps, so the rules below cover all that a host's calls do.
  claim now.run(deadline).after == after(now, result)
  claim every move in result { move is :step }

  if now.state is :exhausted or now.cycles >= deadline or now.fault() is not none { return [] }
  if now.yielded() is not none {
    [Move.step]
  } else {
    [Move.step] + steps_in_run(now.step(), deadline)
  }
}

// Whether these moves neither resume nor discard choice number `depth`, and the program has then
// failed with that as its newest. It and the host may do anything else on the way.
pub spec fn fails_back_to(now: PlainProcessor, depth: Int, moves: [Move]) -> Bool {
  decreases moves.size

  has_failed = now.state is :failing and now.choices.size == depth
  move = moves.first() else return has_failed
  not (has_failed and move is :step)
    and now.choices.size >= depth
    and fails_back_to(moved(now, move), depth, moves[1..])
}

// ---- 1. Failure, and 3. Order

// The code after a `choose` runs first. When that fails, the alternative runs with exactly the
// registers and memory that the `choose` had. The choice is then gone, so it isn't tried again.
pub proof fn choose_tries_both_in_order(start: PlainProcessor, moves: [Move]) {
  require is_at(start, :choose)

  spec first = start.step()
  spec second = after(first, moves).step()

  claim first.state is :running and first.pc == start.pc + 1
  claim first.registers == start.registers and first.memory.words == start.memory.words
  claim first.choices.size == start.choices.size + 1
  claim if fails_back_to(first, first.choices.size, moves) {
    second.state is :running
      and second.pc == start.code[start.pc].target
      and second.registers == start.registers
      and second.memory.words == start.memory.words
      and second.choices == start.choices
  }

  if fails_back_to(first, first.choices.size, moves) {
    moves_keep_choices(first, first.choices.size, moves)
  }
}

// Whether the `pick` at `start` has just handed out this value, with all else as it was then, and
// its choice is ready to hand out the next.
pub spec fn is_trying(start: PlainProcessor, now: PlainProcessor, value: Int) -> Bool {
  require is_at(start, :pick)

  pick = start.code[start.pc]
  now.state is :running
    and now.pc == start.pc + 1
    and now.registers == start.registers.with_item_at(pick.a, value)
    and now.memory.words == start.memory.words
    and now.choices.size == start.choices.size + 1
    and now.choices[..start.choices.size] == start.choices
    and now.memory.snapshots[start.choices.size].words == start.memory.words
    and now.choices[start.choices.size]
      is PlainChoice { registers, resume_at, alternatives: :values(register, next, end) }
    and (registers, resume_at) == (start.registers, now.pc)
    and (register, next, end) == (pick.a, value + 1, start.operands(pick).x)
}

// A `pick` starts with the lowest number in its range, or fails if there's none.
pub proof fn pick_starts_with_lowest(start: PlainProcessor) {
  require is_at(start, :pick)

  spec range = start.operands(start.code[start.pc])

  claim if range.b < range.x {
    is_trying(start, start.step(), range.b)
  } else {
    start.step() == PlainProcessor { ..start, state: :failing }
  }
}

// When one number fails, the next is tried, with the other registers and memory exactly as they
// were. After the last, the choice is gone, and the failure passes to the one before it.
pub proof fn pick_counts_upward(
  start: PlainProcessor,
  now: PlainProcessor,
  value: Int,
  moves: [Move],
) {
  require is_at(start, :pick), is_trying(start, now, value)
  require fails_back_to(now, now.choices.size, moves)

  spec next = after(now, moves).step()

  claim if value + 1 < start.operands(start.code[start.pc]).x {
    is_trying(start, next, value + 1)
  } else {
    next.state is :failing
      and next.choices == start.choices
      and next.registers == start.registers
      and next.memory.words == start.memory.words
  }

  moves_keep_choices(now, now.choices.size, moves)
}

// Only a failure or a commit removes a choice, and a failure removes at most one.
pub proof fn no_choice_is_lost(now: PlainProcessor) {
  require not is_at(now, :commit), not is_at(now, :commit_to)

  claim now.step().choices.size >= now.choices.size - Int(now.state is :failing)
}

// ---- 2. The scoreboard

// No step but `store_score` changes the scoreboard, so what it or the host writes is never undone.
pub proof fn scoreboard_is_kept(now: PlainProcessor) {
  claim is_at(now, :store_score) or now.step().scoreboard == now.scoreboard
}

// ---- 4. Commits
// Rule 1's moves may commit, so its claims show that an older choice can still undo everything.

// A commit discards just the choices that it names, and changes no value.
pub proof fn commit_only_discards(now: PlainProcessor) {
  require is_at(now, :commit) or is_at(now, :commit_to)

  spec kept = if is_at(now, :commit) {
    now.choices.size - 1
  } else {
    now.operands(now.code[now.pc]).x
  }

  claim now.step().choices == now.choices[..kept]
  claim now.step().registers == now.registers and now.step().memory.words == now.memory.words
}

// ---- 5. The trail

pub spec fn stored_address(now: PlainProcessor) -> Int? {
  if is_at(now, :store) { now.operands(now.code[now.pc]).address } else { none }
}

// The trail grows by one entry when a word is first stored under the newest choice, and by nothing
// else. Until the next choice operation, a word that has been stored isn't trailed again.
pub proof fn word_is_trailed_once(now: PlainProcessor, address: Int) {
  spec before = now.memory.snapshots
  spec later = now.step().memory.snapshots
  spec stored = stored_address(now)

  claim if stored is some(word) {
    trail_size(later) == trail_size(before) + Int(is_first_write(before, word))
  } else {
    trail_size(later) <= trail_size(before)
  }

  claim if now.state is :running and now.step().choices.size == now.choices.size {
    is_first_write(later, address) == (is_first_write(before, address) and stored != address)
  }

  commit_never_grows_trail(before, now.step().choices.size)
  if stored is some(word) { write_grows_trail(before, word) }
}

// The same goes for a word that the host sets, and it isn't trailed again if the program stores it.
pub proof fn set_word_is_trailed_once(now: PlainProcessor, word: Int, value: Int, address: Int) {
  require 0 <= word < now.memory.words.size

  spec before = now.memory.snapshots
  spec later = now.set_memory(word, value).memory.snapshots

  claim trail_size(later) == trail_size(before) + Int(is_first_write(before, word))
  claim is_first_write(later, address) == (is_first_write(before, address) and word != address)
}

// ---- 6. Counts
// `Processor.run` and `Processor.next` claim to give the plain processor's counts.

// A run with an earlier deadline either ends in the same way or pauses on the way there. So pausing
// changes no solution, no fault and no count.
pub proof fn pausing_changes_nothing(now: PlainProcessor, pause_at: Int, deadline: Int) {
  require pause_at <= deadline
  decreases (max(pause_at - now.cycles, 0), Int(now.state is :running))

  spec first = now.run(pause_at)

  claim now.run(deadline) == if first.ending is :paused { first.after.run(deadline) } else { first }

  if now.state is not :exhausted and now.cycles < pause_at and now.fault() is none {
    pausing_changes_nothing(now.step(), pause_at, deadline)
  }
}

// Each yield is counted, and becomes the latest solution. No failure or fault alters either.
pub proof fn latest_solution_is_kept(now: PlainProcessor) {
  spec next = now.step()

  claim if now.yielded() is some(words) {
    next.solution_count == now.solution_count + 1
      and next.latest_solution is some(latest)
      and latest.words == words
  } else {
    next.solution_count == now.solution_count and next.latest_solution == now.latest_solution
  }
}

// ---- 7. Bad programs
// `isa.decode` and `Processor.new` claim which bytes load, and `Processor.run` where a fault is.

// A search only ends by a failure with no choice open, and only `fail`, `pick` and `yield` start a
// failure. A fault changes nothing, so it can't pass for a search with no solutions.
pub proof fn search_never_ends_early(now: PlainProcessor) {
  claim if now.state is not :exhausted and now.step().state is :exhausted {
    now.state is :failing and now.choices.is_empty()
  }

  claim if now.state is :running and now.step().state is :failing {
    is_at(now, :backtrack) or is_at(now, :pick) or is_at(now, :yield)
  }

  claim if now.fault() is not none { now.step() == now }
}

// ---- 8. The wrong memory
// Its claims are on `Assembler.check_addresses`, `counts.count` and `Counts.of`.

// ---- 9. The input

// A program that declares its input never starts on an input of another length.
pub proof fn input_is_as_declared(bytes: [u8], program: Program, input: [Int], max_words: Size) {
  require is_encoding(bytes, program)

  claim if program.input_size is some(declared) and input.size != declared {
    Processor(bytes, input, max_words) fails
  }
}

// ---- 10. Setting a word
// `Processor.set_memory` and `Processor.set_scoreboard` claim the rule itself.

// Setting a word runs nothing, costs no cycles, and changes only memory, its trail or the
// scoreboard. So a search that's over stays over. A fault is reported again too.
pub proof fn setting_runs_nothing(now: PlainProcessor, move: Move) {
  require move is not :step

  spec next = moved(now, move)

  claim next == PlainProcessor { ..now, memory: next.memory, scoreboard: next.scoreboard }
  claim next.fault() == now.fault()
}

// ---- 11. Resuming

// What a host can see or run depends only on the plain processor, and resuming gives back the same
// one. So a search that's saved and resumed, however often, does just what it would have done.
pub proof fn resuming_undoes_saving(processor: Processor, max_words: Size) {
  require is_sound(processor.plain()), is_within_limits(processor, max_words)

  claim Processor.resume(processor.save(), max_words).plain() == processor.plain()
}

// A save depends on nothing but the plain processor, so not on when the host paused or resumed.
pub proof fn same_point_gives_same_bytes(one: Processor, other: Processor) {
  require one.plain() == other.plain()

  claim one.save() == other.save() by { has_one_save(one.save(), other.save(), one.plain()) }
}

// A save keeps within the size that README.md gives.
pub proof fn save_is_small(processor: Processor) {
  spec program_size = 16 + 16 * processor.plain().code.size
  spec latest_size = processor.latest_solution?.words.size else 0

  claim processor.save().size
    <= 512
      + program_size
      + 8 * (processor.memory().size + processor.scoreboard.size + latest_size)
      + 168 * processor.depth()
      + 16 * processor.trail_size()
}

// ---- 12. Bad saves
// `Processor.resume` claims that any save it accepts, even a forged one, gives a sound processor.

pub spec fn is_damaged(save: [u8], bytes: [u8]) -> Bool {
  bytes != save
    and (bytes.is_prefix_of(save)
      or save.is_prefix_of(bytes)
      or (bytes.size == save.size
        and any at in 0..save.size { bytes == save.with_item_at(at, bytes[at]) }))
}

// A save is refused if it's cut short, lengthened or changed in one byte.
pub proof fn damage_is_refused(processor: Processor, bytes: [u8], max_words: Size) {
  claim if processor.save() returns save and is_damaged(save, bytes) {
    Processor.resume(bytes, max_words) fails
  } by {
    if processor.save() returns save { damage_breaks_envelope(save, bytes) }
  }
}

// ---- 13. The host's safety
// See `never panics` and `terminates` on the calls in backtrack.stet, processor.stet and
// saving.stet.

// How many choices and trail entries a processor holds.
pub spec fn held(now: PlainProcessor) -> Int { now.choices.size + trail_size(now.memory.snapshots) }

// A cycle adds at most one choice or one trail entry, and so does setting a word of memory. So a
// limit on those two is a limit on what the processor holds.
pub proof fn cycles_limit_growth(now: PlainProcessor, moves: [Move]) {
  decreases moves.size

  claim held(after(now, moves)) - held(now)
    <= after(now, moves).cycles - now.cycles + moves.count(move => move is :set_memory(_, _))

  if moves.first() is some(move) {
    prove held(now.step()) - held(now) <= now.step().cycles - now.cycles by {
      word_is_trailed_once(now, 0)
    }

    if move is :set_memory(address, _) { write_grows_trail(now.memory.snapshots, address) }
    cycles_limit_growth(moved(now, move), moves[1..])
  }
}

// ---- 14. The roster demo
// It has no claim. demo/roster.tests compares it with a search of every roster.

// ---- Soundness, which rules 11 and 12 rely on

// A processor is sound once it's loaded, and `resume` claims the same. It then stays sound.
pub proof fn loading_is_sound(bytes: [u8], input: [Int], max_words: Size) {
  claim if Processor(bytes, input, max_words) returns loaded { is_sound(loaded.plain()) }
}

pub proof fn run_stays_sound(now: PlainProcessor, deadline: Int) {
  require is_sound(now)
  decreases (max(deadline - now.cycles, 0), Int(now.state is :running))

  claim is_sound(now.run(deadline).after)

  step_stays_sound(now)
  if now.state is not :exhausted and now.cycles < deadline and now.fault() is none {
    run_stays_sound(now.step(), deadline)
  }
}

// So a save that's made after a word was set can be resumed, and holds the new value.
pub proof fn setting_stays_sound(now: PlainProcessor, move: Move) {
  require is_sound(now), move is not :step

  claim is_sound(moved(now, move))
}

// So r0 is 0 in any processor that was loaded or resumed, whatever it and the host have done since.
pub proof fn r0_is_always_zero(now: PlainProcessor, moves: [Move]) {
  require is_sound(now)
  decreases moves.size

  claim after(now, moves).registers[0] == 0

  if moves.first() is some(move) {
    if move is :step { step_stays_sound(now) } else { setting_stays_sound(now, move) }
    r0_is_always_zero(moved(now, move), moves[1..])
  }
}
