# backtrack
This Stet package is for writing searches, such as puzzle and rostering solvers, without any code to
undo a failed guess. It's an invented processor that does the undoing itself. You write a search in
its assembly language, and your Stet program, the *host*, gets the solutions one at a time. The host
can also pause a search, set its words, and save it to be resumed in another process.

## A first search
Make a project with `stet new search tool empty`, and in its folder add this package with
`stet add PATH_TO_THIS_FOLDER local/backtrack`. Put this in src/main.stet, and run `stet run`.

```stet
import local/backtrack { Processor, assemble }

// Finds two different numbers below 6 whose sum is the input.
const source = """
  .input 1
  .memory total 1
  .memory pair  2
          load  r3, [total]
          pick  r1, r0, 6
          store r1, [pair]
          pick  r2, r0, r1
          store r2, [pair + 1]
          add   r4, r1, r2
          bne   r4, r3, reject
          set   r4, 2
          yield r4, [pair]
  reject: fail
  """

fn main() {
  for solution in Processor(assemble(source), [7], max_words: 1000) {
    Console.print("{solution.words} at cycle {solution.cycles}, peak trail {solution.peak_trail}")
  }
}
```
```text
[4, 3] at cycle 86, peak trail 2
[5, 2] at cycle 113, peak trail 2
```

The first three lines of `source` ask for one word of input, and name some memory. The input goes at
the start of memory, so `total` is 7. The rest does what every search does:
1. It guesses. The first `pick` tries each number from 0 to 5 in r1, and the second tries each lower
   number in r2. Both start from r0, which is always 0.
2. It tests the guess, and runs `fail` if that's wrong. The processor then puts the registers and
   memory back as they were at the newest guess, and carries on with its next number.
3. It hands over an answer with `yield`, here the two words at `pair`. When the host asks for
   another, the search goes on as if that one had failed.

Each solution comes with two counts. *Cycles* measure the work so far. The *trail* is the stack of
old values that failures put back in memory, and its peak is the most that it has held.

demo/ has eight queens, a sudoku, and a roster that's improved by branch and bound. Build it with
`stet build demo/main.stet -o tmp/demo`, and run `tmp/demo`.

## The instructions
A word is a signed 64-bit number, and arithmetic wraps. There are 16 registers, and r0 is always 0.
Memory and the scoreboard each have their own addresses, which count words from 0. **A failure
restores the registers and memory, and never the scoreboard.** The instruction decides which one an
address is in, and the assembler refuses an address that names the other.

Below, `a` and `b` are registers. `x` is a constant, a register or their sum, and an `[address]` is
the sum of a constant and up to two registers.

| Instruction | What it does |
|-|-|
| `choose label` | Opens a choice, and carries on. A failure closes the choice and resumes at the label. |
| `pick a, b, x` | Opens a choice that sets `a` to each number from `b` up to `x - 1` in turn, or fails if there are none. The choice stays open until its last number has failed. |
| `fail` | Returns to the newest open choice. If there's none, the search is over. |
| `commit` | Discards the newest choice, and changes no value. |
| `mark a`, `commit_to x` | `mark` sets `a` to the number of open choices. `commit_to` discards all but the oldest `x`. |
| `yield a, [address]` | Hands the host `a` words of memory as a solution. Asking for the next one is a failure. |
| `load a, [address]`, `store a, [address]` | Read and write memory. |
| `load_score a, [address]`, `store_score a, [address]` | Read and write the scoreboard. |
| `set a, x` | Sets `a` to `x`. |
| `add a, b, x`, and `sub mul div rem and or xor shl shr` | Set `a` from `b` and `x`. `div` rounds toward 0, `rem` has the sign of `b`, and `shr` shifts in zeros. |
| `popcount a, x`, `ctz a, x` | Count the one bits, or the trailing zero bits, of `x`. |
| `jump label`, `beq a, x, label`, and `bne blt ble bgt bge` | Jump always, or if `a` compares so with `x`. |
| `call a, label`, `return a` | `call` puts the next instruction's number in `a`, and jumps. `return` jumps to that number. |

**Faults.** The call fails with a `Fault`, which has the instruction's number from 0, if an address
or a return is out of range, a divisor is 0, a shift isn't from 0 to 63, a commit names choices that
aren't open, or the program runs past its end. That ends the search: it isn't a `fail`. The
instruction changes nothing and takes no cycles, and every later `run` or `next` reports it again.

**The trail** holds a word's old value at most once for each open choice, and nothing when none is
open. A commit drops the entries that no remaining choice needs, so a loop that chooses, writes and
commits doesn't grow it. Registers are copied into the choice, and aren't trailed.

**Cycles.** An instruction takes one, and one more for each word that it trails, restores or yields.
A commit takes one more for each trail entry of the choices that it discards. So if n nested choices
each write a different word, committing them one by one takes about n²/2 cycles, and one `commit_to`
about n. Resuming after a solution, and passing a pick that has run out, each cost what a `fail`
does.

## Assembly
A source has one instruction on a line, with an optional `label:` before it and `; comment`
after it. A constant joins names and decimal or `0x` numbers with `+`, `-` and `*`, and each may
have a minus sign, as in `n * -2`. `.const name n` names one, and `.memory name n` or `.scoreboard
name n` reserves the next `n` words and names their first address. A directive can only use names
from above it.

**The input.** `.input n` says that the input is exactly `n` words. It reserves no memory and costs
no cycles. A program may have one, with `n` from 0 to the size of all its ordinary memory. Loading
it with any other length, even one that's longer than memory, fails with
`DoesNotFit.declared_input(size, n)`, which prints as `the input has 36 words, and the program takes
28`. **Without `.input`, any input that fits in memory is accepted,** so a short one ends in zeros,
and a long one runs into the program's working memory.

**`.input` checks only the length, and not the values.** So it doesn't stop a host from giving the
demos a sudoku cell outside 0 to 9, more than 32 queens, or a negative cost.

**The wrong memory.** A name from `.memory` belongs to ordinary memory, and a name from
`.scoreboard` to the scoreboard. Every sum has a count for each of the two:
- A name that's a term by itself counts 1 for its memory if it's added, and -1 if it's subtracted. A
  minus sign on the name turns that round, so `x - -a` adds `a`.
- A `.const` name carries both counts of the sum that defined it. If either doesn't fit a word, the
  `.const` is refused as out of range. An address's own counts are exact at any size.
- Numbers, registers, labels and products count nothing.

An address is refused if its count isn't 0 for the memory that its instruction doesn't use, even in
code that never runs. `yield` uses ordinary memory. The distance between two names of the same
memory, `b - a`, may be used in either.

```text
line 36: '[best]' is on the scoreboard, and this instruction uses ordinary memory
```

Only addresses are checked, so any name may be a value or a size. **An address that reaches an
instruction through a register isn't checked:** if `best` is on the scoreboard, `set r2, best` and
then `store r1, [r2]` overwrites ordinary memory, with no error.

## The calls
| Call | What it does |
|-|-|
| `assemble(source)` | Returns a program's bytes, or fails with the line that's wrong. isa.stet gives their format. |
| `Processor(bytes, input, max_words)` | Checks and loads a program, with the input at address 0. All else starts at 0. The input has to be as long as any `.input` says. `input` and `max_words` are optional. |
| `next()`, or a `for` loop | Runs to the next solution, which has `words`, `registers`, `cycles` and `peak_trail`. |
| `run(max_cycles)` | The same, but returns `:solution(s)`, `:exhausted`, or `:paused` once the cycles are spent. `run(1)` is a single step. |
| `registers`, `memory()`, `scoreboard`, `cycles`, `peak_trail()`, `trail_size()`, `depth()` | Read the processor between calls. `depth()` is the number of open choices. |
| `solution_count`, `latest_solution` | How many solutions it has yielded, and the latest just as it was handed over, or none. Both outlast a failure, a fault and the end of the search. |
| `set_scoreboard(address, value)`, `set_memory(address, value)` | Set a word of the scoreboard, or of ordinary memory. They work at any time between calls, and cost no cycles. |
| `save()` | Returns the whole processor as bytes. It works at any time between calls, changes nothing and costs no cycles. |
| `Processor.resume(bytes, max_words)` | Checks a save, and returns a processor that carries on from it. `max_words` is optional. |

**There are no limits unless you set them,** and running out of memory stops the host. A program of
16 bytes can ask for 80 GB. So for one that you don't trust, pass `max_words`, which covers its
memory and scoreboard, and limit its cycles over all calls, as in
`processor.run(limit - processor.cycles)`. A fresh budget for each call isn't enough, since choices
can pile up from one solution to the next. A cycle adds at most one choice, of 168 bytes, or one
trail entry, of 16. A call of `set_memory` adds at most one entry.

A long search needs more cycles than its host has memory for choices, so a limit on cycles won't do.
Run it in short slices, such as `run(10_000)`, and read `depth()` and `trail_size()` after every
call, whether it paused or found a solution. Stop if `168 * depth() + 16 * trail_size()` is over
your limit in bytes. That slice added at most 10,000 choices and entries, or 1.7 MB. The lists that
hold them keep room to grow and don't shrink, so set the limit well below the memory that you have.

## Setting a word
If you already have a roster that costs 20, this has demo/roster.asm skip those that are no cheaper.
It keeps the cost to beat in word 0 of the scoreboard.

```stet
import local/backtrack { Processor, assemble }

const source: Str = embed "roster.asm"

// Gives the search a cost to beat, unless it already has a lower one.
fn give_bound(edit processor: Processor, bound: Int) {
  // The first two instructions set the cost to beat, and would overwrite a bound that came sooner.
  if processor.cycles < 2 { _ = processor.run(2 - processor.cycles) }
  processor.set_scoreboard(0, min(bound, processor.scoreboard[0]))
}

fn improve(costs: [Int], bound: Int) {
  var processor = Processor(assemble(source), costs, max_words: 1000)
  give_bound(edit processor, bound)
  for solution in take processor {
    Console.print("{solution.words} costs {solution.registers[2]}")
  }
}
```

To run it, put it in src/main.stet, copy demo/roster.asm into src/, and add the lines below. `week`
has the demo's costs, which say how much each of four people minds each of seven nights.

```stet
const week = [4, 2, 7, 1, 3, 6, 2, 1, 5, 1, 4, 2, 2, 8, 3, 6, 9, 7, 4, 3, 6, 9, 8, 2, 3, 5, 9, 4]

fn main() { improve(week, 20) }
```

`stet run` then prints 3 rosters, where a search with no bound has 12.

```text
[0, 3, 1, 0, 2, 3, 1] costs 19
[1, 2, 1, 0, 2, 3, 0] costs 16
[1, 3, 1, 0, 2, 3, 0] costs 15
```

**Setting the word replaces the cost to beat, even if that was lower.** A search that's down to 15
and is set to 20 can go on to yield 18 and 16, and end with 16 as its latest solution. So give every
bound as `give_bound` does, which never loosens the search, and is safe to repeat after resuming.

Give a later bound just after a solution. At a pause, the program may already have passed a roster
by the old bound, and would then yield it and overwrite yours with its cost.

The host sees the new value at once, the program carries on from there, and a save holds it. No
instruction runs, and no other word, register or solution changes. A fault is reported again, and a
search that's over stays over.

**A failure undoes `set_memory` just as it would a `store`,** if it returns to a choice that was
open when the word was set. Asking for the next solution is a failure too. So for a value to last
the whole search, set it while `depth()` is 0, or keep it on the scoreboard. The word is trailed as
a stored one is, which can raise the peak trail. Trailing it costs no cycle, but a later failure or
commit pays for its entry as for any other.

An address that's out of range fails with `BadAddress.memory(address)` or
`BadAddress.scoreboard(address)`, which prints as `address 2 is outside memory` or `address 0 is
outside the scoreboard`. That changes nothing and isn't a fault, so the search can go on.

## Saving and resuming
This host saves after each billion cycles, and carries on from its save if it's started again.
**A save holds its own program and memory, and resuming takes no input.** So the host checks that
the save is for the costs that it was given. If it isn't, the host fails and leaves the file alone.
To plan with new costs or a changed program, use a new path or remove the file.

```stet
import io
import local/backtrack { Processor, assemble }

const source: Str = embed "roster.asm"
const cost_count = 28
const slice = 1_000_000_000

data OtherCosts {}

OtherCosts is Shown {
  fn text(self) -> Text { "the save is for other costs" }
}

fn search(path: Path, costs: [Int]) {
  var processor = if io.exists(path) {
    Processor.resume(io.read(path), max_words: 1000)
  } else {
    Processor(assemble(source), costs, max_words: 1000)
  }

  // The costs are at the start of memory, and the program never writes them.
  if processor.memory().first_items(cost_count) != costs { fail OtherCosts {} }
  if processor.latest_solution is some(best) { Console.print("So far: {best.words}") }

  var save_at = processor.cycles + slice
  loop {
    outcome = processor.run(save_at - processor.cycles)
    if outcome is :solution(solution) {
      Console.print("Solution {processor.solution_count}: {solution.words}")
      continue
    }

    io.save(path, processor.save())  // A crash leaves the old file or the new one, whole.
    if outcome is :exhausted { return }
    save_at = processor.cycles + slice
  }
}
```

Run it like the host above, with the same roster.asm and `week`, and with the `main` below. It needs
permission to edit roster.save, so first run `stet needs src/main.stet --fix`. The first run prints
12 solutions, and a second finds the search over and prints only the best.

```stet
fn main() { search("roster.save", week) }
```

**Solutions that were found since the last save will come again** after a restart, with the same
`solution_count`, so a host can tell which it has had. A fault is reported again, and a search
that was over stays over. The same program and input, run to the same point with the same words set
on the way, always give the same bytes.

| Resuming fails with | If |
|-|-|
| `BadSave.not_a_save` | The bytes don't begin with a save's mark. |
| `BadSave.other_version(n)` | The save's version isn't 1. |
| `BadSave.damaged` | Its size or its checksum is wrong. |
| `BadSave.impossible` | It shows no damage, but breaks the format or a rule of the processor. |
| `BadSave.too_many_cycles` | Its cycle count is 2^62 or more, or is negative. |
| `DoesNotFit.memory(words, limit)` | Its memory and scoreboard together are over `max_words`. |

**A checksum doesn't stop a forger.** A forged save that's accepted keeps the processor's rules from
there on, but its program, values and counts can be anything. So treat a save that you don't trust
as you would such a program. Limit its size too, since `max_words` doesn't count its choices, trail
or latest solution, and count its cycles from where it was resumed.

**The format.** Numbers are little-endian, and a word is 8 bytes.

| Size | What it holds |
|-|-|
| 4 bytes | The mark, `BTSV`. |
| 4 bytes | The version, 1. |
| 2 words | The size in bytes of the whole save, and then of the program. |
| The program's size | The program's bytes, which give the sizes of the scoreboard and of memory. |
| 4 words | The cycle count, the count of solutions, the state, and the number of the instruction that it's at. The state is 0 if it's running, 1 if it returns to a choice next, and 2 if the search is over. |
| 16 words | The registers. |
| Their sizes | The scoreboard, and then memory. |
| 3 words | The number of open choices, the number of trail entries, and the peak trail. |
| 1 word a choice | How many of the entries belong to older choices. Choices and entries are oldest first. |
| 2 words an entry | Every entry's address, and then every entry's old value. |
| 20 words a choice | Its registers and the instruction where it resumes. Then a pick's register, its next number and the end of its range, or three zeros for a `choose`. |
| 19 words, and its own | The latest solution, if there's been one: its cycles, peak trail, number of words, registers and words. |
| 1 word | The CRC-64 of all that's before it, as xz computes it. |

So a save is at most 512 bytes, plus the program's bytes, 8 for each word of memory, scoreboard and
latest solution, 168 for each open choice, and 16 for each trail entry.

## Speed
On one core of a shared 2.1 GHz Xeon, bench/main.stet runs 170 to 580 million cycles a second, and
finds all 14,200 ways to place 12 queens in about 0.3 s.

Saving and resuming take time in proportion to the save. A million choices and a million trail
entries make 184 MB, and take about 0.2 s each way. The bytes are held in memory beside the
processor, so leave room for both. Keeping the latest solution costs a search one more copy of each.

The time to set a word doesn't grow with the size of memory.

`assemble` takes linear time, and reads a million lines in under a second.

## What's proved, and what's tested
The processor is proved to do just what a plain one does, which has no trail and copies all of
memory at each choice. That covers `run`, `next` and setting a word, for every program and input.
The rules below have the same numbers in NOTES.md, which states them, and in proved.stet.

| Rule | What's proved |
|-|-|
| 1. Failure | A failure restores the registers and memory to the newest remaining choice, apart from the register that a pick sets, whatever the program and the host did in between. |
| 2. The scoreboard | Only `store_score` and `set_scoreboard` change it. |
| 3. Order | A `choose` and a `pick` try their alternatives in order, each once. Only a failure or a commit removes a choice. |
| 4. Commits | A commit discards just the choices that it names, and changes no value. |
| 5. The trail | A word is trailed at most once between choice operations, whoever writes it. |
| 6. Counts | Pausing changes no solution, fault or count. Each yield, and nothing else, adds to the count of solutions and becomes the latest. |
| 7. Bad programs | Loading accepts just the bytes that are well formed and fit, and reads each field from its place. A fault changes nothing, and a search is only over after a failure with no choice open. |
| 8. The wrong memory | Given a sum's names, its counts and the checks on them are exact. That `assemble` finds each name and sign, checks every address and constant, picks the right memory and reports the right line is only tested. |
| 9. The input | Bytes that declare a length load with no other. That `assemble` writes the right length is only tested. |
| 10. Setting a word | The call sets that word and no other, and runs nothing. It's refused just if the address is out of range, and then changes nothing. |
| 11. Resuming | A resumed search does just what it would have done. Its save is only refused for `max_words`, or at 2^62 cycles or more. A save's bytes don't depend on earlier pauses or resumes, and are within the size above. |
| 12. Bad saves | A save that's cut short, lengthened or changed in one byte is refused. Wider damage is left to the checksum, which could miss it. Any save that's accepted keeps the processor's rules from there on, and r0 is always 0 after loading or resuming. |
| 13. The host's safety | Assembling, loading, setting a word, saving and resuming never panic. `run` and `next` only panic at the two checks below. Assembling, loading, saving, resuming and `run` always end. A cycle, or a call of `set_memory`, adds at most one choice or trail entry. |
| 14. The roster demo | Nothing is proved. Tests compare it with every roster's exact total, on random costs of all sizes. |

**Two limits are checked at run time.** `run` and `next` panic if 2^32 choices would be open, which
takes over 700 GB, or if the cycle count would reach 2^63. It isn't proved that the second check
passes every lower count. `stet add` reports both, along with a guard that's proved never to fail,
and two loops. The one in `run` is proved to end, and `next` runs as long as the program does. No
proof covers running out of memory, or how much time or memory a call takes.

**The rest is only tested:**
- The proofs take what an instruction computes and costs, and when it faults, from
  plain_processor.stet, and a save's layout from plain_save.stet. Only tests check that those agree
  with this page.
- "Well formed" goes by isa.stet's table of opcodes. Only tests check which byte stands for which,
  and that an instruction which just reads r0 is accepted.
- Only tests check the bytes and errors that `assemble` gives, the reason that loading or resuming
  gives for a refusal, the messages, the demos, and the hosts on this page, which are in demo/ too.

The tests also run random programs, set words, resumed searches and forged saves beside a separate
model, and put a host like the one that saves through simulated crashes. test/large.stet tries large
cases, such as a million open choices and ten million trailed words.
