# backtrack
An invented processor that undoes its own work, so that a search program needs no undo code.
`choose` records an alternative, `fail` puts the registers and memory back and takes it, and
`commit` discards it. This Stet package takes a program's bytes and yields its solutions one at a
time, with cycle counts and peak trail use. It has an assembler too.

Add it with `stet add PATH_TO_THIS_FOLDER local/backtrack`, and then:

```stet
import local/backtrack { Processor, assemble }

// Finds two different numbers below 6 whose sum is the input.
const source = """
  .memory total 1
  .memory pair  2
          load  r3, [total]
          pick  r1, r0, 6
          store r1, [pair]
          pick  r2, r0, r1
          store r2, [pair + 1]
          add   r4, r1, r2
          bne   r4, r3, reject
          set   r4, 2
          yield r4, [pair]
  reject: fail
  """

fn main() {
  for solution in Processor(assemble(source), [7], max_words: 1000) {
    Console.print("{solution.words} at cycle {solution.cycles}, peak trail {solution.peak_trail}")
  }
}
```
```text
[4, 3] at cycle 86, peak trail 2
[5, 2] at cycle 113, peak trail 2
```

demo/ has eight queens, a sudoku, and a roster that's improved by branch and bound. Build it with
`stet build demo/main.stet -o tmp/demo`, and run `tmp/demo`.

## The calls
| Call | What it does |
|-|-|
| `assemble(source)` | Returns a program's bytes, or fails with the line that's wrong. isa.stet gives their format. |
| `Processor(bytes, input, max_words)` | Checks and loads a program, with the input at address 0. All else starts at 0. The last two are optional. |
| `next()`, or a `for` loop | Runs to the next solution, which has `words`, `registers`, `cycles` and `peak_trail`. |
| `run(max_cycles)` | The same, but returns `:solution(s)`, `:exhausted`, or `:paused` once the cycles are spent. `run(1)` is a single step. |
| `registers`, `memory()`, `scoreboard`, `cycles`, `peak_trail()`, `trail_size()`, `depth()` | Read the processor between calls. `depth()` is the number of open choices. |
| `solution_count`, `latest_solution` | How many solutions it has yielded, and the latest just as it was handed over, or none. Both outlast a failure, a fault and the end of the search. |

There are no limits unless you set them, and running out of memory stops the host. For a program
that you don't trust, pass `max_words`, which covers its memory and scoreboard, and limit its cycles
over all calls, as in `processor.run(limit - processor.cycles)`. A fresh budget for each call isn't
enough, since choices can pile up from one solution to the next. A cycle adds at most one choice, of
168 bytes, or one trail entry, of 16.

A long search needs more cycles than its host has memory for choices, so a limit on cycles won't do.
Run it in short slices, such as `run(10_000)`, and read `depth()` and `trail_size()` after every
call, whether it paused or found a solution. Stop if `168 * depth() + 16 * trail_size()` is over
your limit in bytes. That slice added at most 10,000 choices and entries, or 1.7 MB. The lists that
hold them keep room to grow and don't shrink, so set the limit well below the memory that you have.

## The processor
A word is a signed 64-bit number, and arithmetic wraps. There are 16 registers, and r0 is always 0.
Memory and the scoreboard each have their own addresses, which count words from 0. **A failure
restores the registers and memory, and never the scoreboard.** The instruction decides which one an
address is in, and the assembler refuses an address that names the other.

Below, `a` and `b` are registers. `x` is a constant, a register or their sum, and an `[address]` is
the sum of a constant and up to two registers.

| Instruction | What it does |
|-|-|
| `choose label` | Opens a choice, and carries on. A failure closes the choice and resumes at the label. |
| `pick a, b, x` | Opens a choice that sets `a` to each number from `b` up to `x - 1` in turn, or fails if there are none. The choice stays open until its last number has failed. |
| `fail` | Returns to the newest open choice. If there's none, the search is over. |
| `commit` | Discards the newest choice, and changes no value. |
| `mark a`, `commit_to x` | `mark` sets `a` to the number of open choices. `commit_to` discards all but the oldest `x`. |
| `yield a, [address]` | Hands the host `a` words of memory as a solution. Asking for the next one is a failure. |
| `load a, [address]`, `store a, [address]` | Read and write memory. |
| `load_score a, [address]`, `store_score a, [address]` | Read and write the scoreboard. |
| `set a, x` | Sets `a` to `x`. |
| `add a, b, x`, and `sub mul div rem and or xor shl shr` | Set `a` from `b` and `x`. `div` rounds toward 0, `rem` has the sign of `b`, and `shr` shifts in zeros. |
| `popcount a, x`, `ctz a, x` | Count the one bits, or the trailing zero bits, of `x`. |
| `jump label`, `beq a, x, label`, and `bne blt ble bgt bge` | Jump always, or if `a` compares so with `x`. |
| `call a, label`, `return a` | `call` puts the next instruction's number in `a`, and jumps. `return` jumps to that number. |

**Faults.** The call fails with a `Fault`, which has the instruction's number from 0, if an address
or a return is out of range, a divisor is 0, a shift isn't from 0 to 63, a commit names choices that
aren't open, or the program runs past its end. That ends the search: it isn't a `fail`.

**The trail** holds a word's old value at most once for each open choice, and nothing when none is
open. A commit drops the entries that no remaining choice needs, so a loop that chooses, writes and
commits doesn't grow it. Registers are copied into the choice, and aren't trailed.

**Cycles.** An instruction takes one, and one more for each word that it trails, restores or yields.
A commit takes one more for each trail entry of the choices that it discards. So if n nested choices
each write a different word, committing them one by one takes about n²/2 cycles, and one `commit_to`
about n. Resuming after a solution, and passing a pick that has run out, each cost what a `fail`
does.

**Assembly** has one instruction on a line, with an optional `label:` before it and `; comment`
after it. A constant joins names and decimal or `0x` numbers with `+`, `-` and `*`, and each may have
a minus sign, as in `n * -2`. `.const name n` names one, and `.memory name n` or `.scoreboard name n`
reserves the next `n` words and names their first address. A directive can only use names from above
it.

**The wrong memory.** A name from `.memory` belongs to ordinary memory, and a name from
`.scoreboard` to the scoreboard. Every sum has a count for each of the two:
- A name that's a term by itself counts 1 for its memory if it's added, and -1 if it's subtracted. A
  minus sign on the name turns that round, so `x - -a` adds `a`.
- A `.const` name carries both counts of the sum that defined it. If either doesn't fit a word, the
  `.const` is refused as out of range. An address's own counts are exact at any size.
- Numbers, registers, labels and products count nothing.

An address is refused if its count isn't 0 for the memory that its instruction doesn't use, even in
code that never runs. `yield` uses ordinary memory. The distance between two names of the same
memory, `b - a`, may be used in either.

```text
line 36: '[best]' is on the scoreboard, and this instruction uses ordinary memory
```

Only addresses are checked, so any name may be a value or a size. **An address that reaches an
instruction through a register isn't checked:** if `best` is on the scoreboard, `set r2, best` and
then `store r1, [r2]` overwrites ordinary memory, with no error.

## Speed
On one core of a shared 2.1 GHz Xeon, bench/main.stet runs 170 to 580 million cycles a second, and
finds all 14,200 ways to place 12 queens in about 0.3 s.

`assemble` takes linear time, and reads a million lines in under a second.

## What's proved, and what's tested
**Proved: the processor does just what a plain one does.** plain_processor.stet and
plain_memory.stet define a processor that has no trail, and copies all of memory at each choice. For
every program and input, `run` and `next` give its solutions, faults and counts, and leave its
registers, memory, scoreboard and choices. The claims are in processor.stet.

**Proved of the plain processor** in proved.stet, and so true of the real one:
- A failure puts the registers and memory back exactly as they were at the newest remaining choice,
  apart from the register that a pick sets. That holds whatever ran in between, including newer
  choices and their commits.
- The code after a `choose` runs first, and its alternative once, when that fails. A `pick` hands
  out its numbers from the lowest up, each once. Only a failure or a commit removes a choice.
- A commit discards just the choices that it names, and changes no value.
- Only `store_score` changes the scoreboard, and r0 is always 0.
- A word is trailed at most once between choice operations, and a cycle adds at most one choice or
  one trail entry.
- Pausing changes no solution, fault or count.
- A search is only over after a failure with no choice open. A fault changes nothing.

**Proved of bad input.** Loading accepts just the bytes that are well formed and fit, and reads each
field from its place. Loading and `assemble` never panic, and they and `run` always end. The
processor and its memory always have the same number of choices open, and `run` and `next` never
panic, except at the two checks below.

**Proved of the check for the wrong memory.** Given the names that the assembler found in a sum, its
counts are exact, a constant's are refused just if one doesn't fit a word, and the check refuses
just the sources in which an address counts for the wrong memory. Finding those names with their
signs and counts, which memory an instruction uses, and the error and line that are reported are
only tested, on drawn sums and constants.

**Checked at run time.** `run` and `next` can panic in two places, which `stet add` reports: if 2^32
choices would be open, which takes over 700 GB, and if the cycle count would reach 2^63.

**Where the proofs stop.**
- They don't cover running out of memory, or how long a call takes. `stet add` reports two loops
  that may not end. The one in `run` is proved to end, and `next` runs as long as the program does.
- What an instruction computes and costs, and when it faults, is what plain_processor.stet says.
  That this is what the sections above say is only tested.
- "Well formed" goes by isa.stet's table of which instructions write a register. That an instruction
  which only reads r0 is accepted is only tested.

**Only tested:** the bytes and errors that `assemble` gives, which byte stands for which opcode, the
reason that loading gives for a refusal, and the messages. Random programs are also run side by side
with a separate model in tests/, which reads the bytes itself. test/large.stet tries a million open
choices, ten million trailed words, 300,000 instructions and a chain of a million constants.
