# Notes

## Open questions about the spec
- **Should the assembler refuse a name from the wrong memory?** Today a name is just a number, so
  `store r2, [best]`, where `best` is on the scoreboard, overwrites an ordinary word and is undone.
  With that one slip, demo/roster.asm gives wrong rosters and no error. Refusing it would take a
  rule for sums that mix names, and could refuse programs that assemble today.
- **May nested commits take quadratic time?** Today each commit goes through all the trail entries
  that it inherits. Committing 200,000 nested choices one by one, each of which wrote its own word,
  takes 20 billion cycles and about 40 s, where one `commit_to` takes 200,000 cycles. A commit that
  only visits the entries that it drops would need another layout of the trail, and would change
  the cycle counts that hosts see.
- **What is "program order"?** Taken as: the code after a `choose` runs first, and then the
  alternative that it names, even if that label is earlier in the program. The newest choice is
  resumed first.
- **Which memory is the scoreboard?** Taken as a second memory, with its own addresses and its own
  load and store, so that a stray address can't make a write survive. Every register is ordinary.
- **How many alternatives does a commit discard?** `commit` discards the newest choice, and
  `commit_to` every choice since a `mark`.
- **What does a cycle measure?** The spec gives no timings. An instruction takes one cycle, and one
  more for each word that it trails, restores or yields, or trail entry that it commits.
- **How large is the processor?** The spec gives no sizes, so there's no limit unless the host sets
  one. A header of 16 bytes can ask for 80 GB, which stops the host if it doesn't have that much.
  Only cycles limit the open choices, and ten million cycles can take 1.4 GB in half a second. If
  the host lets a program reach 2^32 open choices or 2^63 cycles, the call panics. The alternative
  is a default for `max_words`, and a limit on open choices that gives a fault.

## Rules that must always hold
1. After a failure, my registers and memory are exactly as they were at the newest remaining choice.
2. Nothing that I write to the scoreboard is ever undone.
3. My alternatives are tried in program order, each once, unless I commit them away.
4. A commit discards only the choices that I name. It changes no value, and an older choice can
   still undo everything.
5. A word is trailed at most once between consecutive choice operations, however often I write it.
6. The cycle count and the peak trail use are exact, and don't depend on when the host pauses.
7. A bad program gets an error that says where. It never passes for a search with no solutions,
   and can't crash or hang a host that limits its memory and its total cycles.

## Other rules
- An instruction that faults changes nothing and takes no cycles. Every later call reports it again.
- `run` pauses only between instructions, so the last one can go over the budget by its extra cycles.
  A budget of 0 or less does nothing.
- When a search is over, what was written with no choice open is still in memory.
- Loading refuses a program that writes r0 or has a target outside itself, even in code that never
  runs. So a label that's jumped to needs an instruction after it.
- A hexadecimal number gives a word's 64 bits, so `0xffffffffffffffff` is -1. Any other constant
  that doesn't fit a word is refused, and that includes `-0x8000000000000000`.
- A program has at most 2^32 - 1 instructions. The assembler refuses the next as out of range.
