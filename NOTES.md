# Notes

## Open questions about the spec
- **Should a count have a limit?** The rule for the wrong memory gives none, so counts are exact. A
  source whose constants keep doubling a count then takes quadratic time to assemble: about 1 s for
  100,000 of them, and 3 minutes for a million. A limit would keep the time linear, but would refuse
  sources that the rule accepts.

## Rules that must always hold
1. After a failure, my registers and memory are exactly as they were at the newest remaining choice.
2. Nothing that I write to the scoreboard is ever undone.
3. My alternatives are tried in program order, each once, unless I commit them away.
4. A commit discards only the choices that I name. It changes no value, and an older choice can
   still undo everything.
5. A word is trailed at most once between consecutive choice operations, however often I write it.
6. The cycle count and the peak trail use are exact, and don't depend on when the host pauses.
7. A bad program gets an error that says where. It never passes for a search with no solutions,
   and can't crash or hang a host that limits its memory and its total cycles.
8. If my address names the wrong memory, by README.md's rule, I get an error with its line, and no
   program. That rule refuses nothing else, and changes no program's bytes.

## Other rules
- Program order means that the code after a `choose` runs first, and then the alternative that it
  names, even if that label is earlier in the program. The newest choice is resumed first.
- No limit has a default, so a header of 16 bytes can ask for 80 GB unless the host sets `max_words`.
- An instruction that faults changes nothing and takes no cycles. Every later call reports it again.
- `run` pauses only between instructions, so the last one can go over the budget by its extra cycles.
  A budget of 0 or less does nothing.
- When a search is over, what was written with no choice open is still in memory.
- Loading refuses a program that writes r0 or has a target outside itself, even in code that never
  runs. So a label that's jumped to needs an instruction after it.
- A hexadecimal number gives a word's 64 bits, so `0xffffffffffffffff` is -1. Any other constant
  that doesn't fit a word is refused, and that includes `-0x8000000000000000`.
- A program has at most 2^32 - 1 instructions. The assembler refuses the next as out of range.
- An address in the wrong memory is reported only if the source has no other error, even on a later
  line. Of several such addresses, the first is reported.
