# Notes

## Open questions about the spec
None.

## Rules that must always hold
1. After a failure, my registers and memory are exactly as they were at the newest remaining choice,
   even if the host has set a word since.
2. Nothing that I or the host write to the scoreboard is ever undone.
3. My alternatives are tried in program order, each once, unless I commit them away.
4. A commit discards only the choices that I name. It changes no value, and an older choice can
   still undo everything.
5. A word is trailed at most once between consecutive choice operations, however often I or the host
   write it.
6. The cycle count and the peak trail use are exact, and don't depend on when the host pauses.
7. A bad program gets an error that says where. It never passes for a search with no solutions,
   and can't crash or hang a host that limits its memory and its total cycles.
8. If my address names the wrong memory, by README.md's rule, I get an error with its line, and no
   program. That rule refuses nothing else but a `.const` whose count doesn't fit a word, and
   changes no program's bytes.
9. A search that I save and resume, at any points and any number of times, gives just the solutions,
   faults, registers, memory, scoreboard and counts of one that never stopped.
10. A damaged save is refused, and no bytes at all can crash or hang a host that limits its memory
    and the cycles that it runs.
11. A forged save is refused, or gives a processor that keeps all of these rules from there on.
12. Just after the host sets a word, it has that value, and every other word is as it was.
13. A call to set a word that's refused changes nothing.
14. With no bound, and any costs from 0 up, the roster demo's last roster is the cheapest of all
    whose totals are below 2^63 - 1, and each is yielded with its true cost.
15. A program that declares its input never starts on an input of another length.

## Other rules
- Program order means that the code after a `choose` runs first, and then the alternative that it
  names, even if that label is earlier in the program. The newest choice is resumed first.
- No limit has a default, so a header of 16 bytes can ask for 80 GB unless the host sets
  `max_words`.
- An instruction that faults changes nothing and takes no cycles. Every later call reports it again.
- `run` pauses only between instructions, so the last one can go over the budget by its extra
  cycles. A budget of 0 or less does nothing.
- When a search is over, what was written with no choice open is still in memory.
- Loading refuses a program that writes r0 or has a target outside itself, even in code that never
  runs. So a label that's jumped to needs an instruction after it.
- A hexadecimal number gives a word's 64 bits, so `0xffffffffffffffff` is -1. Any other constant
  that doesn't fit a word is refused, and that includes `-0x8000000000000000`.
- A program has at most 2^32 - 1 instructions. The assembler refuses the next as out of range.
- An address in the wrong memory is reported only if the source has no other error, even on a later
  line. Of several such addresses, the first is reported.
- A `.const` whose count doesn't fit a word is reported just where a value that didn't fit would be.
  Only the whole sum has to fit, and a count of -2^63 does.
- An `.input` that's larger than memory is reported after any other error in a directive, a label or
  a mnemonic, even on a later line, and before any in an instruction's operands.
- A program that's over `max_words` is refused for that, whatever the length of its input.
- A save is checked for its mark, then its version, and then damage, before anything else. So one
  that's damaged in its first 8 bytes may be reported as not a save, or as of another version, and a
  damaged one is never reported as over a limit.
- Saving never fails, even at a cycle count that resuming would refuse.
- A word of memory that the host sets is trailed even if it already had that value.
