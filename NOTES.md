# Notes

## Open questions about the spec
None.

## Rules that must always hold
To find a rule's claims, look under the same number and title in proved.stet.

1. **Failure.** After a failure, my registers and memory are exactly as they were at the newest
   remaining choice, even if the host has set a word since.
2. **The scoreboard.** Nothing that I or the host write there is ever undone.
3. **Order.** My alternatives are tried in program order, each once, unless I commit them away. The
   code after a `choose` comes first, even if the label that it names is earlier in the program.
4. **Commits.** A commit discards only the choices that I name. It changes no value, and an older
   choice can still undo everything.
5. **The trail.** A word is trailed at most once between consecutive choice operations, however
   often I or the host write it.
6. **Counts.** The cycle count and the peak trail use are exact, and don't depend on when the host
   pauses.
7. **Bad programs.** A bad program gets an error that says where. It never passes for a search with
   no solutions.
8. **The wrong memory.** If my address names the wrong memory, by README.md's rule, I get an error
   with its line, and no program.
9. **The input.** A program that declares its input never starts on an input of another length.
10. **Setting a word.** Just after the host sets a word, it has that value, and every other word is
    as it was. A call that's refused changes nothing.
11. **Resuming.** A search that I save and resume, at any points and any number of times, gives just
    the solutions, faults, registers, memory, scoreboard and counts of one that never stopped.
12. **Bad saves.** A damaged save is refused. A forged one is refused, or gives a processor that
    keeps all of these rules from there on.
13. **The host's safety.** No program and no save, whatever its bytes, can crash or hang a host that
    limits its memory and the total cycles that it runs.
14. **The roster demo.** With no bound, and any costs from 0 up, its last roster is the cheapest of
    all whose totals are below 2^63 - 1, and each is yielded with its true cost.

## Other rules
- `run` pauses only between instructions, so the last one can go over the budget by its extra
  cycles. A budget of 0 or less does nothing.
- When a search is over, what was written with no choice open is still in memory.
- Loading refuses a program that writes r0 or has a target outside itself, even in code that never
  runs. So a label that's jumped to needs an instruction after it.
- A program that's over `max_words` is refused for that, whatever the length of its input.
- A hexadecimal number gives a word's 64 bits, so `0xffffffffffffffff` is -1. Any other constant
  that doesn't fit a word is refused, and that includes `-0x8000000000000000`.
- A program has at most 2^32 - 1 instructions. The assembler refuses the next as out of range.
- Of several errors in a source, the kind decides which is reported, and then the earliest line.
  First comes a bad directive, label or mnemonic, then an `.input` that's larger than memory, then
  too many instructions, then an instruction's operands, and last an address in the wrong memory.
- A `.const` whose count doesn't fit a word is reported just where a value that didn't fit would be.
  Only the whole sum has to fit, and a count of -2^63 does.
- A word of memory that the host sets is trailed even if it already had that value.
- A save is checked for its mark, then its version, and then damage, before anything else. So one
  that's damaged in its first 8 bytes may be reported as not a save, or as of another version, and a
  damaged one is never reported as over a limit.
- Saving never fails, even at a cycle count that resuming would refuse.
