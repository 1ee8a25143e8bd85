# Reviews

## 2027-01-08, at 4b96a6c: no bug found
I tried the package from a separate host, added by `stet add`.
- 20,000 random programs ran beside a new model, with pauses, set words, saves and resumes between
  steps. The programs' bytes, the solutions, faults and counts, and the saves' bytes all agreed.
- About 96,000 saves were forged with a right checksum. Each was refused or ran as the model did.
  One roster save was cut at every length and had each bit flipped, and was always refused.
- The roster demo matched brute force on 300 tables of costs with bounds, many of them full of ties.
  The ticket's three roster cases, and the counts for 1 to 9 queens, were right.
- About 90 odd sources, with signs, hexadecimal, extreme numbers, CR LF, a byte order mark,
  non-ASCII text and names like mnemonics, were assembled or refused as the documents say.
- A million lines or terms assembled in under a second. Setting 1,000 words took the same time with
  a thousand words of memory as with 200 million. Five million choices took 169 bytes each.

### For the owner to decide
None of these breaks a rule, but each can leave a planner with the wrong roster and no warning. They
use demo/roster.asm on the demo's costs.
1. **A cost that's changed during a search can be undone partway.** Run 4 cycles, and set memory
   word 1 to 9. The last roster is [1, 3, 1, 0, 2, 3, 0], said to cost 15, though it costs 22 by the
   new table. One cycle sooner, as in the ticket's case 3, the change lasts. A word that's set just
   after a solution, with a choice open, is undone before any instruction reads it, and still adds
   a cycle to the search. This is the open question in NOTES.md. Should a set word outlast failures?
2. **A bound can replace a better one, and README.md doesn't warn of it.** It says to set a later
   bound just after a solution. Make cost 3 (from 0) a 2, take 12 rosters, the last costing 15, and
   then save, resume and set scoreboard word 0 to 20. It yields rosters that cost 18 and 16, so
   the search ends with 16 as its latest solution. A host that sets its bound on every restart would
   do this. Should README.md say to set the lower of the bound and `scoreboard[0]`?
3. **A bound that's set at a pause can be lost,** as README.md says. Set 20 at cycle 150, and it
   yields all of its usual 12 rosters, from 38 down. Should the demo guard against that?
4. **An address in a product or a register escapes the check for the wrong memory,** as the owner's
   rule says. With `store r2, [1 * best]` on line 36, or `set r4, best` and `store r2, [r4]`, it
   yields 984 rosters, the last costing 26.
5. **A forged save is believed,** as README.md says. One with a bound of 0 and a right checksum
   resumes, and ends with no roster.

Two hazards that the owner has already accepted are still there. Committing 100,000 nested choices
one by one took 5 billion cycles and 8 s. With a loose `max_words`, a program of 16 bytes took 3 GB
to save and resume.

## 2027-01-08, at 931752a: one bug, in the roster demo, and none in the package
I used a separate host again, and looked where the review above didn't.
- 300,000 random sources, most with a character or two changed, ran beside a new model of the
  assembler. It agreed on the bytes of each that was accepted, and the line of each refusal.
- 20,000 programs full of extreme words were run, set, saved and resumed in a native host, a
  JavaScript one and a Wasm one. All three ended with the same saves.
- README.md's host that saves ran 12 queens in slices of 2 million cycles, and was killed 49 times
  in all. Some runs saved through a link, and some had two hosts on one file. None missed a
  solution or ended with a different save. A cut or empty file was refused, and the checksum is xz's.
- The sudoku demo matched brute force on 600 grids, with 0 to 1,085 answers each. The counts for 10
  to 12 queens were right. The roster demo was given huge costs, and tables of the wrong size.
- A fault comes through `for`, `list`, `count` and `last`. The compiler refuses a host that sets a
  word or reads the processor during or after a `for` that takes it. Reading and setting words
  between single steps stayed fast with 50 million words.

### Bug: a huge cost makes the roster demo pick the very shift that it should avoid
- **Input.** Run demo/roster.asm on the demo's costs, with cost 4 (from 0) changed to
  `Int.max_value()`, as a planner might to say that Ann can't work on Tuesday. The program's header
  allows any cost "from 0 up".
- **Right answer.** The last roster is [1, 3, 1, 0, 2, 3, 0], which costs 15 and doesn't use that
  shift. Brute force agrees. The header also says that each roster is cheaper than the one before,
  and has its cost in r2.
- **What it did.** After a roster that costs 19, it yields four that give Tuesday to Ann, and never
  the one that costs 15. The last is [1, 0, 3, 0, 2, 3, 1], with -9223372036854775792 in r2. There's
  no fault. That value gives a wrong answer in each of places 4 to 27, and none in the first night's.

The processor does what README.md says here, so only hosts that use or copy the demo are hurt.

### For the owner to decide
The five questions above are still open. These two break no rule, but give no warning.
1. **README.md's host that saves ignores new costs if an old save is there.** Let it finish on the
   demo's costs, change cost 1 to 9, and call it with the same path. It prints `So far: [1, 3, 1, 0,
   2, 3, 0]` and succeeds, though that roster now costs 22, and [3, 2, 1, 0, 2, 3, 0] costs 15.
   Should README.md say to use a new path for each input?
2. **An input that's too long runs into a program's working memory.** Loading only checks it against
   all of memory. Give the roster demo nine nights, its own and then its first two again, and it
   ends with a roster for seven that costs 17, though their cheapest costs 15. Give the sudoku demo
   its puzzle and a newline, converted as `cells` does, and it ends with no solution and no error.
   Should a program be able to say how long its input is?

## 2027-01-08: the owner's answers
Nothing above is still open.
- **Changed:** the roster demo's huge costs, inputs of the wrong length, an old save that hid new
  costs, and a bound that replaced a better one.
- **Staying as they are:** a failure undoes a word of memory that the host set, a bound that's set
  at a pause can be lost, an address in a product or a register isn't checked for the wrong memory,
  a forged save that keeps the rules is believed, and the processor's arithmetic wraps.
