// An address that names the wrong memory is refused, and nothing else is.

import backtrack { assemble }
import ./helpers { load }

// So a and s are 0, b is 2 and t is 3, and what follows begins on line 5.
const names = ".memory a 2\n.memory b 1\n.scoreboard s 3\n.scoreboard t 1\n"

fn refusal(lines: Str) -> Text? {
  _ = assemble(names + lines) catch error { return "{error}" }
  none
}

fn on_scoreboard(line: Int, operand: Str) -> Text {
  "line {line}: '{operand}' is on the scoreboard, and this instruction uses ordinary memory"
}

fn in_memory(line: Int, operand: Str) -> Text {
  "line {line}: '{operand}' is in ordinary memory, and this instruction uses the scoreboard"
}

fn same_bytes(lines: Str, other: Str) -> Bool { assemble(names + lines) == assemble(names + other) }

test refusal {
  "load_score r1, [b + r2]"                => in_memory(5, "[b + r2]")
  "store_score r1,  [ b+r2 ]  ; As it is." => in_memory(5, "[ b+r2 ]")
  "fail\nyield r1, [s]"                    => on_scoreboard(6, "[s]")
  "load r1, [a + s]"                       => on_scoreboard(5, "[a + s]")
  "load_score r1, [a + s]"                 => in_memory(5, "[a + s]")
  "load r1, [b - s]"                       => on_scoreboard(5, "[b - s]")
  "load r1, [t - -s]"                      => on_scoreboard(5, "[t - -s]")
  "store r1, [late]\n.scoreboard late 1"   => on_scoreboard(5, "[late]")
  "load_score r1, [a]\nload r1, [s]"       => in_memory(5, "[a]")
  "load r1, [s]\nload_score r1, [a]"       => on_scoreboard(5, "[s]")
}

test "any other error comes first" {
  expect refusal("load r0, [s]") == "line 5: r0 is always 0, and can't be written"
  expect refusal("load r1, [s + x]") == "line 5: 'x' isn't defined"
  expect refusal("load r1, [s]\njump x") == "line 6: 'x' isn't defined"
}

test "a constant carries its counts through other constants" {
  constants = ".const second s + 1\n.const third second + 1\n"
  expect refusal("{constants}load r1, [third]") == on_scoreboard(7, "[third]")
  expect same_bytes("{constants}load_score r1, [third]", "load_score r1, [2]")
}

test "a distance may be used in either memory" {
  var processor = load(
    names + """
      .const gap b - a
      set r1, 7
      store_score r1, [s + gap]
      load_score r2, [s + b - a]
      store r2, [b]
      set r3, 1
      yield r3, [b]
      """
  )

  solution = processor.next() else panic("no solution")
  expect solution.words == [7] and solution.cycles == 7 and processor.scoreboard == [0, 0, 7, 0]
}

test "names that cancel, and products, count nothing" {
  expect same_bytes("load r1, [t + -s]", "load r1, [3]")
  expect same_bytes("load r1, [1 * t]", "load r1, [3]")
}

test "any name may be a size, which doesn't pass its counts on" {
  expect same_bytes(".memory c t\nload r1, [c]", ".memory c 3\nload r1, [3]")
}

test "an address that goes through a register isn't checked" {
  var processor = load(names + "set r1, 7\nset r2, s\nstore r1, [r2]\nset r2, 1\nyield r2, [a]")
  solution = processor.next() else panic("no solution")
  expect solution.words == [7] and solution.cycles == 6 and processor.scoreboard == [0, 0, 0, 0]
}
