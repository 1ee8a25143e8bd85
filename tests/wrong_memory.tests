// An address that names the wrong memory is refused, and nothing else is.

import backtrack { assemble }
import random
import ./helpers { load }
import ./messages { assembly_message }

// So a and s are 0, b is 2 and t is 3, and what follows begins on line 5.
const names = ".memory a 2\n.memory b 1\n.scoreboard s 3\n.scoreboard t 1\n"

fn refusal(lines: Str) -> Text? { assembly_message(names + lines) }

fn on_scoreboard(line: Int, operand: Str) -> Text {
  "line {line}: '{operand}' is on the scoreboard, and this instruction uses ordinary memory"
}

fn in_memory(line: Int, operand: Str) -> Text {
  "line {line}: '{operand}' is in ordinary memory, and this instruction uses the scoreboard"
}

fn same_bytes(lines: Str, other: Str) -> Bool { assemble(names + lines) == assemble(names + other) }

test refusal {
  "load_score r1, [b + r2]"                => in_memory(5, "[b + r2]")
  "store_score r1,  [ b+r2 ]  ; As it is." => in_memory(5, "[ b+r2 ]")
  "fail\nyield r1, [s]"                    => on_scoreboard(6, "[s]")
  "load r1, [a + s]"                       => on_scoreboard(5, "[a + s]")
  "load_score r1, [a + s]"                 => in_memory(5, "[a + s]")
  "load r1, [b - s]"                       => on_scoreboard(5, "[b - s]")
  "load r1, [t - -s]"                      => on_scoreboard(5, "[t - -s]")
  "store r1, [late]\n.scoreboard late 1"   => on_scoreboard(5, "[late]")
  "load_score r1, [a]\nload r1, [s]"       => in_memory(5, "[a]")
  "load r1, [s]\nload_score r1, [a]"       => on_scoreboard(5, "[s]")
}

test "any other error comes first" {
  expect refusal("load r0, [s]") == "line 5: r0 is always 0, and can't be written"
  expect refusal("load r1, [s + x]") == "line 5: 'x' isn't defined"
  expect refusal("load r1, [s]\njump x") == "line 6: 'x' isn't defined"
}

test "a constant carries its counts through other constants" {
  constants = ".const second s + 1\n.const third second + 1\n"
  expect refusal("{constants}load r1, [third]") == on_scoreboard(7, "[third]")
  expect same_bytes("{constants}load_score r1, [third]", "load_score r1, [2]")
}

test "a distance may be used in either memory" {
  var processor = load(
    names + """
      .const gap b - a
      set r1, 7
      store_score r1, [s + gap]
      load_score r2, [s + b - a]
      store r2, [b]
      set r3, 1
      yield r3, [b]
      """
  )

  solution = processor.next() else panic("no solution")
  expect solution.words == [7] and solution.cycles == 7 and processor.scoreboard == [0, 0, 7, 0]
}

test "names that cancel, and products, count nothing" {
  expect same_bytes("load r1, [t + -s]", "load r1, [3]")
  expect same_bytes("load r1, [1 * t]", "load r1, [3]")
}

test "any name may be a size, which doesn't pass its counts on" {
  expect same_bytes(".memory c t\nload r1, [c]", ".memory c 3\nload r1, [3]")
}

test "an address that goes through a register isn't checked" {
  var processor = load(names + "set r1, 7\nset r2, s\nstore r1, [r2]\nset r2, 1\nyield r2, [a]")
  solution = processor.next() else panic("no solution")
  expect solution.words == [7] and solution.cycles == 6 and processor.scoreboard == [0, 0, 0, 0]
}

const mnemonics = ["load", "store", "yield", "load_score", "store_score"]

// This asks the processor which memory an instruction uses, and not the assembler's rule.
test "an instruction takes just the names of the memory that it reaches" {
  for mnemonic in mnemonics {
    var processor = load("set r1, 1\n{mnemonic} r1, [0]\nfail")
    var uses_scoreboard = false
    _ = processor.next() catch fault {
      uses_scoreboard = fault.cause is :bad_scoreboard_address(_)
      none
    }

    expect (refusal("{mnemonic} r1, [t]") is none) == uses_scoreboard
    expect (refusal("{mnemonic} r1, [b]") is none) == not uses_scoreboard
  }
}

// A name or a sum, with the value and the counts that it should have.
type Drawn { text: Text, value: Int, ordinary: Int = 0, scoreboard: Int = 0 }

fn Drawn.negated(self) -> Drawn {
  Drawn { text: "-{@text}", value: -@value, ordinary: -@ordinary, scoreboard: -@scoreboard }
}

// The label is of the second instruction, so its value is 1.
const declared: List<Drawn> = [
  Drawn { text: "a", value: 0, ordinary: 1 },
  Drawn { text: "b", value: 2, ordinary: 1 },
  Drawn { text: "s", value: 0, scoreboard: 1 },
  Drawn { text: "t", value: 3, scoreboard: 1 },
  Drawn { text: "label", value: 1 },
  Drawn { text: "1", value: 1 },
]

fn draw_factor(known: [Drawn], edit rng: random.Rng) -> Drawn {
  factor = known[rng.below(known.size)]
  if rng.below(3) == 0 { factor.negated() } else { factor }
}

fn draw_term(known: [Drawn], edit rng: random.Rng) -> Drawn {
  first = draw_factor(known, edit rng)
  if rng.below(5) > 0 { return first }
  second = draw_factor(declared, edit rng)
  Drawn { text: "{first.text} * {second.text}", value: first.value * second.value }
}

fn draw_sum(known: [Drawn], edit rng: random.Rng) -> Drawn {
  var sum = draw_term(known, edit rng)
  for _ in 0..rng.below(4) {
    term = draw_term(known, edit rng)
    (operator, sign) = if rng.below(2) == 0 { ("+", 1) } else { ("-", -1) }
    space = ["", " ", "\t"][rng.below(3)]
    sum.text.add("{space}{operator}{space}{term.text.replace("-", "-{space}")}")
    sum.value += sign * term.value
    sum.ordinary += sign * term.ordinary
    sum.scoreboard += sign * term.scoreboard
  }

  sum
}

test "a drawn address is refused just if it counts for the other memory" (seed: u64) {
  var rng = random.new(seed), known = copy declared, constants = ""
  for n in 0..6 {
    sum = draw_sum(known, edit rng)
    constants.add(".const c{n} {sum.text}\n")
    known.push(Drawn { ..sum, text: "c{n}" })
  }

  for mnemonic in mnemonics {
    sum = draw_sum(known, edit rng)
    registers = ["", " + r2", " + r2 + r3"][rng.below(3)]
    operand = "[{sum.text}{registers}]"

    // The constants are below the instruction, which never runs.
    lines = "fail\nlabel: {mnemonic} r1, {operand}\n{constants}"
    uses_scoreboard = mnemonic.ends_with("_score")
    if uses_scoreboard and sum.ordinary != 0 {
      expect refusal(lines) == in_memory(6, operand)
    } else if not uses_scoreboard and sum.scoreboard != 0 {
      expect refusal(lines) == on_scoreboard(6, operand)
    } else {
      expect same_bytes(lines, "fail\n{mnemonic} r1, [{sum.value}{registers}]")
    }

    expect same_bytes("fail\nlabel: set r1, {sum.text}\n{constants}", "fail\nset r1, {sum.value}")
  }
}

// Each of s0 to s62 and a0 to a62 is 0, and doubles the count before it. They take 126 lines.
fn doubling_constants() -> Text {
  var constants = ".const s0 s\n.const a0 a\n"
  for n in 0..62 {
    constants.add(".const s{n + 1} s{n} + s{n}\n.const a{n + 1} a{n} - -a{n}\n")
  }

  constants
}

test "an address's count is exact, however large it gets" {
  constants = doubling_constants()
  for n in [31, 32, 61, 62] {
    for (mnemonic, x) in [("load", "s"), ("load_score", "a")] {
      (whole, half) = ("{x}{n}", "{x}{n - 1}")
      (added, subtracted) = (" + {whole}".repeat(15), " - {whole}".repeat(15))
      for sum in [
        whole,
        "-{whole}",
        "{whole} - {half}",
        "{whole} + {x} - {half} - {half}",
        "{whole}{added}",
        "-{whole}{subtracted}",
      ] {
        expected = if x == "s" { on_scoreboard(5, "[{sum}]") } else { in_memory(5, "[{sum}]") }
        expect refusal("{mnemonic} r1, [{sum}]\n{constants}") == expected
      }

      for cancelled in ["{whole} - {half} - {half}", "0{added}{subtracted}"] {
        expect same_bytes("{mnemonic} r1, [{cancelled}]\n{constants}", "{mnemonic} r1, [0]")
      }
    }

    expect same_bytes("load r1, [a{n}]\nset r1, s{n}\n{constants}", "load r1, [0]\nset r1, 0")
  }
}

test "a constant is refused just if one of its counts doesn't fit a word" {
  constants = doubling_constants()
  for x in ["s", "a"] {
    big = "{x}62"
    for sum in ["{big} + {big} - {x}", "-{big} - {big}", "{big} + {big} + {big} - {big} - {big}"] {
      expect refusal("{constants}.const c {sum}") is none
    }

    for sum in ["{big} + {big}", "-{big} - {big} - {x}", "{big} + {big} + {big} + {big}"] {
      expect refusal("{constants}.const c {sum}") == "line 131: '{sum}' is out of range"
    }

    // The lowest count can't be negated in a constant, and can in an address.
    lowest = "{constants}.const c -{big} - {big}\n"
    expect refusal("{lowest}.const d -c") == "line 132: '-c' is out of range"
    expect refusal("{lowest}load r1, [-c + c]\nload_score r1, [-c - {big} - {big}]") is none
  }

  expect refusal("{constants}.const c s62 + a62\n.memory m s62 + s62\nset r1, s62 + s62") is none
}

test "a count that doesn't fit is reported just where a value that didn't fit would be" {
  constants = doubling_constants() + ".const big 0x4000000000000000\n"
  for lines in [
    "load r1, [s]\n.const c X + X",
    "jump nowhere\n.const c X + X",
    "unknown\n.const c X + X",
    ".const c X + X\nunknown",
    ".const a X + X",
    ".const r1 X + X",
    ".const c X + X + undefined",
  ] {
    by_value = refusal(constants + lines.replace("X", "big")) else panic("it assembled")
    expect refusal(constants + lines.replace("X", "s62")) == by_value.replace("big", "s62")
  }
}

test "a count can be doubled 62 times, and no more" {
  var source = ".scoreboard s 1\n.const c0 s\n"
  for n in 0..62 { source.add(".const c{n + 1} c{n} + c{n}\n") }
  expect assembly_message("{source}load r1, [c62 - c61 - c61]") is none
  expect assembly_message("{source}load r1, [c62 + c62 + c62 + c62]")
    == on_scoreboard(65, "[c62 + c62 + c62 + c62]")
  expect assembly_message("{source}.const c63 c62 + c62") == "line 65: 'c62 + c62' is out of range"
}
