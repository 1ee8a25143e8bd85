// A program only starts if it and its input fit, and the input is as long as any `.input` says.

import backtrack { DoesNotFit, Processor, assemble }
import ./helpers { load, next_solution }
import ./messages { message_of }

test "a program or an input that doesn't fit is refused" {
  bytes = assemble(".memory a 2\n.scoreboard b 1")
  expect Processor(bytes, [1, 2], max_words: 3).memory() == [1, 2]
  expect Processor(bytes, [1, 2, 3], max_words: 3) fails DoesNotFit.input(3, 2)
  expect Processor(bytes, max_words: 2) fails DoesNotFit.memory(3, 2)
}

test "a header that asks for gigabytes is refused before anything is allocated" {
  expect load(".memory a 0xffffffff\n.scoreboard b 0xffffffff") fails DoesNotFit.memory(
    0x1_ffff_fffe,
    10_000,
  )
}

const takes_two = ".const n 2\n.input n\n.memory x 3\nset r1, 3\nyield r1, [x]"

test "a declared input takes no memory and no cycles" {
  var processor = load(takes_two, [4, 5])
  solution = next_solution(edit processor) else panic("no solution")
  expect solution.words == [4, 5, 0] and solution.cycles == 5
  expect next_solution(edit processor) is none and processor.cycles == 6
  expect processor.memory() == [4, 5, 0]
}

test "a program that declares its input can be saved and resumed after every step" {
  var processor = load(takes_two, [4, 5]), steps = List<(List<Int>?, Int)>()
  for _ in 0..3 {
    processor = Processor.resume(processor.save())
    _ = processor.run(1)
    steps.push((processor.latest_solution?.words, processor.cycles))
  }

  expect steps == [(none, 1), ([4, 5, 0], 5), ([4, 5, 0], 6)]
  processor = Processor.resume(processor.save())
  expect processor.run(1) is :exhausted and processor.cycles == 6
}

fn loading_message(source: Str, input: [Int]) -> Text? { message_of(() => load(source, input)) }

test loading_message {
  takes_two, [4, 5, 0]                                  => "the input has 3 words, and the program takes 2"
  takes_two, []                                         => "the input has 0 words, and the program takes 2"
  takes_two, [4, 5, 6, 7]                               => "the input has 4 words, and the program takes 2"
  ".input 0\n.memory x 3\nfail", []                     => none
  ".input 0\n.memory x 3\nfail", [0, 0]                 => "the input has 2 words, and the program takes 0"
  ".memory x 1\n.input 3\n.memory y 2\nfail", [1, 2, 3] => none
  ".memory a 1", [1, 2]                                 => "the input has 2 words, and the program's memory has 1"
  ".memory a 10001", []                                 => "the program asks for 10001 words, and max_words is 10000"
  ".input 1\n.memory x 10001", []                       => "the program asks for 10001 words, and max_words is 10000"
}

test "a program that doesn't declare its input takes any that fits" {
  source = takes_two.replace(".input n\n", "")
  for size in 0..=3 { expect loading_message(source, [4, 5, 0][..size]) is none }
  expect loading_message(source, [4, 5, 6, 7])
    == "the input has 4 words, and the program's memory has 3"
}

test "any other length is refused, with both lengths" (declared: u8, spare: u8, input: List<Int>) {
  bytes = assemble(".input {declared}\n.memory x {declared} + {spare}")
  expect Processor(bytes, List.filled(declared, 7)).memory().size == Int(declared) + spare
  if input.size != declared {
    expect Processor(bytes, input) fails DoesNotFit.declared_input(input.size, declared)
  }
}
