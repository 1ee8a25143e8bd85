// A processor that undoes its own work, for search programs. README.md describes its instructions.
//
//   for solution in Processor(assemble(source), input) { … }

pub module

// A bad program mustn't crash its host, so every index and sum in the package has to be proved.
must only panic explicitly

import ./assembler
import ./counts
import ./envelope
import ./isa
import ./processor

pub type Processor = processor.Processor
pub type Solution = processor.Solution
pub type Outcome = processor.Outcome

pub type AssemblyError = assembler.AssemblyError
pub type Problem = assembler.Problem
pub type MemoryKind = counts.MemoryKind
pub type Malformed = isa.Malformed
pub type DoesNotFit = processor.DoesNotFit
pub type BadSave = envelope.BadSave
pub type Fault = processor.Fault
pub type Cause = processor.Cause
pub type BadAddress = processor.BadAddress

// Turns assembly text into the bytes that a Processor loads.
pub fn assemble(source: Str) -> List<u8> fails AssemblyError {
  // No text can crash it or hang it.
  claim never panics
  claim terminates

  isa.encode(assembler.assemble(source))
}
