// Turns an error into the text that a host would print, for the tests in every folder.

import backtrack { assemble }

// The text of the error that a call fails with, or none if it succeeds.
pub fn message_of<T, E: Shown>(call: fn() -> T fails E) -> Text? {
  _ = call() catch error { return "{error}" }
  none
}

pub fn assembly_message(source: Str) -> Text? { message_of(() => assemble(source)) }
