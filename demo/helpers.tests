import ./main { costs }

// The demo's costs, as the roster's input.
pub const week: List<Int> = costs.flat_map(night => copy night[..])

const readme: Str = embed "../README.md"

// Whether README.md has an example that's just this host, from its first constant on.
pub fn is_in_readme(host: Text) -> Bool {
  host.cut_text("\nconst ").1 is some(code) and readme.contains("\nconst {code}```")
}

// Whether README.md shows just these lines as an example's output.
pub fn is_output_in_readme(printed: Text) -> Bool { readme.contains("```text\n{printed}```") }
