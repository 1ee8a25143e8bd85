// How much a name or a sum counts for each memory. README.md gives the rule.

pub type MemoryKind = ordinary | scoreboard

// A name's counts. Each has to fit a word, though a constant can double them while its value is 0.
pub data Counts { ordinary: Int = 0, scoreboard: Int = 0 }

// A name that's a term by itself.
pub data Mention { counts: Counts, is_subtracted: Bool }

// A sum's count for a memory, in exact arithmetic.
pub spec fn exact_count(mentions: [Mention], memory: MemoryKind) -> Int {
  mentions.sum(mention => {
    own = if memory is :ordinary { mention.counts.ordinary } else { mention.counts.scoreboard }
    if mention.is_subtracted { -own } else { own }
  })
}

// An address's count doesn't have to fit a word, and no sum is long enough to outgrow an i128.
pub fn count(mentions: [Mention], memory: MemoryKind) -> i128 {
  claim result == exact_count(mentions, memory)

  var total = i128(0)
  for Mention { counts, is_subtracted } in mentions {
    own = match memory {
      :ordinary => i128(counts.ordinary)
      :scoreboard => i128(counts.scoreboard)
    }

    total += if is_subtracted { -own } else { own }
  }

  total
}

// The counts of a constant with this sum, or none if either doesn't fit a word.
pub fn Counts.of(mentions: [Mention]) -> Counts? {
  spec ordinary = exact_count(mentions, :ordinary)
  spec scoreboard = exact_count(mentions, :scoreboard)

  claim (result is not none)
    == (-(1 << 63) <= ordinary < 1 << 63 and -(1 << 63) <= scoreboard < 1 << 63)
  claim if result is some(counts) {
    counts.ordinary == ordinary and counts.scoreboard == scoreboard
  }

  Counts {
    ordinary: try Int.of(count(mentions, :ordinary)),
    scoreboard: try Int.of(count(mentions, :scoreboard)),
  }
}
