// Finds the names and sums that count for a memory. README.md gives the rule.
//
// A constant can double the count of the one before it while its value stays 0, so no machine
// integer holds every count. Big integers would, but n such constants would take n²/2 bits, and a
// few megabytes of source could exhaust the host's memory. So all the counts are worked out
// together, a digit at a time, and only the current digit of each is kept.

pub type MemoryKind = ordinary | scoreboard

// A name that's a term by itself. `at` is the position of its tally.
pub data Mention { at: Size, is_subtracted: Bool }

// Where the counts of a name or an address come from.
pub data Tally { reserved_in: MemoryKind? = none, mentions: List<Mention> = [] }

pub spec fn only_look_back(tallies: [Tally]) -> Bool {
  every at, tally in tallies {
    every mention in tally.mentions { mention.at < at }
  }
}

const base = 1 << 62

// A digit has a sign, so that a small negative count takes just one.
type Digit = Int where -base < it < base

// Says of each tally whether its count for this memory isn't 0.
pub fn nonzero_counts(tallies: [Tally], memory: MemoryKind) -> List<Bool> {
  proved require only_look_back(tallies)

  var is_nonzero = List.filled(tallies.size, false), digits = List.filled(tallies.size, Digit(0))
  var carries = tallies.map(tally => Digit(Int(tally.reserved_in == memory)))

  // The first tally that has a carry is finished by the next round, so there can't be more rounds
  // than tallies. It only takes a second one if a count reaches the base.
  for _ in 0..tallies.size {
    if carries.all(carry => carry == 0) { break }
    for at, tally in tallies {
      var total = i128(carries[at])
      for mention in tally.mentions {
        total += if mention.is_subtracted { -digits[mention.at] } else { digits[mention.at] }
      }

      digits[at] = Digit(total % base)
      carries[at] = Digit(total / base)
      if digits[at] != 0 { is_nonzero[at] = true }
    }
  }

  is_nonzero
}
