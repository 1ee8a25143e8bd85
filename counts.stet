// Finds the names and sums that count for a memory. README.md gives the rule.
//
// A constant can double the count of the one before it while its value stays 0, so no machine
// integer holds every count. Big integers would, but n such constants would take n²/2 bits, and a
// few megabytes of source could exhaust the host's memory. So all the counts are worked out
// together, a digit at a time, and only the current digit of each is kept.

part proofs/counts

pub type MemoryKind = ordinary | scoreboard

// A name that's a term by itself. `at` is the position of its tally.
pub data Mention { at: Size, is_subtracted: Bool }

// Where the counts of a name or an address come from.
pub data Tally { reserved_in: MemoryKind? = none, mentions: List<Mention> = [] }

pub spec fn only_look_back(tallies: [Tally]) -> Bool {
  every at, tally in tallies {
    every mention in tally.mentions { mention.at < at }
  }
}

// Adds and subtracts the values at the positions that are mentioned.
spec fn mentioned(mentions: [Mention], values: [Int]) -> Int {
  last = mentions.last() else return 0
  value = values.get(last.at) else 0
  mentioned(mentions[..mentions.size - 1], values) + if last.is_subtracted { -value } else { value }
}

// Each tally's total is its own number, and the totals of the earlier ones that it mentions.
spec fn totals(tallies: [Tally], own: [Int]) -> [Int] {
  require tallies.size <= own.size

  claim result.size == tallies.size

  last = tallies.last() else return []
  earlier = totals(tallies[..tallies.size - 1], own)
  earlier + [own[earlier.size] + mentioned(last.mentions, earlier)]
}

// Each tally's count for a memory, in exact arithmetic.
pub spec fn exact_counts(tallies: [Tally], memory: MemoryKind) -> [Int] {
  totals(tallies, tallies.map(tally => if tally.reserved_in == memory { 1 } else { 0 }))
}

const base = 1 << 62

// A digit has a sign, so that a small negative count takes just one.
type Digit = Int where -base < it < base

// Says of each tally whether its count for this memory isn't 0.
pub fn nonzero_counts(tallies: [Tally], memory: MemoryKind) -> List<Bool> {
  proved require only_look_back(tallies)

  spec exact = exact_counts(tallies, memory)

  claim result.size == tallies.size
  claim every at in 0..tallies.size { result[at] == (exact[at] != 0) }

  var is_nonzero = List.filled(tallies.size, false), digits = List.filled(tallies.size, Digit(0))
  var carries = tallies.map(tally => Digit(Int(tally.reserved_in == memory)))

  // The first tally that has a carry is finished by the next round, so there can't be more rounds
  // than tallies. It only takes a second one if a count reaches the base.
  for round in 0..tallies.size {
    invariant every at in 0..round { carries[at] == 0 }
    invariant every at in 0..tallies.size {
      (exact[at] != 0) == (is_nonzero[at] or totals(tallies, carries)[at] != 0)
    }

    if carries.all(carry => carry == 0) { break }
    spec before = carries
    spec was_nonzero = is_nonzero
    for at, tally in tallies {
      invariant every done in 0..at {
        is_split(tallies[done], before[done], digits[..done], digits[done], carries[done])
      }

      invariant every done in 0..at { is_nonzero[done] == (was_nonzero[done] or digits[done] != 0) }
      invariant every done in 0..min(at, round) { digits[done] == 0 }
      invariant every done in 0..min(at, round + 1) { carries[done] == 0 }

      var total = i128(carries[at])
      for added, mention in tally.mentions {
        invariant total == carries[at] + mentioned(tally.mentions[..added], digits[..at])

        total += if mention.is_subtracted { -digits[mention.at] } else { digits[mention.at] }
      }

      digits[at] = Digit(total % base)
      carries[at] = Digit(total / base)
      if digits[at] != 0 { is_nonzero[at] = true }
    }

    proof round_splits(tallies, before, digits, carries)
  }

  proof zeros_total(tallies, carries)
  is_nonzero
}
