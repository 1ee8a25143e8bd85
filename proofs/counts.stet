// Why working out one digit of every count at a time finds the exact counts.

part of counts

// Whether a round has split what a tally adds up into a digit and a carry.
spec fn is_split(tally: Tally, own: Int, earlier_digits: [Int], digit: Int, carry: Int) -> Bool {
  own + mentioned(tally.mentions, earlier_digits) == digit + base * carry
}

proof fn mentioned_splits(mentions: [Mention], whole: [Int], digits: [Int], rest: [Int]) {
  require whole.size == digits.size, whole.size == rest.size
  require every at in 0..whole.size { whole[at] == digits[at] + base * rest[at] }

  claim mentioned(mentions, whole) == mentioned(mentions, digits) + base * mentioned(mentions, rest)

  if mentions.size > 0 {
    mentioned_splits(mentions[..mentions.size - 1], whole, digits, rest)
  }
}

// After a round, each total is its digit, and then the total that the new carries give.
proof fn round_splits(tallies: [Tally], before: [Int], digits: [Int], after: [Int]) {
  require tallies.size <= before.size, tallies.size <= digits.size, tallies.size <= after.size
  require every at, tally in tallies {
    is_split(tally, before[at], digits[..at], digits[at], after[at])
  }

  claim every at in 0..tallies.size {
    totals(tallies, before)[at] == digits[at] + base * totals(tallies, after)[at]
  }

  if tallies.last() is some(last) {
    earlier = tallies[..tallies.size - 1]
    round_splits(earlier, before, digits, after)
    mentioned_splits(
      last.mentions,
      totals(earlier, before),
      digits[..earlier.size],
      totals(earlier, after),
    )
  }
}

// With no carry left, nothing is left of any count.
proof fn zeros_total(tallies: [Tally], carries: [Int]) {
  require tallies.size <= carries.size, every carry in carries { carry == 0 }

  claim every total in totals(tallies, carries) { total == 0 }

  if tallies.last() is some(last) {
    earlier = tallies[..tallies.size - 1]
    zeros_total(earlier, carries)
  }
}
