// Why a saved trail and the words are enough to give back each snapshot.

part of memory

spec fn are_distinct_addresses(addresses: [Int], size: Int) -> Bool {
  (every address in addresses { 0 <= address < size }) and every at in 0..addresses.size {
    every earlier in 0..at { addresses[earlier] != addresses[at] }
  }
}

// Where a choice's stretch begins, or else where the trail ends.
spec fn start_at(saved: SavedTrail, level: Int) -> Int {
  saved.starts.get(level) else saved.addresses.size
}

spec fn has_stretch(saved: SavedTrail, level: Int, size: Int) -> Bool {
  (start, end) = (start_at(saved, level), start_at(saved, level + 1))
  0 <= start <= end <= saved.addresses.size
    and are_distinct_addresses(saved.addresses[start..end], size)
}

// Whether a memory of this size could have this trail.
spec fn is_possible(saved: SavedTrail, size: Int) -> Bool {
  saved.values.size == saved.addresses.size
    and saved.addresses.size <= saved.peak <= Size.largest()
    and saved.starts.size <= Depth.max_value()
    and start_at(saved, 0) == 0
    and every level in 0..saved.starts.size { has_stretch(saved, level, size) }
}

// The words as they were when the trail had only `count` entries.
spec fn undone(words: [Int], saved: SavedTrail, count: Int) -> [Int] {
  decreases max(saved.addresses.size - count, 0)

  claim result.size == words.size

  address = saved.addresses.get(count) else return words
  value = saved.values.get(count) else return words
  later = undone(words, saved, count + 1)
  if 0 <= address < words.size { later.with_item_at(address, value) } else { later }
}

// Undoing a stretch gives each of its words the value in its entry, and leaves the others.
proof fn undoing_stretch(words: [Int], saved: SavedTrail, start: Int, end: Int) {
  require 0 <= start <= end <= saved.addresses.size, saved.values.size == saved.addresses.size
  require are_distinct_addresses(saved.addresses[start..end], words.size)
  decreases end - start

  spec before = undone(words, saved, start)
  claim every at in start..end { before[saved.addresses[at]] == saved.values[at] }
  claim every address in 0..words.size {
    saved.addresses[start..end].has(address)
      or before[address] == undone(words, saved, end)[address]
  }

  if start < end { undoing_stretch(words, saved, start + 1, end) }
}

proof fn trail_is_listed(trail: [Entry], starts: [Int], snapshots: [Snapshot]) {
  require is_trail(trail, starts, snapshots)
  decreases snapshots.size

  claim starts == starts_of(snapshots)
  claim trail.map(entry => Int(entry.address)) == addresses_of(snapshots)
  claim trail.map(entry => entry.value) == values_of(snapshots)

  if starts.last() is some(start) {
    trail_is_listed(trail[..start], starts[..starts.size - 1], snapshots[..starts.size - 1])
  }
}

// Each snapshot's stretch lists the words that were written under it.
proof fn stretch_is_listed(
  trail: [Entry],
  starts: [Int],
  snapshots: [Snapshot],
  words: [Int],
  level: Int,
) {
  require is_trail(trail, starts, snapshots), lists_every_change(snapshots, words)
  require 0 <= level < snapshots.size
  decreases snapshots.size

  spec start = start_of(trail, starts, level)
  spec end = start_of(trail, starts, level + 1)
  claim 0 <= start <= end <= trail.size and (level > 0 or start == 0)
  claim addresses_of(snapshots).size == trail.size
  claim addresses_of(snapshots)[start..end] == snapshots[level].written
  claim are_distinct_addresses(snapshots[level].written, words.size)

  older = snapshots.size - 1
  trail_is_listed(trail[..starts[older]], starts[..older], snapshots[..older])
  if level < older {
    stretch_is_listed(
      trail[..starts[older]],
      starts[..older],
      snapshots[..older],
      snapshots[older].words,
      level,
    )
  }
}

proof fn memory_is_possible(memory: Memory, saved: SavedTrail) {
  require is_trail_of(saved, memory.plain())

  claim is_possible(saved, memory.words.size)

  trail_is_listed(memory.trail, memory.starts, memory.snapshots)
  if memory.starts.size > 0 {
    stretch_is_listed(memory.trail, memory.starts, memory.snapshots, memory.words, 0)
  }

  prove every level in 0..saved.starts.size { has_stretch(saved, level, memory.words.size) } by {
    stretch_is_listed(memory.trail, memory.starts, memory.snapshots, memory.words, level)
  }
}

// Two histories that lead to the same words, and leave the same trail, are the same.
proof fn snapshots_agree(one: [Snapshot], other: [Snapshot], words: [Int]) {
  require lists_every_change(one, words), lists_every_change(other, words)
  require starts_of(one) == starts_of(other)
  require addresses_of(one) == addresses_of(other), values_of(one) == values_of(other)
  decreases one.size

  claim one == other

  if one.size > 0 {
    older = one.size - 1
    (a, b) = (one[older], other[older])
    start = addresses_of(one[..older]).size

    // The newest snapshots agree where they were written, by the trail, and elsewhere by `words`.
    prove a.words == b.words
    prove addresses_of(other[..older]) == addresses_of(other)[..start]
    snapshots_agree(one[..older], other[..older], a.words)
  }
}

proof fn saved_trail_is_enough(one: Memory, other: Memory, saved: SavedTrail) {
  require one.words == other.words
  require is_trail_of(saved, one.plain()), is_trail_of(saved, other.plain())

  claim one.plain() == other.plain()

  snapshots_agree(one.snapshots, other.snapshots, one.words)
}

pub proof fn snapshots_have_one_size(memory: Memory) {
  claim every snapshot in memory.plain().snapshots { snapshot.words.size == memory.words.size }

  sizes_agree(memory.snapshots, memory.words)
}

proof fn sizes_agree(snapshots: [Snapshot], words: [Int]) {
  require lists_every_change(snapshots, words)
  decreases snapshots.size

  claim every snapshot in snapshots { snapshot.words.size == words.size }

  if snapshots.last() is some(newest) { sizes_agree(snapshots[..snapshots.size - 1], newest.words) }
}
