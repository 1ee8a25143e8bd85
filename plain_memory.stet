// What memory has to do, said without a trail: each choice keeps a copy of every word.
//
// Only claims use this. memory.stet is proved to match it.

// The words as they were when a choice was opened. `written` has the addresses that were written
// while it was the newest, each once. It only serves to count what a trail would hold.
pub spec data Snapshot { words: List<Int>, written: List<Int> = [] }

pub spec data PlainMemory {
  words: List<Int>,
  snapshots: List<Snapshot> = [],  // Oldest first.
  peak_trail: Int = 0,
}

pub spec fn trail_size(snapshots: [Snapshot]) -> Int {
  claim result >= 0

  snapshots.sum(snapshot => snapshot.written.size)
}

pub spec fn PlainMemory.open_choice(self) -> PlainMemory {
  PlainMemory { ..self, snapshots: @snapshots + [Snapshot { words: @words }] }
}

pub spec fn PlainMemory.write(self, address: Int, value: Int) -> PlainMemory {
  require 0 <= address < @words.size

  snapshots = with_write(@snapshots, address)
  PlainMemory {
    words: @words.with_item_at(address, value),
    snapshots,
    peak_trail: max(@peak_trail, trail_size(snapshots)),
  }
}

// Goes back to the newest snapshot, and drops it.
pub spec fn PlainMemory.restore(self) -> PlainMemory {
  newest = @snapshots.last() else return self
  PlainMemory { ..self, words: newest.words, snapshots: @snapshots[..@snapshots.size - 1] }
}

// How many words a trail would put back for `restore`.
pub spec fn PlainMemory.words_to_restore(self) -> Int {
  if @snapshots.last() is some(newest) { newest.written.size } else { 0 }
}

pub spec fn PlainMemory.commit_to(self, depth: Int) -> PlainMemory {
  require depth >= 0

  PlainMemory { ..self, snapshots: committed(@snapshots, depth) }
}

// Whether a choice is open, and the word hasn't been written under the newest one.
pub spec fn is_first_write(snapshots: [Snapshot], address: Int) -> Bool {
  snapshots.last() is some(newest) and not newest.written.has(address)
}

pub spec fn with_write(snapshots: [Snapshot], address: Int) -> [Snapshot] {
  if not is_first_write(snapshots, address) { return snapshots }
  newest = snapshots[snapshots.size - 1]
  snapshots[..snapshots.size - 1] + [Snapshot { ..newest, written: newest.written + [address] }]
}

pub spec fn with_writes(snapshots: [Snapshot], addresses: [Int]) -> [Snapshot] {
  claim result.size == snapshots.size
  claim every at in 0..result.size { result[at].words == snapshots[at].words }

  address = addresses.last() else return snapshots
  with_write(with_writes(snapshots, addresses[..addresses.size - 1]), address)
}

// Keeps the oldest `depth` snapshots. The newest of them takes over the writes of the others.
pub spec fn committed(snapshots: [Snapshot], depth: Int) -> [Snapshot] {
  require depth >= 0

  claim result.size == min(depth, snapshots.size)
  claim every at in 0..result.size { result[at].words == snapshots[at].words }

  if snapshots.size <= depth { return snapshots }
  newest = snapshots[snapshots.size - 1]
  with_writes(committed(snapshots[..snapshots.size - 1], depth), newest.written)
}

// What a save holds of the snapshots: where each one's entries start, and then the address and the
// old value of each entry.
pub spec fn starts_of(snapshots: [Snapshot]) -> [Int] {
  claim result.size == snapshots.size

  if snapshots.size == 0 { return [] }
  older = snapshots[..snapshots.size - 1]
  starts_of(older) + [addresses_of(older).size]
}

pub spec fn addresses_of(snapshots: [Snapshot]) -> [Int] {
  claim result.size == trail_size(snapshots)

  newest = snapshots.last() else return []
  addresses_of(snapshots[..snapshots.size - 1]) + newest.written
}

pub spec fn values_of(snapshots: [Snapshot]) -> [Int] {
  claim result.size == addresses_of(snapshots).size

  newest = snapshots.last() else return []
  values_of(snapshots[..snapshots.size - 1])
    + newest.written.map(address => newest.words.get(address) else 0)
}
