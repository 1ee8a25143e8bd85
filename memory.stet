// Ordinary memory, and the trail that takes it back to an earlier choice.
//
// Open choices are numbered from 1, oldest first. Each owns a stretch of the trail, which holds the
// old value of every word written since, until the next choice was opened. Each word is stamped
// with the newest choice that has its old value, so a write needs one comparison to know whether to
// trail it. With no choice open, the depth and every stamp are 0, and nothing is trailed.

part proofs/memory, proofs/saved_trail

import ./plain_memory {
  PlainMemory, Snapshot, addresses_of, committed, is_first_write, starts_of, trail_size, values_of,
  with_write, with_writes,
}

// A number of open choices. A processor would need over 600 GB to outgrow it.
pub type Depth = u32

// A word's value and stamp from before it was trailed.
type Entry { value: Int, address: u32, stamp: Depth }

pub type Memory {
  pub readonly words: List<Int>,
  stamps: List<Depth>,
  trail: List<Entry> = [],
  starts: List<Size> = [],  // Where each open choice's stretch of the trail begins.
  pub readonly peak_trail: Size = 0,
  snapshots: ProofOnly<List<Snapshot>> = proof_only([]),
} where stamps.size == words.size, words.size <= u32.max_value(), starts.size <= Depth.max_value()
  // Each open choice's stretch has the old value of each word that was written under it, just once.
  claim @snapshots.size == @starts.size
  claim is_trail(@trail, @starts, @snapshots)
  claim lists_every_change(@snapshots, @words)
  claim every address in 0..@stamps.size { @stamps[address] == stamp_of(@snapshots, address) }
  claim @peak_trail >= @trail.size

// The memory with a whole copy for each choice that this one stands for.
pub spec fn Memory.plain(self) -> PlainMemory {
  PlainMemory { words: @words, snapshots: @snapshots, peak_trail: @peak_trail }
}

// Makes a memory that holds the input and then zeros.
pub fn Memory.new(size: u32, input: [Int]) -> Memory {
  require input.size <= size

  claim result.plain() == PlainMemory { words: input + List.filled(size - input.size, 0) }

  var words = List.filled(size, 0)
  words[..input.size].copy_from(input)
  Memory { words, stamps: List.filled(size, Depth(0)) }
}

pub fn Memory.depth(self) -> Size { @starts.size }

pub fn Memory.trail_size(self) -> Size {
  claim result == trail_size(@plain().snapshots)

  proof trail_has_size(@trail, @starts, @snapshots)
  @trail.size
}

pub fn Memory.open_choice(edit self) {
  claim @plain() == (old self).plain().open_choice()
  claim before too_many_choices() { old @starts.size + 1 == 1 << 32 }

  if @starts.size == Depth.max_value() { too_many_choices() }
  @starts.push(@trail.size)
  @snapshots = proof_only(@snapshots + [Snapshot { words: @words }])
}

fn too_many_choices() -> never { panic("2^32 choices would be open") }

// Returns true if the word's old value had to be trailed.
pub inline fn Memory.write(edit self, address: Int, value: Int) -> Bool {
  require 0 <= address < @words.size

  claim @plain() == (old self).plain().write(address, value)
  claim result == is_first_write((old self).plain().snapshots, address)

  stamp = @stamps[address]
  must_trail = stamp != @starts.size
  if must_trail {
    entry = Entry { value: @words[address], address: u32(address), stamp }

    // The word hasn't changed since the newest choice, so this is the value that its snapshot has.
    proof write_extends_trail(@trail, @starts, @snapshots, entry)
    @trail.push(entry)
    @stamps[address] = Depth(@starts.size)
    @peak_trail = max(@peak_trail, @trail.size)
  }

  @words[address] = value
  @snapshots = proof_only(with_write(@snapshots, address))
  proof trail_has_size(@trail, @starts, @snapshots)
  must_trail
}

// Takes memory back to the newest choice, which stays open. Returns how many words it restored.
pub inline fn Memory.restore(edit self) -> Size {
  require @depth() > 0

  claim @plain() == (old self).plain().restore().open_choice()
  claim result == (old self).plain().words_to_restore()

  spec newest = @snapshots[@starts.size - 1]
  spec older = @snapshots[..@starts.size - 1]
  start = @starts[@starts.size - 1]
  stretch = @trail[start..]
  for done, entry in stretch {
    invariant every address in 0..@words.size {
      newest.written[done..].has(address)
        or (@words[address] == newest.words[address]
          and @stamps[address] == stamp_of(older, address))
    }

    @words[entry.address] = entry.value
    @stamps[entry.address] = entry.stamp
  }

  restored = stretch.size
  @trail.truncate(start)
  @snapshots = proof_only(older + [Snapshot { words: newest.words }])
  prove @words == newest.words
  prove @snapshots[..@starts.size - 1] == older
  restored
}

// Takes memory back to the newest choice, and closes it. Returns how many words it restored.
pub inline fn Memory.restore_and_close(edit self) -> Size {
  require @depth() > 0

  claim @plain() == (old self).plain().restore()
  claim result == (old self).plain().words_to_restore()

  restored = @restore()
  @starts.truncate(@starts.size - 1)
  @snapshots = proof_only(@snapshots[..@starts.size])
  restored
}

// Discards all but the oldest `depth` choices. Returns how many trail entries it had to review.
//
// The newest remaining choice inherits the entries of the discarded ones, but only the oldest for
// each word, and only if it has none of its own. Keeping them all would be correct too, but then a
// loop that chooses, writes and commits would grow the trail without end.
pub fn Memory.commit_to(edit self, depth: Depth) -> Size {
  require depth <= @depth()

  claim @plain() == (old self).plain().commit_to(depth)
  claim result == trail_size((old self).plain().snapshots[depth..])

  if depth == @starts.size { return 0 }
  start = @starts[depth]
  end = @trail.size
  var kept = start
  spec trail = @trail
  spec stamps = @stamps
  proof {
    newer_stretches(@trail, @starts, @snapshots, @words, depth)
    commit_trail(@trail, @starts, @snapshots, @words, depth)
    commit_lists_changes(@snapshots, @words, depth)
    prove every address in 0..@words.size {
      stamp_of(committed(@snapshots, depth), address)
        == if has_entry(trail[start..], address) { depth } else { stamps[address] }
    } by {
      newer_stamps(@trail, @starts, @snapshots, depth, address)
      commit_stamps(@snapshots, @words, depth, u32(address))
    }
  }

  for at in start..end {
    invariant every later in at..end { @trail[later] == trail[later] }
    invariant @trail[..kept] == trail[..start] + inherited(trail[start..at], depth)
    invariant every address in 0..@stamps.size {
      @stamps[address] == if has_entry(trail[start..at], address) { depth } else { stamps[address] }
    }

    entry = @trail[at]
    @stamps[entry.address] = depth
    if entry.stamp < depth {
      @trail[kept] = entry
      kept += 1
    }
  }

  @trail.truncate(kept)
  @starts.truncate(depth)
  @snapshots = proof_only(committed(@snapshots, depth))
  end - start
}

// A trail as a save holds it. The stamps are left out, so a forger can't make them lie.
pub data SavedTrail { starts: List<Int>, addresses: List<Int>, values: List<Int>, peak: Int }

pub spec fn is_trail_of(saved: SavedTrail, memory: PlainMemory) -> Bool {
  saved.starts == starts_of(memory.snapshots)
    and saved.addresses == addresses_of(memory.snapshots)
    and saved.values == values_of(memory.snapshots)
    and saved.peak == memory.peak_trail
}

pub fn Memory.saved_trail(self) -> SavedTrail {
  claim is_trail_of(result, @plain())

  proof trail_is_listed(@trail, @starts, @snapshots)
  SavedTrail {
    starts: @starts.map(start => Int(start)),
    addresses: @trail.map(entry => Int(entry.address)),
    values: @trail.map(entry => entry.value),
    peak: @peak_trail,
  }
}

// Puts a memory together again. Returns none if no writes could have left this trail.
pub fn Memory.resume(take words: List<Int>, saved: SavedTrail) -> Memory? {
  require words.size <= u32.max_value()

  // It gives back any memory that was saved. Whatever else it gives also keeps Memory's claims.
  claim every memory: Memory {
    if memory.words == words and is_trail_of(saved, memory.plain()) {
      result is some(resumed) and resumed.plain() == memory.plain()
    }
  } by {
    memory_is_possible(memory, saved)
    if result is some(resumed) { saved_trail_is_enough(memory, resumed, saved) }
  }

  claim if result is some(resumed) {
    resumed.words == words and is_trail_of(saved, resumed.plain())
  }

  claim (result is not none) == is_possible(saved, words.size)

  size = saved.addresses.size
  peak_trail = try Size.of(saved.peak)
  if saved.values.size != size or peak_trail < size { return none }
  if saved.starts.size > Depth.max_value() or (saved.starts.first() else size) != 0 { return none }

  var stamps = List.filled(words.size, Depth(0)), trail = List<Entry>(), starts = List<Size>()
  spec var snapshots: [Snapshot] = []
  for older, start in saved.starts {
    invariant trail.size == start_at(saved, older) and starts == saved.starts[..older]
    invariant addresses_of(snapshots) == saved.addresses[..trail.size]
    invariant values_of(snapshots) == saved.values[..trail.size]
    invariant is_trail(trail, starts, snapshots) and snapshots.size == older
    invariant lists_every_change(snapshots, undone(words, saved, trail.size))
    invariant every address in 0..stamps.size { stamps[address] == stamp_of(snapshots, address) }

    end = saved.starts.get(older + 1) else size
    if not (0 <= start <= end <= size) { return none }
    starts.push(start)
    (addresses, values) = (saved.addresses[start..end], saved.values[start..end])
    if not add_stretch(edit trail, edit stamps, Depth(older + 1), addresses, values) { return none }
    spec newest = Snapshot { words: undone(words, saved, start), written: addresses }
    proof undoing_stretch(words, saved, start, end)
    spec snapshots = snapshots + [newest]
  }

  proof trail_is_listed(trail, starts, snapshots)
  Memory { words, stamps, trail, starts, peak_trail, snapshots: proof_only(snapshots) }
}

// Trails some words for choice number `depth`. Returns false if one isn't in memory, or comes
// twice.
fn add_stretch(
  edit trail: List<Entry>,
  edit stamps: [Depth],
  depth: Depth,
  addresses: [Int],
  values: [Int],
) -> Bool {
  require addresses.size == values.size, stamps.size <= u32.max_value()
  proved require every stamp in stamps { stamp < depth }

  claim result == are_distinct_addresses(addresses, stamps.size)
  claim if result {
    trail.size == old trail.size + addresses.size and trail[..old trail.size] == old trail
  }

  claim if result {
    every at, address in addresses {
      trail[old trail.size + at]
        == Entry { value: values[at], address: u32(address), stamp: (old stamps)[address] }
    }
  }

  claim if result {
    every address in 0..stamps.size {
      stamps[address] == if addresses.has(address) { depth } else { (old stamps)[address] }
    }
  }

  for at, address in addresses {
    invariant every word in 0..stamps.size {
      stamps[word] == if addresses[..at].has(word) { depth } else { (old stamps)[word] }
    }

    if not (0 <= address < stamps.size) or stamps[address] == depth { return false }
    trail.push(Entry { value: values[at], address: u32(address), stamp: stamps[address] })
    stamps[address] = depth
  }

  true
}
